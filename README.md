# Barge waiting time claims

An HTTP service on Postgres that works out which receiver of a part cargo owes a barge for waiting.
