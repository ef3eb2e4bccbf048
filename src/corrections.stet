// A skipper corrects a voyage's reference or its barge's name. The rest of a contract is fixed.
import error
import json { Json }
import server/db { Tx }
import server/http
import server/row
import server/row_ids { Id }
import server/verbs { Verbs }
import ./access { Skipper, Voyages }
import ./accounts { Name }
import ./ledger
import ./overlaps
import ./voyages { Voyage }

pub fn add_routes(edit router: http.Router<Text>) { router.change("PATCH /voyages/:id", correct) }

data Correction { reference: Name? = none, barge: Name? = none }
Correction is Json { null_is_none = false }

fn correct(skipper: Skipper, edit tx: Tx, id: Id<Voyages>, correction: Correction) -> Voyage {
  if correction.reference is none and correction.barge is none {
    fail error.bad_request("Send a reference, a barge or both.")
  }

  voyage = voyages.find(edit tx, skipper.party, id)
  reference = correction.reference else voyage.reference
  barge = correction.barge else voyage.barge
  corrected = rename(edit tx, skipper, id, reference, barge)

  // Closing only compared it with the voyages of the barge that it named then. A refusal here rolls
  // back both fields.
  if voyage.closed_at is not none and not overlaps.is_same_barge(barge, voyage.barge) {
    overlaps.check(edit tx, skipper, ledger.load(edit tx, skipper.party, id), Clock.now())
  }

  corrected
}

fn rename(edit tx: Tx, skipper: Skipper, id: Id<Voyages>, reference: Str, barge: Str) -> Voyage {
  renamed = tx.execute_one<Voyage>("""
    update {access.voyages(skipper.party)} set reference = {reference}, barge = {barge}
    where id = {id} returning *
    """) catch error.Error { cause: :duplicate(..), .. } {
    fail voyages.reference_is_taken()
  }

  row.required(renamed)
}
