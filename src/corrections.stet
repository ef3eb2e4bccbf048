// A skipper corrects a voyage's reference or its barge's name. The rest of a contract is fixed.
import error
import json { Json }
import server/db { Tx }
import server/http
import server/row
import server/row_ids { Id }
import server/verbs { Verbs }
import ./access { Skipper, Voyages }
import ./accounts { Name }
import ./barges
import ./ledger
import ./overlaps
import ./voyages { Voyage }

pub fn add_routes(edit router: http.Router<Text>) { router.change("PATCH /voyages/:id", correct) }

data Correction { reference: Name? = none, barge: Name? = none }
Correction is Json { null_is_none = false }

fn correct(skipper: Skipper, edit tx: Tx, id: Id<Voyages>, correction: Correction) -> Voyage {
  // What's sent is saved as it is, and what's left out stays.
  claim before rename(_, _, named, new_reference, new_barge) {
    last voyages.find(_, _, id) returned found
      and identical(found, named)
      and new_reference == (correction.reference else found.reference)
      and new_barge == (correction.barge else found.barge)
  }

  // A closed voyage moves to another barge only if it passes closing's test for shared time, on
  // rows that were read after the change.
  claim if succeeds {
    any rename(_, _, named, _, new_barge) returned _ {
      if named.closed_at is not none and not barges.is_same_barge(new_barge, named.barge) {
        overlaps.check returned _
      }
    }
  }

  claim before overlaps.check(_, _, books, _) {
    last ledger.load(_, _, id) returned loaded and identical(loaded, books)
  }

  claim before ledger.load(_, _, _) { rename returned _ }

  if correction.reference is none and correction.barge is none {
    fail error.bad_request("Send a reference, a barge or both.")
  }

  voyage = voyages.find(edit tx, skipper.party, id)
  reference = correction.reference else voyage.reference
  barge = correction.barge else voyage.barge
  corrected = rename(edit tx, skipper, voyage, reference, barge)

  // Closing only compared it with the voyages of the barge that it named then. A refusal here rolls
  // back both fields.
  if voyage.closed_at is not none and not barges.is_same_barge(barge, voyage.barge) {
    overlaps.check(edit tx, skipper, ledger.load(edit tx, skipper.party, id), Clock.now())
  }

  corrected
}

fn rename(edit tx: Tx, skipper: Skipper, voyage: Voyage, reference: Str, barge: Str) -> Voyage {
  renamed = tx.execute_one<Voyage>("""
    update {access.voyages(skipper.party)} set reference = {reference}, barge = {barge}
    where id = {voyage.id} returning *
    """) catch error.Error { cause: :duplicate(..), .. } {
    fail voyages.reference_is_taken()
  }

  row.required(renamed)
}
