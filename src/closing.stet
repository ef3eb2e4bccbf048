// The two ways that a voyage ends. It's closed, or it was a mistake and is deleted.
import error
import server/db { Tx }
import server/http
import server/row
import server/row_ids { Id }
import server/verbs { Verbs }
import ./access { Skipper, Voyages }
import ./claims
import ./entries { Entry }
import ./ledger { Ledger }
import ./overlaps
import ./rules
import ./voyages { Line, Voyage }

pub fn add_routes(edit router: http.Router<Text>) {
  router.change("POST /voyages/:id/close", close)
  router.change("DELETE /voyages/:id", delete)
}

type Obstacle = unsettled_entries | cargo_unaccounted

// A disputed stoppage is priced separately, so it doesn't have to be settled first.
fn is_unsettled(entry: Entry) -> Bool {
  entry.status == :pending or (entry.status == :disputed and entry.kind != :stoppage)
}

fn is_accounted_for(books: Ledger, line: Line) -> Bool {
  claim result == (rules.confirmed_kg(books.entries, line) + line.shortage_kg == line.loaded_kg)

  balance = books.balance(line)
  balance.unloaded_kg + balance.shortage_kg == line.loaded_kg
}

fn obstacle_to_closing(books: Ledger) -> Obstacle? {
  claim (result is none)
    == ((every line in books.lines {
      rules.confirmed_kg(books.entries, line) + line.shortage_kg == line.loaded_kg
    })
      and every entry in books.entries {
        entry.status != :pending and (entry.status != :disputed or entry.kind == :stoppage)
      })

  if books.entries.any(is_unsettled) { return :unsettled_entries }
  for line in books.lines {
    if not is_accounted_for(books, line) { return :cargo_unaccounted }
  }

  none
}

fn close(skipper: Skipper, edit tx: Tx, id: Id<Voyages>) -> Voyage {
  // The claims are issued from the voyage's own rows, once nothing stands in the way.
  claim if succeeds { claims.issue returned _ }
  claim before claims.issue(_, _, books, _) {
    books.voyage.closed_at is none
      and obstacle_to_closing(books) is none
      and any ledger.load(_, _, of) returned loaded { of == id and identical(loaded, books) }
  }

  claim before claims.issue(_, _, books, now) {
    any overlaps.check(_, _, checked, then) returned _ { identical(checked, books) and then == now }
  }

  (books, now) = (ledger.load(edit tx, skipper.party, id), Clock.now())
  books.voyage.check_is_open()
  match obstacle_to_closing(books) {
    some(:unsettled_entries) => fail error.conflict(
      "An entry is unanswered, or a notice or a slip is disputed.",
      code: "unsettled_entries",
    )
    some(:cargo_unaccounted) => fail error.conflict(
      "Some cargo is neither unloaded nor recorded as a shortage.",
      code: "cargo_unaccounted",
    )
    none => {}
  }

  overlaps.check(edit tx, skipper, books, now)

  // This is the first write, so that the later of two closings runs again and finds it closed.
  closed = row.required(tx.execute_one<Voyage>("""
    update {access.voyages(skipper.party)} set closed_at = now(), closed_with_holdups = true
    where id = {id} returning *
    """))

  claims.issue(edit tx, skipper, books, now)
  closed
}

// A contract that's wrong in more than its reference or barge is deleted and entered again.
fn delete(skipper: Skipper, edit tx: Tx, id: Id<Voyages>) {
  books = ledger.load(edit tx, skipper.party, id)
  books.voyage.check_is_open()
  if not books.entries.is_empty() {
    fail error.conflict("Its entries have to be withdrawn first.", code: "has_entries")
  }

  tx.must_change("delete from {access.voyages(skipper.party)} where id = {id}")
}
