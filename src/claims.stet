// Closing a voyage makes a claim for each delivery, and the skipper records what's paid on it.
import error
import json { Json }
import sql { Row }
import server/db { Page, Tx }
import server/http { Created }
import server/row_ids { Id }
import server/verbs { Verbs }
import ./access { Deliveries, Party, Payments, Skipper, Voyages }
import ./accounts { Name, Paging }
import ./ledger { Ledger }
import ./rules

pub fn add_routes(edit router: http.Router<Text>) {
  router.read("GET /claims", list_claims)
  router.query("GET /claims/:id/payments", list_payments)
  router.change("POST /claims/:id/payments", add_payment)
  router.change("DELETE /payments/:id", delete_payment)
}

data Amounts is Row { id: Id<Deliveries>, agreed_cents: Int, disputed_cents: Int }

spec fn is_due(books: Ledger, now: Moment, holder: Int, amounts: Amounts) -> Bool {
  rules.is_owed(books, now, holder, amounts.agreed_cents, amounts.disputed_cents)
    and amounts.id == books.deliveries[holder].id
}

fn amounts_due(books: Ledger, now: Moment) -> List<Amounts> {
  claim result.size == books.deliveries.size
  claim every holder, amounts in result { is_due(books, now, holder, amounts) }

  books.reckon(now).map(it => Amounts {
    id: it.delivery.id,
    agreed_cents: it.price.agreed_cents,
    disputed_cents: it.price.disputed_cents,
  })
}

pub fn issue(edit tx: Tx, skipper: Skipper, books: Ledger, now: Moment) {
  proved require rules.is_all_accounted_for(books)

  // Each delivery gets a claim, for what the rules say that it owes.
  claim if succeeds { insert returned _ }
  claim before insert(_, _, rows) {
    rows.size == books.deliveries.size
      and every holder, amounts in rows { is_due(books, now, holder, amounts) }
  }

  insert(edit tx, skipper, amounts_due(books, now))
}

// Follows a late answer or ruling. `guarantees.late_answer_moves_claims_fairly` proves that one
// only moves the claims at its own terminal, so the party can reach all that change.
pub fn reprice(edit tx: Tx, party: Party, books: Ledger, now: Moment) {
  // It saves only what's due, and leaves out no claim that the party can reach.
  claim before update(_, _, amounts) {
    any holder in 0..books.deliveries.size { is_due(books, now, holder, amounts) }
  }

  claim if succeeds {
    every delivery in books.deliveries {
      if party.role != :terminal or party.id == delivery.terminal_id {
        any update(_, _, amounts) returned _ { amounts.id == delivery.id }
      }
    }
  }

  for holder, amounts in amounts_due(books, now) {
    if access.may_see_delivery_at(party, books.deliveries[holder].terminal_id) {
      update(edit tx, party, amounts)
    }
  }
}

fn insert(edit tx: Tx, skipper: Skipper, rows: [Amounts]) {
  _ = tx.insert_all(access.claims(skipper.party), rows)
}

fn update(edit tx: Tx, party: Party, new: Amounts) {
  tx.must_change("""
    update {access.claims(party)}
    set agreed_cents = {new.agreed_cents}, disputed_cents = {new.disputed_cents} where id = {new.id}
    """)
}

// What's unpaid is part of the agreed amount, and leaves out what's disputed.
pub data Claim is Json, Row {
  id: Id<Deliveries>,
  voyage_id: Id<Voyages>,
  reference: Text,
  barge: Text,
  terminal_id: Int,
  receiver: Text,
  agreed_cents: Int,
  disputed_cents: Int,
  paid_cents: Int,
  unpaid_cents: Int,
}

pub fn seen_by(party: Party) -> sql.Rows<Claim> {
  """
    select claim.id, delivery.voyage_id, voyage.reference, voyage.barge, delivery.terminal_id,
      delivery.receiver, claim.agreed_cents, claim.disputed_cents,
      paid.cents as paid_cents, claim.agreed_cents - paid.cents as unpaid_cents
    from {access.claims(party)}
    join {access.deliveries(party)} on delivery.id = claim.id
    join {access.voyages(party)} on voyage.id = delivery.voyage_id
    cross join lateral (
      select coalesce(sum(payment.cents), 0)::bigint as cents from {access.payments(party)}
      where payment.claim_id = claim.id) paid
    """
}

data Filter is http.Query {
  voyage_id: Int? = none,
  terminal_id: Int? = none,
  only_unpaid: Bool = false,
}

fn list_claims(party: Party, filter: Filter, paging: Paging) -> Page<Claim> {
  var rows = seen_by(party)
  if filter.voyage_id is some(id) { rows = rows.where("voyage_id = {id}") }
  if filter.terminal_id is some(id) { rows = rows.where("terminal_id = {id}") }
  if filter.only_unpaid { rows = rows.where("unpaid_cents > 0") }
  db.page<Claim>(rows, "id", paging.page())
}

// ## Payments

data Payment is Json, Row {
  id: Id<Payments>,
  claim_id: Id<Deliveries>,
  cents: Int,
  reference: Text,
  recorded_at: Moment,
}

fn list_payments(party: Party, edit tx: Tx, id: Id<Deliveries>, paging: Paging) -> Page<Payment> {
  _ = error.found(tx.find<Amounts>(access.claims(party), id))
  tx.page<Payment>(access.payments(party).where("claim_id = {id}"), "id", paging.page())
}

type Cents = Int where it >= 1
data NewPayment is Json { cents: Cents, reference: Name }

// The database refuses a payment for more than is left of the agreed amount.
fn add_payment(
  skipper: Skipper,
  edit tx: Tx,
  id: Id<Deliveries>,
  new: NewPayment,
) -> Created<Payment> {
  _ = error.found(tx.find<Amounts>(access.claims(skipper.party), id))
  Created(
    tx.execute_one<Payment>("""
      insert into {access.payments(skipper.party)} (claim_id, cents, reference)
      values ({id}, {new.cents}, {new.reference})
      on conflict (claim_id, reference) do nothing returning *
      """)
      else fail error.conflict("The claim has a payment with that reference.", code: "duplicate")
  )
}

fn delete_payment(skipper: Skipper, edit tx: Tx, id: Id<Payments>) {
  tx.must_change("delete from {access.payments(skipper.party)} where id = {id}")
}
