// Closing a voyage makes a claim for each delivery, and the skipper records what's paid on it.
import error
import json { Json }
import sql { Row }
import server/db { Page, Tx }
import server/http { Created }
import server/row_ids { Id }
import server/verbs { Verbs }
import ./access { Deliveries, Party, Payments, Skipper, Voyages }
import ./accounts { Name, Paging }
import ./ledger { Ledger, Reckoning }

pub fn add_routes(edit router: http.Router<Text>) {
  router.read("GET /claims", list_claims)
  router.query("GET /claims/:id/payments", list_payments)
  router.change("POST /claims/:id/payments", add_payment)
  router.change("DELETE /payments/:id", delete_payment)
}

data Amounts is Row { id: Id<Deliveries>, agreed_cents: Int, disputed_cents: Int }

fn amounts_of(reckoning: Reckoning) -> Amounts {
  price = reckoning.price
  Amounts {
    id: reckoning.delivery.id,
    agreed_cents: price.agreed_cents,
    disputed_cents: price.disputed_cents,
  }
}

pub fn issue(edit tx: Tx, skipper: Skipper, books: Ledger) {
  _ = tx.insert_all(access.claims(skipper.party), books.reckon(Clock.now()).map(amounts_of))
}

// Follows an answer to a disputed stoppage on a closed voyage. That only moves the claims at the
// stoppage's own terminal, so the party can reach all that change.
pub fn reprice(edit tx: Tx, party: Party, voyage_id: Id<Voyages>) {
  for reckoning in ledger.load(edit tx, party, voyage_id).reckon(Clock.now()) {
    if not access.may_see_delivery_at(party, reckoning.delivery.terminal_id) { continue }
    new = amounts_of(reckoning)
    tx.must_change("""
      update {access.claims(party)}
      set agreed_cents = {new.agreed_cents}, disputed_cents = {new.disputed_cents} where id = {new.id}
      """)
  }
}

// What's unpaid is part of the agreed amount, and leaves out what's disputed.
pub data Claim is Json, Row {
  id: Id<Deliveries>,
  voyage_id: Id<Voyages>,
  reference: Text,
  barge: Text,
  terminal_id: Int,
  receiver: Text,
  agreed_cents: Int,
  disputed_cents: Int,
  paid_cents: Int,
  unpaid_cents: Int,
}

pub fn seen_by(party: Party) -> sql.Rows<Claim> {
  """
    select claim.id, delivery.voyage_id, voyage.reference, voyage.barge, delivery.terminal_id,
      delivery.receiver, claim.agreed_cents, claim.disputed_cents,
      paid.cents as paid_cents, claim.agreed_cents - paid.cents as unpaid_cents
    from {access.claims(party)}
    join {access.deliveries(party)} on delivery.id = claim.id
    join {access.voyages(party)} on voyage.id = delivery.voyage_id
    cross join lateral (
      select coalesce(sum(payment.cents), 0)::bigint as cents from {access.payments(party)}
      where payment.claim_id = claim.id) paid
    """
}

data Filter is http.Query {
  voyage_id: Int? = none,
  terminal_id: Int? = none,
  only_unpaid: Bool = false,
}

fn list_claims(party: Party, filter: Filter, paging: Paging) -> Page<Claim> {
  var rows = seen_by(party)
  if filter.voyage_id is some(id) { rows = rows.where("voyage_id = {id}") }
  if filter.terminal_id is some(id) { rows = rows.where("terminal_id = {id}") }
  if filter.only_unpaid { rows = rows.where("unpaid_cents > 0") }
  db.page<Claim>(rows, "id", paging.page())
}

// ## Payments

data Payment is Json, Row {
  id: Id<Payments>,
  claim_id: Id<Deliveries>,
  cents: Int,
  reference: Text,
  recorded_at: Moment,
}

fn list_payments(party: Party, edit tx: Tx, id: Id<Deliveries>, paging: Paging) -> Page<Payment> {
  _ = error.found(tx.find<Amounts>(access.claims(party), id))
  tx.page<Payment>(access.payments(party).where("claim_id = {id}"), "id", paging.page())
}

type Cents = Int where it >= 1
data NewPayment is Json { cents: Cents, reference: Name }

// The database refuses a payment for more than is left of the agreed amount.
fn add_payment(
  skipper: Skipper,
  edit tx: Tx,
  id: Id<Deliveries>,
  new: NewPayment,
) -> Created<Payment> {
  _ = error.found(tx.find<Amounts>(access.claims(skipper.party), id))
  Created(
    tx.execute_one<Payment>("""
      insert into {access.payments(skipper.party)} (claim_id, cents, reference)
      values ({id}, {new.cents}, {new.reference})
      on conflict (claim_id, reference) do nothing returning *
      """)
      else fail error.conflict("The claim has a payment with that reference.", code: "duplicate")
  )
}

fn delete_payment(skipper: Skipper, edit tx: Tx, id: Id<Payments>) {
  tx.must_change("delete from {access.payments(skipper.party)} where id = {id}")
}
