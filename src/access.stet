// Who is calling, and which rows they may reach. A statement takes each table from one of these
// functions, which narrow it to the caller's rows, so a handler can't forget to.

import error
import json { Json }
import keys
import sql { Row }
import server/auth
import server/http { SignedIn, Staff }
import server/row_ids
import server/tables
import server/verbs { NoDatabase }

// ## Callers

// In order of rank, since the library knows a role by its number. The association is its staff.
pub type Role = skipper | terminal | association
pub Role is Json
pub Role is Row

// The first migration adds this account, which is the association's.
pub const admin_id = 1

data TokenOwner is Row { id: Int, role: Role }

// The admin's token is a setting. Every other is stored, as its hash.
pub fn sign_in(request: http.SignInRequest, admin_token: keys.Key) -> auth.SignIn<Text> {
  proof = auth.verify_key("ADMIN_TOKEN", request.bearer(), admin_token) catch e {
    return auth.key_unavailable(e)
  }

  if proof is not none {
    return auth.by_proof_lookup(proof, _ => :found("{admin_id}", Int(Role.association)))
  }

  auth.by_hash(request.bearer(), hash => {
    owner = Accounts.whole().find_by_token<TokenOwner>("token_hash", hash) else return :unknown
    :found("{owner.id}", Int(owner.role))
  })
}

// Anyone who's signed in.
pub check Party { pub readonly id: Int, pub readonly role: Role }

fn party_of(by: SignedIn<Text>) -> Party {
  Party {
    id: by.id.to_int() else panic("sign_in gives an account's id"),
    role: Role.all.get(by.role) else panic("sign_in gives a role's number"),
  }
}

pub Party is verbs.Caller<Text> {
  checks = []
  fn admit(take by: SignedIn<Text>, _given: (), edit _tx: NoDatabase) -> Party { party_of(by) }
}

pub check Skipper { pub readonly party: Party } where party.role == :skipper

pub Skipper is verbs.Caller<Text> {
  checks = ["skipper"]

  fn admit(take by: SignedIn<Text>, _given: (), edit _tx: NoDatabase) -> Skipper {
    party = party_of(by)
    if party.role != :skipper { fail error.forbidden("Only a skipper may do that.") }
    Skipper { party }
  }
}

pub check Terminal { pub readonly party: Party } where party.role == :terminal

pub Terminal is verbs.Caller<Text> {
  checks = ["terminal"]

  fn admit(take by: SignedIn<Text>, _given: (), edit _tx: NoDatabase) -> Terminal {
    party = party_of(by)
    if party.role != :terminal { fail error.forbidden("Only a terminal may do that.") }
    Terminal { party }
  }
}

pub check Association { pub readonly party: Party }

pub Association is verbs.Caller<Text> {
  checks = ["association"]
  role = Int(Role.association)

  fn admit(take by: SignedIn<Text>, _given: (), edit _tx: NoDatabase) -> Association {
    Association { party: party_of(by) }
  }
}

// ## Tables

pub type Accounts {}

Accounts is tables.Shared {
  name = "account"
  fixed = ["role"]
}

pub type Voyages {}

Voyages is tables.Shared {
  name = "voyage"
  fixed = ["skipper_id", "loaded_at", "terms"]
}

pub Voyages is row_ids.Table {
  Key = Int
  fn column() -> row_ids.Column { Voyages.whole().ids_in("id") }
}

pub type Deliveries {}

Deliveries is tables.Shared {
  name = "delivery"
  fixed = ["voyage_id", "terminal_id", "allowed_minutes"]
}

pub Deliveries is row_ids.Table {
  Key = Int
  fn column() -> row_ids.Column { Deliveries.whole().ids_in("id") }
}

pub type Lines {}

Lines is tables.Shared {
  name = "cargo_line"
  fixed = ["delivery_id", "loaded_kg"]
}

pub Lines is row_ids.Table {
  Key = Int
  fn column() -> row_ids.Column { Lines.whole().ids_in("id") }
}

pub type Entries {}

Entries is tables.Shared {
  name = "entry"
  fixed = ["delivery_id", "kind", "starts_at", "ends_at", "cause", "line_id", "kg"]
}

pub Entries is row_ids.Table {
  Key = Int
  fn column() -> row_ids.Column { Entries.whole().ids_in("id") }
}

pub type Claims {}
Claims is tables.Shared { name = "claim" }

pub type Payments {}

Payments is tables.Shared {
  name = "payment"
  fixed = ["claim_id", "cents"]
}

pub Payments is row_ids.Table {
  Key = Int
  fn column() -> row_ids.Column { Payments.whole().ids_in("id") }
}

pub fn accounts(_: Staff<Text>) -> sql.Writable<Accounts, sql.Everyone> { Accounts.rows() }

// Everyone may know the terminals.
pub data TerminalName is Json, Row { id: Int, name: Text }

pub fn terminals() -> sql.Rows<TerminalName> {
  "select id, name from {Accounts.rows()} where role = 'terminal'"
}

// A terminal sees the contract of a voyage that calls there, but only its own part of the cargo.
pub fn voyages(party: Party) -> sql.Writable<Voyages, sql.Everyone> {
  Voyages.rows().where(match party.role {
    :skipper => "skipper_id = {party.id}"
    :terminal => "id in (select delivery.voyage_id from {Deliveries.rows()} where delivery.terminal_id = {party.id})"
    :association => "true"
  })
}

pub fn deliveries(party: Party) -> sql.Writable<Deliveries, sql.Everyone> {
  Deliveries.rows().where(match party.role {
    :skipper =>
      "voyage_id in (select voyage.id from {Voyages.rows()} where voyage.skipper_id = {party.id})"
    :terminal => "terminal_id = {party.id}"
    :association => "true"
  })
}

pub fn lines(party: Party) -> sql.Writable<Lines, sql.Everyone> {
  Lines.rows().where("delivery_id in (select delivery.id from {deliveries(party)})")
}

pub fn entries(party: Party) -> sql.Writable<Entries, sql.Everyone> {
  Entries.rows().where("delivery_id in (select delivery.id from {deliveries(party)})")
}

// A claim has its delivery's id.
pub fn claims(party: Party) -> sql.Writable<Claims, sql.Everyone> {
  Claims.rows().where("id in (select delivery.id from {deliveries(party)})")
}

pub fn payments(party: Party) -> sql.Writable<Payments, sql.Everyone> {
  Payments.rows().where("claim_id in (select delivery.id from {deliveries(party)})")
}

// ## A whole voyage
// Whose a minute is depends on every delivery, so a terminal's statement is worked out from rows
// that it may not see. package.stet lets only ledger.stet read them.

pub data VoyageRows {
  deliveries: sql.Rows<Deliveries>,
  lines: sql.Rows<Lines>,
  entries: sql.Rows<Entries>,
}

pub fn whole_voyage(party: Party, id: row_ids.Id<Voyages>) -> VoyageRows {
  all = Deliveries.rows()
    .where("voyage_id in (select voyage.id from {voyages(party)} where voyage.id = {id})")
  VoyageRows {
    lines: Lines.rows().where("delivery_id in (select delivery.id from {all})").read_only(),
    entries: Entries.rows().where("delivery_id in (select delivery.id from {all})").read_only(),
    deliveries: all.read_only(),
  }
}

pub fn may_see_delivery_at(party: Party, terminal_id: Int) -> Bool {
  party.role != :terminal or party.id == terminal_id
}
