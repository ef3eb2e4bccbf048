// The tables.
import server/db
import server/db_rules
import server/idempotency_sql

pub type Migrations {}

// At startup the server runs any of these that it hasn't run before. To change a table, add a step
// at the end, and never edit one that has run.
pub Migrations is db.Schema {
  steps = [
    // Another app has another id, so neither starts on the other's database. Only change it if you
    // copy this project to begin a new app.
    db.app_id("291945ed8b7ef5cd"),
    idempotency_sql.create_table,
    db.step(
      "create_account",
      """
        create table account (
          id bigserial primary key,
          name text not null,
          role text not null check (role in ('skipper', 'terminal', 'association')),
          token_hash bytea unique);
        insert into account (name, role) values ('admin', 'association')
        """,
    ),
    db.step(
      "create_voyage",
      """
        create table voyage (
          id bigserial primary key,
          skipper_id bigint not null references account,
          reference text not null,
          barge text not null,
          loaded_at timestamptz not null,
          terms jsonb not null,
          unique (skipper_id, reference));
        create index voyage_by_skipper on voyage (skipper_id, id);
        create table delivery (
          id bigserial primary key,
          voyage_id bigint not null references voyage on delete cascade,
          terminal_id bigint not null references account,
          receiver text not null,
          allowed_minutes bigint not null check (allowed_minutes >= 0));
        create index delivery_by_voyage on delivery (voyage_id, id);
        create index delivery_by_terminal on delivery (terminal_id, id);
        create table cargo_line (
          id bigserial primary key,
          delivery_id bigint not null references delivery on delete cascade,
          goods text not null,
          loaded_kg bigint not null check (loaded_kg > 0));
        create index cargo_line_by_delivery on cargo_line (delivery_id, id)
        """,
    ),
    db.step(
      "create_entry",
      """
        create table entry (
          id bigserial primary key,
          delivery_id bigint not null references delivery on delete cascade,
          kind text not null check (kind in ('notice', 'stoppage', 'slip')),
          status text not null default 'pending'
            check (status in ('pending', 'confirmed', 'disputed', 'conceded', 'withdrawn')),
          starts_at timestamptz not null,
          ends_at timestamptz not null,
          cause text check (cause in ('barge', 'rain', 'terminal')),
          note text not null,
          entered_at timestamptz not null default now(),
          check (case when kind = 'notice' then starts_at = ends_at else starts_at < ends_at end),
          check ((kind = 'stoppage') = (cause is not null)));
        create index entry_by_delivery on entry (delivery_id, id);
        create unique index one_notice on entry (delivery_id)
          where kind = 'notice' and status <> 'withdrawn'
        """,
    ),
    db.step(
      "add_slips_and_shortages",
      """
        alter table cargo_line
          add column shortage_kg bigint not null default 0 check (shortage_kg >= 0),
          add column shortage_note text not null default '';
        alter table entry
          add column line_id bigint references cargo_line on delete cascade,
          add column slip_number text,
          add column kg bigint check (kg > 0),
          add check (num_nonnulls(line_id, slip_number, kg) = case when kind = 'slip' then 3 else 0 end);
        create index entry_by_line on entry (line_id);
        create unique index one_slip_per_number on entry (line_id, slip_number)
          where status <> 'withdrawn'
        """,
    ),
    db_rules.always(
      "line_is_not_overdrawn",
      "cargo_line",
      """
        loaded_kg >= shortage_kg + (
          select coalesce(sum(kg), 0) from entry
          where line_id = cargo_line.id and status <> 'withdrawn')
        """,
      message: "The slips and the shortage would come to more than was loaded.",
    ),
    db.step(
      "add_answers",
      """
        alter table entry
          add column dispute_reason text,
          add column is_released boolean not null default false
        """,
    ),
    db.step("add_closing", "alter table voyage add column closed_at timestamptz"),
    db_rules.on_update("closing_is_final", "voyage", "old.closed_at is null"),
    db_rules.always(
      "closed_cargo_is_accounted_for",
      "cargo_line",
      """
        loaded_kg = shortage_kg + (
          select coalesce(sum(kg), 0) from entry
          where line_id = cargo_line.id and status = 'confirmed')
        or not exists (
          select 1 from delivery join voyage on voyage.id = delivery.voyage_id
          where delivery.id = cargo_line.delivery_id and voyage.closed_at is not null)
        """,
    ),
    db.step(
      "create_claim",
      """
        create table claim (
          id bigint primary key references delivery,
          agreed_cents bigint not null check (agreed_cents >= 0),
          disputed_cents bigint not null check (disputed_cents >= 0));
        create table payment (
          id bigserial primary key,
          claim_id bigint not null references claim,
          cents bigint not null check (cents > 0),
          reference text not null,
          recorded_at timestamptz not null default now(),
          unique (claim_id, reference))
        """,
    ),
    db_rules.on_update("agreed_claim_never_falls", "claim", "new.agreed_cents >= old.agreed_cents"),
    db_rules.always(
      "claim_is_not_overpaid",
      "claim",
      "agreed_cents >= (select coalesce(sum(cents), 0) from payment where claim_id = claim.id)",
      message: "That's more than is left of the agreed claim.",
    ),
    db_rules.on_update(
      "whole_claim_never_rises",
      "claim",
      "new.agreed_cents + new.disputed_cents <= old.agreed_cents + old.disputed_cents",
    ),
    db_rules.on_update(
      "closing_issues_every_claim",
      "voyage",
      """
        new.closed_at is null or not exists (
          select 1 from delivery left join claim on claim.id = delivery.id
          where delivery.voyage_id = new.id and claim.id is null)
        """,
    ),
    db_rules.on_insert(
      "only_closing_issues_a_claim",
      "claim",
      """
        exists (
          select 1 from delivery join voyage on voyage.id = delivery.voyage_id
          where delivery.id = new.id and voyage.closed_at is not null)
        """,
    ),
    db_rules.on_delete("claim_is_never_deleted", "claim", "false"),
    db_rules.on_insert(
      "closed_voyage_gets_no_entry",
      "entry",
      """
        not exists (
          select 1 from delivery join voyage on voyage.id = delivery.voyage_id
          where delivery.id = new.delivery_id and voyage.closed_at is not null)
        """,
    ),
    db_rules.on_update(
      "closed_voyage_only_ends_disputes",
      "entry",
      """
        (old.kind = 'stoppage' and old.status = 'disputed' and new.status <> 'pending'
          and not (old.cause = 'barge' and new.status = 'withdrawn'))
        or not exists (
          select 1 from delivery join voyage on voyage.id = delivery.voyage_id
          where delivery.id = old.delivery_id and voyage.closed_at is not null)
        """,
    ),
    db_rules.on_update(
      "settled_entry_needs_release",
      "entry",
      """
        new.status = old.status or old.status in ('pending', 'disputed')
        or (old.is_released and new.status = 'withdrawn')
        """,
    ),
    db_rules.on_delete("only_withdrawn_entry_is_deleted", "entry", "old.status = 'withdrawn'"),

    // A stored token would outlast a change of ADMIN_TOKEN.
    db.step(
      "admin_has_no_stored_token",
      """
        update account set token_hash = null where id = 1;
        alter table account
          add constraint admin_has_no_stored_token check (id <> 1 or token_hash is null)
        """,
    ),

    // Closing sets this, so it stays false for whatever an older build has closed. That build's
    // statements would differ from the claims that are issued now, so it must not start again.
    db.step(
      "add_closed_with_holdups",
      "alter table voyage add column closed_with_holdups boolean not null default false",
    ).block_rollback(),
    db_rules.on_update(
      "closed_voyage_keeps_terminal_stoppages",
      "entry",
      """
        old.cause is null or old.cause <> 'terminal' or new.status <> 'withdrawn'
        or not exists (
          select 1 from delivery join voyage on voyage.id = delivery.voyage_id
          where delivery.id = old.delivery_id and voyage.closed_at is not null)
        """,
    ),

    // An older build would price an entry without its ruling.
    db.step("add_rulings", "alter table entry add column ruling jsonb").block_rollback(),
    db_rules.on_update(
      "ruling_settles_an_open_entry",
      "entry",
      """
        new.ruling is null or old.ruling is not null
        or (old.status in ('pending', 'disputed') and new.status not in ('pending', 'disputed')
          and not new.is_released)
        """,
    ),
    db_rules.on_update("ruling_is_final", "entry", "old.ruling is null or new.ruling = old.ruling"),
    db.step(
      "ruling_only_narrows",
      """
        alter table entry add constraint ruling_only_narrows check (
          (ruling->>'at')::timestamptz >= starts_at
          and (ruling->>'starts_at')::timestamptz >= starts_at
          and (ruling->>'ends_at')::timestamptz <= ends_at
          and (ruling->>'kg')::bigint between 1 and coalesce(kg, 0)
          and (kind = 'notice' or ruling->>'at' is null))
        """,
    ),

    // The two rules about cargo now go by the weight in a slip's ruling, if it gives one.
    db_rules.always(
      "line_is_not_overdrawn_as_ruled",
      "cargo_line",
      """
        loaded_kg >= shortage_kg + (
          select coalesce(sum(coalesce((ruling->>'kg')::bigint, kg)), 0) from entry
          where line_id = cargo_line.id and status <> 'withdrawn')
        """,
      message: "The slips and the shortage would come to more than was loaded.",
    ),
    db_rules.drop("line_is_not_overdrawn"),
    db_rules.always(
      "closed_cargo_is_accounted_for_as_ruled",
      "cargo_line",
      """
        loaded_kg = shortage_kg + (
          select coalesce(sum(coalesce((ruling->>'kg')::bigint, kg)), 0) from entry
          where line_id = cargo_line.id and status = 'confirmed')
        or not exists (
          select 1 from delivery join voyage on voyage.id = delivery.voyage_id
          where delivery.id = cargo_line.delivery_id and voyage.closed_at is not null)
        """,
    ),
    db_rules.drop("closed_cargo_is_accounted_for"),
    db.step(
      "index_unsettled_entries",
      """
        create index concurrently if not exists unsettled_entry on entry (delivery_id)
        where status in ('pending', 'disputed')
        """,
    ),

    // A closed voyage's reference and barge can now be corrected. This lists all of its other
    // columns.
    db_rules.on_update(
      "closed_voyage_is_only_renamed",
      "voyage",
      """
        old.closed_at is null
        or (new.id, new.skipper_id, new.loaded_at, new.terms, new.closed_at, new.closed_with_holdups)
          is not distinct from
          (old.id, old.skipper_id, old.loaded_at, old.terms, old.closed_at, old.closed_with_holdups)
        """,
    ),
    db_rules.drop("closing_is_final"),
  ]
}
