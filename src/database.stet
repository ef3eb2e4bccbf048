// The tables.
import server/db
import server/idempotency_sql

pub type Migrations {}

// At startup the server runs any of these that it hasn't run before. To change a table, add a step
// at the end, and never edit one that has run.
pub Migrations is db.Schema {
  steps = [
    // Another app has another id, so neither starts on the other's database. Only change it if you
    // copy this project to begin a new app.
    db.app_id("291945ed8b7ef5cd"),
    idempotency_sql.create_table,
    db.step(
      "create_account",
      """
        create table account (
          id bigserial primary key,
          name text not null,
          role text not null check (role in ('skipper', 'terminal', 'association')),
          token_hash bytea unique);
        insert into account (name, role) values ('admin', 'association')
        """,
    ),
    db.step(
      "create_voyage",
      """
        create table voyage (
          id bigserial primary key,
          skipper_id bigint not null references account,
          reference text not null,
          barge text not null,
          loaded_at timestamptz not null,
          terms jsonb not null,
          unique (skipper_id, reference));
        create index voyage_by_skipper on voyage (skipper_id, id);
        create table delivery (
          id bigserial primary key,
          voyage_id bigint not null references voyage on delete cascade,
          terminal_id bigint not null references account,
          receiver text not null,
          allowed_minutes bigint not null check (allowed_minutes >= 0));
        create index delivery_by_voyage on delivery (voyage_id, id);
        create index delivery_by_terminal on delivery (terminal_id, id);
        create table cargo_line (
          id bigserial primary key,
          delivery_id bigint not null references delivery on delete cascade,
          goods text not null,
          loaded_kg bigint not null check (loaded_kg > 0));
        create index cargo_line_by_delivery on cargo_line (delivery_id, id)
        """,
    ),
    db.step(
      "create_entry",
      """
        create table entry (
          id bigserial primary key,
          delivery_id bigint not null references delivery on delete cascade,
          kind text not null check (kind in ('notice', 'stoppage', 'slip')),
          status text not null default 'pending'
            check (status in ('pending', 'confirmed', 'disputed', 'conceded', 'withdrawn')),
          starts_at timestamptz not null,
          ends_at timestamptz not null,
          cause text check (cause in ('barge', 'rain', 'terminal')),
          note text not null,
          entered_at timestamptz not null default now(),
          check (case when kind = 'notice' then starts_at = ends_at else starts_at < ends_at end),
          check ((kind = 'stoppage') = (cause is not null)));
        create index entry_by_delivery on entry (delivery_id, id);
        create unique index one_notice on entry (delivery_id)
          where kind = 'notice' and status <> 'withdrawn'
        """,
    ),
  ]
}
