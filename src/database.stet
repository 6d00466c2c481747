// The tables, and the rules that the database keeps about their rows.
import server/db
import server/idempotency_sql

pub type Migrations {}

// At startup the server runs any of these that it hasn't run before. To change a table, add a step
// at the end, and never edit one that has run.
pub Migrations is db.Schema {
  steps = [
    // Another app has another id, so neither starts on the other's database.
    db.app_id("e3a65941faffbe36"),
    idempotency_sql.create_table,
    db.step(
      "create_account",
      """
        create table account (
          id bigserial primary key,
          name text not null,
          role text not null,
          token_hash bytea unique);
        insert into account (name, role) values ('admin', 'admin')
        """,
    ),
    db.step(
      "create_segment",
      """
        create table segment (
          id text collate "C" primary key,
          from_junction text not null,
          to_junction text not null check (to_junction <> from_junction),
          is_one_way boolean not null,
          is_main boolean not null,
          max_height_cm bigint check (max_height_cm > 0))
        """,
    ),
  ]
}
