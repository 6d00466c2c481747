// The tables, and the rules that the database keeps about their rows.
import error
import server/db { Tx }
import server/db_rules
import server/idempotency_sql

// A plan that Postgres has kept from small batches can compare every row with every id, which takes
// minutes for a large one. The setting is put back, or it would slow a release's foreign keys.
pub fn with_fresh_plans<R>(edit tx: Tx, f: fn(edit Tx) -> R fails error.Error) -> R {
  _ = tx.one<Text>("select set_config('plan_cache_mode', 'force_custom_plan', true)")
  answer = f(edit tx)
  _ = tx.one<Text>("select set_config('plan_cache_mode', 'auto', true)")
  answer
}

// While a table has a few hundred rows, Postgres would read them all for each foreign key to it
// that it checks. That takes several times as long as adding the row.
pub fn with_index_scans<R>(edit tx: Tx, f: fn(edit Tx) -> R fails error.Error) -> R {
  tx.execute("set local enable_seqscan = off")
  answer = f(edit tx)
  tx.execute("set local enable_seqscan = on")
  answer
}

pub type Migrations {}

// At startup the server runs any of these that it hasn't run before. To change a table, add a step
// at the end, and never edit one that has run.
pub Migrations is db.Schema {
  steps = [
    // Another app has another id, so neither starts on the other's database.
    db.app_id("e3a65941faffbe36"),
    idempotency_sql.create_table,
    db.step(
      "create_account",
      """
        create table account (
          id bigserial primary key,
          name text not null,
          role text not null,
          token_hash bytea unique);
        insert into account (name, role) values ('admin', 'admin')
        """,
    ),
    db.step(
      "create_segment",
      """
        create table segment (
          id text collate "C" primary key,
          from_junction text not null,
          to_junction text not null check (to_junction <> from_junction),
          is_one_way boolean not null,
          is_main boolean not null,
          max_height_cm bigint check (max_height_cm > 0))
        """,
    ),
    // The foreign keys are deferred, since only the end of a batch has to fit together.
    db.step(
      "create_turn_rule",
      """
        create table turn_rule (
          id text collate "C" primary key,
          kind text not null,
          from_segment text collate "C" not null references segment deferrable initially deferred,
          via text not null,
          to_segment text collate "C" not null references segment deferrable initially deferred,
          vehicles text[]);
        create index turn_rule_by_from on turn_rule (from_segment);
        create index turn_rule_by_to on turn_rule (to_segment)
        """,
    ),
    db.step(
      "create_address",
      `create table address (id text collate "C" primary key, segments text[] not null)`,
    ),
    db.step(
      "create_batch",
      """
        create table batch (
          id bigserial primary key,
          title text not null,
          changes text not null,
          editor_id bigint not null references account,
          submitted_at timestamptz not null default now(),
          status text not null default 'open',
          reviewer_id bigint references account,
          decided_at timestamptz,
          released_version bigint unique,
          check ((status = 'open') = (reviewer_id is null)),
          check ((status = 'released') = (released_version is not null)));
        create index batch_by_status on batch (status, id)
        """,
    ),
    db.step(
      "create_report",
      """
        create table report (
          id bigserial primary key,
          batch_id bigint not null references batch,
          map_version bigint not null,
          needs_exception boolean not null,
          address_count bigint not null,
          unique (batch_id, map_version));
        create table vehicle_summary (
          report_id bigint not null references report,
          vehicle text not null,
          connected_segment_count bigint not null,
          area_count bigint not null,
          address_count bigint not null,
          moved_addresses text[] not null,
          primary key (report_id, vehicle));
        create table area (
          report_id bigint not null references report,
          number bigint not null,
          vehicle text not null,
          problem text not null,
          segments text[] not null,
          address_count bigint not null check (address_count = cardinality(addresses)),
          addresses text[] not null,
          boundary text not null,
          primary key (report_id, number))
        """,
    ),
    db.step(
      "create_trap_exception",
      """
        create table trap_exception (
          report_id bigint primary key references report,
          reviewer_id bigint not null references account,
          reason text not null,
          recorded_at timestamptz not null default now())
        """,
    ),
    db_rules.always(
      "release_is_cleared",
      "batch",
      """
        status <> 'released' or exists (
          select 1 from report
          left join trap_exception on trap_exception.report_id = report.id
          where report.batch_id = batch.id
            and report.map_version = batch.released_version - 1
            and (not report.needs_exception or trap_exception.report_id is not null))
        """,
    ),
    db_rules.on_update("report_is_final", "report", "false"),
    db_rules.on_update("exception_is_final", "trap_exception", "false"),
    // The first admin's one token is ADMIN_TOKEN.
    db.step(
      "admin_has_no_stored_token",
      """
        update account set token_hash = null where id = 1;
        alter table account add check (id <> 1 or token_hash is null)
        """,
    ),
    db.step("add_base_version", "alter table batch add column base_version bigint"),
    db.step(
      "fill_base_version",
      "update batch set base_version = (select min(map_version) from report where batch_id = batch.id)",
    ),
    // An older build ignores base versions, so it has to be stopped first, and can't start again.
    db.step(
      "require_base_version",
      "alter table batch alter base_version set not null, add check (base_version >= 0)",
    ).block_rollback(),
    // The last release to touch each item, including those that have been removed. A foreign key
    // to the batch would be checked for each item of a large release.
    db.step(
      "create_last_touch",
      """
        create type item_kind as enum ('segment', 'turn_rule', 'address');
        create table last_touch (
          kind item_kind not null,
          id text collate "C" not null,
          batch_id bigint not null,
          map_version bigint not null,
          primary key (kind, id))
        """,
    ),
    db.step(
      "fill_last_touch",
      """
        insert into last_touch (kind, id, batch_id, map_version)
        select distinct on (1, 2)
          case
            when change->>'op' in ('put_turn_rule', 'remove_turn_rule') then 'turn_rule'
            when change->>'op' in ('put_address', 'remove_address') then 'address'
            else 'segment'
          end::item_kind,
          coalesce(change->>'id', change->>'segment') collate "C",
          batch.id,
          released_version
        from batch, json_array_elements(changes::json) change
        where status = 'released'
        order by 1, 2, released_version desc
        """,
    ),
    // A carried exception isn't copied, so trap_exception only has what reviewers have recorded.
    db.step(
      "add_carried_from",
      """
        alter table report
          add column carried_from bigint references trap_exception,
          add check (needs_exception or carried_from is null),
          add unique (id, batch_id);
        alter table report add foreign key (carried_from, batch_id) references report (id, batch_id)
        """,
    ),
    db_rules.always(
      "release_is_cleared_or_carried",
      "batch",
      """
        status <> 'released' or exists (
          select 1 from report
          left join trap_exception on trap_exception.report_id = report.id
          where report.batch_id = batch.id
            and report.map_version = batch.released_version - 1
            and (not report.needs_exception
              or trap_exception.report_id is not null
              or report.carried_from is not null))
        """,
    ),
    db_rules.drop("release_is_cleared"),
  ]
}
