// The tables, and the rules that the database keeps for every route.
import server/db
import server/db_rules
import server/idempotency_sql

pub type Migrations {}

// At startup the server runs any of these that it hasn't run before. To change a table, add a step
// at the end, and never edit one that has run.
pub Migrations is db.Schema {
  steps = [
    // Another app has another id, so neither starts on the other's database.
    db.app_id("29f2c147a3e13e67"),
    db.step(
      "create_patch",
      """
        create table patch (
          id bigserial primary key,
          version text not null unique,
          released_on date not null,
          number_in_day integer not null check (number_in_day >= 1),
          constraint one_release_order unique (released_on, number_in_day))
        """,
    ),
    idempotency_sql.create_table,
    db.step(
      "create_account",
      """
        create table account (
          id bigserial primary key,
          name text not null unique,
          role text not null check (role in ('editor', 'moderator', 'admin')),
          token_hash bytea unique);
        insert into account (name, role) values ('admin', 'admin')
        """,
    ),
    db.step(
      "create_item",
      """
        create table item (id bigserial primary key, slug text not null unique, name text not null);
        create table statistic (
          id bigserial primary key,
          item_id bigint not null references item on delete cascade,
          slug text not null,
          unique (item_id, slug))
        """,
    ),
    db.step(
      "create_report",
      """
        create table report (
          id bigserial primary key,
          statistic_id bigint not null references statistic,
          patch_id bigint not null references patch,
          author_id bigint not null references account,
          value text not null,
          note text not null,
          state text not null default 'standing'
            check (state in ('standing', 'withdrawn', 'overruled')),
          reported_at timestamptz not null default now());
        create unique index reported_once on report (statistic_id, patch_id, value, author_id)
          where state <> 'withdrawn';
        create index report_by_statistic on report (statistic_id, id);
        create index report_by_patch on report (patch_id);
        create index report_by_author on report (author_id)
        """,
    ),
    db_rules.on_update(
      "report_is_never_rewritten",
      "report",
      """
        (new.statistic_id, new.patch_id, new.author_id, new.value, new.note, new.reported_at)
          = (old.statistic_id, old.patch_id, old.author_id, old.value, old.note, old.reported_at)
        """,
    ),
    db_rules.on_update("withdrawal_is_final", "report", "old.state <> 'withdrawn'"),
    db_rules.on_delete("report_is_never_deleted", "report", "false"),
    db.step(
      "create_ruling",
      """
        create table ruling (
          id bigserial primary key,
          report_id bigint not null references report,
          moderator_id bigint not null references account,
          verdict text not null check (verdict in ('uphold', 'overrule')),
          reason text not null,
          ruled_at timestamptz not null default now());
        create index ruling_by_report on ruling (report_id)
        """,
    ),
    db_rules.on_update(
      "overruled_report_is_never_withdrawn",
      "report",
      "not (old.state = 'overruled' and new.state = 'withdrawn')",
    ),
    db.step(
      "create_guide",
      """
        create table guide (
          id bigserial primary key,
          author_id bigint not null references account,
          title text not null,
          text text not null);
        create index guide_by_author on guide (author_id);
        create table citation (
          guide_id bigint not null references guide on delete cascade,
          statistic_id bigint not null references statistic,
          value text not null,
          primary key (guide_id, statistic_id));
        create index citation_by_statistic on citation (statistic_id)
        """,
    ),
    db_rules.always(
      "guide_cites_something",
      "guide",
      "exists (select 1 from citation where guide_id = guide.id)",
    ),
    db_rules.on_update("ruling_is_never_rewritten", "ruling", "false"),
    db_rules.on_delete("ruling_is_never_deleted", "ruling", "false"),
  ]
}
