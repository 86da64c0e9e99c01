// The tables, and the rules that the database keeps for every route.
//
// The steps are a history, and later ones change what earlier ones made. This is what holds today:
// - No index stops a repeated report. `reported_once` was dropped, and `check_may_report` in
//   reports.stet refuses repeats, with the help of the plain index `report_by_value`.
// - A report's `patch_id` has no foreign key, and names a row of `patch` or of `removed_patch`. The
//   triggers `standing_report_has_a_patch` and `removal_loses_no_report` take the key's place.
// - Items and statistics also have the columns `retired_by`, `retired_because` and `retired_at`.
// Every other table, index and rule is still as its step made it.
import server/db
import server/db_rules
import server/idempotency_sql

pub type Migrations {}

// At startup the server runs any of these that it hasn't run before. To change a table, add a step
// at the end, and never edit one that has run.
pub Migrations is db.Schema {
  steps = [
    // Another app has another id, so neither starts on the other's database.
    db.app_id("29f2c147a3e13e67"),
    db.step(
      "create_patch",
      """
        create table patch (
          id bigserial primary key,
          version text not null unique,
          released_on date not null,
          number_in_day integer not null check (number_in_day >= 1),
          constraint one_release_order unique (released_on, number_in_day))
        """,
    ),
    idempotency_sql.create_table,
    db.step(
      "create_account",
      """
        create table account (
          id bigserial primary key,
          name text not null unique,
          role text not null check (role in ('editor', 'moderator', 'admin')),
          token_hash bytea unique);
        insert into account (name, role) values ('admin', 'admin')
        """,
    ),
    db.step(
      "create_item",
      """
        create table item (id bigserial primary key, slug text not null unique, name text not null);
        create table statistic (
          id bigserial primary key,
          item_id bigint not null references item on delete cascade,
          slug text not null,
          unique (item_id, slug))
        """,
    ),
    // The foreign key to `patch` and the index `reported_once` are both dropped below.
    db.step(
      "create_report",
      """
        create table report (
          id bigserial primary key,
          statistic_id bigint not null references statistic,
          patch_id bigint not null references patch,
          author_id bigint not null references account,
          value text not null,
          note text not null,
          state text not null default 'standing'
            check (state in ('standing', 'withdrawn', 'overruled')),
          reported_at timestamptz not null default now());
        create unique index reported_once on report (statistic_id, patch_id, value, author_id)
          where state <> 'withdrawn';
        create index report_by_statistic on report (statistic_id, id);
        create index report_by_patch on report (patch_id);
        create index report_by_author on report (author_id)
        """,
    ),
    db_rules.on_update(
      "report_is_never_rewritten",
      "report",
      """
        (new.statistic_id, new.patch_id, new.author_id, new.value, new.note, new.reported_at)
          = (old.statistic_id, old.patch_id, old.author_id, old.value, old.note, old.reported_at)
        """,
    ),
    db_rules.on_update("withdrawal_is_final", "report", "old.state <> 'withdrawn'"),
    db_rules.on_delete("report_is_never_deleted", "report", "false"),
    db.step(
      "create_ruling",
      """
        create table ruling (
          id bigserial primary key,
          report_id bigint not null references report,
          moderator_id bigint not null references account,
          verdict text not null check (verdict in ('uphold', 'overrule')),
          reason text not null,
          ruled_at timestamptz not null default now());
        create index ruling_by_report on ruling (report_id)
        """,
    ),
    db_rules.on_update(
      "overruled_report_is_never_withdrawn",
      "report",
      "not (old.state = 'overruled' and new.state = 'withdrawn')",
    ),
    db.step(
      "create_guide",
      """
        create table guide (
          id bigserial primary key,
          author_id bigint not null references account,
          title text not null,
          text text not null);
        create index guide_by_author on guide (author_id);
        create table citation (
          guide_id bigint not null references guide on delete cascade,
          statistic_id bigint not null references statistic,
          value text not null,
          primary key (guide_id, statistic_id));
        create index citation_by_statistic on citation (statistic_id)
        """,
    ),
    db_rules.always(
      "guide_cites_something",
      "guide",
      "exists (select 1 from citation where guide_id = guide.id)",
    ),
    db_rules.on_update("ruling_is_never_rewritten", "ruling", "false"),
    db_rules.on_delete("ruling_is_never_deleted", "ruling", "false"),
    db.step(
      "index_ruling_by_time",
      "create index concurrently if not exists ruling_by_time on ruling (ruled_at)",
    ),
    db_rules.on_insert("report_starts_standing", "report", "new.state = 'standing'"),
    // The next two are plain triggers, since a rule from db_rules with these subqueries would make
    // new reports take turns, and double the time that each takes to save. They raise the same code
    // as those rules do, so a route that breaks one gets a 500, and the log names it.
    //
    // now() is when this transaction began. An older ruling won't do, as it doesn't cover later
    // reports. One ruling may change very many reports, so the search starts from the ruling.
    db.step(
      "only_a_ruling_overrules_or_restores",
      """
        create function only_a_ruling_overrules_or_restores() returns trigger language plpgsql as $$ begin
          if exists (
            select 1 from ruling where ruled_at = now() and (
              select case ruling.verdict
                when 'overrule' then subject.id = new.id and new.state = 'overruled'
                else (subject.statistic_id, subject.patch_id) = (new.statistic_id, new.patch_id)
                  and (subject.value = new.value) = (new.state = 'standing') end
              from report subject where subject.id = ruling.report_id))
          then return null; end if;
          raise sqlstate '23R01' using constraint = tg_name;
        end $$;
        create constraint trigger only_a_ruling_overrules_or_restores after update on report
          initially deferred for each row when (new.state not in (old.state, 'withdrawn'))
          execute function only_a_ruling_overrules_or_restores()
        """,
    ),
    db.step(
      "ruling_is_carried_out",
      """
        create function ruling_is_carried_out() returns trigger language plpgsql as $$ begin
          if exists (
            select 1 from report subject
            where subject.id = new.report_id and case new.verdict
              when 'overrule' then subject.state = 'overruled'
              else subject.state = 'standing' and not exists (
                select 1 from report other
                where other.statistic_id = subject.statistic_id and other.patch_id = subject.patch_id
                  and other.state <> 'withdrawn'
                  and (other.value = subject.value) <> (other.state = 'standing')) end)
          then return null; end if;
          raise sqlstate '23R01' using constraint = tg_name;
        end $$;
        create constraint trigger ruling_is_carried_out after insert on ruling
          initially deferred for each row execute function ruling_is_carried_out()
        """,
    ),
    db.step(
      "add_item_retirement",
      """
        alter table item
          add retired_by bigint references account,
          add retired_because text,
          add retired_at timestamptz,
          add check (num_nulls(retired_by, retired_because, retired_at) in (0, 3))
        """,
    ),
    db.step(
      "add_statistic_retirement",
      """
        alter table statistic
          add retired_by bigint references account,
          add retired_because text,
          add retired_at timestamptz,
          add check (num_nulls(retired_by, retired_because, retired_at) in (0, 3))
        """,
    ),
    // These are plain triggers too. A rule from db_rules would search the citations for each new
    // statistic, and make all writers of items and guides take turns.
    db.step(
      "nothing_cited_is_retired",
      """
        create function nothing_cited_is_retired() returns trigger language plpgsql as $$
        declare is_broken boolean;
        begin
          case tg_table_name
            when 'citation' then is_broken := exists (
              select 1 from statistic join item on item.id = statistic.item_id
              where statistic.id = new.statistic_id
                and coalesce(statistic.retired_at, item.retired_at) is not null);
            when 'statistic' then is_broken := exists (
              select 1 from citation where statistic_id = new.id);
            when 'item' then is_broken := exists (
              select 1 from citation join statistic on statistic.id = citation.statistic_id
              where statistic.item_id = new.id);
          end case;
          if not is_broken then return null; end if;
          raise sqlstate '23R01' using constraint = tg_name;
        end $$;
        create trigger nothing_cited_is_retired after update on item
          for each row when (new.retired_at is not null) execute function nothing_cited_is_retired();
        create trigger nothing_cited_is_retired after update on statistic
          for each row when (new.retired_at is not null) execute function nothing_cited_is_retired();
        create trigger nothing_cited_is_retired after insert or update on citation
          for each row execute function nothing_cited_is_retired()
        """,
    ),
    // Each new report looks for its author's overruled ones. With this, that reads no standing
    // report.
    db.step(
      "index_overruled_report",
      """
        create index concurrently if not exists overruled_report
        on report (author_id, statistic_id, patch_id) where state = 'overruled'
        """,
    ),
    db.step(
      "create_noted_change",
      """
        create table noted_change (
          statistic_id bigint not null references statistic on delete cascade,
          patch_id bigint not null references patch on delete cascade,
          value text,
          primary key (statistic_id, patch_id));
        create index noted_change_by_patch on noted_change (patch_id)
        """,
    ),
    // A removed patch leaves its id and version here, for its reports to show. No id is used again.
    db.step(
      "create_removed_patch",
      "create table removed_patch (id bigint primary key, version text not null)",
    ),
    // So a report's patch is in either table, and the next two take the place of its foreign key.
    db.step(
      "standing_report_has_a_patch",
      """
        create function standing_report_has_a_patch() returns trigger language plpgsql as $$ begin
          perform 1 from patch where id = new.patch_id for key share;
          if found then return null; end if;
          raise sqlstate '23R01' using constraint = tg_name;
        end $$;
        create trigger standing_report_has_a_patch after insert or update of state on report
          for each row when (new.state = 'standing') execute function standing_report_has_a_patch()
        """,
    ),
    db.step(
      "removal_loses_no_report",
      """
        create function removal_loses_no_report() returns trigger language plpgsql as $$ begin
          if 0 = (
            select count(*) from report where patch_id = old.id
              and (state = 'standing' or not exists (select 1 from removed_patch where id = old.id)))
          then return null; end if;
          raise sqlstate '23R01' using constraint = tg_name;
        end $$;
        create constraint trigger removal_loses_no_report after delete on patch
          initially deferred for each row execute function removal_loses_no_report()
        """,
    ),
    // This locks both tables, so it takes them in the order that requests do.
    db.step(
      "let_reports_outlast_their_patch",
      "lock table patch; alter table report drop constraint report_patch_id_fkey",
    ),
    // Whether a report is a repeat depends on other rows, so this index can't be unique.
    db.step(
      "index_report_by_value",
      """
        create index concurrently if not exists report_by_value
        on report (statistic_id, patch_id, value, author_id) where state <> 'withdrawn'
        """,
    ),
    // An older build has no other check for repeats.
    db.step("drop_reported_once", "drop index concurrently if exists reported_once")
      .block_rollback(),
  ]
}
