// The tables, and the rules that the database keeps for every route.
import server/db
import server/idempotency_sql

pub type Migrations {}

// At startup the server runs any of these that it hasn't run before. To change a table, add a step
// at the end, and never edit one that has run.
pub Migrations is db.Schema {
  steps = [
    // Another app has another id, so neither starts on the other's database.
    db.app_id("29f2c147a3e13e67"),
    db.step(
      "create_patch",
      """
        create table patch (
          id bigserial primary key,
          version text not null unique,
          released_on date not null,
          number_in_day integer not null check (number_in_day >= 1),
          constraint one_release_order unique (released_on, number_in_day))
        """,
    ),
    idempotency_sql.create_table,
    db.step(
      "create_account",
      """
        create table account (
          id bigserial primary key,
          name text not null unique,
          role text not null check (role in ('editor', 'moderator', 'admin')),
          token_hash bytea unique);
        insert into account (name, role) values ('admin', 'admin')
        """,
    ),
    db.step(
      "create_item",
      """
        create table item (id bigserial primary key, slug text not null unique, name text not null);
        create table statistic (
          id bigserial primary key,
          item_id bigint not null references item on delete cascade,
          slug text not null,
          unique (item_id, slug))
        """,
    ),
  ]
}
