// The tables.
import server/db
import server/idempotency_sql

pub type Migrations {}

// At startup the server runs any of these that it hasn't run before. To change a table, add a step
// at the end, and never edit one that has run.
pub Migrations is db.Schema {
  steps = [
    // Another app has another id, so neither starts on the other's database.
    db.app_id("e56d5a562ea5cbb0"),
    idempotency_sql.create_table,
    // A link is kept as its target's path, since it may lead to a page that isn't there.
    db.step(
      "create_page",
      """
        create table page (
          path text collate "C" primary key,
          title text not null,
          campaign text,
          is_published boolean not null,
          has_signup_form boolean not null,
          link_limit integer not null check (link_limit >= 0),
          topics text[] not null,
          links text[] not null)
        """,
    ),
    db.step(
      "create_account",
      """
        create table account (
          id bigserial primary key,
          name text not null,
          role text not null check (role in ('editor', 'publisher', 'admin')),
          token_hash bytea unique);
        insert into account (name, role) values ('admin', 'admin')
        """,
    ),
    // A count is kept apart from its page, since the two are uploaded in either order.
    db.step(
      "create_arrival",
      """
        create table arrival (
          path text collate "C" primary key,
          visitors integer not null check (visitors >= 0))
        """,
    ),
    // Writers lock this table's one row, so that they take turns.
    db.step(
      "create_site_lock",
      """
        create table site_lock (id integer primary key check (id = 1));
        insert into site_lock values (1)
        """,
    ),
    // These let an upload add up the site's size without reading every link.
    db.step(
      "add_page_sizes",
      """
        alter table page
          add column link_count integer not null generated always as (cardinality(links)) stored,
          add column text_bytes integer not null default 0
        """,
    ),
    // A mark has no foreign key, since it stays when its page is removed.
    db.step(
      "create_mark",
      """
        create table mark (
          path text collate "C" primary key,
          is_hidden boolean not null,
          is_final boolean not null,
          check (is_hidden or is_final))
        """,
    ),
    // Nor has a declined link, for the same reason.
    db.step(
      "create_declined_link",
      """
        create table declined_link (
          from_path text collate "C",
          to_path text collate "C",
          primary key (from_path, to_path),
          check (from_path <> to_path))
        """,
    ),
    // The pages that are there already all get 0, which spares rewriting a table that's in use.
    db.step(
      "add_page_serial_number",
      """
        alter table page add column serial_number bigint not null default 0;
        create sequence page_serial_number owned by page.serial_number;
        alter table page alter column serial_number set default nextval('page_serial_number')
        """,
    ),
  ]
}
