// The tables, and the rules that the database keeps whichever route or program writes to them.
import server/db
import server/idempotency_sql

pub type Migrations {}

// At startup the server runs any of these that it hasn't run before. To change a table, add a step
// at the end, and never edit one that has run.
pub Migrations is db.Schema {
  steps = [
    db.app_id("2efc0c0814199350"),
    idempotency_sql.create_table,
    db.step(
      "create_account",
      """
        create table account (
          id bigserial primary key,
          name text not null unique,
          role text not null check (role in ('planner', 'mechanic', 'inspector')),
          token_hash bytea unique)
        """,
    ),
    db.step(
      "create_template",
      "create table template (code text primary key, title text not null, panels text[] not null)",
    ),
    db.step(
      "create_visit",
      """
        create table visit (
          id bigserial primary key,
          aircraft text not null,
          title text not null,
          unique (aircraft, id))
        """,
    ),
  ]
}
