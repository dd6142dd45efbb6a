// The tables, and the rules that the database keeps whichever route writes to them.
import server/db

pub type Migrations {}

// At startup the server runs any of these that it hasn't run before. To change a table, add a step
// at the end, and never edit one that has run.
pub Migrations is db.Schema {
  steps = [
    db.app_id("cf492e1462e08bed"),
    db.step(
      "create_company",
      "create table company (id bigserial primary key, name text not null unique)",
    ),
    db.step(
      "create_account",
      """
        create table account (
          id bigserial primary key,
          name text not null unique,
          role text not null,
          company_id bigint references company,
          token_hash bytea unique,
          check ((role = 'operator') = (company_id is not null)));
        insert into account (name, role) values ('admin', 'admin')
        """,
    ),
  ]
}
