// The bus companies that the city pays.
import error
import json { Json }
import sql { Row }
import server/db { Page, Tx }
import server/http { Created, Staff }
import server/owned
import server/verbs { Verbs }
import ./access { Viewer }

pub fn add_routes(edit router: http.Router<Text>) {
  router.query("GET /companies", list_companies)
  router.change("POST /companies", add_company)
}

pub type Name = Text where 1 <= it.char_count() <= 200

data NewCompany is Json { name: Name }
data Company is Json, Row { id: Int, name: Text }

fn add_company(admin: Staff<Text>, edit tx: Tx, new: NewCompany) -> Created<Company> {
  added = tx.execute_one<Company>("""
    insert into {access.companies_for_admin(admin)} (name) values ({new.name})
    on conflict (name) do nothing returning *
    """)
  Created(added else fail error.conflict("A company has that name.", code: "name_taken"))
}

fn list_companies(viewer: Viewer, edit tx: Tx, paging: owned.Wanted<200>) -> Page<Company> {
  tx.page<Company>(access.companies(viewer), "id", paging.page())
}

pub fn must_exist(admin: Staff<Text>, edit tx: Tx, id: Int) {
  if tx.find<Company>(access.companies_for_admin(admin), id) is none {
    fail error.not_found("There's no such company.")
  }
}
