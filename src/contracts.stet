// A contract's terms never change. For new terms, the city adds a contract and orders trips under
// it.
import error
import json { Json }
import sql { Row }
import server/db { Page, Tx }
import server/http { Created, Staff }
import server/owned
import server/row
import server/verbs { Verbs }
import ./access { Viewer }
import ./companies { Name }
import ./terms { Terms }

pub fn add_routes(edit router: http.Router<Text>) {
  router.query("GET /contracts", list_contracts)
  router.query("GET /contracts/:id", show_contract)
  router.change("POST /contracts", add_contract)
}

pub data Contract is Json, Row { id: Int, number: Text, company_id: Int, terms: Terms }

fn list_contracts(viewer: Viewer, edit tx: Tx, paging: owned.Wanted<200>) -> Page<Contract> {
  tx.page<Contract>(access.contracts(viewer), "id", paging.page())
}

fn show_contract(viewer: Viewer, edit tx: Tx, id: Int) -> Contract {
  error.found(tx.find<Contract>(access.contracts(viewer), id))
}

data NewContract is Json, Row { number: Name, company_id: Int, terms: Terms }

fn add_contract(admin: Staff<Text>, edit tx: Tx, new: NewContract) -> Created<Contract> {
  companies.must_exist(admin, edit tx, new.company_id)
  contracts = access.contracts_for_admin(admin)
  if tx.insert_all_new_and_count(contracts, "number", [copy new]) == 0 {
    fail error.conflict("A contract has that number.", code: "number_taken")
  }

  Created(row.required(tx.one<Contract>("select * from {contracts} where number = {new.number}")))
}
