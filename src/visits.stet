// A visit is one stay of an aircraft in the hangar.
import error
import json { Json }
import sql { Row }
import server/db { Page, Tx }
import server/http { Created, SignedIn }
import server/owned
import server/row
import server/row_ids { Id }
import server/verbs { Verbs }
import ./access { Planner, Visits }
import ./names { Code, Title }

pub fn add_routes(edit router: http.Router<Text>) {
  router.change("POST /visits", add_visit)
  router.read("GET /visits", list_visits)
}

data NewVisit is Json { aircraft: Code, title: Title }
pub data Visit is Json, Row { id: Id<Visits>, aircraft: Text, title: Text }

// Fails with 404 if there's no such visit.
pub fn find(edit tx: Tx, id: Int) -> Visit {
  tx.find<Visit>(access.visits(), id) else fail error.not_found("There's no such visit.")
}

fn add_visit(planner: Planner, edit tx: Tx, new: NewVisit) -> Created<Visit> {
  Created(row.required(tx.execute_one<Visit>("""
    insert into {access.visits_for(planner)} (aircraft, title) values ({new.aircraft}, {new.title})
    returning *
    """)))
}

data Filter is http.Query { aircraft: Code? = none }

fn list_visits(_: SignedIn<Text>, filter: Filter, paging: owned.Wanted<100>) -> Page<Visit> {
  var rows = access.visits()
  if filter.aircraft is some(aircraft) { rows = rows.where("aircraft = {aircraft}") }
  db.page<Visit>(rows, "id", paging.page())
}
