// A visit is one stay of an aircraft in the hangar.
import error
import format
import json { Json }
import sql { Row }
import server/db { Page, Tx }
import server/http { Created }
import server/owned
import server/row
import server/row_ids { Id }
import server/verbs { Verbs }
import ./access { Login, Planner, Visits }
import ./names { Code, Title }
import ./queries { PageReader, Reader }

pub fn add_routes(edit router: http.Router<Login>) {
  router.change("POST /visits", add_visit)
  router.read("GET /visits", list_visits)
  router.query("GET /visits/:id", show_visit)
}

data NewVisit is Json { aircraft: Code, title: Title }
pub data Visit is Json, Row { id: Id<Visits>, aircraft: Text, title: Text }

// Fails with 404 if there's no such visit.
pub fn find(edit tx: Tx, id: Int) -> Visit {
  tx.find<Visit>(access.visits(), id) else fail error.not_found("There's no such visit.")
}

// Like `find`, but also locks the visit's aircraft.
pub fn lock(edit tx: Tx, id: Int) -> Visit {
  claim if succeeds { find(_, id) returned result }
  claim if succeeds { access.lock_aircraft(_, result.aircraft) returned _ }

  visit = find(edit tx, id)
  access.lock_aircraft(edit tx, visit.aircraft)
  visit
}

// Fails with 404 if the aircraft has no visits.
pub fn check_aircraft(edit tx: Tx, aircraft: Code) {
  if tx.one<Int>("select 1 from {access.aircraft()} where registration = {aircraft}") is none {
    fail error.not_found("That aircraft has no visits.")
  }
}

fn add_visit(planner: Planner, edit tx: Tx, new: NewVisit) -> Created<Visit> {
  unhyphenated = new.aircraft.replace("-", "")
  access.lock_spellings(edit tx, unhyphenated)
  check_spelling(new.aircraft, known_spellings(edit tx, unhyphenated))

  tx.execute("""
    insert into {access.aircraft_for(planner)} (registration) values ({new.aircraft})
    on conflict (registration) do nothing
    """)
  Created(row.required(tx.execute_one<Visit>("""
    insert into {access.visits_for(planner)} (aircraft, title) values ({new.aircraft}, {new.title})
    returning *
    """)))
}

data Spelling is Row { registration: Text, has_visits: Bool }

// There's one at most, except in a database from before second spellings were refused.
fn known_spellings(edit tx: Tx, unhyphenated: Str) -> List<Spelling> {
  tx.all<Spelling>("""
    select registration,
      exists (select from {access.visits()} where visit.aircraft = aircraft.registration) as has_visits
    from {access.aircraft()} where replace(registration, '-', '') = {unhyphenated}
    order by registration
    """)
}

// Fails with 409 unless the aircraft is new, or is spelled in a way that stands. Those that have
// visits stand. If none has, as after an import, they all do.
fn check_spelling(aircraft: Str, known: [Spelling]) {
  any_has_visits = known.any(spelling => spelling.has_visits)
  standing = known.filter(spelling => spelling.has_visits or not any_has_visits)
  if standing.any(spelling => spelling.registration == aircraft) { return }
  first = standing.first() else return

  // An error's own message is logged, so it can't quote stored text. `main.error_response` sends
  // the caller this sentence in its place.
  fail error.with_sentence(
    error.conflict("That aircraft is known by another spelling.", code: "aircraft_spelling"),
    `That aircraft is known as {known}.`,
    [("known", first.registration)],
  )
}

data Filter is http.Query { aircraft: Code? = none }

fn list_visits(_: PageReader<Filter>, filter: Filter, paging: owned.Wanted<100>) -> Page<Visit> {
  var rows = access.visits()
  if filter.aircraft is some(aircraft) { rows = rows.where("aircraft = {aircraft}") }
  db.page<Visit>(rows, "id", paging.page())
}

pub data WorkLeft is Json, Row { jobs: Int, openings: Int, closings: Int, inspections: Int }
pub data Progress is Json { visit: format.Flat<Visit>, work_left: WorkLeft }

fn show_visit(_: Reader, edit tx: Tx, id: Int) -> Progress { progress(edit tx, find(edit tx, id)) }

// A deferred redo job has no steps, but is still counted, since its repair has yet to be redone.
pub fn progress(edit tx: Tx, visit: Visit) -> Progress {
  id = visit.id
  work_left = row.required(tx.one<WorkLeft>("""
    select
      (select count(*) from {access.jobs()} where visit_id = {id}
        and (status = 'planned' or (status = 'deferred' and redo_of is not null))) as jobs,
      count(*) - count(opened_by) as openings,
      count(*) - count(closed_by) as closings,
      count(*) - count(inspected_by) as inspections
    from {access.step_sets()} where visit_id = {id}
    """))
  Progress { visit: format.Flat(visit), work_left }
}
