// Finds and shows the sets of steps.
import error
import json { Json }
import sql
import server/db { Page, Tx }
import server/http
import server/owned
import server/row_ids { Id }
import server/verbs { Verbs }
import ./access { Login, StepSets }
import ./names { Code }
import ./queries { PageReader }
import ./steps { Step, StepSet, Verdict }
import ./visits

pub fn add_routes(edit router: http.Router<Login>) {
  router.query("GET /visits/:visit_id/step-sets", list_sets)
}

pub data StepView { step: Step, signed_by: Int?, signed_at: Moment? }
pub StepView is Json { writes_null = true }

pub data SetView {
  id: Id<StepSets>,
  visit_id: Int,
  panel: Text,
  next_step: Step?,
  steps: List<StepView>,
  result: Verdict?,
  reason: Text?,
  rework_of: Int?,
}

pub SetView is Json { writes_null = true }

pub fn view(set: StepSet) -> SetView {
  SetView {
    id: Id<StepSets>(set.id),
    visit_id: set.visit_id,
    panel: set.panel,
    next_step: set.next_step(),
    steps: Step.all.map(step => {
      (signed_by, signed_at) = set.signed(step)
      StepView { step, signed_by, signed_at }
    }),
    result: set.verdict(),
    reason: set.reason,
    rework_of: set.rework_of,
  }
}

// Fails with 404 if there's no such set, as when it has been removed.
pub fn find(edit tx: Tx, id: Int) -> StepSet {
  tx.find<StepSet>(access.step_sets(), id)
    else fail error.not_found("There's no such set of steps.")
}

// Locks the set's aircraft, and returns the set as it is after that wait. It may have been signed
// or removed meanwhile.
pub fn lock(edit tx: Tx, id: Int) -> StepSet {
  claim if succeeds { access.lock_aircraft returned _ }
  claim before access.lock_aircraft(_, aircraft) {
    any find(_, asked) returned set { asked == id and set.aircraft == aircraft }
  }

  claim if succeeds {
    after access.lock_aircraft returned _ { find(_, id) returned result }
  }

  access.lock_aircraft(edit tx, find(edit tx, id).aircraft)
  find(edit tx, id)
}

// The sets that a job relies on.
pub fn of_job(edit tx: Tx, job_id: Int) -> List<StepSet> {
  tx.all<StepSet>("""
    select * from {access.step_sets()}
    where id in (select need.step_set_id from {access.needs()} where need.job_id = {job_id})
    """)
}

// The set that holds this panel, in any of the aircraft's visits. A set holds it from its opening,
// or a rework set from the rejection, until its own inspection.
pub fn under_way(edit tx: Tx, aircraft: Str, panel: Str) -> StepSet? {
  tx.one<StepSet>("""
    select * from {access.step_sets()}
    where aircraft = {aircraft} and panel = {panel}
      and (opened_by is not null or rework_of is not null) and inspected_by is null
    """)
}

// The rejected sets that led to this one, of which there are none unless it's a rework set.
pub fn leading_to(edit tx: Tx, set: StepSet) -> List<StepSet> {
  latest = set.rework_of else return []
  tx.all<StepSet>("""
    with recursive rejected as (
      select * from {access.step_sets()} where id = {latest}
      union all
      select step_set.* from {access.step_sets()} join rejected on step_set.id = rejected.rework_of
    )
    select * from rejected
    """)
}

fn waits_for(step: Step) -> sql.Where<StepSets> {
  match step {
    :opening => "opened_by is null"
    :closing => "opened_by is not null and closed_by is null"
    :inspection => "closed_by is not null and inspected_by is null"
  }
}

data Filter is http.Query { panel: Code? = none, next_step: Step? = none }

fn list_sets(
  _: PageReader<Filter>,
  edit tx: Tx,
  visit_id: Int,
  filter: Filter,
  paging: owned.Wanted<100>,
) -> Page<SetView> {
  visit = visits.find(edit tx, visit_id)
  var rows = access.step_sets().where("visit_id = {visit.id}")
  if filter.panel is some(panel) { rows = rows.where("panel = {panel}") }
  if filter.next_step is some(step) { rows = rows.where(waits_for(step)) }
  page = tx.page<StepSet>(rows, "panel, id", paging.page())
  Page { items: page.items.map(view), next: page.next }
}
