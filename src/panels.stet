// Answers which jobs are keeping a panel open. It goes by the aircraft, since a panel that one
// visit has opened is off whichever visit the caller is working in.
import error
import json { Json }
import sql
import server/db { Page, Tx }
import server/http
import server/owned
import server/verbs { Verbs }
import ./access { Jobs, Login }
import ./jobs { Job }
import ./names { Code }
import ./queries { NoFilter, PageReader }
import ./step_sets { SetView }
import ./steps { StepSet }
import ./visits

pub fn add_routes(edit router: http.Router<Login>) {
  router.query("GET /aircraft/:aircraft/panels/:panel", show_panel)
}

data PanelView { is_open: Bool, step_set: SetView?, kept_open_by: Page<Job> }
PanelView is Json { writes_null = true }

fn show_panel(
  _: PageReader<NoFilter>,
  edit tx: Tx,
  aircraft: Code,
  panel: Code,
  paging: owned.Wanted<100>,
) -> PanelView {
  // A mistyped aircraft mustn't look as if its panels were all closed.
  visits.check_aircraft(edit tx, aircraft)

  set = step_sets.under_way(edit tx, aircraft, panel) else {
    // Nor may a mistyped panel.
    check_is_named(edit tx, aircraft, panel)
    return PanelView {
      is_open: false,
      step_set: none,
      kept_open_by: Page { items: [], next: none },
    }
  }

  PanelView {
    is_open: set.is_open(),
    step_set: step_sets.view(set),
    kept_open_by: tx.page<Job>(jobs_keeping_open(set), "id", paging.page()),
  }
}

// A rework set may have jobs before it's opened, but they aren't keeping it open. The empty page of
// a set that isn't open is still asked for, since that's what refuses a bad `after`.
fn jobs_keeping_open(set: StepSet) -> sql.Rows<Jobs> {
  if not set.is_open() { return access.jobs().where("false") }
  jobs.relying_on([set.id]).where("status = 'planned'")
}

// Fails with 404 unless a set or a job names the panel, in any of the aircraft's visits.
fn check_is_named(edit tx: Tx, aircraft: Code, panel: Code) {
  found = tx.one<Int>("""
    select 1 from {access.step_sets()} join {access.visits()} on visit.id = step_set.visit_id
    where visit.aircraft = {aircraft} and step_set.panel = {panel}
    union all
    select 1 from {access.jobs()} join {access.visits()} on visit.id = job.visit_id
    where visit.aircraft = {aircraft} and {panel} = any(job.panels)
    limit 1
    """)
  if found is none {
    fail error.not_found("No job or set of that aircraft names that panel.")
  }
}
