// A job is a template's copy in a visit.
import error
import json { Json }
import sql { Row }
import server/db { Page, Tx }
import server/http { Created }
import server/owned
import server/row
import server/row_ids { Id }
import server/verbs { Verbs }
import ./access { Assigner, Inspector, Jobs, Login, Planner }
import ./bodies
import ./job_status { Action, Status }
import ./names { Code }
import ./planning
import ./queries { PageReader, Reader }
import ./templates
import ./visits { Visit }

pub fn add_routes(edit router: http.Router<Login>) {
  router.change("POST /visits/:visit_id/jobs", add_job)
  router.query("GET /visits/:visit_id/jobs", list_jobs)
  router.query("GET /jobs/:id", show_job)
  router.change("POST /jobs/:id/defer", defer_job)
  router.change("POST /jobs/:id/resume", resume_job)
  router.change("POST /jobs/:id/cancel", cancel_job)
  router.change("POST /jobs/:id/move", move_job)
}

pub data Job {
  id: Id<Jobs>,
  visit_id: Int,
  template: Text,
  title: Text,
  panels: List<Text>,
  status: Status,
  finished_by: Int?,
  finished_at: Moment?,
  // The job that a rejection listed, and that this one does again.
  redo_of: Int? = none,
}

pub Job is Json { writes_null = true }
pub Job is Row

// Fails with 404 if there's no such job.
pub fn find(edit tx: Tx, id: Int) -> Job {
  tx.find<Job>(access.jobs(), id) else fail error.not_found("There's no such job.")
}

// Locks the job's aircraft, and returns the job as it is after that wait. It may have moved
// meanwhile, but never to another aircraft.
pub fn lock(edit tx: Tx, id: Int) -> Job {
  claim if succeeds { visits.lock returned _ }
  claim before visits.lock(_, visit_id) {
    any find(_, asked) returned job { asked == id and job.visit_id == visit_id }
  }

  claim if succeeds {
    after visits.lock returned _ { find(_, id) returned result }
  }

  _ = visits.lock(edit tx, find(edit tx, id).visit_id)
  find(edit tx, id)
}

// The planned and finished jobs that are behind any of these sets of steps.
pub fn relying_on(set_ids: [Int]) -> sql.Rows<Jobs> {
  access.jobs().where(
    "id in (select need.job_id from {access.needs()} where need.step_set_id = any({set_ids}))"
  )
}

pub fn outstanding() -> sql.Rows<Jobs> { access.jobs().where("status in ('planned', 'deferred')") }

data NewJob is Json { template: Code }

fn add_job(planner: Planner, edit tx: Tx, visit_id: Int, new: NewJob) -> Created<Job> {
  visit = visits.lock(edit tx, visit_id)
  template = templates.find(edit tx, new.template)
  work = Work { template: template.code.value, title: template.title, panels: template.panels }
  Created(plan(edit tx, planner.assigner(), visit, work))
}

// Returns the job's outstanding redo job, wherever that is, or else adds one to the visit.
pub fn redo(edit tx: Tx, inspector: Inspector, visit: Visit, job: Job) -> Job {
  existing = tx.one<Job>("select * from {outstanding()} where redo_of = {job.id}")
  work = Work {
    template: job.template,
    title: job.title,
    panels: job.panels,
    redo_of: job.id.value,
  }

  existing else plan(edit tx, inspector.assigner(), visit, work)
}

// What a new job copies from a template, or from the job that it redoes.
data Work { template: Text, title: Text, panels: List<Text>, redo_of: Int? = none }

fn plan(edit tx: Tx, by: Assigner, visit: Visit, work: Work) -> Job {
  job = insert(edit tx, by, visit, work)
  planning.join_steps(edit tx, by, visit, job.id.value, job.panels)
  job
}

fn insert(edit tx: Tx, by: Assigner, visit: Visit, work: Work) -> Job {
  Work { template, title, panels, redo_of } = work
  row.required(tx.execute_one<Job>("""
    insert into {access.jobs_to_add(by)} (visit_id, template, title, panels, status, redo_of)
    values ({visit.id}, {template}, {title}, {panels}::text[], 'planned', {redo_of})
    returning *
    """))
}

fn show_job(_: Reader, edit tx: Tx, id: Int) -> Job { find(edit tx, id) }

data Filter is http.Query { status: Status? = none, panel: Code? = none }

fn list_jobs(
  _: PageReader<Filter>,
  edit tx: Tx,
  visit_id: Int,
  filter: Filter,
  paging: owned.Wanted<100>,
) -> Page<Job> {
  visit = visits.find(edit tx, visit_id)
  var rows = access.jobs().where("visit_id = {visit.id}")
  if filter.status is some(status) { rows = rows.where("status = {status}") }
  if filter.panel is some(panel) { rows = rows.where("{panel} = any(panels)") }
  tx.page<Job>(rows, "id", paging.page())
}

// Fails with 409 if the job doesn't allow the action.
pub fn Job.status_after(self, action: Action) -> Status {
  match job_status.after(@status, action, is_redo: @redo_of is not none) {
    :becomes(status) => status
    :wrong_status =>
      fail error.conflict("Can't {action} a job that's {@status}.", code: "wrong_status")
    :redo_required =>
      fail error.conflict("A rejection needs this job to be done.", code: "redo_required")
  }
}

fn defer_job(planner: Planner, edit tx: Tx, id: Int, body: http.Body) -> Job {
  bodies.check_says_nothing(body, :replan)
  replan(edit tx, planner, id, :defer)
}

fn resume_job(planner: Planner, edit tx: Tx, id: Int, body: http.Body) -> Job {
  bodies.check_says_nothing(body, :replan)
  replan(edit tx, planner, id, :resume)
}

fn cancel_job(planner: Planner, edit tx: Tx, id: Int, body: http.Body) -> Job {
  bodies.check_says_nothing(body, :replan)
  replan(edit tx, planner, id, :cancel)
}

data Move is Json { visit_id: Int }

fn move_job(planner: Planner, edit tx: Tx, id: Int, move: Move) -> Job {
  replan(edit tx, planner, id, :move_to(move.visit_id))
}

// What a planner can do to a job. A move has the id of the visit that the job goes to.
type PlanChange = defer | resume | cancel | move_to(Int)

fn PlanChange.action(self) -> Action {
  match self {
    :defer => :defer
    :resume => :resume
    :cancel => :cancel
    :move_to(_) => :move
  }
}

// Takes the job off its steps, and gives it steps again if it ends up planned.
fn replan(edit tx: Tx, planner: Planner, id: Int, change: PlanChange) -> Job {
  job = lock(edit tx, id)
  status = job.status_after(change.action())
  home = visits.find(edit tx, job.visit_id)
  visit = if change is :move_to(visit_id) { destination(edit tx, home, visit_id) } else { home }
  changed = Job { ..job, status, visit_id: visit.id.value }

  planning.leave_steps(edit tx, planner, [id])
  save(edit tx, planner, job, changed)
  if status == :planned {
    planning.join_steps(edit tx, planner.assigner(), visit, id, job.panels)
  }

  changed
}

fn save(edit tx: Tx, planner: Planner, was: Job, now: Job) {
  claim before Tx.save<Jobs, sql.Everyone, Job>(_, _, from, to) { from == was and to == now }

  tx.save(access.jobs_for(planner), was, now)
}

// A job that moved to another aircraft would never be done on its own.
fn destination(edit tx: Tx, home: Visit, visit_id: Int) -> Visit {
  visit = visits.find(edit tx, visit_id)
  if visit.id == home.id {
    fail error.conflict("The job is in that visit already.", code: "same_visit")
  }

  if visit.aircraft != home.aircraft {
    fail error.conflict("That visit is for another aircraft.", code: "other_aircraft")
  }

  visit
}
