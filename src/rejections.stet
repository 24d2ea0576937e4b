// An inspector rejects a panel in place of passing it, which gives its visit rework. Anyone can
// then follow the rejection until it's cleared.
import error
import json { Json }
import sql { Row }
import server/db { Page, Tx }
import server/http
import server/owned
import server/verbs { Verbs }
import ./access { Inspector, Login }
import ./jobs { Job }
import ./names { Code }
import ./planning
import ./queries { PageReader }
import ./signing
import ./step_sets { SetView }
import ./steps { StepSet }
import ./visits

pub fn add_routes(edit router: http.Router<Login>) {
  router.change("POST /step-sets/:id/rejection", reject)
  router.query("GET /aircraft/:aircraft/rejections", list_rejections)
}

// ## Rejecting

type Reason = Text where is_reason(it), "must be 1 to 1,000 characters, and not all white space"

fn is_reason(text: Str) -> Bool { text.char_count() <= 1000 and not text.is_blank() }

type JobIds = List<Int> where it.size <= 100, "can't list more than 100 jobs"

data NewRejection is Json { reason: Reason, jobs: JobIds? = none }

fn reject(inspector: Inspector, edit tx: Tx, id: Int, new: NewRejection) -> SetView {
  claim if succeeds {
    any signing.save_set(_, _, _, saved) returned _ {
      saved.reason == new.reason
        and planning.add_rework(_, _, _, saved) returned _
        and record(_, _, saved, _) returned _
    }
  }

  rejected = signing.sign_step(edit tx, inspector.signer, id, :rejection(new.reason))
  listed = listed_jobs(edit tx, rejected, new.jobs else [])
  visit = visits.find(edit tx, rejected.visit_id)
  planning.add_rework(edit tx, inspector, visit, rejected)
  redo_jobs = listed.map(job => jobs.redo(edit tx, inspector, visit, job).id.value)
  record(edit tx, inspector, rejected, redo_jobs)
  step_sets.view(rejected)
}

// Returns each job once. Fails with 409 unless all were finished behind the set, or behind a
// rejected set that led to it.
fn listed_jobs(edit tx: Tx, set: StepSet, ids: [Int]) -> List<Job> {
  behind = jobs.relying_on([set.id] + step_sets.leading_to(edit tx, set).map(earlier => earlier.id))
  found =
    tx.all<Job>("select * from {behind} where id = any({ids}) and status = 'finished' order by id")
  if ids.first_where(id => not found.any(job => job.id.value == id)) is some(stray) {
    fail error.conflict("Job {stray} wasn't finished behind this set.", code: "not_behind")
  }

  found
}

fn record(edit tx: Tx, inspector: Inspector, rejected: StepSet, redo_jobs: [Int]) {
  tx.execute("""
    insert into {access.rejections_to_add(inspector)} (step_set_id, aircraft, redo_jobs)
    values ({rejected.id}, {rejected.aircraft}, {redo_jobs.sorted()}::bigint[])
    """)
}

// ## Following up

type Status = open | cleared
Status is Json
Status is Row

data Rejection is Json, Row {
  step_set_id: Int,
  visit_id: Int,
  panel: Text,
  reason: Text,
  signed_by: Int,
  signed_at: Moment,
  redo_jobs: List<Int>,
  status: Status,
}

data Numbered is Row { number: Int, rejection: Rejection }

data Filter is http.Query { status: Status? = none }

fn list_rejections(
  _: PageReader<Filter>,
  edit tx: Tx,
  aircraft: Code,
  filter: Filter,
  paging: owned.Wanted<100>,
) -> Page<Rejection> {
  visits.check_aircraft(edit tx, aircraft)
  var rows = of_aircraft(aircraft)
  if filter.status is some(status) { rows = rows.where("status = {status}") }
  page = tx.page<Numbered>(rows, "number", paging.page())
  Page { items: page.items.map(item => item.rejection), next: page.next }
}

// The visit holds a rejected panel, so the next pass is in that visit too. Its sets for one panel
// are signed in the order of their ids, since only the latest can be unclosed.
//
// A rejected set always has its reason and its signature, but other sets don't, so those columns
// can be null. The SQL check only lets `Rejection` read them as required if this same query says
// `is not null`.
fn of_aircraft(aircraft: Code) -> sql.Rows<Numbered> {
  """
    select number, step_set_id, visit_id, panel, reason, redo_jobs,
      inspected_by as signed_by, inspected_at as signed_at,
      case when exists (
          select from {access.step_sets()} later
          where later.visit_id = step_set.visit_id and later.panel = step_set.panel
            and later.id > step_set.id and later.inspected_by is not null and later.reason is null)
        and not exists (
          select from {access.jobs()} where job.id = any(rejection.redo_jobs) and job.status <> 'finished')
        then 'cleared' else 'open' end as status
    from {access.rejections()} join {access.step_sets()} on step_set.id = rejection.step_set_id
    where rejection.aircraft = {aircraft}
      and reason is not null and inspected_by is not null and inspected_at is not null
    """
}
