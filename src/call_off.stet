// A planner cancels a visit's jobs all at once. That leaves what canceling each in turn would: an
// opened panel's steps, a rework set, and a redo job with its steps.
import format
import json { Json }
import sql { Row }
import server/db { Tx }
import server/http
import server/verbs { Verbs }
import ./access { Login, Planner }
import ./bodies
import ./job_status { Status }
import ./jobs
import ./planning
import ./visits { Progress, Visit }

pub fn add_routes(edit router: http.Router<Login>) {
  router.change("POST /visits/:id/call-off", call_off_visit)
}

data CalledOff is Json { progress: format.Flat<Progress>, jobs_canceled: Int }

fn call_off_visit(planner: Planner, edit tx: Tx, id: Int, body: http.Body) -> CalledOff {
  claim if succeeds {
    any visits.lock(_, asked) returned visit {
      asked == id and any outstanding_jobs(_, home) returned found {
        home == visit and any to_cancel(offered) returned chosen {
          offered == found[..]
            and planning.leave_steps(_, _, chosen[..]) returned _
            and cancel(_, _, chosen[..]) returned _
            and result.jobs_canceled == chosen.size
        }
      }
    }
  }

  bodies.check_says_nothing(body, :call_off)
  visit = visits.lock(edit tx, id)
  job_ids = to_cancel(outstanding_jobs(edit tx, visit))
  planning.leave_steps(edit tx, planner, job_ids)
  cancel(edit tx, planner, job_ids)
  CalledOff { progress: format.Flat(visits.progress(edit tx, visit)), jobs_canceled: job_ids.size }
}

// Just what decides whether a job can be canceled, since a visit may have thousands.
data JobState is Row { id: Int, status: Status, redo_of: Int? }

fn JobState.can_be_canceled(self) -> Bool {
  job_status.after(@status, :cancel, is_redo: @redo_of is not none) == :becomes(:canceled)
}

fn outstanding_jobs(edit tx: Tx, visit: Visit) -> List<JobState> {
  tx.all<JobState>(
    "select id, status, redo_of from {jobs.outstanding()} where visit_id = {visit.id}"
  )
}

// The ids of the jobs that a planner may cancel.
fn to_cancel(found: [JobState]) -> List<Int> {
  // No job is missed, which would leave its steps on the mechanics' lists.
  claim every job in found {
    if job.status is :planned | :deferred and job.redo_of is none { result.has(job.id) }
  }

  found.filter(job => job.can_be_canceled()).map(job => job.id)
}

fn cancel(edit tx: Tx, planner: Planner, job_ids: [Int]) {
  tx.execute("update {access.jobs_for(planner)} set status = 'canceled' where id = any({job_ids})")
}
