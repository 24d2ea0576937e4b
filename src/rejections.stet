// An inspector rejects a panel in place of passing it, which gives its visit rework.
import error
import json { Json }
import server/db { Tx }
import server/http
import server/verbs { Verbs }
import ./access { Inspector, Login }
import ./jobs { Job }
import ./planning
import ./signing
import ./step_sets { SetView }
import ./steps { StepSet }
import ./visits

pub fn add_routes(edit router: http.Router<Login>) {
  router.change("POST /step-sets/:id/rejection", reject)
}

type Reason = Text where is_reason(it), "must be 1 to 1,000 characters, and not all white space"

fn is_reason(text: Str) -> Bool { text.char_count() <= 1000 and not text.is_blank() }

type JobIds = List<Int> where it.size <= 100, "can't list more than 100 jobs"

data NewRejection is Json { reason: Reason, jobs: JobIds? = none }

fn reject(inspector: Inspector, edit tx: Tx, id: Int, new: NewRejection) -> SetView {
  rejected = signing.sign_step(edit tx, inspector.signer, id, :rejection(new.reason))
  listed = listed_jobs(edit tx, rejected, new.jobs else [])
  visit = visits.find(edit tx, rejected.visit_id)
  planning.add_rework(edit tx, inspector, visit, rejected)
  for job in listed { _ = jobs.redo(edit tx, inspector, visit, job) }
  step_sets.view(rejected)
}

// Returns each job once. Fails with 409 unless all were finished behind the set, or behind a
// rejected set that led to it.
fn listed_jobs(edit tx: Tx, set: StepSet, ids: [Int]) -> List<Job> {
  behind = jobs.relying_on([set.id] + step_sets.leading_to(edit tx, set).map(earlier => earlier.id))
  found =
    tx.all<Job>("select * from {behind} where id = any({ids}) and status = 'finished' order by id")
  if ids.first_where(id => not found.any(job => job.id.value == id)) is some(stray) {
    fail error.conflict("Job {stray} wasn't finished behind this set.", code: "not_behind")
  }

  found
}
