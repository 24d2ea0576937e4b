// Mechanics and inspectors sign steps and jobs, each in their own name.
import error
import sql
import server/db { Tx }
import server/http
import server/verbs { Verbs }
import ./access { Inspector, Login, Signer }
import ./bodies
import ./jobs { Job }
import ./step_sets { SetView }
import ./steps { JobGroup, Refusal, SignOff, Signature, StepSet }

pub fn add_routes(edit router: http.Router<Login>) {
  router.change("POST /step-sets/:id/opening", sign_opening)
  router.change("POST /jobs/:id/finish", finish_job)
  router.change("POST /step-sets/:id/closing", sign_closing)
  router.change("POST /step-sets/:id/inspection", sign_inspection)
}

fn sign_opening(signer: Signer, edit tx: Tx, id: Int, body: http.Body) -> SetView {
  bodies.check_says_nothing(body, :signature)
  step_sets.view(sign_step(edit tx, signer, id, :opening))
}

fn sign_closing(signer: Signer, edit tx: Tx, id: Int, body: http.Body) -> SetView {
  bodies.check_says_nothing(body, :signature)
  step_sets.view(sign_step(edit tx, signer, id, :closing))
}

fn sign_inspection(inspector: Inspector, edit tx: Tx, id: Int, body: http.Body) -> SetView {
  bodies.check_says_nothing(body, :signature)
  step_sets.view(sign_step(edit tx, inspector.signer, id, :inspection))
}

// Locks the set's aircraft, and returns the set as it's saved. Fails with 404 or 409.
pub fn sign_step(edit tx: Tx, signer: Signer, id: Int, sign_off: SignOff) -> StepSet {
  set = step_sets.lock(edit tx, id)
  under_way = step_sets.under_way(edit tx, set.aircraft, set.panel)
  earlier = step_sets.leading_to(edit tx, set)
  facts = steps.facts_from(set, under_way, earlier, jobs_behind(edit tx, id, earlier))
  signature = Signature { by: signer.id, at: Clock.now() }
  signed = steps.sign(set, sign_off, signature, facts) catch refusal { fail explain(refusal) }
  save_set(edit tx, signer, set, signed)
  signed
}

fn save_set(edit tx: Tx, signer: Signer, was: StepSet, now: StepSet) {
  claim before Tx.save<access.StepSets, sql.Everyone, StepSet>(_, _, from, to) {
    from == was and to == now
  }

  tx.save(access.step_sets_to_sign(signer), was, now)
}

// The jobs behind a set, or behind the earlier ones. Those are closed, so theirs are all finished.
fn jobs_behind(edit tx: Tx, set_id: Int, earlier: [StepSet]) -> List<JobGroup> {
  behind = jobs.relying_on([set_id] + earlier.map(set => set.id))
  tx.all<JobGroup>("""
    select status, finished_by, count(*) from {behind} group by status, finished_by
    """)
}

fn explain(refusal: Refusal) -> error.Error {
  match refusal {
    :already_signed => error.conflict("That step is signed already.", code: "already_signed")
    :out_of_order(next) =>
      error.conflict("The {next} has to be signed first.", code: "out_of_order")
    :panel_held(visit_id) => error.conflict(
      "This panel's opening in visit {visit_id} has to be closed and inspected first.",
      code: "panel_held",
    )
    :jobs_unfinished(count) =>
      error.conflict("Unfinished jobs still need this panel: {count}.", code: "jobs_unfinished")
    :own_work => error.conflict("Nobody may inspect their own work.", code: "own_work")
  }
}

fn finish_job(signer: Signer, edit tx: Tx, id: Int, body: http.Body) -> Job {
  bodies.check_says_nothing(body, :signature)
  job = jobs.lock(edit tx, id)
  sets = step_sets.of_job(edit tx, id)
  finished = sign_job(job, sets, Signature { by: signer.id, at: Clock.now() })
  save_job(edit tx, signer, job, finished)
  finished
}

fn save_job(edit tx: Tx, signer: Signer, was: Job, now: Job) {
  claim before Tx.save<access.Jobs, sql.Everyone, Job>(_, _, from, to) { from == was and to == now }

  tx.save(access.jobs_to_sign(signer), was, now)
}

// Returns the job as signed, or fails with 409. `sets` are those that it relies on.
fn sign_job(job: Job, sets: [StepSet], signature: Signature) -> Job {
  claim succeeds == (job.status == :planned and steps.are_all_open(job.panels, sets))
  claim if succeeds {
    result == Job { ..job, status: :finished, finished_by: signature.by, finished_at: signature.at }
  }

  status = job.status_after(:finish)
  if not steps.are_all_open(job.panels, sets) {
    fail error.conflict("All of the job's panels have to be open.", code: "panel_not_open")
  }

  Job { ..job, status, finished_by: signature.by, finished_at: signature.at }
}
