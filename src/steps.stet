// The rules for a panel's steps, as plain functions. planning.stet and signing.stet read the facts
// from the database, and save what these decide.
import json { Json }
import sql { Row }
import ./job_status { Status }

pub type Step = opening | closing | inspection
pub Step is Json

// What a signature says. A rejection takes the inspection's place, and has its reason.
pub type SignOff = opening | closing | inspection | rejection(Text)

pub fn SignOff.step(self) -> Step {
  match self {
    :opening => :opening
    :closing => :closing
    :inspection | :rejection(_) => :inspection
  }
}

pub type Verdict = passed | rejected
pub Verdict is Json

pub data Signature { by: Int, at: Moment }

// The steps for having a panel off once, which all of a visit's jobs behind it share. The three are
// one record, so there can't be an opening without its closing.
pub data StepSet {
  id: Int,
  visit_id: Int,
  aircraft: Text,
  panel: Text,
  opened_by: Int? = none,
  opened_at: Moment? = none,
  closed_by: Int? = none,
  closed_at: Moment? = none,
  inspected_by: Int? = none,
  inspected_at: Moment? = none,
  // Why its inspector rejected it. An inspection with no reason is a pass.
  reason: Text? = none,
  // The rejected set that this one puts right.
  rework_of: Int? = none,
}

pub StepSet is Row

// Who signed the step, and when.
pub fn StepSet.signed(self, step: Step) -> (Int?, Moment?) {
  match step {
    :opening => (@opened_by, @opened_at)
    :closing => (@closed_by, @closed_at)
    :inspection => (@inspected_by, @inspected_at)
  }
}

// The step that's next to be signed.
pub fn StepSet.next_step(self) -> Step? {
  if @opened_by is none { return :opening }
  if @closed_by is none { return :closing }
  if @inspected_by is none { return :inspection }
  none
}

pub fn StepSet.is_open(self) -> Bool {
  claim result == (@opened_by is not none and @closed_by is none)

  @next_step() == :closing
}

pub fn StepSet.verdict(self) -> Verdict? {
  if @inspected_by is none { return none }
  if @reason is none { :passed } else { :rejected }
}

// ## Planning

// The set that a new job behind `panel` joins. If there's none, the job needs a fresh opening.
pub fn set_to_join(sets: [StepSet], panel: Str) -> StepSet? {
  claim (result is none) == every set in sets { set.panel != panel or set.closed_by is not none }

  // A job never relies on a panel that has been closed again, or on another panel.
  claim if result is some(set) {
    sets.has(set) and set.panel == panel and set.closed_by is none
  }

  sets.first_where(set => set.panel == panel and set.closed_by is none)
}

// The sets to remove after a job has left them. `needed` has the ids of those that still have a
// job.
pub fn needless(sets: [StepSet], needed: [Int]) -> List<StepSet> {
  claim every set in sets {
    if set.opened_by is none and set.rework_of is none and not needed.has(set.id) {
      result.has(set)
    }
  }

  // An opened panel keeps its closing, a rejected one keeps its rework, and no job loses its steps.
  claim every set in result {
    sets.has(set) and set.opened_by is none and set.rework_of is none and not needed.has(set.id)
  }

  sets.filter(
    set => set.next_step() == :opening and set.rework_of is none and not needed.has(set.id)
  )
}

// ## Signing

// Whether a job behind `panels` can be signed as finished. `sets` are those that it relies on.
pub fn are_all_open(panels: [Text], sets: [StepSet]) -> Bool {
  claim result == every panel in panels {
    any set in sets {
      set.panel == panel and set.opened_by is not none and set.closed_by is none
    }
  }

  panels.all(panel => sets.any(set => set.panel == panel and set.is_open()))
}

// What a signature depends on, beyond the set itself.
pub data Facts {
  // The visit in which another set holds this panel of the aircraft.
  panel_held_by: Int?,
  // How many planned jobs are behind the set.
  planned_jobs: Int,
  // Everyone who has signed a job behind the set, or behind a rejected set that led to it.
  job_signers: List<Int>,
  // The rejected sets that led to this one.
  earlier: List<StepSet>,
}

pub type Count = Int where it >= 1

// Those of a set's jobs that have the same status and the same signer.
pub data JobGroup { status: Status, finished_by: Int?, count: Count }
pub JobGroup is Row

// `under_way` is the set that holds the aircraft's panel, which may be `set` itself.
pub fn facts_from(
  set: StepSet,
  under_way: StepSet?,
  earlier: [StepSet],
  behind: [JobGroup],
) -> Facts {
  claim (result.panel_held_by is none) == (under_way is none or under_way?.id == set.id)
  claim result.earlier == earlier
  claim result.planned_jobs >= 0
  claim (result.planned_jobs == 0) == every group in behind { group.status != :planned }
  claim every person: Int {
    result.job_signers.has(person) == any group in behind { group.finished_by == person }
  }

  Facts {
    panel_held_by: if under_way?.id == set.id { none } else { under_way?.visit_id },
    planned_jobs: behind.sum(group => if group.status == :planned { group.count } else { 0 }),
    job_signers: behind.filter_map(group => group.finished_by),
    earlier,
  }
}

pub type Refusal =
  | already_signed
  | out_of_order(Step)
  | panel_held(Int)
  | jobs_unfinished(Int)
  | own_work

// Nothing is signed before the step that comes ahead of it.
spec fn is_in_order(set: StepSet) -> Bool {
  (set.closed_by is none or set.opened_by is not none)
    and (set.inspected_by is none or set.closed_by is not none)
}

spec fn is_allowed(set: StepSet, sign_off: SignOff, signer: Int, facts: Facts) -> Bool {
  match sign_off {
    :opening => set.opened_by is none and facts.panel_held_by is none
    :closing => set.opened_by is not none and set.closed_by is none and facts.planned_jobs == 0
    :inspection | :rejection(_) => set.closed_by is not none
      and set.inspected_by is none
      and set.opened_by != signer
      and set.closed_by != signer
      and not facts.job_signers.has(signer)
      and every rejected in facts.earlier {
        rejected.opened_by != signer and rejected.closed_by != signer
      }
  }
}

// Rejecting a set isn't work.
fn StepSet.is_work_of(self, person: Int) -> Bool { @opened_by == person or @closed_by == person }

// Returns the set with one more step signed.
pub fn sign(set: StepSet, sign_off: SignOff, signature: Signature, facts: Facts) -> StepSet {
  claim if is_in_order(set) { succeeds == is_allowed(set, sign_off, signature.by, facts) }
  claim if succeeds {
    result == match sign_off {
      :opening => StepSet { ..set, opened_by: signature.by, opened_at: signature.at }
      :closing => StepSet { ..set, closed_by: signature.by, closed_at: signature.at }
      :inspection => StepSet {
        ..set,
        inspected_by: signature.by,
        inspected_at: signature.at,
        reason: none,
      }
      :rejection(reason) => StepSet {
        ..set,
        inspected_by: signature.by,
        inspected_at: signature.at,
        reason,
      }
    }
  }

  // No step is skipped.
  claim if succeeds and is_in_order(set) { is_in_order(result) }

  // No signature is lost or replaced.
  claim if succeeds and set.opened_by is not none {
    result.opened_by == set.opened_by and result.opened_at == set.opened_at
  }

  claim if succeeds and set.closed_by is not none {
    result.closed_by == set.closed_by and result.closed_at == set.closed_at
  }

  claim if succeeds and set.inspected_by is not none {
    result.inspected_by == set.inspected_by and result.inspected_at == set.inspected_at
  }

  // A rejection never becomes a pass, or the other way around.
  claim if succeeds and set.inspected_by is not none { result.reason == set.reason }

  // A panel is never closed over a planned job.
  claim if succeeds and facts.planned_jobs > 0 { result.closed_by == set.closed_by }

  // Nobody passes or rejects their own work, including work from before a rejection.
  claim if succeeds and set.inspected_by is none and result.inspected_by is some(inspector) {
    result.opened_by != inspector
      and result.closed_by != inspector
      and not facts.job_signers.has(inspector)
      and every rejected in facts.earlier {
        rejected.opened_by != inspector and rejected.closed_by != inspector
      }
  }

  step = sign_off.step()
  (signer, _) = set.signed(step)
  if signer is not none { fail Refusal.already_signed }
  next = set.next_step() else fail Refusal.already_signed
  if step != next { fail Refusal.out_of_order(next) }

  Signature { by, at } = signature
  match step {
    :opening => {
      if facts.panel_held_by is some(visit_id) { fail Refusal.panel_held(visit_id) }
      StepSet { ..set, opened_by: by, opened_at: at }
    }
    :closing => {
      if facts.planned_jobs != 0 { fail Refusal.jobs_unfinished(facts.planned_jobs) }
      StepSet { ..set, closed_by: by, closed_at: at }
    }
    :inspection => {
      if set.is_work_of(by)
          or facts.earlier.any(rejected => rejected.is_work_of(by))
          or facts.job_signers.has(by) {
        fail Refusal.own_work
      }

      reason: Text? = if sign_off is :rejection(why) { why } else { none }
      StepSet { ..set, inspected_by: by, inspected_at: at, reason }
    }
  }
}
