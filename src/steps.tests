const mo = 1
const meg = 2
const ida = 3

fn by(signer: Int) -> Signature { Signature { by: signer, at: Moment.epoch() } }

fn clear() -> Facts {
  Facts { panel_held_by: none, planned_jobs: 0, job_signers: [], earlier: [] }
}

fn planned() -> StepSet {
  StepSet { id: 1, visit_id: 1, aircraft: "G-ABCD", panel: "191AL" }
}

fn opened() -> StepSet { sign(planned(), :opening, by(mo), clear()) }
fn closed() -> StepSet { sign(opened(), :closing, by(meg), clear()) }

test "a job joins its panel's set until that is closed" {
  expect set_to_join([], "191AL") is none
  expect set_to_join([planned()], "191AR") is none
  expect set_to_join([opened()], "191AL") == opened()
  expect set_to_join([closed()], "191AL") is none
  expect set_to_join([closed(), planned()], "191AL") == planned()
}

test "only an unopened set with no jobs is needless" {
  expect needless([planned()], []) == [planned()]
  expect needless([planned()], [1]).is_empty()
  expect needless([opened(), closed()], []).is_empty()
}

test "a job's panels are all open only if each has an open set" {
  expect are_all_open([], [])
  expect are_all_open(["191AL"], [opened()])
  expect not are_all_open(["191AL"], [each(planned(), closed())])
  expect not are_all_open(["191AL"], [])
  expect not are_all_open(["191AL", "191AR"], [opened(), opened()])
}

test "the facts count the planned jobs, and list everyone who signed one" {
  behind = [
    JobGroup { status: :finished, finished_by: mo, count: 4 },
    JobGroup { status: :planned, finished_by: none, count: 2 },
    JobGroup { status: :finished, finished_by: ida, count: 1 },
  ]

  expect facts_from(planned(), none, [], []) == clear()
  expect facts_from(planned(), planned(), [], []) == clear()
  expect facts_from(StepSet { ..planned(), id: 2 }, opened(), [closed()], behind)
    == Facts { panel_held_by: 1, planned_jobs: 2, job_signers: [mo, ida], earlier: [closed()] }
}

test "steps are signed once each, in order" {
  expect sign(planned(), :closing, by(mo), clear()) fails :out_of_order(:opening)
  expect sign(opened(), :inspection, by(ida), clear()) fails :out_of_order(:closing)
  expect sign(opened(), :opening, by(meg), clear()) fails :already_signed
  expect sign(closed(), :inspection, by(ida), clear()).next_step() is none
}

test "each step is refused for its own reason" {
  expect sign(planned(), :opening, by(mo), Facts { ..clear(), panel_held_by: 7 }) fails :panel_held(
    7
  )
  expect sign(opened(), :closing, by(mo), Facts {
    ..clear(),
    planned_jobs: 2,
  }) fails :jobs_unfinished(2)

  expect sign(closed(), :inspection, by(each(mo, meg, ida)), Facts {
    ..clear(),
    job_signers: [ida],
  }) fails :own_work
}
