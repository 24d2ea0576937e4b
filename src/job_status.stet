// The life of a job.
import json { Json }
import sql { Row }

// A planned job has its steps, and keeps its panels from being closed. It's what SPEC.md and the
// code `jobs_unfinished` call unfinished. A deferred job has no steps, but can be planned again. A
// job that's either of those is *outstanding*.
pub type Status = planned | finished | deferred | canceled
pub Status is Json
pub Status is Row

pub type Action = finish | defer | resume | move | cancel

pub type Outcome = becomes(Status) | wrong_status | redo_required

// What an action does to a job. A rejection needs its redo job done, so that can't be canceled.
pub table after(status: Status, action: Action, is_redo: Bool) -> Outcome {
  :planned              | :finish | _     => :becomes(:finished)
  :planned              | :defer  | _     => :becomes(:deferred)
  :deferred             | :resume | _     => :becomes(:planned)
  :planned or :deferred | :move   | _     => :becomes(:planned)
  :planned or :deferred | :cancel | false => :becomes(:canceled)
  :planned or :deferred | :cancel | true  => :redo_required
  _                     | _       | _     => :wrong_status
}

// A signed job is never undone.
claim every action: Action, is_redo: Bool { after(:finished, action, is_redo) == :wrong_status }

// A canceled job stays canceled.
claim every action: Action, is_redo: Bool { after(:canceled, action, is_redo) == :wrong_status }

// Work is only dropped by canceling it, which any outstanding job allows, unless it's a
// redo job.
claim every status: Status, action: Action, is_redo: Bool {
  (after(status, action, is_redo) == :becomes(:canceled))
    == (status is :planned | :deferred and action == :cancel and not is_redo)
}

// A redo job is only given that reason where another job would have been canceled.
claim every status: Status, action: Action, is_redo: Bool {
  (after(status, action, is_redo) == :redo_required)
    == (status is :planned | :deferred and action == :cancel and is_redo)
}

// Only a job that has its steps can be finished, and only by a signature.
claim every status: Status, action: Action, is_redo: Bool {
  (after(status, action, is_redo) == :becomes(:finished))
    == (status == :planned and action == :finish)
}
