// The life of a job.
import json { Json }
import sql { Row }

// A planned job is one that's unfinished, and is still to be done in its visit.
pub type Status = planned | finished | deferred | canceled
pub Status is Json
pub Status is Row

pub type Action = finish | defer | resume | move | cancel

// The status that an action leads to, or none if it's refused.
pub table after(status: Status, action: Action) -> Status? {
  :planned              | :finish => :finished
  :planned              | :defer  => :deferred
  :deferred             | :resume => :planned
  :planned or :deferred | :move   => :planned
  :planned or :deferred | :cancel => :canceled
  _                     | _       => none
}

// A signed job is never undone.
claim every action: Action { after(:finished, action) is none }

// A canceled job stays canceled.
claim every action: Action { after(:canceled, action) is none }

// Work is only dropped by canceling it, which the status of any job that's still to be done allows.
claim every status: Status, action: Action {
  (after(status, action) == :canceled) == (status is :planned | :deferred and action == :cancel)
}

// Only a job that has its steps can be finished, and only by a signature.
claim every status: Status, action: Action {
  (after(status, action) == :finished) == (status == :planned and action == :finish)
}
