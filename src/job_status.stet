// The life of a job.
import json { Json }
import sql { Row }

// A planned job is one that's unfinished, and is still to be done in its visit.
pub type Status = planned | finished | deferred | canceled
pub Status is Json
pub Status is Row
