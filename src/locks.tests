// The races in races.tests only show a missing lock if they happen on a bad order. These leave
// nothing to chance: the test holds an aircraft's lock itself, and has requests queue behind it.
import json
import keys { KeyChecks }
import tasks
import server/db { Db }
import server/scenarios { Reply }
import server/test_db
import ./scene { Hangar, server_keys, with_hangar }

with scenarios, Keys, KeyChecks = server_keys()

// An aircraft with two visits, each of which has a job behind panel A. `job` and `set` are the
// first visit's.
data Bay { aircraft: Text, first: Hangar, second: Hangar, job: Int, set: Int, second_set: Int }

type Request =
  | add
  | defer
  | resume
  | cancel
  | move
  | call_off
  | open
  | open_in_second_visit
  | finish
  | close
  | inspect
  | reject
  | reject_with_job

fn Bay.send(self, request: Request) -> Reply {
  Hangar { pat, mo, ida, visit } = @first
  match request {
    :add => pat.post("/visits/{visit}/jobs", `{"template":"JOB"}`)
    :defer | :resume | :cancel => @first.replan(@job, request.name)
    :move => @first.move(@job, @second.visit)
    :call_off => @first.call_off()
    :open => scene.sign(mo, @set, "opening")
    :open_in_second_visit => scene.sign(mo, @second_set, "opening")
    :finish => scene.finish(mo, @job)
    :close => scene.sign(mo, @set, "closing")
    :inspect => scene.sign(ida, @set, "inspection")
    :reject => scene.reject(ida, @set)
    :reject_with_job => scene.reject(ida, @set, [@job])
  }
}

fn new_bay(hangar: Hangar, aircraft: Str, history: [Request]) -> Bay {
  visits = List.filled_by(2, _ => hangar.next_visit(aircraft))
  jobs = visits.map(visit => visit.add_job(["A"]))
  sets = visits.map(each => each.mo.get("/visits/{each.visit}/step-sets").int_at("items.0.id"))
  (first, second) = (visits[0], visits[1])
  bay = Bay { aircraft, first, second, job: jobs[0], set: sets[0], second_set: sets[1] }
  for request in history { expect bay.send(request).status() == 200 }
  bay
}

// The replies and the state that they left, with no ids, so that two aircraft can be compared.
fn Bay.outcome(self, replies: [Reply]) -> List<Text> {
  var lines = replies.map(reply => {
    if reply.status() == 409 { scene.refusal(reply) } else { "{reply.status()}" }
  })

  for visit in [@first, @second] {
    lines.push(visit.plan())
    page = json.parse(visit.mo.get("/visits/{visit.visit}/jobs").body)
    for job in page.at("items").items() { lines.push(job.at("status").text()) }
  }

  lines
}

const hold_time = 1s

// The lock is a shared one, so a route only waits for it if its own keeps other routes out too.
fn hold_lock(aircraft: Str) {
  with db.Pool = db.new_pool(), Db = test_db.of_scene() {
    db.transaction_no_retry(tx => {
      held = tx.one<Int>(
        db.unchecked("select 1 from aircraft where registration = {aircraft} for share")
      )
      expect held == 1
      _ = tasks.sleep(hold_time)
    })
  }
}

// Sends the requests in turn while an aircraft is locked. Returns each reply, and whether it
// waited.
fn Bay.send_while_locked(self, aircraft: Str, requests: [Request]) -> List<(Reply, Bool)> {
  began = Clock.monotonic()
  (_, replies) = tasks.all(
    () => hold_lock(aircraft),
    () => tasks.map_index(requests.size, at => {
      _ = tasks.sleep(100ms * (at + 1))
      reply = @send(requests[at])
      (reply, Clock.monotonic() - began >= hold_time)
    }),
  )

  replies
}

// Each is a history, and the requests that can succeed after it.
fn stages() -> List<(List<Request>, List<Request>)> {
  [
    ([], [:add, :defer, :cancel, :move, :call_off, :open, :open_in_second_visit]),
    ([:open], [:add, :defer, :cancel, :move, :call_off, :finish]),
    ([:open, :defer], [:add, :resume, :cancel, :move, :call_off, :close]),
    ([:open, :defer, :close], [:add, :resume, :cancel, :move, :call_off, :inspect, :reject]),
    ([:open, :finish, :close], [:add, :reject_with_job]),
  ]
}

// Whatever the second request read before its wait is out of date by the time that it has the lock.
test "two requests that wait for an aircraft end as if they had been sent in turn" {
  set_time_limit(5m)
  (history, firsts) = each(stages())
  first = each(firsts)
  with_hangar(hangar => {
    for at, second in Request.all {
      (calm, busy) = (new_bay(hangar, "CALM-{at}", history), new_bay(hangar, "BUSY-{at}", history))
      expected = [calm.send(first), calm.send(second)]
      expect expected[0].status() is 200 | 201

      queued = busy.send_while_locked(busy.aircraft, [first, second])
      expect queued.map(((_, waited)) => waited) == [true, true]
      expect busy.outcome(queued.map(((reply, _)) => reply)) == calm.outcome(expected)
    }
  })
}

test "no request waits for another aircraft" {
  with_hangar(hangar => {
    bay = new_bay(hangar, "N123", [])
    for request in Request.all {
      expect bay.send_while_locked("G-ABCD", [request]).all(((_, waited)) => not waited)
    }
  })
}
