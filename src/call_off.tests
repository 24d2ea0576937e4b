import json
import keys { KeyChecks }
import server/scenarios
import ./examples
import ./scene { Hangar, finish, refusal, reject, server_keys, sign, with_hangar }

with scenarios, Keys, KeyChecks = server_keys()

// Expects a call-off to reply with the visit as it's then shown, and returns its `jobs_canceled`.
fn call_off_and_count(hangar: Hangar) -> Int {
  reply = hangar.call_off()
  expect reply.status() == 200
  (shown, count) = (hangar.mo.get("/visits/{hangar.visit}").body, reply.int_at("jobs_canceled"))
  expect reply.body.replace(",\"jobs_canceled\":{count}", "") == shown
  count
}

fn statuses(hangar: Hangar) -> Text {
  page = json.parse(hangar.mo.get("/visits/{hangar.visit}/jobs").body)
  page.at("items").items().map(job => job.at("status").text()).join(", ")
}

test "a call-off cancels a visit's jobs, and removes their steps" {
  with_hangar(hangar => {
    _ = (hangar.add_job(["A"]), hangar.add_job(["A", "B"]), hangar.add_job([]))
    set = hangar.latest_set("A")
    expect hangar.work_left() == [3, 2, 2, 2]

    expect call_off_and_count(hangar) == 3
    expect hangar.work_left() == [0, 0, 0, 0]
    expect statuses(hangar) == "canceled, canceled, canceled"
    expect hangar.plan() == ""
    expect sign(hangar.mo, set, "opening").status() == 404
  })
}

test "a call-off counts the planned and deferred jobs, of which there may be none" {
  with_hangar(hangar => {
    (_, pump, wash) = (hangar.add_job(["A"]), hangar.add_job(["A", "B"]), hangar.add_job([]))
    _ = (hangar.replan(pump, "defer"), hangar.replan(wash, "cancel"))

    expect call_off_and_count(hangar) == 2
    expect refusal(hangar.replan(pump, "resume")) == "wrong_status"
    expect call_off_and_count(hangar) == 0
    expect call_off_and_count(hangar.next_visit()) == 0
  })
}

test "a call-off leaves a finished job and its passed set as they were" {
  with_hangar(hangar => {
    _ = hangar.do_job(["A"])
    passed = hangar.sign(hangar.ida, "A", "inspection")
    _ = hangar.add_job(["A", "B"])
    expect hangar.plan() == "A done, A opening, B opening"

    expect call_off_and_count(hangar) == 1
    expect hangar.work_left() == [0, 0, 0, 0]
    expect statuses(hangar) == "finished, canceled"
    expect hangar.mo.get("/visits/1/step-sets").json_at("items") == "[{passed.body}]"
  })
}

test "a call-off leaves a moved job alone, and its visit can have jobs again" {
  with_hangar(hangar => {
    (later, _, pump) = (hangar.next_visit(), hangar.add_job(["A"]), hangar.add_job(["A", "B"]))
    _ = hangar.move(pump, later.visit)
    sets = later.mo.get("/visits/{later.visit}/step-sets").body

    expect call_off_and_count(hangar) == 1
    expect statuses(later) == "planned"
    expect later.mo.get("/visits/{later.visit}/step-sets").body == sets
    expect later.work_left() == [1, 2, 2, 2]

    _ = scene.put_template(hangar.pat, "DUCT", ["A"])
    expect hangar.pat.post("/visits/1/jobs", `{"template":"DUCT"}`).status() == 201
    expect hangar.work_left() == [1, 1, 1, 1]
    expect hangar.move(pump, hangar.visit).status() == 200
    expect hangar.work_left() == [2, 2, 2, 2]
  })
}

test "a call-off needs a planner, a visit and a body that says nothing" {
  nothing = each(examples.bodies_that_say_nothing)
  with_hangar(hangar => {
    Hangar { pat, mo, ida, visit } = hangar
    (path, _) = ("/visits/{visit}/call-off", hangar.add_job(["A"]))

    before = scene.stored_values()
    for other in [mo, ida, scene.admin()] { expect other.post(path, "").status() == 403 }
    expect scenarios.anonymous().post(path, "").status() == 401
    examples.expect_refuses_bodies(pat, path)
    expect pat.post("/visits/99/call-off", nothing).status() == 404
    expect scene.stored_values() == before
    expect hangar.work_left() == [1, 1, 1, 1]

    expect pat.post(path, nothing).int_at("jobs_canceled") == 1
  })
}

test "a call-off that's repeated with its key gets the first reply, and cancels no new job" {
  with_hangar(hangar => {
    retrying = Hangar { ..hangar, pat: hangar.pat.with_header("idempotency-key", "call off") }
    _ = hangar.add_job(["A"])
    first = retrying.call_off()
    expect first.int_at("jobs_canceled") == 1

    _ = hangar.add_job(["A", "B"])
    again = retrying.call_off()
    expect again.status() == 200 and again.body == first.body
    expect statuses(hangar) == "canceled, planned"
  })
}

// ## Work that has to stay

test "a panel that was opened before a call-off still has to be closed and inspected" {
  with_hangar(hangar => {
    Hangar { mo, ida, .. } = hangar
    _ = (hangar.do_job(["A"]), hangar.add_job(["A", "B", "C"]), hangar.sign(mo, "B", "opening"))

    expect call_off_and_count(hangar) == 1
    expect hangar.plan() == "A inspection, B closing"
    expect hangar.work_left() == [0, 0, 1, 2]

    expect hangar.sign(mo, "B", "closing").status() == 200
    for panel in ["A", "B"] { expect hangar.sign(ida, panel, "inspection").status() == 200 }
    expect hangar.work_left() == [0, 0, 0, 0]
  })
}

test "a call-off leaves a rework set, even one that's unopened and loses its last job" {
  with_hangar(hangar => {
    _ = (hangar.do_job(["A"]), hangar.add_job(["A", "B"]), reject(hangar.ida, 1))
    expect call_off_and_count(hangar) == 1
    expect hangar.plan() == "A rejected, A rework opening"
  })
}

test "a call-off leaves a redo job as it was, and its rejection open" {
  is_deferred = each(false, true)
  with_hangar(hangar => {
    Hangar { mo, ida, .. } = hangar
    _ = (reject(ida, 1, [hangar.do_job(["A", "B"])]), sign(ida, 2, "inspection"))
    _ = hangar.add_job(["A", "B", "C"])
    if is_deferred { _ = hangar.replan(2, "defer") }

    expect call_off_and_count(hangar) == 1
    expect call_off_and_count(hangar) == 0
    expect mo.get("/aircraft/G-ABCD/rejections").text_at("items.0.status") == "open"
    if is_deferred {
      expect statuses(hangar) == "finished, deferred, canceled"
      expect hangar.plan() == "A rejected, A rework opening, B done"
      _ = hangar.replan(2, "resume")
    }

    expect statuses(hangar) == "finished, planned, canceled"
    expect hangar.plan() == "A rejected, A rework opening, B done, B opening"
  })
}
