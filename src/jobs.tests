import keys { KeyChecks }
import server/scenarios
import ./scene { Hangar, refusal, server_keys, with_hangar }

with scenarios, Keys, KeyChecks = server_keys()

test "a visit's jobs share one set of steps for each panel" {
  with_hangar(hangar => {
    _ = hangar.add_job(["A", "B"])
    _ = hangar.add_job(["B", "C"])
    _ = hangar.add_job([])
    expect hangar.plan() == "A opening, B opening, C opening"

    later = hangar.next_visit()
    _ = later.add_job(["B"])
    expect later.plan() == "B opening"

    sets = hangar.mo.get("/visits/{hangar.visit}/step-sets?panel=B")
    expect sets.int_at("items.size") == 1 and sets.int_at("items.0.steps.size") == 3
    expect hangar.mo.get("/visits/{hangar.visit}/jobs?panel=B").int_at("items.size") == 2
  })
}

test "a job is a copy, which a revised template doesn't change" {
  with_hangar(hangar => {
    job = hangar.add_job(["A"])
    _ = scene.put_template(hangar.pat, "JOB", ["B"])
    expect hangar.mo.get("/jobs/{job}").json_at("panels") == `["A"]`
    expect hangar.plan() == "A opening"
  })
}

test "a job needs a planner, a visit and a template" {
  with_hangar(hangar => {
    (jobs, body) = ("/visits/{hangar.visit}/jobs", `{"template":"PUMP"}`)
    expect hangar.pat.post(jobs, body).status() == 404
    _ = scene.put_template(hangar.pat, "PUMP", ["A"])
    expect hangar.pat.post("/visits/99/jobs", body).status() == 404
    expect hangar.mo.post(jobs, body).status() == 403
    expect hangar.plan() == ""
  })
}

test "unsigned steps go with their last job" {
  with_hangar(hangar => {
    (first, second) = (hangar.add_job(["A", "B"]), hangar.add_job(["B", "C"]))
    expect hangar.replan(first, "cancel").text_at("status") == "canceled"
    expect hangar.plan() == "B opening, C opening"
    expect hangar.replan(second, "defer").text_at("status") == "deferred"
    expect hangar.plan() == ""
    expect hangar.mo.get("/visits/{hangar.visit}/jobs?status=deferred").int_at("items.size") == 1

    expect hangar.replan(second, "resume").text_at("status") == "planned"
    expect hangar.plan() == "B opening, C opening"
    expect refusal(hangar.replan(second, "resume")) == "wrong_status"
    expect hangar.replan(first, "resume").text_at("error") == "Can't resume a job that's canceled."
    expect hangar.mo.post("/jobs/{second}/cancel", "").status() == 403
  })
}

test "a moved job leaves one visit's steps and joins another's, even if it was deferred" {
  with_hangar(hangar => {
    later = hangar.next_visit()
    (job, deferred) = (hangar.add_job(["A", "B"]), hangar.add_job(["D"]))
    _ = (hangar.add_job(["A"]), later.add_job(["B", "C"]), hangar.replan(deferred, "defer"))

    expect hangar.move(job, later.visit).int_at("visit_id") == later.visit
    expect hangar.move(deferred, later.visit).text_at("status") == "planned"
    expect hangar.plan() == "A opening"
    expect later.plan() == "A opening, B opening, C opening, D opening"
  })
}

test "a job only moves to another visit of its own aircraft" {
  with_hangar(hangar => {
    job = hangar.add_job(["A"])
    expect refusal(hangar.move(job, hangar.visit)) == "same_visit"
    expect refusal(hangar.move(job, scene.add_visit(hangar.pat, "N123"))) == "other_aircraft"
    expect hangar.move(job, 99).status() == 404
    expect hangar.plan() == "A opening"
  })
}
