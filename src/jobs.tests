import keys { KeyChecks }
import server/scenarios
import ./scene { Hangar, server_keys, with_hangar }

with scenarios, Keys, KeyChecks = server_keys()

test "a visit's jobs share one set of steps for each panel" {
  with_hangar(hangar => {
    _ = hangar.add_job(["A", "B"])
    _ = hangar.add_job(["B", "C"])
    _ = hangar.add_job([])
    expect hangar.plan() == "A opening, B opening, C opening"

    later = Hangar { ..hangar, visit: scene.add_visit(hangar.pat) }
    _ = later.add_job(["B"])
    expect later.plan() == "B opening"

    sets = hangar.mo.get("/visits/{hangar.visit}/step-sets?panel=B")
    expect sets.int_at("items.size") == 1 and sets.int_at("items.0.steps.size") == 3
    expect hangar.mo.get("/visits/{hangar.visit}/jobs?panel=B").int_at("items.size") == 2
  })
}

test "a job is a copy, which a revised template doesn't change" {
  with_hangar(hangar => {
    job = hangar.add_job(["A"])
    _ = scene.put_template(hangar.pat, "JOB", ["B"])
    expect hangar.mo.get("/jobs/{job}").json_at("panels") == `["A"]`
    expect hangar.plan() == "A opening"
  })
}

test "a job needs a planner, a visit and a template" {
  with_hangar(hangar => {
    (jobs, body) = ("/visits/{hangar.visit}/jobs", `{"template":"PUMP"}`)
    expect hangar.pat.post(jobs, body).status() == 404
    _ = scene.put_template(hangar.pat, "PUMP", ["A"])
    expect hangar.pat.post("/visits/99/jobs", body).status() == 404
    expect hangar.mo.post(jobs, body).status() == 403
    expect hangar.plan() == ""
  })
}
