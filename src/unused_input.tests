// Whoever sends a query parameter or a body means something by it, so neither may be ignored.
import keys { KeyChecks }
import server/scenarios { Reply }
import ./scene { Hangar, server_keys, with_hangar }

with scenarios, Keys, KeyChecks = server_keys()

// The parameter that a 400's error names.
fn refused_name(reply: Reply) -> Text {
  expect reply.status() == 400
  reply.text_at("error").cut(':').0
}

test "an inspection or a rejection with a query parameter signs nothing" {
  with_hangar(hangar => {
    (ida, duct) = (hangar.ida, hangar.do_job(["191AL"]))
    expect refused_name(ida.post("/step-sets/1/inspection?result=failed", "")) == "result"
    expect refused_name(ida.post("/step-sets/1/rejection?jobs={duct}", `{"reason":"Loose"}`))
      == "jobs"
    expect ida.get("/visits/1/step-sets").json_at("items.0.result") == "null"
    expect ida.get("/aircraft/G-ABCD/rejections").json_at("items") == "[]"

    expect ida.post("/step-sets/1/inspection?", "").text_at("result") == "passed"
  })
}

test "a call-off that names a job in its query cancels nothing" {
  with_hangar(hangar => {
    duct = hangar.add_job(["191AL"])
    expect refused_name(hangar.pat.post("/visits/1/call-off?jobs={duct}", "")) == "jobs"
    expect hangar.work_left() == [1, 1, 1, 1]
  })
}

test "a read takes its own filters and paging, and refuses a misspelled one" {
  with_hangar(hangar => {
    (mo, sets, _) = (hangar.mo, "/visits/1/step-sets", hangar.add_job(["191AL", "192AR"]))
    expect refused_name(mo.get("{sets}?nextstep=closing")) == "nextstep"
    expect mo.get("{sets}?next_step=closing").json_at("items") == "[]"
    expect mo.get("{sets}?next%5Fstep=closing").json_at("items") == "[]"

    first = mo.get("{sets}?next_step=opening&limit=1")
    second = mo.get("{sets}?next_step=opening&limit=1&after={first.text_at("next")}")
    for (page, panel) in [(first, "191AL"), (second, "192AR")] {
      expect page.int_at("items.size") == 1 and page.text_at("items.0.panel") == panel
    }

    expect refused_name(mo.get("/aircraft/G-ABCD/rejections?state=open")) == "state"
    expect refused_name(mo.get("/visits/1?x=1")) == "x"
    expect scenarios.anonymous().get("/visits/1?x=1").status() == 401
    expect scenarios.anonymous().get("/healthz?x=1").status() == 200
  })
}

test "a change of plan or of token whose body says anything changes nothing" {
  with_hangar(hangar => {
    (pat, later) = (hangar.pat, hangar.next_visit())
    (duct, pump) = (hangar.add_job(["191AL"]), hangar.add_job(["191AL", "192AR"]))
    _ = hangar.replan(pump, "defer")

    before = scene.stored_values()
    expect [
      pat.post("/jobs/{pump}/resume", "\{\"visit_id\": {later.visit}}"),
      pat.post("/jobs/{duct}/defer", `{"reason": "no parts"}`),
      pat.post("/jobs/{duct}/cancel", `{"reason": "no parts"}`),
      pat.post("/visits/1/call-off", "\{\u{c}}"),
      scene.admin().post("/accounts/2/token", `{"expires": "1h"}`),
    ].map(reply => reply.status()) == [400, 400, 400, 400, 400]
    expect scene.stored_values() == before
    expect hangar.work_left() == [1, 1, 1, 1]  // That's read with the mechanic's old token.

    expect pat.post("/jobs/{pump}/resume", `{ }`).status() == 200
    expect hangar.work_left() == [2, 2, 2, 2]
  })
}
