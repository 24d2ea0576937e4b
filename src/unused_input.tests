// Whoever sends a query parameter or a body means something by it, so neither may be ignored.
import json
import keys { KeyChecks }
import server/scenarios { Reply }
import ./examples { Example }
import ./scene { Hangar, server_keys, with_hangar }

with scenarios, Keys, KeyChecks = server_keys()

// The parameter that a 400's error names.
fn refused_name(reply: Reply) -> Text {
  expect reply.status() == 400
  reply.text_at("error").cut(':').0
}

test "an inspection or a rejection with a query parameter signs nothing" {
  with_hangar(hangar => {
    (ida, duct) = (hangar.ida, hangar.do_job(["191AL"]))
    expect refused_name(ida.post("/step-sets/1/inspection?result=failed", "")) == "result"
    expect refused_name(ida.post("/step-sets/1/rejection?jobs={duct}", `{"reason":"Loose"}`))
      == "jobs"
    expect ida.get("/visits/1/step-sets").json_at("items.0.result") == "null"
    expect ida.get("/aircraft/G-ABCD/rejections").json_at("items") == "[]"

    expect ida.post("/step-sets/1/inspection?", "").text_at("result") == "passed"
  })
}

test "a call-off that names a job in its query cancels nothing" {
  with_hangar(hangar => {
    duct = hangar.add_job(["191AL"])
    expect refused_name(hangar.pat.post("/visits/1/call-off?jobs={duct}", "")) == "jobs"
    expect hangar.work_left() == [1, 1, 1, 1]
  })
}

test "a read takes its own filters and paging, and refuses a misspelled one" {
  with_hangar(hangar => {
    (mo, sets, _) = (hangar.mo, "/visits/1/step-sets", hangar.add_job(["191AL", "192AR"]))
    expect refused_name(mo.get("{sets}?nextstep=closing")) == "nextstep"
    expect mo.get("{sets}?next_step=closing").json_at("items") == "[]"
    expect mo.get("{sets}?next%5Fstep=closing").json_at("items") == "[]"

    first = mo.get("{sets}?next_step=opening&limit=1")
    second = mo.get("{sets}?next_step=opening&limit=1&after={first.text_at("next")}")
    for (page, panel) in [(first, "191AL"), (second, "192AR")] {
      expect page.int_at("items.size") == 1 and page.text_at("items.0.panel") == panel
    }

    expect refused_name(mo.get("/aircraft/G-ABCD/rejections?state=open")) == "state"
    expect refused_name(mo.get("/visits/1?x=1")) == "x"
    expect scenarios.anonymous().get("/visits/1?x=1").status() == 401
    expect scenarios.anonymous().get("/healthz?x=1").status() == 200
  })
}

test "a change of plan or of token whose body says anything changes nothing" {
  with_hangar(hangar => {
    (pat, later) = (hangar.pat, hangar.next_visit())
    (duct, pump) = (hangar.add_job(["191AL"]), hangar.add_job(["191AL", "192AR"]))
    _ = hangar.replan(pump, "defer")

    before = scene.stored_values()
    expect [
      pat.post("/jobs/{pump}/resume", "\{\"visit_id\": {later.visit}}"),
      pat.post("/jobs/{duct}/defer", `{"reason": "no parts"}`),
      pat.post("/jobs/{duct}/cancel", `{"reason": "no parts"}`),
      pat.post("/visits/1/call-off", "\{\u{c}}"),
      scene.admin().post("/accounts/2/token", `{"expires": "1h"}`),
    ].map(reply => reply.status()) == [400, 400, 400, 400, 400]
    expect scene.stored_values() == before
    expect hangar.work_left() == [1, 1, 1, 1]  // That's read with the mechanic's old token.

    expect pat.post("/jobs/{pump}/resume", `{ }`).status() == 200
    expect hangar.work_left() == [2, 2, 2, 2]
  })
}

test "a body that says too much is refused in its route's words, after the role and before the id" {
  with_hangar(hangar => {
    (Hangar { pat, mo, ida, .. }, admin) = (hangar, scene.admin())
    _ = hangar.add_job(["191AL"])
    signature: Str = "A signature's body has to be empty or \{}."
    replan: Str = "A defer's, a resume's or a cancel's body has to be empty or \{}."
    call_off: Str = "A call-off's body has to be empty or \{}."
    token: Str = "A token request's body has to be empty or \{}."

    body: Str = `{"x": 1}`
    for (reply, message) in [
      (mo.post("/step-sets/1/opening", body), signature),
      (mo.post("/step-sets/999/opening", body), signature),
      (mo.post("/step-sets/1/closing", body), signature),
      (ida.post("/step-sets/1/inspection", body), signature),
      (mo.post("/jobs/1/finish", body), signature),
      (pat.post("/jobs/1/defer", body), replan),
      (pat.post("/jobs/1/resume", body), replan),
      (pat.post("/jobs/1/cancel", body), replan),
      (pat.post("/jobs/999/cancel", body), replan),
      (pat.post("/visits/1/call-off", body), call_off),
      (admin.post("/accounts/2/token", body), token),
      (admin.call("DELETE", "/accounts/2/token", body), token),
    ] {
      expect reply.status() == 400 and reply.body == json.object().put("error", message).finish()
    }

    expect mo.post("/jobs/1/cancel", body).status() == 403
  })
}

test "an unknown parameter is refused after a 401 or the admin's 403, but before a role's 403" {
  with_hangar(hangar => {
    (Hangar { pat, mo, .. }, stranger) = (hangar, scenarios.anonymous())
    cancel = "/jobs/{hangar.add_job(["191AL"])}/cancel?x=1"
    expect stranger.post(cancel, "").status() == 401
    for person in [mo, pat] { expect refused_name(person.post(cancel, "")) == "x" }

    token: Str = "/accounts/2/token?x=1"
    expect [stranger, mo].map(other => other.post(token, "").status()) == [401, 403]
    expect refused_name(scene.admin().post(token, "")) == "x"
  })
}

test "a read's unknown parameter is refused before its path, its filters or its body are read" {
  with_hangar(hangar => {
    for path in ["/visits/99/jobs?x=1", "/visits/one/jobs?x=1", "/visits/1/jobs?limit=0&x=1"] {
      expect refused_name(hangar.mo.get(path)) == "x"
    }

    too_large = " ".repeat(70_000)
    expect hangar.mo.call("GET", "/visits/1/jobs", too_large).status() == 413
    expect refused_name(hangar.mo.call("GET", "/visits/1/jobs?x=1", too_large)) == "x"
  })
}

test "an idempotency key only repeats its own request, and doesn't excuse a parameter" {
  with_hangar(hangar => {
    (duct, pump) = (hangar.add_job(["191AL"]), hangar.add_job(["191AL", "192AR"]))
    retrying = Hangar { ..hangar, pat: hangar.pat.with_header("idempotency-key", "defer") }
    (first, again) = (retrying.replan(duct, "defer"), retrying.replan(duct, "defer"))
    expect (first.status(), again.status()) == (200, 200) and again.body == first.body

    expect scene.refusal(retrying.replan(pump, "defer")) == "key_reused"
    expect hangar.mo.get("/jobs/{pump}").text_at("status") == "planned"
    expect refused_name(retrying.pat.post("/jobs/{duct}/defer?x=1", "")) == "x"
  })
}

test "an empty filter is ignored, and one that's repeated or out of range is refused" {
  with_hangar(hangar => {
    _ = (hangar.replan(hangar.add_job(["191AL"]), "defer"), hangar.add_job(["191AL", "192AR"]))
    for query in ["status=", "panel=", "limit=100"] {
      expect hangar.mo.get("/visits/1/jobs?{query}").int_at("items.size") == 2
    }

    for query in ["status=planned&status=deferred", "panel=191al", "limit=0", "limit=101"] {
      reply = hangar.mo.get("/visits/1/jobs?{query}")
      expect reply.status() == 400 and reply.text_at("error").starts_with(query.cut('=').0)
    }
  })
}

// ## Every route

test "every route that's served is tried here" {
  scene.with_server(() => {
    served = scenarios.served_routes().filter(((_, route)) => route != "/healthz")
    tried = (examples.writes() + examples.reads()).map(one => (copy one.method, copy one.route))
    expect served.sorted() == tried.sorted()
  })
}

// No parameter may be "!", so a read that looks at one refuses it too, and only one that ignores it
// would succeed.
test "no route ignores a query parameter, even one that another route takes" {
  with_hangar(hangar => {
    examples.set_up(hangar)
    before = scene.stored_values()
    for example in examples.writes() + examples.reads() {
      client = example.sender(hangar)
      for name in ["after", "limit", "aircraft", "panel", "status", "next_step", "id", "jobs"] {
        reply = example.send(client, "?{name}=!")
        expect reply.status() == 400 and reply.text_at("error").starts_with(name)
      }

      for query in ["?x", "?x=", "?&x=1", "?%78=1", "?x=1&x=2", "?x=%zz", "?x=1;limit=1"] {
        expect refused_name(example.send(client, query)) == "x"
      }

      for query in ["?=1", "?=", "??", "?%zz", "?%00", "?%ff", "?LIMIT=1", "?limit=1&x=1"] {
        expect example.send(client, query).status() == 400
      }

      if example.method == "GET" {
        expect example.send(client, "?").status() == 200
      } else {
        expect refused_name(example.send(client, "?limit=1")) == "limit"
      }
    }

    expect scene.stored_values() == before
  })
}

test "no write ignores any of its body" {
  example = each(examples.writes())
  with_hangar(hangar => {
    examples.set_up(hangar)
    (client, before) = (example.sender(hangar), scene.stored_values())
    for body in examples.near_misses(example.body) {
      expect Example { ..example, body }.send(client).status() == 400
    }

    expect scene.stored_values() == before

    (space, rest) = (" \t\r\n", example.body.trim_prefix(`{`))
    spaced = Example { ..example, body: "{space}\{{space}{rest}{space}" }
    expect spaced.send(client, "?").status() is 200 | 201 | 204
    expect scene.stored_values() != before
  })
}
