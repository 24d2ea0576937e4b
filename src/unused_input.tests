// Whoever sends a query parameter or a body means something by it, so neither may be ignored.
import keys { KeyChecks }
import server/scenarios { Reply, TestClient }
import ./lost_access
import ./scene { Hangar, server_keys, with_hangar }

with scenarios, Keys, KeyChecks = server_keys()

// The parameter that a 400's error names.
fn refused_name(reply: Reply) -> Text {
  expect reply.status() == 400
  reply.text_at("error").cut(':').0
}

test "an inspection or a rejection with a query parameter signs nothing" {
  with_hangar(hangar => {
    (ida, duct) = (hangar.ida, hangar.do_job(["191AL"]))
    expect refused_name(ida.post("/step-sets/1/inspection?result=failed", "")) == "result"
    expect refused_name(ida.post("/step-sets/1/rejection?jobs={duct}", `{"reason":"Loose"}`))
      == "jobs"
    expect ida.get("/visits/1/step-sets").json_at("items.0.result") == "null"
    expect ida.get("/aircraft/G-ABCD/rejections").json_at("items") == "[]"

    expect ida.post("/step-sets/1/inspection?", "").text_at("result") == "passed"
  })
}

test "a call-off that names a job in its query cancels nothing" {
  with_hangar(hangar => {
    duct = hangar.add_job(["191AL"])
    expect refused_name(hangar.pat.post("/visits/1/call-off?jobs={duct}", "")) == "jobs"
    expect hangar.work_left() == [1, 1, 1, 1]
  })
}

test "a read takes its own filters and paging, and refuses a misspelled one" {
  with_hangar(hangar => {
    (mo, sets, _) = (hangar.mo, "/visits/1/step-sets", hangar.add_job(["191AL", "192AR"]))
    expect refused_name(mo.get("{sets}?nextstep=closing")) == "nextstep"
    expect mo.get("{sets}?next_step=closing").json_at("items") == "[]"
    expect mo.get("{sets}?next%5Fstep=closing").json_at("items") == "[]"

    first = mo.get("{sets}?next_step=opening&limit=1")
    second = mo.get("{sets}?next_step=opening&limit=1&after={first.text_at("next")}")
    for (page, panel) in [(first, "191AL"), (second, "192AR")] {
      expect page.int_at("items.size") == 1 and page.text_at("items.0.panel") == panel
    }

    expect refused_name(mo.get("/aircraft/G-ABCD/rejections?state=open")) == "state"
    expect refused_name(mo.get("/visits/1?x=1")) == "x"
    expect scenarios.anonymous().get("/visits/1?x=1").status() == 401
    expect scenarios.anonymous().get("/healthz?x=1").status() == 200
  })
}

test "a change of plan or of token whose body says anything changes nothing" {
  with_hangar(hangar => {
    (pat, later) = (hangar.pat, hangar.next_visit())
    (duct, pump) = (hangar.add_job(["191AL"]), hangar.add_job(["191AL", "192AR"]))
    _ = hangar.replan(pump, "defer")

    before = scene.stored_values()
    expect [
      pat.post("/jobs/{pump}/resume", "\{\"visit_id\": {later.visit}}"),
      pat.post("/jobs/{duct}/defer", `{"reason": "no parts"}`),
      pat.post("/jobs/{duct}/cancel", `{"reason": "no parts"}`),
      pat.post("/visits/1/call-off", "\{\u{c}}"),
      scene.admin().post("/accounts/2/token", `{"expires": "1h"}`),
    ].map(reply => reply.status()) == [400, 400, 400, 400, 400]
    expect scene.stored_values() == before
    expect hangar.work_left() == [1, 1, 1, 1]  // That's read with the mechanic's old token.

    expect pat.post("/jobs/{pump}/resume", `{ }`).status() == 200
    expect hangar.work_left() == [2, 2, 2, 2]
  })
}

// ## Every route

// A request that succeeds after `lost_access.set_up`. `id` is for its path.
data Example { client: TestClient, method: Text, route: Text, id: Text = "1", body: Text = `{}` }

fn Example.send(self, query: Str = "") -> Reply {
  parts = @route.split('/').map(part => match part {
    ":aircraft" => "G-ABCD"
    ":panel" => "B"
    ":code" => "JOB"
    else => if part.starts_with(":") { @id[..] } else { part }
  })

  @client.call(@method, parts.join("/") + query, @body)
}

const admin_writes: List<(Text, Text, Text)> = [
  ("POST", "/accounts", `{"name":"bo","role":"planner"}`),
  ("PATCH", "/accounts/:id", `{"role":"mechanic"}`),
  ("POST", "/accounts/:id/token", `{}`),
  ("DELETE", "/accounts/:id/token", `{}`),
]

// One for each route that's served, so a write that's added later needs one too.
fn examples(hangar: Hangar) -> List<Example> {
  var all = admin_writes.map(((method, route, body)) => {
    Example { client: scene.admin(), method, route, body }
  })

  for write in lost_access.writes() {
    lost_access.Write { role, method, route, id, body } = write
    client = match role {
      :planner => hangar.pat
      :mechanic => hangar.mo
      :inspector => hangar.ida
    }

    all.push(Example { client, method, route, id, body })
  }

  served = scenarios.served_routes().filter(((_, route)) => route != "/healthz")
  for (method, route) in served {
    if method == "GET" {
      all.push(Example { client: hangar.mo, method, route, body: "" })
    }
  }

  expect all.map(example => (copy example.method, copy example.route)).sorted() == served.sorted()
  all
}

// No parameter may be "!", so a read that looks at one refuses it too, and only one that ignores it
// would succeed.
test "no route ignores a query parameter, even one that another route takes" {
  with_hangar(hangar => {
    lost_access.set_up(hangar)
    before = scene.stored_values()
    for example in examples(hangar) {
      for name in ["after", "limit", "aircraft", "panel", "status", "next_step", "id", "jobs"] {
        reply = example.send("?{name}=!")
        expect reply.status() == 400 and reply.text_at("error").starts_with(name)
      }

      for query in ["?x", "?x=", "?&x=1", "?%78=1", "?x=1&x=2", "?x=%zz", "?x=1;limit=1"] {
        expect refused_name(example.send(query)) == "x"
      }

      for query in ["?=1", "?=", "??", "?%zz", "?%00", "?%ff", "?LIMIT=1", "?limit=1&x=1"] {
        expect example.send(query).status() == 400
      }

      if example.method == "GET" {
        expect example.send("?").status() == 200
      } else {
        expect refused_name(example.send("?limit=1")) == "limit"
      }
    }

    expect scene.stored_values() == before
  })
}

test "no write ignores any of its body" {
  at = each(0..admin_writes.size + lost_access.writes().size)
  with_hangar(hangar => {
    lost_access.set_up(hangar)
    (example, before) = (examples(hangar)[at], scene.stored_values())
    rest = example.body.trim_prefix(`{`)

    var bodies: List<Text> = [
      `{"x":1` + if rest == `}` { `}` } else { ",{rest}" },
      " ",
      "[]",
      "null",
    ]
    for other in "\u{0}\u{b}\u{c}\u{1f}\u{85}\u{a0}\u{2028}\u{feff}x".chars {
      bodies.append(["{other}\{{rest}", "\{{other}{rest}", "\{{rest}{other}"])
    }

    for body in bodies { expect Example { ..example, body }.send().status() == 400 }
    expect scene.stored_values() == before

    space = " \t\r\n"
    spaced = Example { ..example, body: "{space}\{{space}{rest}{space}" }
    expect spaced.send("?").status() is 200 | 201 | 204
    expect scene.stored_values() != before
  })
}
