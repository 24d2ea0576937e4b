// A request that succeeds for each route, and bodies that say too much, for the tests that try
// every route in turn.
import server/scenarios { Reply, TestClient }
import ./access { Role }
import ./scene { Hangar }

// Each job has the id of its set. A is unopened, B is kept open, C is open with its job deferred,
// and D is closed.
pub fn set_up(hangar: Hangar) {
  for panel in ["A", "B", "C", "D"] { _ = hangar.add_job([panel]) }
  for set in 2..=4 { _ = scene.sign(hangar.mo, set, "opening") }
  _ = (hangar.replan(3, "defer"), scene.finish(hangar.mo, 4), scene.sign(hangar.mo, 4, "closing"))
  _ = hangar.next_visit()
}

// A request that succeeds after `set_up`. The admin sends one that has no role. `id` is for its
// path.
pub data Example { role: Role?, method: Text = "POST", route: Text, id: Int = 1, body: Text = `{}` }

// The writes of people who have an account.
pub fn crew_writes() -> List<Example> {
  [
    Example {
      role: :planner,
      method: "PUT",
      route: "/templates/:code",
      body: `{"title":"New","panels":[]}`,
    },
    Example { role: :planner, route: "/visits", body: `{"aircraft":"N123","title":"New"}` },
    Example { role: :planner, route: "/visits/:visit_id/jobs", body: `{"template":"JOB"}` },
    Example { role: :planner, route: "/visits/:id/call-off" },
    Example { role: :planner, route: "/jobs/:id/defer" },
    Example { role: :planner, route: "/jobs/:id/resume", id: 3 },
    Example { role: :planner, route: "/jobs/:id/cancel" },
    Example { role: :planner, route: "/jobs/:id/move", body: `{"visit_id":2}` },
    Example { role: :mechanic, route: "/step-sets/:id/opening" },
    Example { role: :mechanic, route: "/jobs/:id/finish", id: 2 },
    Example { role: :mechanic, route: "/step-sets/:id/closing", id: 3 },
    Example { role: :inspector, route: "/step-sets/:id/inspection", id: 4 },
    Example {
      role: :inspector,
      route: "/step-sets/:id/rejection",
      id: 4,
      body: `{"reason":"Loose"}`,
    },
  ]
}

pub fn writes() -> List<Example> {
  admin_writes: List<Example> = [
    Example { role: none, route: "/accounts", body: `{"name":"bo","role":"planner"}` },
    Example { role: none, method: "PATCH", route: "/accounts/:id", body: `{"role":"mechanic"}` },
    Example { role: none, route: "/accounts/:id/token" },
    Example { role: none, method: "DELETE", route: "/accounts/:id/token" },
  ]

  admin_writes + crew_writes()
}

// These are found by asking the server, which has to be running.
pub fn reads() -> List<Example> {
  scenarios.served_routes()
    .filter(((method, route)) => method == "GET" and route != "/healthz")
    .map(((method, route)) => Example { role: :mechanic, method, route, body: "" })
}

pub fn Example.path(self) -> Text {
  parts: List<Text> = @route.split('/').map(part => match part {
    ":aircraft" => "G-ABCD"
    ":panel" => "B"
    ":code" => "JOB"
    else => if part.starts_with(":") { "{@id}" } else { "{part}" }
  })

  parts.join("/")
}

// Someone in the hangar whose role allows the request.
pub fn Example.sender(self, hangar: Hangar) -> TestClient {
  role = @role else return scene.admin()
  match role {
    :planner => hangar.pat
    :mechanic => hangar.mo
    :inspector => hangar.ida
  }
}

pub fn Example.send(self, client: TestClient, query: Str = "") -> Reply {
  client.call(@method, @path() + query, @body)
}

// ## Bodies

// Each is taken by a write that has no use for a body.
pub const bodies_that_say_nothing: List<Text> = ["", `{}`, " \{ }\n"]

// Sends bodies that say something to a write that has no use for one. Each has to get 400, and
// change nothing.
pub fn expect_refuses_bodies(client: TestClient, path: Str) {
  before = scene.stored_values()
  objects: List<Text> = [`{"result":"failed"}`, `{"jobs": [1]}`, `{"jobs":[]}`, `{"a":null}`]
  others: List<Text> = [`{}{}`, `{`, "[1]", "1", `""`, "no"]
  for body in objects + others + near_misses(`{}`) {
    expect client.post(path, body).status() == 400
  }

  for form in ["result=failed", "jobs=1"] { expect client.post(path, form, :form).status() == 400 }
  expect client.post(path, "failed", :text).status() == 400
  expect scene.stored_values() == before
}

// Bodies that a write has to refuse, if it takes this JSON object. They have one more field, aren't
// an object, or have a character in or around the braces that isn't JSON's white space.
pub fn near_misses(body: Str) -> List<Text> {
  rest = body.trim_prefix(`{`)
  one_more_field = `{"x":1` + if rest == `}` { `}` } else { ",{rest}" }
  var bodies: List<Text> = [one_more_field, " ", "[]", "null"]
  for other in "\u{0}\u{b}\u{c}\u{1f}\u{85}\u{a0}\u{2028}\u{feff}x".chars {
    bodies.append(["{other}\{{rest}", "\{{other}{rest}", "\{{rest}{other}"])
  }

  bodies
}
