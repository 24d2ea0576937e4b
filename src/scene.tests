// Helpers for the tests that run the real server beside an empty database, on a simulated network
// and clock.
import json
import keys { FakeKeys }
import sql
import server/db { Schema }
import server/scenarios { Reply, TestClient, as_user }
import server/test_db
import ./access { Role }
import ./database
import ./main

const admin_token: Str = "the admin's token for tests"

// The test database accepts any client, so its password is empty.
pub fn server_keys() -> FakeKeys {
  FakeKeys.with_keys([("DATABASE_URL", "".bytes), ("ADMIN_TOKEN", admin_token.bytes)])
}

pub fn with_server(inserts: [Sql] = [], scene: fn()) {
  test_db.run(main.main, database.Migrations.steps, inserts: inserts, scene)
}

pub fn with_token(name: Str, token: Str) -> TestClient {
  as_user(name).with_header("authorization", "Bearer {token}")
}

pub fn admin() -> TestClient { with_token("admin", admin_token) }

pub fn post_account(name: Str, role: Role) -> Reply {
  admin().post("/accounts", json.object().put("name", name).put("role", role.name).finish())
}

pub fn add_person(name: Str, role: Role) -> TestClient {
  id = post_account(name, role).int_at("id")
  with_token(name, admin().post("/accounts/{id}/token", "").text_at("token"))
}

pub fn put_template(planner: TestClient, code: Str, panels: [Str]) -> Reply {
  planner.put("/templates/{code}", json.object().put("title", code).put("panels", panels).finish())
}

pub fn post_visit(planner: TestClient, aircraft: Str, title: Str = "C check") -> Reply {
  planner.post("/visits", json.object().put("aircraft", aircraft).put("title", title).finish())
}

pub fn add_visit(planner: TestClient, aircraft: Str = "G-ABCD") -> Int {
  post_visit(planner, aircraft).int_at("id")
}

// A server with one person in each role, and a visit.
pub data Hangar { pat: TestClient, mo: TestClient, ida: TestClient, visit: Int }

pub fn with_hangar(scene: fn(Hangar)) {
  with_server(() => {
    pat = add_person("pat", :planner)
    (mo, ida) = (add_person("mo", :mechanic), add_person("ida", :inspector))
    scene(Hangar { visit: add_visit(pat), pat, mo, ida })
  })
}

// The same people, at a new visit. It's of `with_hangar`'s aircraft, unless another is named.
pub fn Hangar.next_visit(self, aircraft: Str = "G-ABCD") -> Hangar {
  Hangar { ..self, visit: add_visit(@pat, aircraft) }
}

// Adds a job that needs these panels, and returns its id.
pub fn Hangar.add_job(self, panels: [Str]) -> Int {
  expect put_template(@pat, "JOB", panels).status() == 200
  @pat.post("/visits/{@visit}/jobs", `{"template":"JOB"}`).int_at("id")
}

// The action is "defer", "resume" or "cancel".
pub fn Hangar.replan(self, job: Int, action: Str) -> Reply { @pat.post("/jobs/{job}/{action}", "") }

pub fn Hangar.move(self, job: Int, visit: Int) -> Reply {
  @pat.post("/jobs/{job}/move", json.object().put("visit_id", visit).finish())
}

pub fn Hangar.call_off(self) -> Reply { @pat.post("/visits/{@visit}/call-off", "") }

// Signs a step of the visit's latest set for this panel.
pub fn Hangar.sign(self, signer: TestClient, panel: Str, step: Str) -> Reply {
  sign(signer, @latest_set(panel), step)
}

pub fn Hangar.latest_set(self, panel: Str) -> Int {
  sets = @mo.get("/visits/{@visit}/step-sets?panel={panel}")
  sets.int_at("items.{sets.int_at("items.size") - 1}.id")
}

pub fn sign(signer: TestClient, set: Int, step: Str) -> Reply {
  signer.post("/step-sets/{set}/{step}", "")
}

pub fn finish(signer: TestClient, job: Int) -> Reply { signer.post("/jobs/{job}/finish", "") }

pub fn reject(
  inspector: TestClient,
  set: Int,
  jobs: [Int] = [],
  reason: Str = "Two fasteners missing",
) -> Reply {
  var body = json.object().put("reason", reason)
  if not jobs.is_empty() { body = body.put("jobs", jobs) }
  inspector.post("/step-sets/{set}/rejection", body.finish())
}

// Adds a job, and has the mechanic open its panels, finish it and close them. Returns its id.
pub fn Hangar.do_job(self, panels: [Str]) -> Int {
  job = @add_job(panels)
  for panel in panels { expect @sign(@mo, panel, "opening").status() == 200 }
  expect finish(@mo, job).status() == 200
  for panel in panels { expect @sign(@mo, panel, "closing").status() == 200 }
  job
}

pub fn Hangar.open_and_close(self, set: Int) {
  for step in ["opening", "closing"] { expect sign(@mo, set, step).status() == 200 }
}

// The visit's jobs, openings, closings and inspections.
pub fn Hangar.work_left(self) -> List<Int> {
  visit = @mo.get("/visits/{@visit}")
  ["jobs", "openings", "closings", "inspections"].map(kind => visit.int_at("work_left.{kind}"))
}

// Each of the visit's sets, as its panel, whether it's rework, and its next step or its end.
pub fn Hangar.plan(self) -> Text {
  page = json.parse(@mo.get("/visits/{@visit}/step-sets").body)
  var sets = List<Text>()
  for set in page.at("items").items() {
    kind = if set.at("rework_of").opt_int() is none { "" } else { " rework" }
    end: Text = if set.at("result").opt_text() == "rejected" { "rejected" } else { "done" }
    sets.push("{set.at("panel").text()}{kind} {set.at("next_step").opt_text() else end}")
  }

  sets.join(", ")
}

// The code of a 409.
pub fn refusal(reply: Reply) -> Text {
  expect reply.status() == 409
  reply.text_at("code")
}

// Each value in the hangar's tables, by its table, its row and its column.
pub fn stored_values() -> Map<Text, Text?> {
  rows = test_db.rows("""
    select concat_ws(' ', name, id, key), value from (
      select 'account' as name, id::text, to_jsonb(account) as columns from account
      union all select 'template', code, to_jsonb(template) from template
      union all select 'aircraft', registration, to_jsonb(aircraft) from aircraft
      union all select 'visit', id::text, to_jsonb(visit) from visit
      union all select 'job', id::text, to_jsonb(job) from job
      union all select 'step_set', id::text, to_jsonb(step_set) from step_set
      union all select 'need', job_id || '/' || panel, to_jsonb(need) from need
      union all select 'rejection', number::text, to_jsonb(rejection) from rejection
    ) as stored, jsonb_each_text(columns)
    """)
  Map.of(rows, row => (row[0] else panic("every value has a place"), row[1]))
}
