// These find each route by themselves, including any that's added later.
import json
import keys { KeyChecks }
import server/access_test { Customer }
import server/request_search
import server/scenarios { Reply, TestClient }
import server/test_db
import ./scene { Hangar, server_keys }

with scenarios, Keys, KeyChecks = server_keys()

// These accounts are there from the start, since a replayed request can't follow a new token.
const crew_accounts: Sql = """
  insert into account (name, role, token_hash)
  select role, role, sha256(convert_to('the token of the ' || role, 'utf8'))
  from unnest(array['planner', 'mechanic', 'inspector']) as role
  """

fn with_crew(steps: fn()) { scene.with_server(inserts: [crew_accounts], steps) }

fn crew_member(role: Str) -> TestClient { scene.with_token(role, "the token of the {role}") }

// Everyone works in one hangar, so a "customer" is only an aircraft.
fn set_up_aircraft(name: Str) -> Customer {
  (pat, mo, ida) = (crew_member("planner"), crew_member("mechanic"), crew_member("inspector"))
  aircraft = name.upper_ascii()
  hangar = Hangar { pat, mo, ida, visit: scene.add_visit(pat, aircraft) }

  // A is inspected, B is closed, C is open with no job left, D is kept open, and E is unopened.
  (done, dropped) = (hangar.add_job(["A", "B"]), hangar.add_job(["C"]))
  (wavering, moved) = (hangar.add_job(["E"]), hangar.add_job(["A", "E"]))
  _ = (hangar.add_job(["D"]), hangar.add_job(["D", "E"]))
  for panel in ["A", "B", "C", "D"] { _ = hangar.sign(mo, panel, "opening") }
  for action in ["defer", "resume", "defer"] { _ = hangar.replan(wavering, action) }
  _ = (hangar.move(moved, scene.add_visit(pat, aircraft)), hangar.replan(dropped, "cancel"))
  _ = (scene.finish(mo, done), hangar.sign(mo, "A", "closing"), hangar.sign(mo, "B", "closing"))
  _ = hangar.sign(ida, "A", "inspection")
  expect hangar.plan() == "A done, B inspection, C closing, D closing, E opening"

  botched = hangar.do_job(["F", "G"])
  for set in [hangar.latest_set("F"), hangar.latest_set("G")] {
    expect scene.reject(ida, set, [botched]).status() == 200
  }

  withdrawn = hangar.next_visit(aircraft)
  _ = withdrawn.add_job(["E"])
  expect withdrawn.call_off().status() == 200

  // The test can't make up a body for a token's routes, so it's shown one for each.
  spare = json.object().put("name", name).put("role", "mechanic").finish()
  token = "/accounts/{scene.admin().post("/accounts", spare).int_at("id")}/token"
  expect (scene.admin().delete(token).status(), scene.admin().post(token, "").status())
    == (204, 201)

  _ = (mo.get("/aircraft/{aircraft}/panels/D"), mo.get("/templates/JOB"))
  _ = scene.put_template(pat, "OTHER", [])
  (visit, rejections) = ("/visits/{hangar.visit}", "/aircraft/{aircraft}/rejections")
  for list in [
    "/accounts",
    "/templates",
    "/visits",
    "{visit}/jobs",
    "{visit}/step-sets",
    rejections,
  ] {
    expect mo.get("{list}?after={mo.get("{list}?limit=1").text_at("next")}").status() == 200
  }

  Customer {
    people: [pat, ida, mo],
    staff: [scene.admin()],
    staff_only: ["POST PATCH DELETE /accounts/*"],
    refused: [
      (pat, "POST /step-sets/*"),
      (pat, "POST /jobs/:id/finish"),
      (mo, "POST PUT /* except /step-sets/:id/opening /step-sets/:id/closing /jobs/:id/finish"),
      (ida, "POST PUT /* except /step-sets/* /jobs/:id/finish"),
      (scene.admin(), "POST PUT /* except /accounts/*"),
    ],
    never_changes: [
      ([pat], "select * from step_set where opened_by is not null"),
      ([pat], "select * from job where status = 'finished'"),
      ([mo], "select * from step_set where inspected_by is not null"),
      ([pat, mo, ida], "select * from step_set where panel = 'F' and reason is not null"),
      ([pat, mo], "select * from rejection"),
      ([mo, ida], "select * from need"),
    ],
  }
}

test "each route keeps to its roles" {
  set_time_limit(5m)
  access_test.run(with_crew, set_up_aircraft, [:shared("/*")], read_rows: test_db.rows)
}

// Expects a signature to have this account and the server's time, at `signed` in the reply. Returns
// the places whose values it changed, added or removed.
fn changed_by(account: Int, signed: Str, request: fn() -> Reply) -> List<Text> {
  scenarios.wait(1m)
  before = scene.stored_values()
  reply = request()
  expect reply.int_at("{signed}_by") == account and reply.is_time_near("{signed}_at", 0s)
  changed_since(before)
}

fn changed_since(before: Map<Text, Text?>) -> List<Text> {
  after = scene.stored_values()
  places = Set.of(before.keys() + after.keys()).keys()
  places.filter(place => before.get(place) != after.get(place)).sorted()
}

// These work only once, so the access test can't run its `never_changes` queries around them.
test "a signature changes nothing but its own name and time" {
  (role, account) = each(("mechanic", 2), ("inspector", 3))
  with_crew(() => {
    // Other jobs and sets are in every state, and some are for the same panels.
    _ = set_up_aircraft("other")
    (pat, signer) = (crew_member("planner"), crew_member(role))
    ivy = scene.add_person("ivy", :inspector)
    hangar = Hangar { pat, mo: signer, ida: ivy, visit: scene.add_visit(pat) }
    job = hangar.add_job(["C"])
    set = signer.get("/visits/{hangar.visit}/step-sets").int_at("items.0.id")

    expect changed_by(account, "steps.0.signed", () => scene.sign(signer, set, "opening"))
      == ["step_set {set} opened_at", "step_set {set} opened_by"]
    expect changed_by(account, "finished", () => scene.finish(signer, job))
      == ["job {job} finished_at", "job {job} finished_by", "job {job} status"]
    expect changed_by(account, "steps.1.signed", () => scene.sign(signer, set, "closing"))
      == ["step_set {set} closed_at", "step_set {set} closed_by"]
    expect changed_by(5, "steps.2.signed", () => scene.sign(ivy, set, "inspection"))
      == ["step_set {set} inspected_at", "step_set {set} inspected_by"]
  })
}

test "a rejection changes no other row, but for the set that becomes its rework" {
  with_crew(() => {
    _ = set_up_aircraft("other")
    (pat, mo, ida) = (crew_member("planner"), crew_member("mechanic"), crew_member("inspector"))
    hangar = Hangar { pat, mo, ida, visit: scene.add_visit(pat) }
    (job, set) = (hangar.do_job(["E"]), hangar.latest_set("E"))
    _ = (hangar.next_visit().add_job(["E"]), hangar.add_job(["E"]))

    before = scene.stored_values()
    changed = changed_by(3, "steps.2.signed", () => scene.reject(ida, set, [job]))
    expect changed.filter(place => before.has(place)) == [
      "step_set {set} inspected_at",
      "step_set {set} inspected_by",
      "step_set {set} reason",
      "step_set {hangar.latest_set("E")} rework_of",
    ]
  })
}

test "a call-off changes no row but its own jobs' statuses and their unsigned steps" {
  with_crew(() => {
    // The aircraft's other visits have jobs and sets in every state, and some are for panel E.
    _ = (set_up_aircraft("same"), set_up_aircraft("other"))
    (pat, mo, ida) = (crew_member("planner"), crew_member("mechanic"), crew_member("inspector"))
    hangar = Hangar { pat, mo, ida, visit: scene.add_visit(pat, "SAME") }
    (job, deferred) = (hangar.add_job(["E"]), hangar.add_job(["D"]))
    (set, _) = (hangar.latest_set("E"), hangar.replan(deferred, "defer"))

    before = scene.stored_values()
    expect hangar.call_off().int_at("jobs_canceled") == 2
    steps = ["step_set {set} ", "need {job}/E "]
    expect changed_since(before).filter(place => not steps.any(row => place.starts_with(row)))
      == ["job {job} status", "job {deferred} status"]
  })
}

// A request that broke one of the database's rules would get a 500.
test "no request makes the server fail" (seed: request_search.Seed) {
  set_time_limit(5m)
  request_search.run(with_crew, seed, set_up_aircraft, requests: 200)
}
