// Runs random days of work on the server and on a plain model, and compares them after each
// request. The model is written from SPEC.md, NOTES.md and the tickets, and uses none of the
// server's code. It stores only what has been signed or rejected, and works out the other steps
// afresh each time. There are two aircraft with the same panels, and people change roles.
import json
import keys { KeyChecks }
import random
import server/scenarios { Reply, TestClient }
import ./scene { Hangar, server_keys }

with scenarios, Keys, KeyChecks = server_keys()

const panels: List<Text> = ["A", "B"]
const step_names: List<Text> = ["opening", "closing", "inspection"]
const statuses: List<Text> = ["planned", "finished", "deferred", "canceled"]
const visits: List<Int> = [1, 2, 3]

fn aircraft_of(visit: Int) -> Str {
  if visit == 3 { "N123" } else { "G-ABCD" }
}

data Job {
  id: Int,
  visit: Int,
  panels: List<Text>,
  status: Text,
  signer: Int? = none,
  redo_of: Int? = none,
}

// One time that a panel came off, or has to for rework.
data Opening {
  visit: Int,
  panel: Text,
  // A person for each step that's been signed.
  signers: List<Int> = [],
  // Those who have done work here, and the jobs that they finished. Rework inherits both.
  workers: List<Int> = [],
  finished: List<Int> = [],
  is_rework: Bool = false,
  result: Text? = none,
}

data Rejection { visit: Int, panel: Text, by: Int, redo_jobs: List<Int> }

data Model {
  roles: Map<Int, Text>,
  jobs: List<Job> = [],
  openings: List<Opening> = [],
  // Each with whether its panel has passed since.
  rejections: List<(Rejection, Bool)> = [],
}

fn Model.may(self, person: Int, action: Str) -> Bool {
  role = @roles[person][..]
  match action {
    "opening" | "finish" | "closing" => role is "mechanic" | "inspector"
    "inspection" | "rejection" => role == "inspector"
    else => role == "planner"
  }
}

fn Model.waiting(self, visit: Int, panel: Str) -> List<Job> {
  @jobs.filter(job => job.visit == visit and job.status == "planned" and job.panels.has(panel))
}

// Every set here was added for a job, and no job is deleted or changes aircraft.
fn Model.knows(self, aircraft: Str, panel: Str) -> Bool {
  @jobs.any(job => aircraft_of(job.visit) == aircraft and job.panels.has(panel))
}

fn Model.find_open(self, visit: Int, panel: Str) -> Int? {
  @openings.find_where(one => one.visit == visit and one.panel == panel and one.signers.size == 1)
}

fn Model.under_way(self, aircraft: Str, panel: Str) -> Opening? {
  @openings.first_where(one => {
    aircraft_of(one.visit) == aircraft and one.panel == panel and one.signers.size < 3
  })
}

// Where the visit's openings of a panel are in `openings`, and then a none if another is due.
fn Model.sets(self, visit: Int, panel: Str) -> List<Int?> {
  var sets = List<Int?>()
  for at, opening in @openings {
    if opening.visit == visit and opening.panel == panel { sets.push(at) }
  }

  has_unclosed = sets.any(set => set is some(at) and @openings[at].signers.size < 2)
  if not @waiting(visit, panel).is_empty() and not has_unclosed { sets.push(none) }
  sets
}

// Returns how many jobs it canceled.
fn Model.call_off(edit self, visit: Int) -> Int {
  var count = 0
  for edit job in @jobs {
    if job.visit == visit and job.status[..] is "planned" | "deferred" and job.redo_of is none {
      job.status = "canceled"
      count += 1
    }
  }

  count
}

// Each of these returns "ok", or the code of the refusal.

fn Model.replan(edit self, at: Int, action: Str) -> Str {
  edit job = @jobs[at]
  match (action, job.status[..]) {
    ("defer", "planned") => job.status = "deferred"
    ("resume", "deferred") => job.status = "planned"
    ("cancel", "planned" | "deferred") if job.redo_of is not none => return "redo_required"
    ("cancel", "planned" | "deferred") => job.status = "canceled"
    else => return "wrong_status"
  }

  "ok"
}

fn Model.move(edit self, at: Int, visit: Int) -> Str {
  edit job = @jobs[at]
  if job.status[..] is "finished" | "canceled" { return "wrong_status" }
  if visit == job.visit { return "same_visit" }
  if aircraft_of(visit) != aircraft_of(job.visit) { return "other_aircraft" }
  job = Job { ..job, status: "planned", visit }
  "ok"
}

fn Model.finish(edit self, at: Int, person: Int) -> Str {
  job = copy @jobs[at]
  if job.status != "planned" { return "wrong_status" }
  open = job.panels.filter_map(panel => @find_open(job.visit, panel))
  if open.size < job.panels.size { return "panel_not_open" }
  for opening in open {
    @openings[opening].workers.push(person)
    @openings[opening].finished.push(job.id)
  }

  @jobs[at] = Job { ..job, status: "finished", signer: person }
  "ok"
}

fn Model.sign(edit self, visit: Int, panel: Str, set: Int?, step: Int, person: Int) -> Str {
  var opening = if set is some(at) { copy @openings[at] } else { Opening { visit, panel } }
  if step < opening.signers.size { return "already_signed" }
  if step > opening.signers.size { return "out_of_order" }
  holder = @under_way(aircraft_of(visit), panel)
  if step == 0 and holder is not none and holder != opening { return "panel_held" }
  if step == 1 and not @waiting(visit, panel).is_empty() { return "jobs_unfinished" }
  if step == 2 and opening.workers.has(person) { return "own_work" }

  opening.signers.push(person)
  if step < 2 { opening.workers.push(person) }
  if set is some(at) { @openings[at] = opening } else { @openings.push(opening) }
  "ok"
}

fn Model.pass(edit self, at: Int) {
  Opening { visit, panel, .. } = copy @openings[at]
  @openings[at].result = "passed"
  for edit entry in @rejections {
    if aircraft_of(entry.0.visit) == aircraft_of(visit) and entry.0.panel == panel {
      entry.1 = true
    }
  }
}

fn Model.reject(edit self, at: Int, person: Int, listed: [Int]) {
  Opening { visit, panel, workers, finished, .. } = copy @openings[at]
  @openings[at].result = "rejected"
  @openings.push(Opening { visit, panel, workers, finished, is_rework: true })

  var redo_jobs = List<Int>()
  for id in listed.sorted() {
    redo = @jobs.find_where(job => job.redo_of == id and job.status != "finished") else @jobs.size
    if redo == @jobs.size {
      @jobs.push(Job {
        id: redo + 1,
        visit,
        panels: @jobs[id - 1].panels,
        status: "planned",
        redo_of: id,
      })
    }

    redo_jobs.push_unique(redo + 1)
  }

  @rejections.push((Rejection { visit, panel, by: person, redo_jobs: redo_jobs.sorted() }, false))
}

// ## Comparing

data Signed { panel: Text, signers: List<Int>, is_rework: Bool, result: Text? }

fn Opening.shown(self) -> Signed {
  Signed { panel: @panel, signers: @signers, is_rework: @is_rework, result: @result }
}

fn Model.signed_sets(self, visit: Int) -> List<Signed> {
  panels.flat_map(panel => @sets(visit, panel).map(set => {
    if set is some(at) { @openings[at].shown() } else { Opening { visit, panel }.shown() }
  }))
}

fn read_set(set: json.Node) -> Signed {
  var signers = List<Int>()
  for step in set.at("steps").items() {
    if step.at("signed_by").opt_int() is some(person) { signers.push(person) }
  }

  expect set.at("next_step").opt_text() == step_names.get(signers.size)
  Signed {
    panel: set.at("panel").text(),
    signers,
    is_rework: set.at("rework_of").opt_int() is not none,
    result: set.at("result").opt_text(),
  }
}

fn read_sets(reply: Reply) -> List<Signed> {
  json.parse(reply.body).at("items").items().map(read_set)
}

fn read_jobs(page: Str) -> List<Job> {
  json.parse(page).at("items").items().map(job => Job {
    id: job.at("id").int(),
    visit: job.at("visit_id").int(),
    panels: job.at("panels").decode<List<Text>>(),
    status: job.at("status").text(),
    signer: job.at("finished_by").opt_int(),
    redo_of: job.at("redo_of").opt_int(),
  })
}

fn expect_same_visit(reader: TestClient, model: Model, visit: Int) {
  (sets, jobs) = (model.signed_sets(visit), model.jobs.filter(job => job.visit == visit))
  expect read_sets(reader.get("/visits/{visit}/step-sets")) == sets
  expect read_jobs(reader.get("/visits/{visit}/jobs").body) == jobs

  progress = reader.get("/visits/{visit}")

  // However work is counted, a visit that looks finished has no repair still to be redone.
  if progress.json_at("work_left") == `{"jobs":0,"openings":0,"closings":0,"inspections":0}` {
    expect jobs.all(job => job.redo_of is none or job.status == "finished")
  }

  expect progress.int_at("work_left.jobs") == jobs.count(job => {
    job.status == "planned" or (job.status == "deferred" and job.redo_of is not none)
  })

  for step, name in step_names {
    expect progress.int_at("work_left.{name}s") == sets.count(set => set.signers.size <= step)
  }
}

fn expect_same_panel(reader: TestClient, model: Model, aircraft: Str, panel: Str) {
  reply = reader.get("/aircraft/{aircraft}/panels/{panel}")
  if not model.knows(aircraft, panel) {
    expect reply.status() == 404
    return
  }

  shown = (reply.text_at("is_open") == "true", read_jobs(reply.json_at("kept_open_by")))
  opening = model.under_way(aircraft, panel) else {
    expect shown == (false, []) and reply.json_at("step_set") == "null"
    return
  }

  is_open = opening.signers.size == 1
  expect shown == (is_open, if is_open { model.waiting(opening.visit, panel) } else { [] })
  expect read_set(json.parse(reply.body).at("step_set")) == opening.shown()
}

fn expect_same_rejections(reader: TestClient, model: Model, aircraft: Str) {
  page = json.parse(reader.get("/aircraft/{aircraft}/rejections").body)
  shown = page.at("items").items().map(item => {
    rejection = Rejection {
      visit: item.at("visit_id").int(),
      panel: item.at("panel").text(),
      by: item.at("signed_by").int(),
      redo_jobs: item.at("redo_jobs").decode<List<Int>>(),
    }

    (rejection, item.at("status").text() == "cleared")
  })

  own = model.rejections.filter(((rejection, _)) => aircraft_of(rejection.visit) == aircraft)
  expect shown == own.map(((rejection, has_passed)) => {
    is_redone = rejection.redo_jobs.all(id => model.jobs[id - 1].status == "finished")
    (copy rejection, has_passed and is_redone)
  })
}

// There are too many filters to try them all each time.
fn expect_same_search(reader: TestClient, model: Model, edit rng: random.Rng) {
  (visit, panel) = (pick(edit rng, visits), pick(edit rng, panels))
  (status, step) = (pick(edit rng, statuses), rng.below(3))
  expect read_jobs(reader.get("/visits/{visit}/jobs?panel={panel}&status={status}").body)
    == model.jobs.filter(
      job => job.visit == visit and job.panels.has(panel) and job.status == status
    )
  expect read_sets(
    reader.get("/visits/{visit}/step-sets?panel={panel}&next_step={step_names[step]}")
  ) == model.signed_sets(visit).filter(set => set.panel == panel and set.signers.size == step)
}

// ## A day of work

fn pick<T: Copy>(edit rng: random.Rng, choices: [T]) -> T { choices[rng.below(choices.size)] }

// Recent jobs and sets are the likeliest to have something left to do.
fn recent(edit rng: random.Rng, size: Int, among: Int) -> Int {
  size - 1 - rng.below(min(size, among))
}

// `people` has each account's client, by its id.
data Day { hangar: Hangar, people: Map<Int, TestClient>, model: Model, rng: random.Rng }

// Account 1 stays a planner, so that the work goes on.
fn Day.change_a_role(edit self) {
  person = 2 + @rng.below(@people.size - 1)
  role: Text = pick(edit @rng, ["planner", "mechanic", "inspector", "inspector"])
  reply = scene.admin().patch("/accounts/{person}", json.object().put("role", role).finish())
  expect reply.status() == 200
  @model.roles[person] = role
}

// `job` is a place in the model's jobs, and `set` one in the visit's sets for the panel.
data Task { action: Text, visit: Int, panel: Text, job: Int = 0, set: Int = 0 }

// Something that moves a panel's work on. By chance alone, few panels would ever be closed.
fn Day.due_task(edit self, visit: Int, panel: Text) -> Task {
  // Now and then, someone starts on a panel without looking whether it's free.
  under_way = if @rng.below(5) == 0 { none } else { @model.under_way(aircraft_of(visit), panel) }
  opening = under_way else {
    if @model.waiting(visit, panel).is_empty() { return Task { action: "add", visit, panel } }
    return Task { action: "opening", visit, panel, set: @model.sets(visit, panel).size - 1 }
  }

  if opening.signers.size == 1 and @model.waiting(opening.visit, panel).first() is some(job) {
    action: Text = pick(edit @rng, ["finish", "finish", "finish", "defer", "cancel", "move"])
    return Task { action, visit: pick(edit @rng, visits), panel, job: job.id - 1 }
  }

  set = @model.sets(opening.visit, panel).count(set => set is not none) - 1
  Task { action: @action_for(opening.signers.size), visit: opening.visit, panel, set }
}

fn Day.action_for(edit self, step: Int) -> Text {
  if step == 2 and @rng.below(3) > 0 { "rejection" } else { step_names[step] }
}

fn Day.any_task(edit self, visit: Int, panel: Text) -> Task {
  sets = @model.sets(visit, panel)
  if @model.jobs.is_empty() or @rng.below(10) == 0 { return Task { action: "add", visit, panel } }
  if not sets.is_empty() and @rng.below(2) == 0 {
    set = recent(edit @rng, sets.size, 2)
    return Task { action: @action_for(@rng.below(3)), visit, panel, set }
  }

  action: Text = pick(edit @rng, ["finish", "defer", "resume", "cancel", "move"])
  rare = match @rng.below(3) {
    0 => @model.jobs.find_where(job => job.status == "deferred")
    1 => @model.jobs.find_where(job => job.redo_of is not none and job.status != "finished")
    else => none
  }

  Task { action, visit, panel, job: rare else recent(edit @rng, @model.jobs.size, 4) }
}

// It's usually someone whose role allows the task, and often one who mustn't inspect this panel.
fn Day.pick_person(edit self, task: Task) -> Int {
  if task.action[..] is "inspection" | "rejection"
      and @rng.below(3) == 0
      and @model.under_way(aircraft_of(task.visit), task.panel) is some(opening)
      and not opening.workers.is_empty() {
    return pick(edit @rng, opening.workers)
  }

  allowed = @people.keys().filter(person => @model.may(person, task.action))
  pick(edit @rng, if allowed.is_empty() or @rng.below(8) == 0 { @people.keys() } else { allowed })
}

// Has someone try the task on both sides. Returns the server's reply and the model's outcome, which
// takes it that their role allows the task.
fn Day.attempt(edit self, task: Task, person: Int) -> (Reply, Text) {
  Task { action, visit, panel, job, set } = task
  client = copy @people[person]
  planning = Hangar { ..@hangar, pat: client }
  match action[..] {
    "add" => {
      needs: List<Text> = match @rng.below(8) {
        0 => []
        1 | 2 => panels
        else => [panel]
      }

      expect scene.put_template(@hangar.pat, "JOB", needs).status() == 200
      @model.jobs.push(Job { id: @model.jobs.size + 1, visit, panels: needs, status: "planned" })
      (client.post("/visits/{visit}/jobs", `{"template":"JOB"}`), "ok")
    }
    "defer" | "resume" | "cancel" => (planning.replan(job + 1, action), @model.replan(job, action))
    "move" => (planning.move(job + 1, visit), @model.move(job, visit))
    "call-off" => {
      (reply, count) = (Hangar { ..planning, visit }.call_off(), @model.call_off(visit))
      if reply.status() == 200 { expect reply.int_at("jobs_canceled") == count }
      (reply, "ok")
    }
    "finish" => (scene.finish(client, job + 1), @model.finish(job, person))
    else => {
      id = client.get("/visits/{visit}/step-sets?panel={panel}").int_at("items.{set}.id")
      at = @model.sets(visit, panel)[set]
      if action == "rejection" { return @attempt_rejection(task, person, id, at) }
      step = step_names.find(action) else panic("it isn't a step")
      outcome: Text = @model.sign(visit, panel, at, step, person)
      if outcome == "ok" and step == 2 and at is some(opening) { @model.pass(opening) }
      (scene.sign(client, id, action), outcome)
    }
  }
}

// It lists up to two jobs, which were usually finished behind the set.
fn Day.attempt_rejection(edit self, task: Task, person: Int, id: Int, set: Int?) -> (Reply, Text) {
  behind: List<Int> = if set is some(at) { @model.openings[at].finished } else { [] }
  var listed = List<Int>()
  for _ in 0..@rng.below(3) {
    is_any = behind.is_empty() or @rng.below(6) == 0
    listed.push(if is_any { 1 + @rng.below(@model.jobs.size + 1) } else { pick(edit @rng, behind) })
  }

  reply = scene.reject(@people[person], id, listed)
  var signed = copy @model
  outcome: Text = signed.sign(task.visit, task.panel, set, 2, person)
  if outcome != "ok" { return (reply, outcome) }
  if not listed.all(job => behind.has(job)) { return (reply, "not_behind") }
  signed.reject(set else panic("a closed set has been opened"), person, listed)
  @model = signed
  (reply, outcome)
}

fn Day.next_task(edit self, may_call_off: Bool) -> Task {
  (visit, panel) = (pick(edit @rng, visits), pick(edit @rng, panels))
  if may_call_off and @rng.below(10) == 0 { return Task { action: "call-off", visit, panel } }
  if @rng.below(2) == 0 { @due_task(visit, panel) } else { @any_task(visit, panel) }
}

// Tries one task, and returns its action if it succeeded, or else why it was refused.
fn Day.work(edit self, may_call_off: Bool) -> Text {
  task = @next_task(may_call_off)
  person = @pick_person(task)
  before = copy @model
  (reply, expected) = @attempt(task, person)
  if not @model.may(person, task.action) {
    expect reply.status() == 403
    @model = before
    return "forbidden"
  }

  outcome: Text = if reply.status() is 200 | 201 { "ok" } else { scene.refusal(reply) }
  expect outcome == expected
  if outcome == "ok" { task.action } else { outcome }
}

fn Day.expect_agreement(edit self) {
  reader = pick(edit @rng, @people.values())
  for visit in visits { expect_same_visit(reader, @model, visit) }
  for aircraft in ["G-ABCD", "N123"] {
    for panel in panels { expect_same_panel(reader, @model, aircraft, panel) }
    expect_same_rejections(reader, @model, aircraft)
  }

  expect_same_search(reader, @model, edit @rng)
}

test "the server agrees with a plain model" {
  set_time_limit(5m)
  seed = each(1, 2, 3)
  scene.with_hangar(hangar => {
    for visit in visits[1..] {
      expect scene.add_visit(hangar.pat, aircraft_of(visit)) == visit
    }

    (ivy, ian) = (scene.add_person("ivy", :inspector), scene.add_person("ian", :inspector))
    roles: List<Text> = ["planner", "mechanic", "inspector", "inspector", "inspector"]
    var day = Day {
      people: by_id([hangar.pat, hangar.mo, hangar.ida, ivy, ian]),
      model: Model { roles: by_id(roles) },
      rng: random.new(seed),
      hangar,
    }

    var outcomes = Set<Text>()
    for turn in 0..800 {
      if day.rng.below(15) == 0 { day.change_a_role() }

      // Call-offs come late in the day, so that rework and redo jobs can build up first.
      outcomes.add(day.work(may_call_off: turn >= 600))
      day.expect_agreement()
    }

    // The day was long enough for each of the 11 actions to succeed, and for all 12 refusals.
    expect outcomes.size == 23
  })
}

fn by_id<T: Copy>(accounts: [T]) -> Map<Int, T> {
  Map.of_pairs(List.filled_by(accounts.size, at => (at + 1, accounts[at])))
}
