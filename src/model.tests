// Runs random days of work on the server and on a plain model, and compares them after each
// request. The model is written from SPEC.md and NOTES.md, and uses none of the server's code. It
// stores only what has been signed, and works out the unsigned steps afresh each time.
import json
import keys { KeyChecks }
import random
import server/scenarios { Reply }
import ./scene { Hangar, server_keys }

with scenarios, Keys, KeyChecks = server_keys()

const panels: List<Text> = ["A", "B"]
const step_names: List<Text> = ["opening", "closing", "inspection"]

data Job { id: Int, visit: Int, panels: List<Text>, status: Text }

// One time that a panel came off. `signers` has a person for each step that's been signed.
data Opening { visit: Int, panel: Text, signers: List<Int> = [], job_signers: List<Int> = [] }

data Model { jobs: List<Job> = [], openings: List<Opening> = [] }

fn Model.waiting(self, visit: Int, panel: Str) -> List<Job> {
  @jobs.filter(job => job.visit == visit and job.status == "planned" and job.panels.has(panel))
}

fn Model.find_open(self, visit: Int, panel: Str) -> Int? {
  @openings.find_where(one => one.visit == visit and one.panel == panel and one.signers.size == 1)
}

// Where the visit's openings of a panel are in `openings`, and then a none if another is due.
fn Model.sets(self, visit: Int, panel: Str) -> List<Int?> {
  var sets = List<Int?>()
  for at, opening in @openings {
    if opening.visit == visit and opening.panel == panel { sets.push(at) }
  }

  if not @waiting(visit, panel).is_empty() and @find_open(visit, panel) is none { sets.push(none) }
  sets
}

// Each of these returns "ok", or the code of the refusal.

fn Model.replan(edit self, at: Int, action: Str) -> Str {
  edit job = @jobs[at]
  match (action, job.status[..]) {
    ("defer", "planned") => job.status = "deferred"
    ("resume", "deferred") => job.status = "planned"
    ("cancel", "planned" | "deferred") => job.status = "canceled"
    ("move", "planned" | "deferred") => job = Job { ..job, status: "planned", visit: 3 - job.visit }
    else => return "wrong_status"
  }

  "ok"
}

fn Model.finish(edit self, at: Int, person: Int) -> Str {
  job = copy @jobs[at]
  if job.status != "planned" { return "wrong_status" }
  open = job.panels.filter_map(panel => @find_open(job.visit, panel))
  if open.size < job.panels.size { return "panel_not_open" }
  for opening in open { @openings[opening].job_signers.push(person) }
  @jobs[at].status = "finished"
  "ok"
}

fn Model.sign(edit self, visit: Int, panel: Str, set: Int?, step: Int, person: Int) -> Str {
  var opening = if set is some(at) { copy @openings[at] } else { Opening { visit, panel } }
  if step < opening.signers.size { return "already_signed" }
  if step > opening.signers.size { return "out_of_order" }
  if step == 0 and @openings.any(other => other.panel == panel and other.signers.size < 3) {
    return "panel_held"
  }

  if step == 1 and not @waiting(visit, panel).is_empty() { return "jobs_unfinished" }
  if step == 2 and (opening.signers + opening.job_signers).has(person) { return "own_work" }

  opening.signers.push(person)
  if set is some(at) { @openings[at] = opening } else { @openings.push(opening) }
  "ok"
}

fn items(reply: Reply, path: Str) -> List<Text> {
  List.filled_by(reply.int_at("{path}.size"), at => "{path}.{at}")
}

fn expect_agreement(hangar: Hangar, model: Model) {
  for visit in [1, 2] {
    var expected = List<(Text, List<Int>)>()
    for panel in panels {
      for set in model.sets(visit, panel) {
        expected.push((panel, if set is some(at) { model.openings[at].signers } else { [] }))
      }
    }

    page = json.parse(hangar.mo.get("/visits/{visit}/step-sets").body)
    var shown = List<(Text, List<Int>)>()
    for set in page.at("items").items() {
      var signers = List<Int>()
      for step in set.at("steps").items() {
        if step.at("signed_by").opt_int() is some(person) { signers.push(person) }
      }

      shown.push((set.at("panel").text(), signers))
    }

    expect shown == expected
  }

  for panel in panels {
    open_in = [1, 2].filter(visit => model.find_open(visit, panel) is not none)
    reply = hangar.mo.get("/aircraft/G-ABCD/panels/{panel}")
    expect reply.text_at("is_open") == "{not open_in.is_empty()}"
    expect items(reply, "kept_open_by.items").map(job => reply.int_at("{job}.id"))
      == open_in.flat_map(visit => model.waiting(visit, panel).map(job => job.id))
  }
}

// Recent jobs and sets are the likeliest to have something left to do.
fn recent(edit rng: random.Rng, size: Int, among: Int) -> Int {
  size - 1 - rng.below(min(size, among))
}

test "the server agrees with a plain model" {
  set_time_limit(5m)
  var rng = random.new(each(1, 2))
  scene.with_hangar(hangar => {
    expect [hangar.visit, scene.add_visit(hangar.pat)] == [1, 2]
    crew = [hangar.ida, scene.add_person("ivy", :inspector), scene.add_person("ian", :inspector)]
    var model = Model {}, outcomes = Set<Text>()

    for _ in 0..300 {
      (visit, panel, who) = (1 + rng.below(2), panels[rng.below(2)], rng.below(3))
      (signer, person) = (crew[who], 3 + who)
      kind = rng.below(10)
      if kind == 0 or model.jobs.is_empty() {
        needs: List<Text> = if rng.below(3) == 0 { panels } else { [panel] }
        id = Hangar { ..hangar, visit }.add_job(needs)
        model.jobs.push(Job { id, visit, panels: needs, status: "planned" })
        expect_agreement(hangar, model)
        continue
      }

      // The oldest planned job gets its turn too, or it would keep its panels open for good.
      oldest = if rng.below(2) == 0 {
        model.jobs.find_where(job => job.status == "planned")
      } else {
        none
      }

      at = oldest else recent(edit rng, model.jobs.size, 4)
      job = copy model.jobs[at]
      sets = model.sets(visit, panel)
      (action, reply, expected) = if kind <= 2 {
        action = ["defer", "resume", "cancel", "move"][rng.below(4)]
        reply = if action == "move" {
          hangar.move(job.id, 3 - job.visit)
        } else {
          hangar.replan(job.id, action)
        }

        (action, reply, model.replan(at, action))
      } else if kind <= 4 or sets.is_empty() {
        ("finish", scene.finish(signer, job.id), model.finish(at, person))
      } else {
        (nth, step) = (recent(edit rng, sets.size, 2), rng.below(3))
        id = signer.get("/visits/{visit}/step-sets?panel={panel}").int_at("items.{nth}.id")
        reply = scene.sign(signer, id, step_names[step])
        (step_names[step][..], reply, model.sign(visit, panel, sets[nth], step, person))
      }

      outcome: Text = if reply.status() == 200 { "ok" } else { scene.refusal(reply) }
      expect outcome == expected
      outcomes.add(if outcome == "ok" { action } else { outcome })
      expect_agreement(hangar, model)
    }

    // The day was long enough for each of the 8 actions to succeed, and for all 7 refusals.
    expect outcomes.size == 15
  })
}
