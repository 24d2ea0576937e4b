// No route sends these writes. They show that the database would refuse a route that did.
import keys { KeyChecks }
import sql
import server/db { Db }
import server/scenarios { TestClient }
import server/test_db
import ./scene { Hangar, server_keys, with_hangar }

with scenarios, Keys, KeyChecks = server_keys()

// The accounts of `with_hangar`'s mechanic and inspector, and of the first person that a test adds.
const mo = 2
const ida = 3
const ivy = 4

// Each job has the id of its set.
// 1. A is unopened.
// 2. B is open, with its job planned.
// 3. C is closed by Mo, and Ida did its job.
// 4. D is open, and its job is canceled.
fn set_up(hangar: Hangar) {
  for panel in ["A", "B", "C", "D"] { _ = hangar.add_job([panel]) }
  for panel in ["B", "C", "D"] { _ = hangar.sign(hangar.mo, panel, "opening") }
  _ = (
    scene.finish(hangar.ida, 3),
    hangar.sign(hangar.mo, "C", "closing"),
    hangar.replan(4, "cancel"),
  )
  expect hangar.plan() == "A opening, B closing, C inspection, D closing"
}

// Sends them as one transaction. Returns why that was refused, or none if it was saved.
fn commit(statements: [Sql]) -> Text? {
  with db.Pool = db.new_pool(), Db = test_db.of_scene() {
    db.transaction(
      tx => for statement in statements { tx.execute(db.unchecked(statement)) }
    ) catch e {
      return e.operator_message()
    }
  }

  none
}

fn expect_refused(rule: Str, statements: [Sql]) {
  why = commit(statements) else panic("the database took a write that breaks {rule}")

  // One rule's name may begin with another's, so it's compared whole.
  expect why.ends_with("the rule {rule}") or why.ends_with("(violates {rule})")
}

// A set of G-ABCD's panel A. Each step that has a signer is signed now.
data NewSet {
  id: Int,
  visit: Int = 1,
  opened_by: Int? = none,
  closed_by: Int? = none,
  inspected_by: Int? = none,
  reason: Text? = none,
  rework_of: Int? = none,
}

fn insert_set(set: NewSet) -> Sql {
  NewSet { id, visit, opened_by, closed_by, inspected_by, reason, rework_of } = set
  """
    insert into step_set (
      id, visit_id, aircraft, panel, reason, rework_of,
      opened_by, opened_at, closed_by, closed_at, inspected_by, inspected_at)
    values (
      {id}, {visit}, 'G-ABCD', 'A', {reason}, {rework_of},
      {opened_by}, {time_of(opened_by)}, {closed_by}, {time_of(closed_by)},
      {inspected_by}, {time_of(inspected_by)})
    """
}

// A job in visit 1 that needs panel A.
fn insert_job(id: Int, status: Str, finished_by: Int? = none, redo_of: Int? = none) -> Sql {
  """
    insert into job (id, visit_id, template, title, panels, status, finished_by, finished_at, redo_of)
    values ({id}, 1, 'JOB', 'JOB', array['A'], {status}, {finished_by}, {time_of(finished_by)}, {redo_of})
    """
}

fn time_of(signer: Int?) -> Sql {
  if signer is none { "null" } else { "now()" }
}

// Puts a job of visit 1 behind a set.
fn insert_need(job: Int, panel: Str, set: Int) -> Sql {
  "insert into need (job_id, visit_id, panel, step_set_id) values ({job}, 1, {panel}, {set})"
}

fn insert_rejection(number: Int, set: Int, redo_jobs: [Int] = []) -> Sql {
  """
    insert into rejection (number, step_set_id, aircraft, redo_jobs)
    values ({number}, {set}, 'G-ABCD', {redo_jobs}::bigint[])
    """
}

test "the database refuses a write that breaks a rule" {
  with_hangar(hangar => {
    set_up(hangar)
    expect_refused("signed_set_is_kept", ["delete from step_set where id = 4"])
    expect_refused("signed_step_is_final", ["update step_set set opened_by = {ida} where id = 2"])
    expect_refused("signed_step_is_final", [
      "update step_set set closed_by = null, closed_at = null where id = 3",
    ])
    expect_refused("signed_job_is_final", ["update job set finished_by = {mo} where id = 3"])
    expect_refused("signed_job_is_kept", [
      "delete from need where job_id = 3",
      "delete from job where id = 3",
    ])

    expect_refused("closed_set_has_no_planned_job", [
      "update step_set set closed_by = {mo}, closed_at = now() where id = 2",
    ])
    expect_refused("inspector_did_no_step", [
      "update step_set set inspected_by = {mo}, inspected_at = now() where id = 3",
    ])
    expect_refused("inspector_did_no_job", [
      "update step_set set inspected_by = {ida}, inspected_at = now() where id = 3",
    ])
    expect_refused("signed_in_order", [
      "update step_set set inspected_by = {ida}, inspected_at = now() where id = 2",
    ])
    expect_refused("job_is_signed_while_panels_are_open", [
      "update job set status = 'finished', finished_by = {mo}, finished_at = now() where id = 1",
    ])

    expect_refused("job_is_added_unsigned", [
      insert_job(id: 5, status: "finished", finished_by: mo),
      insert_need(job: 5, panel: "A", set: 1),
    ])

    expect_refused("canceled_job_is_final", ["update job set status = 'planned' where id = 4"])
    expect_refused("job_has_just_its_steps", [insert_job(id: 5, status: "planned")])
    expect_refused("job_has_just_its_steps", ["delete from need where job_id = 2"])
    expect_refused("unopened_set_is_needed_or_rework", [
      "delete from need where job_id = 1",
      "update job set status = 'canceled' where id = 1",
    ])
    expect_refused("one_set_per_panel", [
      "insert into step_set (visit_id, aircraft, panel) values (1, 'G-ABCD', 'B')",
    ])
    expect_refused("one_opening_under_way", [
      "insert into step_set (visit_id, aircraft, panel, opened_by, opened_at) values (1, 'G-ABCD', 'C', {mo}, now())",
    ])
  })
}

// Ida did job 3. If it could leave set 3, she could inspect that, and so her own work.
test "a finished job stays behind the sets that it was signed behind" {
  with_hangar(hangar => {
    set_up(hangar)
    expect hangar.add_job(["C"]) == 5  // It gets set 5, a fresh opening of C.

    expect_refused("need_is_final", ["update need set step_set_id = 5 where job_id = 3"])
    expect_refused("signed_job_keeps_its_needs", [
      "delete from need where job_id = 3",
      insert_need(job: 3, panel: "C", set: 5),
    ])

    // The fresh set takes the id of the signed one, and so its job.
    expect_refused("set_stays_in_place", [
      "delete from need where job_id = 5",
      """
        with away as (update step_set set id = 6 where id = 3 returning id)
        update step_set set id = 3 where id = 5 and exists (select from away)
        """,
      insert_need(job: 5, panel: "C", set: 3),
    ])
    expect scene.refusal(scene.sign(hangar.ida, 3, "inspection")) == "own_work"
  })
}

test "a job is only behind its own panels, and is only signed while they're open" {
  with_hangar(hangar => {
    set_up(hangar)
    deferred = hangar.add_job(["C"])
    expect deferred == 5 and hangar.replan(deferred, "defer").status() == 200

    expect_refused("job_has_just_its_steps", [insert_need(job: 2, panel: "A", set: 1)])
    expect_refused("job_has_just_its_steps", [insert_need(job: 3, panel: "B", set: 2)])
    expect_refused("job_has_just_its_steps", [insert_need(job: 4, panel: "A", set: 1)])
    expect_refused("job_has_just_its_steps", [insert_need(job: 5, panel: "C", set: 3)])

    // This would sign the job behind a panel that's closed already.
    expect_refused("job_is_signed_while_panels_are_open", [
      "update job set status = 'planned' where id = 5",
      insert_need(job: 5, panel: "C", set: 3),
      "update job set status = 'finished', finished_by = {mo}, finished_at = now() where id = 5",
    ])
  })
}

test "a canceled job stays canceled, and a job keeps its panels and its aircraft" {
  with_hangar(hangar => {
    set_up(hangar)
    expect (hangar.add_job([]), scene.add_visit(hangar.pat, "N123")) == (5, 2)

    expect_refused("canceled_job_is_final", ["update job set status = 'deferred' where id = 4"])
    expect_refused("canceled_job_is_kept", ["delete from job where id = 4"])

    // B could then be closed, though job 2 is planned.
    expect_refused("job_keeps_its_panels", [
      "delete from need where job_id = 2",
      "update job set panels = array[]::text[] where id = 2",
    ])

    expect_refused("job_keeps_its_aircraft", ["update job set visit_id = 2 where id = 5"])
    expect_refused("visit_keeps_its_aircraft", [
      "update visit set aircraft = 'G-ABCD' where id = 2",
    ])
  })
}

test "a rejected set stays rejected, and keeps its rework" {
  with_hangar(hangar => {
    _ = hangar.do_job(["A", "B", "C"])
    _ = (scene.reject(hangar.ida, 1), scene.sign(hangar.ida, 2, "inspection"))
    expect hangar.plan() == "A rejected, A rework opening, B done, C inspection"

    expect_refused("result_is_final", ["update step_set set reason = 'Other' where id = 1"])
    expect_refused("result_is_final", ["update step_set set reason = null where id = 1"])
    expect_refused("result_is_final", [
      "update step_set set reason = 'Loose' where id = 2",
      "insert into step_set (visit_id, aircraft, panel, rework_of) values (1, 'G-ABCD', 'B', 2)",
    ])
    expect_refused("rejection_is_signed", ["update step_set set reason = 'Loose' where id = 3"])
    expect_refused("rejection_is_final", ["update rejection set redo_jobs = array[1]"])
    expect_refused("rework_follows_a_rejection", ["delete from rejection"])
    expect_refused("rejection_is_kept", [
      "delete from rejection",
      insert_rejection(number: 1, set: 1, redo_jobs: [1]),
    ])
    expect_refused("rejected_set_is_listed", [
      "update step_set set inspected_by = {ida}, inspected_at = now(), reason = 'Loose' where id = 3",
      "insert into step_set (visit_id, aircraft, panel, rework_of) values (1, 'G-ABCD', 'C', 3)",
    ])

    expect_refused("rework_set_is_kept", ["delete from step_set where id = 4"])
    expect_refused("rejected_set_has_rework", [
      "update step_set set inspected_by = {ida}, inspected_at = now(), reason = 'Loose' where id = 3",
      insert_rejection(number: 2, set: 3),
    ])
    expect_refused("rework_follows_a_rejection", [
      "insert into step_set (visit_id, aircraft, panel, rework_of) values (1, 'G-ABCD', 'B', 2)",
    ])
    expect_refused("rework_is_of_its_own_panel", ["update step_set set rework_of = 2 where id = 4"])
    expect_refused("rework_comes_later", ["update step_set set rework_of = 4 where id = 4"])

    _ = hangar.next_visit().add_job(["A"])
    expect_refused("one_opening_under_way", [
      "update step_set set opened_by = {mo}, opened_at = now() where visit_id = 2",
    ])

    hangar.open_and_close(4)
    _ = scene.sign(hangar.ida, 4, "inspection")
    expect_refused("rework_is_fresh_and_final", [
      "update step_set set rework_of = null where id = 4",
      "insert into step_set (visit_id, aircraft, panel, rework_of) values (1, 'G-ABCD', 'A', 1)",
    ])
  })
}

test "rework isn't inspected by someone who worked on a set that led to it" {
  with_hangar(hangar => {
    crew = ["ivy", "ian", "iris"].map(name => scene.add_person(name, :inspector))
    (ian, iris) = (ivy + 1, ivy + 2)
    _ = (hangar.add_job(["A"]), scene.sign(crew[0], 1, "opening"), scene.finish(crew[1], 1))
    _ = scene.sign(crew[2], 1, "closing")
    for set in 1..=2 {
      _ = scene.reject(hangar.ida, set)
      hangar.open_and_close(set + 1)
    }

    for worker in [ivy, ian, iris] {
      expect_refused("inspector_did_no_rejected_work", [
        "update step_set set inspected_by = {worker}, inspected_at = now() where id = 3",
      ])
    }
  })
}

test "a redo job can't be dropped, and a job has one at a time" {
  with_hangar(hangar => {
    expect scene.reject(hangar.ida, 1, [hangar.do_job(["A"])]).status() == 200
    expect hangar.replan(2, "defer").status() == 200

    expect_refused("redo_job_is_never_canceled", [
      "update job set status = 'canceled' where id = 2",
    ])
    expect_refused("redo_job_is_kept", ["delete from job where id = 2"])
    expect_refused("job_keeps_what_it_redoes", ["update job set redo_of = null where id = 2"])
    expect_refused("one_unfinished_redo_job", [insert_job(id: 3, status: "deferred", redo_of: 1)])
  })
}

test "no aircraft comes to differ from another only in hyphens" {
  with_hangar(_ => {
    expect_refused("aircraft_has_one_spelling", ["insert into aircraft values ('GABCD')"])
    expect_refused("aircraft_has_one_spelling", ["insert into aircraft values ('N-1'), ('N1-')"])
    expect_refused("aircraft_keeps_its_spelling", [
      "insert into aircraft values ('N1')",
      "update aircraft set registration = 'GABCD' where registration = 'N1'",
    ])
  })
}

// Ida does a job behind set 1, which Mo opens and closes. Returns Ivy, who is another inspector.
fn set_up_idas_job(hangar: Hangar) -> TestClient {
  _ = (hangar.add_job(["A"]), scene.sign(hangar.mo, 1, "opening"), scene.finish(hangar.ida, 1))
  expect scene.sign(hangar.mo, 1, "closing").status() == 200
  scene.add_person("ivy", :inspector)
}

test "a set can't be added as already passed or rejected" {
  with_hangar(hangar => {
    _ = (set_up_idas_job(hangar), hangar.next_visit())
    closed = NewSet { id: 2, opened_by: mo, closed_by: mo }
    expect_refused("set_is_added_uninspected", [
      "update step_set set inspected_by = {ivy}, inspected_at = now(), reason = 'Loose' where id = 1",
      insert_rejection(number: 1, set: 1),
      insert_set(NewSet { ..closed, inspected_by: ida, rework_of: 1 }),
    ])
    expect hangar.plan() == "A inspection"

    expect_refused("set_is_added_uninspected", [
      insert_set(NewSet { ..closed, visit: 2, inspected_by: ivy, reason: "Loose" }),
    ])
  })
}

const reject_set_2: Sql = """
  with listed as (
    insert into rejection (number, step_set_id, aircraft, redo_jobs)
    values (2, 2, 'G-ABCD', array[]::bigint[]))
  update step_set set inspected_by = {ivy}, inspected_at = now(), reason = 'Loose' where id = 2
  """

// The statements that add set 3, either as the rework of set 2 or beside it.
fn import_set(set: NewSet) -> List<Sql> {
  if set.rework_of is none { [insert_set(set)] } else { [reject_set_2, insert_set(set)] }
}

test "no import gets a rejected panel passed by the person whose job was rejected" {
  unsigned = NewSet { id: 3, rework_of: each(some(2), none) }
  opened = NewSet { ..unsigned, opened_by: mo }
  closed = NewSet { ..opened, closed_by: mo }
  imported = each(unsigned, opened, closed, NewSet { ..closed, inspected_by: ida })
  with_hangar(hangar => {
    expect scene.reject(set_up_idas_job(hangar), 1).status() == 200
    hangar.open_and_close(2)
    ida_passes: Sql = """
      update step_set set (opened_by, opened_at, closed_by, closed_at, inspected_by, inspected_at)
        = ({mo}, now(), {mo}, now(), {ida}, now())
      where id = 3 and inspected_by is null
      """
    expect commit(import_set(imported) + [ida_passes]) is not none
    expect hangar.mo.get("/aircraft/G-ABCD/rejections").text_at("items.0.status") == "open"

    // Someone else may pass it, even in one transaction.
    ivy_passes: Sql = "update step_set set inspected_by = {ivy}, inspected_at = now() where id = 3"
    expect commit(import_set(NewSet { ..closed, rework_of: 2 }) + [ivy_passes]) is none
    expect hangar.plan() == "A rejected, A rework rejected, A rework done"
  })
}
