import json
import keys { KeyChecks }
import sql
import server/scenarios
import server/test_db
import ./database
import ./main
import ./scene { Hangar, finish, refusal, server_keys, sign, with_hangar }

with scenarios, Keys, KeyChecks = server_keys()

test "a rejected panel gets rework, which the same inspector may pass" {
  with_hangar(hangar => {
    Hangar { mo, ida, .. } = hangar
    _ = hangar.do_job(["A"])
    rejected = scene.reject(ida, 1)
    expect rejected.status() == 200 and rejected.text_at("result") == "rejected"
    expect rejected.text_at("reason") == "Two fasteners missing"
    expect rejected.int_at("steps.2.signed_by") == 3
    expect rejected.is_time_near("steps.2.signed_at", 0s)
    expect rejected.json_at("next_step") == "null" and rejected.json_at("rework_of") == "null"

    sets = mo.get("/visits/1/step-sets")
    expect sets.json_at("items.0") == rejected.body
    expect sets.int_at("items.1.id") == 2 and sets.int_at("items.1.rework_of") == 1
    expect sets.json_at("items.1.result") == "null" and sets.json_at("items.1.reason") == "null"
    expect hangar.work_left() == [0, 1, 1, 1]
    expect refusal(sign(ida, 1, "inspection")) == "already_signed"
    expect refusal(scene.reject(ida, 1)) == "already_signed"

    hangar.open_and_close(2)
    passed = sign(ida, 2, "inspection")
    expect passed.text_at("result") == "passed" and passed.json_at("reason") == "null"
    expect refusal(scene.reject(ida, 2)) == "already_signed"
    expect hangar.work_left() == [0, 0, 0, 0]
  })
}

test "a rejection is refused as an inspection is, and then changes nothing" {
  with_hangar(hangar => {
    Hangar { mo, ida, .. } = hangar
    ivy = scene.add_person("ivy", :inspector)
    jobs = [hangar.add_job(["A"]), hangar.next_visit().add_job(["A"])]
    _ = (sign(mo, 1, "opening"), finish(mo, jobs[0]))
    expect refusal(scene.reject(ida, 1)) == "out_of_order"
    _ = sign(ivy, 1, "closing")

    before = scene.stored_values()
    expect scene.reject(mo, 1).status() == 403
    expect scene.reject(ida, 99).status() == 404
    expect refusal(scene.reject(ivy, 1)) == "own_work"
    expect scene.reject(ida, 1, reason: "  ").status() == 400
    expect refusal(scene.reject(ida, 1, jobs)) == "not_behind"
    expect refusal(scene.reject(ida, 1, [99])) == "not_behind"
    expect ida.post("/step-sets/1/inspection", `{"result": "failed"}`).status() == 400
    expect scene.stored_values() == before and hangar.plan() == "A inspection"
  })
}

test "a reason has 1 to 1,000 characters, and isn't all white space" {
  with_hangar(hangar => {
    _ = hangar.do_job(["A"])
    longest = " " + "🛩".repeat(999)
    for reason in ["", "\t\n", "\u{a0}\u{3000}", "a\u{0}", "{longest}!"] {
      expect scene.reject(hangar.ida, 1, reason: reason).status() == 400
    }

    for body in ["", `{}`, `{"reason":null}`, `{"reason":"Loose","job":1}`] {
      expect hangar.ida.post("/step-sets/1/rejection", body).status() == 400
    }

    expect scene.reject(hangar.ida, 1, reason: longest).text_at("reason") == longest
  })
}

test "an unopened set becomes the rework set, which stays when its jobs have gone" {
  with_hangar(hangar => {
    _ = hangar.do_job(["A"])
    first = hangar.add_job(["A"])
    _ = scene.reject(hangar.ida, 1)
    (second, third) = (hangar.add_job(["A", "B"]), hangar.add_job(["A"]))
    expect hangar.plan() == "A rejected, A rework opening, B opening"
    expect hangar.mo.get("/visits/1/step-sets").int_at("items.1.id") == 2

    expect hangar.replan(first, "cancel").status() == 200
    expect hangar.replan(second, "defer").status() == 200
    expect hangar.move(third, hangar.next_visit().visit).status() == 200
    expect hangar.plan() == "A rejected, A rework opening"
  })
}

// Whether panel A is open, the set that's shown for it, and how many jobs keep it open.
fn panel_a(hangar: Hangar) -> (Bool, Int, Int) {
  reply = hangar.mo.get("/aircraft/G-ABCD/panels/A")
  (
    reply.text_at("is_open") == "true",
    reply.int_at("step_set.id"),
    reply.int_at("kept_open_by.items.size"),
  )
}

test "a rejected panel is held until an inspection passes it" {
  with_hangar(hangar => {
    Hangar { mo, ida, .. } = hangar
    _ = hangar.do_job(["A"])
    (again, _) = (hangar.add_job(["A"]), hangar.next_visit().add_job(["A"]))  // Sets 2 and 3
    _ = scene.reject(ida, 1)
    expect panel_a(hangar) == (false, 2, 0)
    expect hangar.replan(again, "cancel").status() == 200
    expect hangar.plan() == "A rejected, A rework opening"

    for (signer, step) in [(mo, "opening"), (mo, "closing"), (ida, "inspection")] {
      expect refusal(sign(mo, 3, "opening")) == "panel_held"
      expect sign(signer, 2, step).status() == 200
    }

    expect sign(mo, 3, "opening").status() == 200
  })
}

test "rework can be rejected in turn, and the panel shows the latest rework set" {
  with_hangar(hangar => {
    _ = hangar.do_job(["A"])
    for set in 1..=3 {
      expect scene.reject(hangar.ida, set).status() == 200
      expect panel_a(hangar) == (false, set + 1, 0)
      hangar.open_and_close(set + 1)
    }

    expect hangar.work_left() == [0, 0, 0, 1]
  })
}

test "nobody passes or rejects rework if they signed work before any of its rejections" {
  with_hangar(hangar => {
    crew = ["ivy", "ian", "iris"].map(name => scene.add_person(name, :inspector))
    job = hangar.add_job(["A"])
    _ = (sign(crew[0], 1, "opening"), finish(crew[1], job), sign(crew[2], 1, "closing"))
    for rework in 2..=4 {
      expect scene.reject(hangar.ida, rework - 1).status() == 200
      hangar.open_and_close(rework)
      for worker in crew {
        expect refusal(sign(worker, rework, "inspection")) == "own_work"
        expect refusal(scene.reject(worker, rework)) == "own_work"
      }
    }

    expect sign(hangar.ida, 4, "inspection").status() == 200

    // Their work has passed, so it didn't lead to any later rework.
    _ = hangar.do_job(["A"])
    expect scene.reject(crew[0], 5).status() == 200
    hangar.open_and_close(6)
    expect sign(crew[1], 6, "inspection").status() == 200
  })
}

const sets_from_before: Sql = """
  insert into account (name, role) values ('mo', 'mechanic'), ('ivy', 'inspector');
  insert into aircraft values ('G-ABCD');
  insert into visit (aircraft, title) values ('G-ABCD', 'C check');
  insert into step_set (
    visit_id, aircraft, panel, opened_by, opened_at, closed_by, closed_at, inspected_by, inspected_at)
  values
    (1, 'G-ABCD', 'A', 1, now(), 1, now(), 2, now()),
    (1, 'G-ABCD', 'A', 1, now(), 1, now(), null, null)
  """

test "an inspection from before there were rejections is a pass" {
  test_db.run(main.main, database.before_rejections, inserts: [sets_from_before], () => {
    ida = scene.add_person("ida", :inspector)
    sets = json.parse(ida.get("/visits/1/step-sets").body)
    expect sets.at("items").items().map(set => set.at("result").opt_text()) == ["passed", none]
    expect refusal(scene.reject(ida, 1)) == "already_signed"
    expect scene.reject(ida, 2).status() == 200
  })
}
