// The jobs that a rejection lists, to be done again.
import keys { KeyChecks }
import server/scenarios
import ./scene { Hangar, finish, refusal, reject, server_keys, sign, with_hangar }

with scenarios, Keys, KeyChecks = server_keys()

test "a listed job stays finished, and gets a copy that has steps and can't be canceled" {
  with_hangar(hangar => {
    Hangar { pat, mo, ida, .. } = hangar
    job = hangar.do_job(["A", "B"])
    _ = sign(ida, 2, "inspection")
    expect pat.put("/templates/JOB", `{"title":"Revised","panels":["C"]}`).status() == 200
    finished = mo.get("/jobs/{job}")
    expect finished.json_at("redo_of") == "null"
    expect reject(ida, 1, [job, job]).status() == 200

    redo = `{"id":2,"visit_id":1,"template":"JOB","title":"JOB","panels":["A","B"],`
      + `"status":"planned","finished_by":null,"finished_at":null,"redo_of":1}`
    expect mo.get("/visits/1/jobs").json_at("items") == "[{finished.body},{redo}]"
    expect hangar.plan() == "A rejected, A rework opening, B done, B opening"
    expect hangar.work_left() == [1, 2, 2, 2]
    expect refusal(hangar.replan(2, "cancel")) == "redo_required"

    expect mo.get("/aircraft/G-ABCD/panels/A").json_at("kept_open_by.items") == "[]"
    _ = hangar.sign(mo, "A", "opening")
    expect mo.get("/aircraft/G-ABCD/panels/A").json_at("kept_open_by.items") == "[{redo}]"
    expect refusal(hangar.sign(mo, "A", "closing")) == "jobs_unfinished"
  })
}

test "a rejection only lists up to 100 jobs that were finished behind its set" {
  with_hangar(hangar => {
    ida = hangar.ida
    passed = hangar.do_job(["A"])
    _ = sign(ida, 1, "inspection")
    (job, other_panel) = (hangar.do_job(["A"]), hangar.do_job(["B"]))
    (planned, other_visit) = (hangar.add_job(["A"]), hangar.next_visit().add_job(["A"]))

    before = scene.stored_values()
    for other in [passed, other_panel, planned, other_visit, 99, 0, -1, Int.max_value()] {
      expect refusal(reject(ida, 2, [other])) == "not_behind"
      expect refusal(reject(ida, 2, [job, other])) == "not_behind"
    }

    expect refusal(reject(ida, 1, [99])) == "already_signed"
    expect reject(ida, 2, List.filled(101, job)).status() == 400
    expect scene.stored_values() == before

    expect reject(ida, 2, List.filled(100, job)).status() == 200
    expect ida.post("/step-sets/3/rejection", `{"reason":"Loose","jobs":null}`).status() == 200
  })
}

test "two rejections share a planned redo job" {
  with_hangar(hangar => {
    job = hangar.do_job(["A", "B"])
    for set in [1, 2] { expect reject(hangar.ida, set, [job]).status() == 200 }
    expect hangar.plan() == "A rejected, A rework opening, B rejected, B rework opening"
    expect hangar.work_left() == [1, 2, 2, 2]
  })
}

test "a redo job that's shared is left where it is" {
  is_moved = each(false, true)
  with_hangar(hangar => {
    (job, later) = (hangar.do_job(["A", "B"]), hangar.next_visit())
    _ = reject(hangar.ida, 1, [job])
    redo = if is_moved { hangar.move(2, later.visit) } else { hangar.replan(2, "defer") }
    expect reject(hangar.ida, 2, [job]).status() == 200
    expect hangar.mo.get("/jobs/2").body == redo.body
    expect hangar.work_left() == [if is_moved { 0 } else { 1 }, 2, 2, 2]
    expect refusal(hangar.replan(2, "cancel")) == "redo_required"

    _ = if is_moved { hangar.move(2, hangar.visit) } else { hangar.replan(2, "resume") }
    expect hangar.work_left() == [1, 2, 2, 2]
  })
}

test "once a redo job is finished, it or its first job can be listed again" {
  with_hangar(hangar => {
    Hangar { mo, ida, .. } = hangar
    _ = reject(ida, 1, [hangar.do_job(["A"])])
    _ = (sign(mo, 2, "opening"), finish(mo, 2), sign(mo, 2, "closing"))
    expect refusal(hangar.replan(2, "cancel")) == "wrong_status"

    expect reject(ida, 2, [2, 1]).status() == 200
    expect [3, 4].map(job => mo.get("/jobs/{job}").int_at("redo_of")) == [1, 2]
    expect hangar.work_left() == [2, 1, 1, 1]
  })
}

test "whoever did a rejected job can't inspect its rework, but can its redo job's other panel" {
  with_hangar(hangar => {
    (Hangar { mo, ida, .. }, ivy) = (hangar, scene.add_person("ivy", :inspector))
    (pump, redo, panels) = (hangar.add_job(["191AL", "192AR"]), 2, ["191AL", "192AR"])
    for panel in panels { expect hangar.sign(mo, panel, "opening").status() == 200 }
    expect finish(ivy, pump).status() == 200
    for panel in panels { expect hangar.sign(mo, panel, "closing").status() == 200 }

    expect hangar.sign(ida, "192AR", "inspection").status() == 200
    expect reject(ida, hangar.latest_set("191AL"), reason: "\u{200b}").status() == 400
    expect reject(ida, hangar.latest_set("191AL"), [pump], "Loose").status() == 200

    for panel in panels { expect hangar.sign(mo, panel, "opening").status() == 200 }
    expect finish(mo, redo).status() == 200
    for panel in panels { expect hangar.sign(mo, panel, "closing").status() == 200 }

    expect refusal(hangar.sign(ivy, "191AL", "inspection")) == "own_work"
    expect hangar.sign(ivy, "192AR", "inspection").status() == 200
    expect mo.get("/aircraft/G-ABCD/rejections").text_at("items.0.status") == "open"
  })
}

test "a deferred redo job is work that's left, in whichever visit has it" {
  with_hangar(hangar => {
    (ida, later, redo) = (hangar.ida, hangar.next_visit(), 2)
    _ = (reject(ida, 1, [hangar.do_job(["191AL"])]), hangar.replan(redo, "defer"))
    expect hangar.work_left() == [1, 1, 1, 1]

    hangar.open_and_close(2)
    expect sign(ida, 2, "inspection").status() == 200
    expect hangar.work_left() == [1, 0, 0, 0]
    _ = hangar.replan(hangar.add_job(["191AL", "192AR"]), "defer")
    expect hangar.work_left() == [1, 0, 0, 0]

    called_off = hangar.call_off()
    expect called_off.int_at("jobs_canceled") == 1
    expect called_off.json_at("work_left") == `{"jobs":1,"openings":0,"closings":0,"inspections":0}`

    _ = hangar.move(redo, later.visit)
    expect hangar.work_left() == [0, 0, 0, 0] and later.work_left() == [1, 1, 1, 1]
  })
}
