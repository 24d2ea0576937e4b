// An aircraft's list of rejections.
import json
import keys { KeyChecks }
import server/scenarios
import ./scene { Hangar, finish, refusal, reject, server_keys, sign, with_hangar }

with scenarios, Keys, KeyChecks = server_keys()

const list: Str = "/aircraft/G-ABCD/rejections"

// Each rejection, as its set, its status and its redo jobs.
fn rejections(hangar: Hangar, query: Str = "") -> Text {
  items = json.parse(hangar.mo.get("{list}?{query}").body)
  items.at("items")
    .items()
    .map(item => {
      "{item.at("step_set_id").int()} {item.at("status").text()} {item.at("redo_jobs").decode<List<Int>>()}"
    })
    .join("; ")
}

test "a rejection is open until its panel passes, and then stays cleared" {
  with_hangar(hangar => {
    Hangar { pat, mo, ida, .. } = hangar
    _ = hangar.do_job(["A", "B"])
    signed_at = reject(ida, 1).json_at("steps.2.signed_at")
    _ = sign(ida, 2, "inspection")
    for reader in [pat, mo, ida, scene.admin()] {
      expect reader.get(list).json_at("items")
        == `[{"step_set_id":1,"visit_id":1,"panel":"A","reason":"Two fasteners missing",`
          + `"signed_by":3,"signed_at":`
          + signed_at
          + `,"redo_jobs":[],"status":"open"}]`
    }

    hangar.open_and_close(3)
    expect rejections(hangar) == "1 open []"
    _ = sign(ida, 3, "inspection")
    expect rejections(hangar) == "1 cleared []" and rejections(hangar, "status=open") == ""

    _ = (hangar.do_job(["A"]), reject(ida, 4))
    expect rejections(hangar, "status=cleared") == "1 cleared []"
    expect rejections(hangar, "status=open") == "4 open []"
  })
}

test "a rejection stays open until its redo job is finished, wherever that goes" {
  with_hangar(hangar => {
    Hangar { mo, ida, .. } = hangar
    (job, later) = (hangar.do_job(["A", "B"]), hangar.next_visit())
    _ = (sign(ida, 2, "inspection"), reject(ida, 1, [job]), hangar.move(2, later.visit))
    expect hangar.work_left() == [0, 1, 1, 1] and later.work_left() == [1, 2, 2, 2]

    hangar.open_and_close(3)
    expect sign(ida, 3, "inspection").status() == 200
    for action in ["defer", "resume"] {
      expect hangar.replan(2, action).status() == 200
      expect rejections(hangar) == "1 open [2]"
    }

    _ = (later.sign(mo, "A", "opening"), later.sign(mo, "B", "opening"), finish(mo, 2))
    expect rejections(hangar) == "1 cleared [2]"
  })
}

test "each rejection shows its redo jobs in order, including those that it shares" {
  with_hangar(hangar => {
    Hangar { mo, ida, .. } = hangar
    _ = (hangar.add_job(["B"]), hangar.add_job(["A", "B"]))
    for set in [1, 2] { _ = sign(mo, set, "opening") }
    _ = (finish(mo, 1), finish(mo, 2), sign(mo, 1, "closing"), sign(mo, 2, "closing"))
    _ = (reject(ida, 2, [2]), reject(ida, 1, [1, 2]))
    expect rejections(hangar) == "2 open [3]; 1 open [3, 4]"
  })
}

test "one pass clears each rejection that led to it, but not by whoever did the first job" {
  with_hangar(hangar => {
    Hangar { mo, ida, .. } = hangar
    (ivy, job) = (scene.add_person("ivy", :inspector), hangar.add_job(["A"]))
    _ = (sign(mo, 1, "opening"), finish(ivy, job), sign(mo, 1, "closing"), reject(ida, 1))
    hangar.open_and_close(2)
    expect reject(ida, 2, [job]).status() == 200
    _ = (sign(mo, 3, "opening"), finish(mo, 2), sign(mo, 3, "closing"))
    expect rejections(hangar) == "1 open []; 2 open [2]"

    expect refusal(sign(ivy, 3, "inspection")) == "own_work"
    expect refusal(reject(ivy, 3)) == "own_work"
    expect sign(ida, 3, "inspection").status() == 200
    expect rejections(hangar) == "1 cleared []; 2 cleared [2]"
  })
}

test "the list has all of one aircraft's visits, in pages, in the order that they were rejected" {
  with_hangar(hangar => {
    Hangar { mo, ida, .. } = hangar
    other = hangar.next_visit("N123")
    _ = (hangar.do_job(["A", "B"]), hangar.next_visit().do_job(["C"]), other.do_job(["A"]))
    expect rejections(hangar) == ""
    for set in [2, 4, 3, 1] { _ = reject(ida, set) }

    expect rejections(hangar, "limit=2") == "2 open []; 3 open []"
    expect rejections(hangar, "after={mo.get("{list}?limit=2").text_at("next")}") == "1 open []"
    expect mo.get("{list}?status=passed").status() == 400
    expect mo.get("/aircraft/GABCD/rejections").status() == 404
    expect scenarios.anonymous().get(list).status() == 401
  })
}
