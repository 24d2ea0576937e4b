import keys { KeyChecks }
import server/scenarios
import ./examples
import ./scene { Hangar, add_person, admin, finish, refusal, server_keys, with_hangar }

with scenarios, Keys, KeyChecks = server_keys()

test "a shared panel is opened once, and closed when its last job is finished" {
  with_hangar(hangar => {
    Hangar { mo, ida, .. } = hangar
    (first, second) = (hangar.add_job(["A"]), hangar.add_job(["A", "B"]))
    expect refusal(finish(mo, first)) == "panel_not_open"
    expect refusal(hangar.sign(mo, "A", "closing")) == "out_of_order"
    expect hangar.sign(mo, "A", "opening").int_at("steps.0.signed_by") == 2
    expect refusal(hangar.sign(ida, "A", "opening")) == "already_signed"
    expect hangar.sign(mo, "A", "closing").text_at("error")
      == "Unfinished jobs still need this panel: 2."

    expect finish(mo, first).int_at("finished_by") == 2
    expect refusal(finish(mo, second)) == "panel_not_open"
    expect refusal(hangar.sign(mo, "A", "closing")) == "jobs_unfinished"
    _ = (hangar.sign(mo, "B", "opening"), finish(mo, second))

    expect hangar.sign(mo, "A", "closing").text_at("next_step") == "inspection"
    inspected = hangar.sign(ida, "A", "inspection")
    expect mo.get("/visits/{hangar.visit}/step-sets").json_at("items.0") == inspected.body
    expect hangar.plan() == "A done, B closing"
    expect refusal(hangar.replan(first, "cancel")) == "wrong_status"
  })
}

test "an opened panel keeps its closing when every job behind it has gone" {
  with_hangar(hangar => {
    later = scene.add_visit(hangar.pat)
    behind = List.filled_by(3, _ => hangar.add_job(["A", "B"]))
    _ = hangar.sign(hangar.mo, "A", "opening")
    _ = (hangar.replan(behind[0], "cancel"), hangar.replan(behind[1], "defer"))
    _ = hangar.move(behind[2], later)
    expect hangar.plan() == "A closing"
    expect hangar.sign(hangar.mo, "A", "closing").status() == 200
  })
}

test "a new job shares an open panel, but gets a fresh opening once that's closed" {
  with_hangar(hangar => {
    Hangar { mo, ida, .. } = hangar
    first = hangar.add_job(["A"])
    set = hangar.sign(mo, "A", "opening").int_at("id")
    second = hangar.add_job(["A"])
    expect hangar.plan() == "A closing"
    _ = (finish(mo, first), finish(mo, second), hangar.sign(mo, "A", "closing"))

    third = hangar.add_job(["A"])
    expect hangar.plan() == "A inspection, A opening"
    expect refusal(finish(mo, third)) == "panel_not_open"
    expect refusal(hangar.sign(mo, "A", "opening")) == "panel_held"
    _ = (scene.sign(ida, set, "inspection"), hangar.sign(mo, "A", "opening"))
    expect hangar.plan() == "A done, A closing"
  })
}

test "an aircraft's panel is open in one visit at a time" {
  with_hangar(hangar => {
    twin = hangar.next_visit()
    other = hangar.next_visit("N123")
    _ = (hangar.add_job(["A"]), twin.add_job(["A"]), other.add_job(["A"]))
    expect hangar.sign(hangar.mo, "A", "opening").status() == 200
    expect refusal(twin.sign(hangar.mo, "A", "opening")) == "panel_held"
    expect other.sign(hangar.mo, "A", "opening").status() == 200
  })
}

test "two visits that wait for each other's panels are freed by moving a job" {
  with_hangar(first => {
    (Hangar { mo, ida, .. }, second) = (first, first.next_visit())
    (_, pump) = (first.add_job(["191AL", "192AR"]), second.add_job(["191AL", "192AR"]))
    expect first.sign(mo, "191AL", "opening").status() == 200
    expect second.sign(mo, "192AR", "opening").status() == 200
    for (reply, holder) in [
      (first.sign(mo, "192AR", "opening"), second.visit),
      (second.sign(mo, "191AL", "opening"), first.visit),
    ] {
      expect refusal(reply) == "panel_held"
      expect reply.text_at("error")
        == "This panel's opening in visit {holder} has to be closed and inspected first."
    }

    expect second.move(pump, first.visit).status() == 200
    expect first.work_left() == [2, 1, 2, 2] and second.work_left() == [0, 0, 1, 1]

    expect second.sign(mo, "192AR", "closing").status() == 200
    expect refusal(first.sign(mo, "192AR", "opening")) == "panel_held"
    expect second.sign(ida, "192AR", "inspection").status() == 200
    expect first.sign(mo, "192AR", "opening").status() == 200
  })
}

test "nobody inspects their own opening, job or closing, even after a promotion" {
  with_hangar(hangar => {
    crew = [hangar.mo, add_person("ivy", :inspector), add_person("ian", :inspector)]
    job = hangar.add_job(["A"])
    _ = (hangar.sign(crew[0], "A", "opening"), finish(crew[1], job))
    _ = hangar.sign(crew[2], "A", "closing")
    expect hangar.sign(hangar.mo, "A", "inspection").status() == 403

    _ = admin().patch("/accounts/2", `{"role":"inspector"}`)
    for worker in crew {
      expect refusal(hangar.sign(worker, "A", "inspection")) == "own_work"
    }

    expect hangar.sign(hangar.ida, "A", "inspection").status() == 200
  })
}

test "a signature whose body says anything gets 400, and signs nothing" {
  nothing = each(examples.bodies_that_say_nothing)
  with_hangar(hangar => {
    Hangar { mo, ida, .. } = hangar
    _ = hangar.add_job(["A"])
    for (signer, path) in [
      (mo, "/step-sets/1/opening"),
      (mo, "/jobs/1/finish"),
      (mo, "/step-sets/1/closing"),
      (ida, "/step-sets/1/inspection"),
    ] {
      examples.expect_refuses_bodies(signer, path)

      // `curl -d` calls its body a form.
      expect signer.post(path, nothing, :form).status() == 200
    }
  })
}
