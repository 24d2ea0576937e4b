// Several people act at once, and things fail. Each `simulate` runs many times, with another order
// or another fault.
import keys { KeyChecks }
import tasks
import server/scenarios { Reply }
import ./scene { Hangar, server_keys, with_hangar }

with scenarios, Keys, KeyChecks = server_keys()

fn at_once(count: Size, request: concurrent fn(Int) -> Reply) -> List<Int> {
  simulate(only: [], () => tasks.map_index(count, i => request(i).status()))
}

fn add_another(hangar: Hangar) -> Reply {
  hangar.pat.post("/visits/{hangar.visit}/jobs", `{"template":"JOB"}`)
}

test "jobs that are added at once share one set" {
  with_hangar(hangar => {
    _ = scene.put_template(hangar.pat, "JOB", ["A", "B"])
    expect at_once(3, _ => add_another(hangar)) == [201, 201, 201]
    expect hangar.plan() == "A opening, B opening"
  })
}

test "of two first visits at once, one is refused just if they spell the aircraft differently" {
  spellings = ["D-EFGH", each("DEFGH", "D-EFGH")]
  with_hangar(hangar => {
    replies =
      simulate(only: [], () => tasks.map_index(2, i => scene.post_visit(hangar.pat, spellings[i])))
    winner = replies.find_where(reply => reply.status() == 201) else panic("both were refused")
    other = replies[1 - winner]
    if spellings[0] == spellings[1] {
      expect other.status() == 201
    } else {
      expect scene.refusal(other) == "aircraft_spelling"
      expect other.text_at("error").contains(spellings[winner])
    }
  })
}

test "jobs that are canceled at once leave no steps behind" {
  with_hangar(hangar => {
    jobs = [hangar.add_job(["A"]), hangar.add_job(["A"])]
    expect at_once(2, i => hangar.replan(jobs[i], "cancel")) == [200, 200]
    expect hangar.plan() == ""
  })
}

test "an opening that races its job's cancellation is either refused or keeps its closing" {
  with_hangar(hangar => {
    job = hangar.add_job(["A"])
    statuses = at_once(2, i => if i == 0 {
      scene.sign(hangar.mo, 1, "opening")
    } else {
      hangar.replan(job, "cancel")
    })

    expect (statuses, hangar.plan()[..]) is ([200, 200], "A closing") | ([404, 200], "")
  })
}

test "a job that races a closing either stops it or gets a fresh opening" {
  with_hangar(hangar => {
    job = hangar.add_job(["A"])
    _ = (scene.sign(hangar.mo, 1, "opening"), scene.finish(hangar.mo, job))
    statuses = at_once(2, i => if i == 0 {
      scene.sign(hangar.mo, 1, "closing")
    } else {
      add_another(hangar)
    })

    expect (statuses, hangar.plan()[..]) is ([409, 201], "A closing")
      | ([200, 201], "A inspection, A opening")
  })
}

test "of two people who open a panel at once, in one visit or in two, only one signs" {
  with_hangar(hangar => {
    twin = hangar.next_visit()
    _ = (hangar.add_job(["A"]), twin.add_job(["A"]))
    (crew, sets) = ([hangar.mo, hangar.ida], [1, each(1, 2)])
    expect at_once(2, i => scene.sign(crew[i], sets[i], "opening")).sorted() == [200, 409]
  })
}

test "of a pass and a rejection at once, one is signed, and only a rejection leaves rework" {
  with_hangar(hangar => {
    (ivy, _) = (scene.add_person("ivy", :inspector), hangar.do_job(["A"]))
    (pass, rejection) = simulate(
      only: [],
      () => tasks.all(() => scene.sign(hangar.ida, 1, "inspection"), () => scene.reject(ivy, 1)),
    )

    expect scene.refusal(if pass.status() == 200 { rejection } else { pass }) == "already_signed"
    expect (pass.status(), rejection.status(), hangar.plan()[..]) is (200, 409, "A done")
      | (409, 200, "A rejected, A rework opening")
  })
}

test "two rejections that list a job at once share its redo job" {
  with_hangar(hangar => {
    (inspectors, job) =
      ([hangar.ida, scene.add_person("ivy", :inspector)], hangar.do_job(["A", "B"]))
    expect at_once(2, i => scene.reject(inspectors[i], i + 1, [job])) == [200, 200]
    expect hangar.work_left() == [1, 2, 2, 2]
  })
}

test "a job that's finished as its visit is called off is either finished or counted as canceled" {
  with_hangar(hangar => {
    job = hangar.add_job([])
    (finish, call_off) = simulate(
      only: [],
      () => tasks.all(() => scene.finish(hangar.mo, job), () => hangar.call_off()),
    )

    outcome = (hangar.mo.get("/jobs/{job}").text_at("status"), call_off.int_at("jobs_canceled"))
    if finish.status() == 200 {
      expect outcome == ("finished", 0)
    } else {
      expect outcome == ("canceled", 1) and scene.refusal(finish) == "wrong_status"
    }
  })
}

test "whatever fails, a call-off is saved whole or not at all, and its retry has the full count" {
  set_time_limit(5m)
  with_hangar(hangar => {
    retrying = Hangar { ..hangar, pat: hangar.pat.with_header("idempotency-key", "call off") }
    _ = (hangar.add_job(["A"]), hangar.add_job(["A", "B"]))
    before = scene.stored_values()
    reply = simulate(() => retrying.call_off())
    expect hangar.work_left() == [0, 0, 0, 0]
      or (scene.stored_values() == before and reply.end is not :status(200))

    expect retrying.call_off().int_at("jobs_canceled") == 2
    expect hangar.work_left() == [0, 0, 0, 0]
  })
}

test "whatever fails, a rejection is saved with all of its rework or not at all, and only once" {
  set_time_limit(5m)
  with_hangar(hangar => {
    (ida, job) = (hangar.ida.with_header("idempotency-key", "reject"), hangar.do_job(["A"]))
    reply = simulate(() => scene.reject(ida, 1, [job]))
    left = hangar.work_left()
    expect left == [1, 1, 1, 1] or (left == [0, 0, 0, 1] and reply.end is not :status(200))

    expect scene.reject(ida, 1, [job]).text_at("result") == "rejected"
    expect hangar.work_left() == [1, 1, 1, 1]
    expect hangar.mo.get("/aircraft/G-ABCD/rejections").int_at("items.size") == 1
  })
}

test "whatever fails, a retried job is added once, and an acknowledged signature is kept" {
  set_time_limit(5m)
  with_hangar(hangar => {
    _ = hangar.add_job(["A"])
    retrying = Hangar {
      ..hangar,
      pat: hangar.pat.with_header("idempotency-key", "add"),
      mo: hangar.mo.with_header("idempotency-key", "open"),
    }

    (_, signed) = simulate(() => (add_another(retrying), scene.sign(retrying.mo, 1, "opening")))
    if signed.end is :status(200) { expect hangar.plan() == "A closing" }

    expect add_another(retrying).status() == 201
    expect scene.sign(retrying.mo, 1, "opening").status() == 200
    expect hangar.mo.get("/aircraft/G-ABCD/panels/A").int_at("kept_open_by.items.size") == 2
  })
}
