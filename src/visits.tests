import keys { KeyChecks }
import random
import sql
import server/scenarios
import server/test_db
import ./database
import ./main
import ./scene { add_person, post_visit, refusal, server_keys, with_server }

with scenarios, Keys, KeyChecks = server_keys()

test "planners add visits, and anyone can list an aircraft's" {
  with_server(() => {
    (pat, mo) = (add_person("pat", :planner), add_person("mo", :mechanic))
    for aircraft in ["G-ABCD", "N123", "G-ABCD"] { _ = scene.add_visit(pat, aircraft) }
    expect mo.post("/visits", `{"aircraft":"N123","title":"A check"}`).status() == 403
    expect pat.post("/visits", `{"aircraft":"n123","title":"A check"}`).status() == 400
    expect mo.get("/visits").int_at("items.size") == 3
    expect mo.get("/visits?aircraft=N123").json_at("items")
      == `[{"id":2,"aircraft":"N123","title":"C check"}]`
  })
}

test "an aircraft has up to 40 characters, and a title 1 to 200" {
  with_server(() => {
    pat = add_person("pat", :planner)
    expect post_visit(pat, "A".repeat(40), "é".repeat(200)).status() == 201
    expect post_visit(pat, "A".repeat(41)).status() == 400
    for title in ["", "é".repeat(201)] { expect post_visit(pat, "G-ABCD", title).status() == 400 }
  })
}

test "a visit shows the work that's left" {
  scene.with_hangar(hangar => {
    (mo, visit) = (hangar.mo, "/visits/{hangar.visit}")
    (job, _) = (hangar.add_job(["A", "B"]), hangar.add_job(["C"]))
    _ = (hangar.sign(mo, "A", "opening"), hangar.sign(mo, "B", "opening"))
    _ = (scene.finish(mo, job), hangar.sign(mo, "A", "closing"))

    expect mo.get(visit).text_at("aircraft") == "G-ABCD"
    expect mo.get(visit).json_at("work_left")
      == `{"jobs":1,"openings":1,"closings":2,"inspections":3}`
    for (step, panel) in [("opening", "C"), ("closing", "B"), ("inspection", "A")] {
      due = mo.get("{visit}/step-sets?next_step={step}")
      expect due.int_at("items.size") == 1 and due.text_at("items.0.panel") == panel
    }
  })
}

test "a new aircraft can't differ from a known one only in hyphens" {
  scene.with_hangar(hangar => {
    (pat, before) = (hangar.pat, scene.stored_values())
    for aircraft in ["GABCD", "GA-BCD", "G--ABCD"] {
      reply = post_visit(pat, aircraft)
      expect refusal(reply) == "aircraft_spelling"
      expect reply.text_at("error") == "That aircraft is known as G-ABCD."
    }

    expect scene.stored_values() == before
    expect pat.get("/aircraft/GABCD/rejections").status() == 404
    for aircraft in ["G-ABCD", "G-ABCE"] { expect post_visit(pat, aircraft).status() == 201 }
  })
}

test "whatever spellings arrive, the first of each aircraft stands" {
  var rng = random.new(each(1, 2, 3))
  with_server(() => {
    pat = add_person("pat", :planner)
    var first_spellings = Map<Text, Text>()
    for _ in 0..60 {
      var spelling = "", letters = ""
      for _ in 0..=rng.below(4) {
        piece = ["-", "A", "1"][rng.below(3)]
        spelling.add(piece)
        if piece != "-" { letters.add(piece) }
      }

      first = copy first_spellings.get_or_insert(letters, spelling)
      reply = post_visit(pat, spelling)
      if spelling == first {
        expect reply.text_at("aircraft") == spelling
      } else {
        expect refusal(reply) == "aircraft_spelling"
        expect reply.text_at("error") == "That aircraft is known as {first}."
      }
    }
  })
}

test "a spelling that has no visits only stands if no other has any" {
  (used, unused) = (
    Spelling { registration: "GA-BCD", has_visits: true },
    ["G-ABCD", "GABCD"].map(registration => Spelling { registration, has_visits: false }),
  )

  check_spelling("GABCD", [])
  check_spelling("GABCD", unused)
  check_spelling("GA-BCD", unused + [used])
  expect suggestion("GAB-CD", unused) == "G-ABCD"
  expect suggestion("GABCD", unused + [used]) == "GA-BCD"
}

// The spelling that a refusal gives.
fn suggestion(aircraft: Str, known: [Spelling]) -> Text? {
  check_spelling(aircraft, known) catch e {
    (_, values) = try e.sentence()
    return values[0].1
  }

  none
}

// Only an import could leave an aircraft with no visits.
const spellings_from_before: Sql = """
  insert into aircraft values ('G-ABCD'), ('GABCD'), ('GABC-D'), ('D-EFGH');
  insert into visit (aircraft, title) values ('G-ABCD', 'V'), ('G-ABCD', 'W'), ('GABCD', 'Mistyped')
  """

test "two spellings that were saved before they were refused stay separate aircraft" {
  test_db.run(main.main, database.before_spellings, inserts: [spellings_from_before], () => {
    (pat, mo) = (add_person("pat", :planner), add_person("mo", :mechanic))
    expect pat.get("/visits").int_at("items.size") == 3
    for aircraft in ["GA-BCD", "GABC-D", "DEFGH"] {
      expect refusal(post_visit(pat, aircraft)) == "aircraft_spelling"
    }

    for aircraft in ["G-ABCD", "GABCD", "D-EFGH"] {
      hangar = scene.Hangar { pat, mo, ida: mo, visit: scene.add_visit(pat, aircraft) }
      _ = hangar.add_job(["191AL"])
      expect hangar.sign(mo, "191AL", "opening").status() == 200
    }
  })
}
