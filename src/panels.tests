import keys { KeyChecks }
import sql
import server/scenarios
import ./scene { Hangar, server_keys, with_hangar }

with scenarios, Keys, KeyChecks = server_keys()

const panel_a: Str = "/aircraft/G-ABCD/panels/A"

test "a panel is kept open by the planned jobs of the visit that opened it" {
  with_hangar(hangar => {
    mo = hangar.mo
    behind = List.filled_by(4, _ => hangar.add_job(["A"]))
    _ = (hangar.add_job(["B"]), hangar.next_visit().add_job(["A"]))
    expect mo.get(panel_a).text_at("is_open") == "false"
    expect mo.get(panel_a).int_at("kept_open_by.items.size") == 0

    _ = (
      hangar.sign(mo, "A", "opening"),
      scene.finish(mo, behind[0]),
      hangar.replan(behind[1], "defer"),
    )
    first_page = mo.get("{panel_a}?limit=1")
    expect first_page.text_at("is_open") == "true"
    expect first_page.int_at("kept_open_by.items.0.id") == behind[2]
    rest = mo.get("{panel_a}?after={first_page.text_at("kept_open_by.next")}")
    expect rest.json_at("kept_open_by.items") == "[{mo.get("/jobs/{behind[3]}").body}]"

    // With no job left, it's open until its closing is signed.
    _ = (hangar.replan(behind[2], "cancel"), hangar.replan(behind[3], "cancel"))
    expect mo.get(panel_a).text_at("is_open") == "true"
    expect mo.get(panel_a).int_at("kept_open_by.items.size") == 0
    _ = hangar.sign(mo, "A", "closing")
    expect mo.get(panel_a).text_at("is_open") == "false"
    expect mo.get(panel_a).text_at("step_set.next_step") == "inspection"
  })
}

test "a bad cursor is refused while a panel has a set to show, even one that's closed" {
  with_hangar(hangar => {
    _ = hangar.do_job(["A"])
    expect hangar.mo.get("{panel_a}?after=nonsense").status() == 400
    _ = hangar.sign(hangar.ida, "A", "inspection")
    expect hangar.mo.get("{panel_a}?after=nonsense").status() == 200
  })
}

test "an unknown aircraft, or a misspelled panel, isn't reported as closed" {
  with_hangar(hangar => {
    expect hangar.mo.get("/aircraft/GABCD/panels/A").status() == 404
    expect hangar.mo.get("/aircraft/G-ABCD/panels/a").status() == 404
  })
}

test "a panel is only known to an aircraft once one of its jobs has named it" {
  with_hangar(hangar => {
    (mo, later, panels) = (hangar.mo, hangar.next_visit(), "/aircraft/G-ABCD/panels")
    other = hangar.next_visit("G-WXYZ")
    _ = (hangar.add_job(["191AL"]), hangar.sign(mo, "191AL", "opening"))
    _ = other.add_job(["191AL", "192AR"])

    expect mo.get("{panels}/191AL").text_at("is_open") == "true"
    for panel in ["191-AL", "192AR"] {
      reply = mo.get("{panels}/{panel}")
      expect reply.status() == 404
      expect reply.text_at("error") == "No job or set of that aircraft names that panel."
    }

    expect mo.get("/aircraft/N123/panels/191AL").text_at("error") == "That aircraft has no visits."

    _ = later.replan(later.add_job(["191AL", "192AR"]), "cancel")
    expect later.plan() == ""
    named = mo.get("{panels}/192AR")
    expect named.text_at("is_open") == "false" and named.json_at("step_set") == "null"
  })
}

// Only an import could leave a set whose panel no job names.
const set_with_no_job: Sql = """
  insert into account (name, role) values ('imported', 'mechanic');
  insert into aircraft values ('G-ABCD');
  insert into visit (aircraft, title) values ('G-ABCD', 'Imported');
  insert into step_set (visit_id, aircraft, panel, opened_by, opened_at, closed_by, closed_at)
  values (1, 'G-ABCD', 'IMPORTED', 1, now(), 1, now())
  """

test "any job or set makes its panel known, but only as it's spelled and to its own aircraft" {
  scene.with_server(inserts: [set_with_no_job], () => {
    (pat, ida) = (scene.add_person("pat", :planner), scene.add_person("ida", :inspector))
    hangar = Hangar { pat, mo: ida, ida, visit: scene.add_visit(pat) }
    _ = (
      hangar.add_job(["PLANNED"]),
      hangar.do_job(["PASSED"]),
      hangar.sign(ida, "PASSED", "inspection"),
    )
    _ = hangar.replan(hangar.add_job(["DEFERRED"]), "defer")
    _ = hangar.replan(hangar.add_job(["CANCELED"]), "cancel")
    _ = (hangar.next_visit(), scene.add_visit(pat, "N123"))
    expect scene.sign(ida, 1, "inspection").status() == 200

    for panel in ["IMPORTED", "PLANNED", "PASSED", "DEFERRED", "CANCELED"] {
      expect ida.get("/aircraft/G-ABCD/panels/{panel}").text_at("is_open") == "false"
      for other in ["N123/panels/{panel}", "G-ABCD/panels/{panel}-", "G-ABCD/panels/{panel[1..]}"] {
        expect ida.get("/aircraft/{other}").status() == 404
      }
    }
  })
}
