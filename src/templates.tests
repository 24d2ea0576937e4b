import keys { KeyChecks }
import server/scenarios
import ./scene { add_person, admin, server_keys, with_server }

with scenarios, Keys, KeyChecks = server_keys()

test "a planner writes and revises a template, which lists each panel once" {
  with_server(() => {
    pat = add_person("pat", :planner)
    expect scene.put_template(pat, "PUMP", ["B", "A", "B"]).json_at("panels") == `["A","B"]`
    expect scene.put_template(pat, "PUMP", []).status() == 200
    expect pat.get("/templates/PUMP").body == `{"code":"PUMP","title":"PUMP","panels":[]}`
    expect pat.get("/templates").int_at("items.size") == 1
    expect pat.get("/templates/VALVE").status() == 404
  })
}

test "a template is refused if it has a misspelled panel or too many, or isn't a planner's" {
  with_server(() => {
    pat = add_person("pat", :planner)
    expect scene.put_template(pat, "PUMP", ["191al"]).status() == 400
    expect scene.put_template(pat, "PUMP", List.filled(201, "A")).status() == 400
    for other in [admin(), add_person("mo", :mechanic), add_person("ida", :inspector)] {
      expect scene.put_template(other, "PUMP", ["A"]).status() == 403
    }

    expect pat.get("/templates").int_at("items.size") == 0
  })
}
