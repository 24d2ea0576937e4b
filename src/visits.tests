import keys { KeyChecks }
import server/scenarios
import ./scene { add_person, server_keys, with_server }

with scenarios, Keys, KeyChecks = server_keys()

test "planners add visits, and anyone can list an aircraft's" {
  with_server(() => {
    (pat, mo) = (add_person("pat", :planner), add_person("mo", :mechanic))
    for aircraft in ["G-ABCD", "N123", "G-ABCD"] { _ = scene.add_visit(pat, aircraft) }
    expect mo.post("/visits", `{"aircraft":"N123","title":"A check"}`).status() == 403
    expect pat.post("/visits", `{"aircraft":"n123","title":"A check"}`).status() == 400
    expect mo.get("/visits").int_at("items.size") == 3
    expect mo.get("/visits?aircraft=N123").json_at("items")
      == `[{"id":2,"aircraft":"N123","title":"C check"}]`
  })
}
