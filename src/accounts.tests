import keys { KeyChecks }
import server/scenarios { anonymous }
import ./scene { admin, refusal, server_keys, with_server }

with scenarios, Keys, KeyChecks = server_keys()

test "the admin adds accounts, each with its own name" {
  with_server(() => {
    ann = `{"name":"ann","role":"planner"}`
    expect anonymous().post("/accounts", ann).status() == 401
    expect admin().post("/accounts", ann).body == `{"id":1,"name":"ann","role":"planner"}`
    expect refusal(admin().post("/accounts", ann)) == "name_taken"
    expect admin().post("/accounts", `{"name":"bo","role":"admin"}`).status() == 400
  })
}
