import keys { KeyChecks }
import server/scenarios { anonymous }
import ./scene { add_person, admin, refusal, server_keys, with_server, with_token }

with scenarios, Keys, KeyChecks = server_keys()

test "the admin adds accounts, each with its own name" {
  with_server(() => {
    ann = `{"name":"ann","role":"planner"}`
    expect anonymous().post("/accounts", ann).status() == 401
    expect admin().post("/accounts", ann).body == `{"id":1,"name":"ann","role":"planner"}`
    expect refusal(admin().post("/accounts", ann)) == "name_taken"
    expect admin().post("/accounts", `{"name":"bo","role":"admin"}`).status() == 400
  })
}

test "a token works until it's replaced or revoked" {
  with_server(() => {
    first = add_person("ann", :planner)
    expect first.get("/accounts").json_at("items") == `[{"id":1,"name":"ann","role":"planner"}]`

    second = with_token("ann", admin().post("/accounts/1/token", "").text_at("token"))
    expect first.get("/accounts").status() == 401
    expect second.get("/accounts").status() == 200

    expect admin().delete("/accounts/1/token").status() == 204
    expect second.get("/accounts").status() == 401
    expect admin().post("/accounts/2/token", "").status() == 404
  })
}

test "only the admin manages accounts" {
  with_server(() => {
    mo = add_person("mo", :mechanic)
    promotion = `{"role":"inspector"}`
    expect mo.post("/accounts", `{"name":"twin","role":"inspector"}`).status() == 403
    expect mo.patch("/accounts/1", promotion).status() == 403
    expect mo.post("/accounts/1/token", "").status() == 403
    expect mo.delete("/accounts/1/token").status() == 403
    expect admin().patch("/accounts/1", promotion).text_at("role") == "inspector"
  })
}
