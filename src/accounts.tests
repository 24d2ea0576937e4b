import keys { KeyChecks }
import server/scenarios { anonymous }
import server/two_worlds
import ./scene {
  Hangar, add_person, admin, post_account, refusal, server_keys, with_server, with_token,
}

with scenarios, Keys, KeyChecks = server_keys()

test "the admin adds accounts, each with its own name" {
  with_server(() => {
    ann = `{"name":"ann","role":"planner"}`
    expect anonymous().post("/accounts", ann).status() == 401
    expect admin().post("/accounts", ann).body == `{"id":1,"name":"ann","role":"planner"}`
    expect refusal(admin().post("/accounts", ann)) == "name_taken"
    expect admin().post("/accounts", `{"name":"bo","role":"admin"}`).status() == 400
  })
}

test "a name has 1 to 100 characters, and is compared exactly" {
  with_server(() => {
    for name in ["Mo", "mo", "Mo ", " ", "é".repeat(100)] {
      expect post_account(name, :mechanic).status() == 201
    }

    expect refusal(post_account("Mo", :mechanic)) == "name_taken"
    for name in ["", "é".repeat(101)] { expect post_account(name, :mechanic).status() == 400 }
  })
}

test "a token works until it's replaced or revoked" {
  with_server(() => {
    first = add_person("ann", :planner)
    expect first.get("/accounts").json_at("items") == `[{"id":1,"name":"ann","role":"planner"}]`

    second = with_token("ann", admin().post("/accounts/1/token", "").text_at("token"))
    expect first.get("/accounts").status() == 401
    expect second.get("/accounts").status() == 200

    expect admin().delete("/accounts/1/token").status() == 204
    expect second.get("/accounts").status() == 401
    expect admin().post("/accounts/2/token", "").status() == 404
  })
}

test "a write isn't done twice if it's retried with the account's new token" {
  with_server(() => {
    first = add_person("ann", :planner).with_header("idempotency-key", "visit")
    expect scene.add_visit(first) == 1
    second = with_token("ann", admin().post("/accounts/1/token", "").text_at("token"))
    expect scene.add_visit(second.with_header("idempotency-key", "visit")) == 1
    expect scene.add_visit(add_person("bo", :planner).with_header("idempotency-key", "visit")) == 2
  })
}

test "only the admin manages accounts" {
  with_server(() => {
    mo = add_person("mo", :mechanic)
    promotion = `{"role":"inspector"}`
    expect mo.post("/accounts", `{"name":"twin","role":"inspector"}`).status() == 403
    expect mo.patch("/accounts/1", promotion).status() == 403
    expect mo.post("/accounts/1/token", "").status() == 403
    expect mo.delete("/accounts/1/token").status() == 403
    expect admin().patch("/accounts/1", promotion).text_at("role") == "inspector"
  })
}

test "a token is never logged or sent to the database, even for a retry" {
  with_server(() => {
    _ = add_person("ann", :planner)
    since = scenarios.checkpoint()
    issuer = admin().with_header("idempotency-key", "token")
    token = issuer.post("/accounts/1/token", "").text_at("token")
    expect scene.add_visit(with_token("ann", token)) == 1

    expect since.places_reached(token) == []
    expect since.places_reached("G-ABCD").has(:peer("sql"))  // So it does look there.
  })
}

// A reply that showed a token's hash, or depended on it, would change when that's removed.
test "nobody else can tell anything about a person's token" {
  set_time_limit(2m)
  two_worlds.run(
    steps => with_server(steps),
    worlds => {
      (ann, pat) = (add_person("ann", :mechanic), add_person("pat", :planner))
      ida = add_person("ida", :inspector)
      hangar = Hangar { pat, mo: ann, ida, visit: scene.add_visit(pat) }
      job = hangar.add_job(["A", "B"])
      _ = (scene.sign(ann, 1, "opening"), hangar.add_job(["B"]), hangar.replan(job, "defer"))
      expect scene.sign(ann, 1, "closing").status() == 200
      (_, spare) = (hangar.do_job(["C"]), hangar.next_visit())

      outsiders = [pat, ida, anonymous()]
      _ = worlds.secretly(owner: ann, outsiders, () => admin().delete("/accounts/1/token"))
      expect outsiders.map(other => scene.sign(other, 1, "inspection").status()) == [403, 200, 401]

      // The test can't make up these requests' bodies, so it's shown them too.
      expect outsiders.map(other => scene.sign(other, 2, "opening").status()) == [403, 200, 401]
      expect outsiders.map(other => scene.finish(other, 2).status()) == [403, 200, 401]
      expect outsiders.map(other => scene.reject(other, 3).status()) == [403, 200, 401]
      expect outsiders.map(other => other.post("/visits/{spare.visit}/call-off", "").status())
        == [200, 403, 401]
      movable = hangar.add_job([])
      expect outsiders.map(
        other => Hangar { ..hangar, pat: other }.move(movable, spare.visit).status()
      ) == [200, 403, 401]
      for action in ["resume", "cancel"] {
        expect outsiders.map(other => other.post("/jobs/{job}/{action}", "").status())
          == [200, 403, 401]
      }
    },
  )
}
