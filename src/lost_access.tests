// The admin takes a token or a role away while a request that relies on it is under way.
import keys { KeyChecks }
import tasks
import server/db { Db }
import server/scenarios
import server/test_db
import ./access { Role }
import ./examples
import ./scene { admin, server_keys, with_hangar }

with scenarios, Keys, KeyChecks = server_keys()

const hold_time = 1s

// Stands in for a long queue of other writes. The tables can still be read.
fn hold_up_writes() {
  with db.Pool = db.new_pool(), Db = test_db.of_scene() {
    db.transaction_no_retry(tx => {
      tx.execute(db.unchecked("lock table aircraft, template, visit in exclusive mode"))
      _ = tasks.sleep(hold_time)
    })
  }
}

fn after<T>(delay: Duration, act: fn() -> T) -> T {
  _ = tasks.sleep(delay)
  act()
}

test "a token that's revoked while its request is still arriving signs nothing" {
  with_hangar(hangar => {
    _ = hangar.add_job(["A"])
    (signed, revoked) = tasks.all(
      () => hangar.mo.with_slow_body(1s).post("/step-sets/1/opening", `{}`),
      () => after(100ms, () => admin().delete("/accounts/2/token")),
    )

    expect (revoked.status(), signed.status()) == (204, 401)
    expect hangar.ida.get("/visits/1/step-sets").text_at("items.0.next_step") == "opening"
  })
}

test "a mechanic signs nothing once the admin has been told that they're a planner" {
  with_hangar(hangar => {
    _ = hangar.add_job(["A"])
    (_, _, plan_when_told) = tasks.all(
      () => hold_up_writes(),
      () => after(100ms, () => scene.sign(hangar.mo, 1, "opening")),
      () => after(200ms, () => {
        expect admin().patch("/accounts/2", `{"role":"planner"}`).status() == 200
        hangar.plan()
      }),
    )

    expect hangar.plan() == plan_when_told
  })
}

test "a busy token can't put off its own revocation, and holds up nobody else's" {
  with_hangar(hangar => {
    _ = hangar.add_job(["A", "B"])
    began = Clock.monotonic()
    (_, earlier, revoked, later, other_took) = tasks.all(
      () => hold_up_writes(),
      () => after(100ms, () => scene.sign(hangar.mo, 1, "opening")),
      () => after(200ms, () => admin().delete("/accounts/2/token")),
      () => after(300ms, () => scene.sign(hangar.mo, 2, "opening")),
      () => after(400ms, () => {
        expect admin().delete("/accounts/3/token").status() == 204
        Clock.monotonic() - began
      }),
    )

    expect (earlier.status(), revoked.status(), later.status()) == (200, 204, 401)
    expect other_took < hold_time
  })
}

// ## Every route

type Loss = revoked_token | replaced_token | changed_role

fn take_away(loss: Loss, account: Int, role: Role) {
  other_role = if role == :planner { `{"role":"mechanic"}` } else { `{"role":"planner"}` }
  match loss {
    :revoked_token => expect admin().delete("/accounts/{account}/token").status() == 204
    :replaced_token => expect admin().post("/accounts/{account}/token", "").status() == 201
    :changed_role => expect admin().patch("/accounts/{account}", other_role).status() == 200
  }
}

test "every route that someone with an account can write by is tried here" {
  scene.with_server(() => {
    served = scenarios.served_routes()
      .filter(((method, route)) => method != "GET" and not route.starts_with("/accounts"))
    tried = examples.crew_writes().map(write => (copy write.method, copy write.route))
    expect served.sorted() == tried.sorted()
  })
}

type Delay = slow_body | queue

test "once the admin has been answered, nothing is saved by the access that was taken away" {
  set_time_limit(5m)
  (write, loss, delay) = (each(examples.crew_writes()), each(Loss.all), each(Delay.all))
  role = write.role else panic("the crew all have roles")
  with_hangar(hangar => {
    examples.set_up(hangar)
    (person, account) = (scene.add_person("leaver", role), 4)
    client = if delay == :slow_body { person.with_slow_body(1s) } else { person }
    (_, reply, stored_when_told) = tasks.all(
      () => if delay == :queue { hold_up_writes() },
      () => after(100ms, () => write.send(client)),
      () => after(200ms, () => {
        take_away(loss, account, role)
        scene.stored_values()
      }),
    )

    expect scene.stored_values() == stored_when_told

    // A request that was let in before the admin's goes first, and any other is refused.
    match (delay, loss) {
      (:queue, _) => expect reply.status() is 200 | 201
      (:slow_body, :changed_role) => expect reply.status() == 403
      (:slow_body, _) => expect reply.status() == 401
    }
  })
}
