// The admin takes a token or a role away while a request that relies on it is under way.
import keys { KeyChecks }
import tasks
import server/db { Db }
import server/scenarios
import server/test_db
import ./scene { admin, server_keys, with_hangar }

with scenarios, Keys, KeyChecks = server_keys()

// Stands in for a long queue of other writes. The tables can still be read.
fn hold_up_writes() {
  with db.Pool = db.new_pool(), Db = test_db.of_scene() {
    db.transaction_no_retry(tx => {
      tx.execute(db.unchecked("lock table aircraft, template, visit in exclusive mode"))
      _ = tasks.sleep(1s)
    })
  }
}

fn after<T>(delay: Duration, act: fn() -> T) -> T {
  _ = tasks.sleep(delay)
  act()
}

test "a token that's revoked while its request is still arriving signs nothing" {
  with_hangar(hangar => {
    _ = hangar.add_job(["A"])
    (signed, revoked) = tasks.all(
      () => hangar.mo.with_slow_body(1s).post("/step-sets/1/opening", `{}`),
      () => after(100ms, () => admin().delete("/accounts/2/token")),
    )

    expect (revoked.status(), signed.status()) == (204, 401)
    expect hangar.ida.get("/visits/1/step-sets").text_at("items.0.next_step") == "opening"
  })
}

test "a mechanic signs nothing once the admin has been told that they're a planner" {
  with_hangar(hangar => {
    _ = hangar.add_job(["A"])
    (_, _, plan_when_told) = tasks.all(
      () => hold_up_writes(),
      () => after(100ms, () => scene.sign(hangar.mo, 1, "opening")),
      () => after(200ms, () => {
        expect admin().patch("/accounts/2", `{"role":"planner"}`).status() == 200
        hangar.plan()
      }),
    )

    expect hangar.plan() == plan_when_told
  })
}
