// These tests run the real server on a simulated network, disk and clock.
import server/access_test { Customer }
import server/request_search
import server/scenarios { TestClient, anonymous, as_user, day, kill, start, wait }
import server/two_worlds

fn with_server(scenario: fn()) { scenarios.run(main, scenario) }

fn sign_up(name: Str) -> TestClient {
  as_user(name).with_login(anonymous().post("/join", "name={name}&password={name}+password", :form))
}

fn log_in(name: Str) -> TestClient {
  as_user(name)
    .with_login(anonymous().post("/login", "name={name}&password={name}+password", :form))
}

// One stylist. The tests that use this find each route by themselves, and copy the requests that
// are sent here for those that they couldn't make up.
fn set_up_customer(name: Str) -> Customer {
  (owner, spare) = (sign_up(name), log_in(name))
  Customer { people: [owner], leavers: [(spare, spare.new_request("POST", "/logout", ""))] }
}

test "each route keeps stylists apart" with scenarios {
  set_time_limit(5m)
  access_test.run(with_server, set_up_customer)
}

test "no sequence of requests breaks a rule" (seed: request_search.Seed) with scenarios {
  request_search.run(with_server, seed, set_up_customer)
}

test "nobody else can tell that Ann has a client" with scenarios {
  two_worlds.run(with_server, worlds => {
    (ann, bo) = (set_up_customer("ann").people[0], set_up_customer("bo").people[0])
    _ = worlds.secretly(
      owner: ann,
      outsiders: [bo, anonymous()],
      () => ann.post("/clients", `{"name":"Mia"}`),
    )
  })
}

test "an old session needs the password to delete the account" with scenarios {
  with_server(() => {
    ann = sign_up("ann")
    wait(day)
    expect ann.delete("/me").status() == 403
    expect ann.call("DELETE", "/me", `{"password":"ann password"}`).status() == 204
  })
}

test "a client is saved once for each idempotency key, even across a crash" with scenarios {
  with_server(() => {
    ann = sign_up("ann").with_header("idempotency-key", "k")
    id = ann.post("/clients", `{"name":"Mia"}`).text_at("id")
    kill()
    start([])
    expect ann.post("/clients", `{"name":"Mia"}`).text_at("id") == id
  })
}

test "a client needs a name" with scenarios {
  with_server(() => {
    expect sign_up("ann").post("/clients", `{"name":" "}`).status() == 400
  })
}

test "clients are listed a page at a time, until they're deleted" with scenarios {
  with_server(() => {
    ann = sign_up("ann")
    mia = ann.post("/clients", `{"name":"Mia"}`).text_at("id")
    _ = ann.post("/clients", `{"name":"Noor"}`)
    first = ann.get("/clients?limit=1")
    expect first.text_at("items.0.name") == "Mia"
    expect ann.get("/clients?from={first.text_at("next")}").text_at("items.0.name") == "Noor"

    expect ann.delete("/clients/{mia}").status() == 204
    expect ann.delete("/clients/{mia}").status() == 404
    expect ann.get("/clients").int_at("items.size") == 1
  })
}
