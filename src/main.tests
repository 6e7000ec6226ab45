// These tests run the real server on a simulated network, disk and clock.
import json
import server/access_test { Customer }
import server/request_search
import server/scenarios { TestClient, anonymous, as_user, day, kill, start, wait }
import server/two_worlds
import ./samples { dye_instructions }

fn with_server(scenario: fn()) { scenarios.run(main, scenario) }

fn sign_up(name: Str) -> TestClient {
  as_user(name).with_login(anonymous().post("/join", "name={name}&password={name}+password", :form))
}

fn log_in(name: Str) -> TestClient {
  as_user(name)
    .with_login(anonymous().post("/login", "name={name}&password={name}+password", :form))
}

fn dye(name: Str = "Chestnut") -> Text {
  json.object()
    .put("name", name)
    .put("kind", "permanent_dye")
    .put("instructions", dye_instructions())
    .finish()
}

// One stylist. The tests that use this find each route by themselves, and copy the requests that
// are sent here for those that they couldn't make up.
fn set_up_customer(name: Str) -> Customer {
  (owner, spare) = (sign_up(name), log_in(name))
  product = owner.post("/products", dye("{name}'s dye")).text_at("id")
  expect owner.put("/products/{product}", dye("{name}'s brown")).status() == 200
  Customer { people: [owner], leavers: [(spare, spare.new_request("POST", "/logout", ""))] }
}

test "each route keeps stylists apart" with scenarios {
  set_time_limit(5m)
  access_test.run(with_server, set_up_customer)
}

test "no sequence of requests breaks a rule" (seed: request_search.Seed) with scenarios {
  request_search.run(with_server, seed, set_up_customer)
}

test "nobody else can tell that Ann has a client" with scenarios {
  two_worlds.run(with_server, worlds => {
    (ann, bo) = (set_up_customer("ann").people[0], set_up_customer("bo").people[0])
    _ = worlds.secretly(
      owner: ann,
      outsiders: [bo, anonymous()],
      () => ann.post("/clients", `{"name":"Mia"}`),
    )
  })
}

test "an old session needs the password to delete the account" with scenarios {
  with_server(() => {
    ann = sign_up("ann")
    wait(day)
    expect ann.delete("/me").status() == 403
    expect ann.call("DELETE", "/me", `{"password":"ann password"}`).status() == 204
  })
}

test "a client is saved once for each idempotency key, even across a crash" with scenarios {
  with_server(() => {
    ann = sign_up("ann").with_header("idempotency-key", "k")
    id = ann.post("/clients", `{"name":"Mia"}`).text_at("id")
    kill()
    start([])
    expect ann.post("/clients", `{"name":"Mia"}`).text_at("id") == id
  })
}

test "a client needs a name" with scenarios {
  with_server(() => {
    expect sign_up("ann").post("/clients", `{"name":" "}`).status() == 400
  })
}

test "clients are listed a page at a time, until they're deleted" with scenarios {
  with_server(() => {
    ann = sign_up("ann")
    mia = ann.post("/clients", `{"name":"Mia"}`).text_at("id")
    _ = ann.post("/clients", `{"name":"Noor"}`)
    first = ann.get("/clients?limit=1")
    expect first.text_at("items.0.name") == "Mia"
    expect ann.get("/clients?from={first.text_at("next")}").text_at("items.0.name") == "Noor"

    expect ann.delete("/clients/{mia}").status() == 204
    expect ann.delete("/clients/{mia}").status() == 404
    expect ann.get("/clients").int_at("items.size") == 1
  })
}

test "a product is saved, corrected and deleted" with scenarios {
  with_server(() => {
    ann = sign_up("ann")
    path = "/products/{ann.post("/products", dye()).text_at("id")}"
    expect ann.get(path).json_at("instructions") == json.encode(dye_instructions())
    expect ann.put(path, dye("Walnut")).status() == 200
    expect ann.get("/products").text_at("items.0.name") == "Walnut"
    expect ann.delete(path).status() == 204
    expect ann.put(path, dye()).status() == 404
  })
}

test "instructions that contradict themselves, or misspell a restriction, are refused"
    with scenarios {
  with_server(() => {
    ann = sign_up("ann")
    for instructions in [
      `{"minutes":46,"limit_minutes":45,"restrictions":[]}`,
      `{"minutes":30,"limit_minutes":45}`,
      `{"minutes":30,"limit_minutes":45,"restrictions":[{"over":"hena"}]}`,
      `{"minutes":30,"limit_minutes":45,"restrictions":[{"over":"perm","wait":14}]}`,
      `{"minutes":30,"limit_minutes":45,"restrictions":[],"timings":[{"over":"perm","minutes":9,"limit_minutes":8}]}`,
      `{"minutes":30,"limit_minutes":45,"restrictions":[],"timings":[{"over":"perm","minutes":50,"limit_minutes":60}]}`,
    ] {
      body = `{"name":"Chestnut","kind":"bleach","instructions":` + instructions + "}"
      expect ann.post("/products", body).status() == 400
    }
  })
}
