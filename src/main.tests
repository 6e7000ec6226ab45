// These tests run the real server on a simulated network, disk and clock. This file has the ways to
// start it, and the tests of who may send each request. Those of each feature are in scenes/.
import server/access_test { Customer }
import server/request_search
import server/scenarios { anonymous, day, wait }
import server/two_worlds
import server/verbs { Verbs }
import ./samples { span }
import ./scenes/visit { dye, log_in, new_visit, sign_up }

pub fn with_server(scenario: fn()) { scenarios.run(main, scenario) }

// The scene can restart the server as a stand-in for the first build, with BUILD=first.
pub fn with_either_build(scenario: fn()) { scenarios.run(either_build, scenario) }

// Stands in for the first build, which stored each reply for the request's repeats. It makes no
// edit, so a test first sends the write to this build, without a key.
fn store_reply(
  caller: http.SignedIn<Text>,
  request: http.Request,
  id: Str,
  _: http.Body,
) -> http.Response {
  database.write(request, caller, (state, tx) => {
    shown = consultations.reply_to_show(state, access.writer_for(tx), id, tx.now)
    http.json_of(if request.path.ends_with("/consultation") { 201 } else { 200 }, shown)
  })
}

fn add_first_routes(edit router: http.Router<Text>) {
  router.write("POST /clients/:id/consultation", store_reply)
  router.write("POST /clients/:id/consultation/answers", store_reply)
  router.write("POST /clients/:id/consultation/trials", store_reply)
  router.write("PUT /clients/:id/consultation/pace", store_reply)
  router.write("PUT /clients/:id/consultation/target", store_reply)
  router.write("POST /clients/:id/consultation/start", store_reply)
  router.write("POST /clients/:id/consultation/extend", store_reply)
}

fn first_build() {
  with saved_state.Store = database.open() {
    http.serve(
      "127.0.0.1",
      scenarios.port,
      http.Config {},
      sign_in,
      http.coded_errors,
      add_first_routes,
      store: database.upkeep(),
    )
  }
}

fn either_build() -> u8 {
  if Env.get("BUILD") != "first" { return main() }
  first_build() catch _ { return 1 }
  0
}

// One stylist. The tests that use this find each route by themselves, and copy the requests that
// are sent here for those that they couldn't make up.
fn set_up_customer(name: Str) -> Customer {
  (owner, spare) = (sign_up(name), log_in(name))
  visit = new_visit(owner)
  expect visit.put_product(dye("{name}'s brown")).status() == 200
  expect visit.begin(100).status() == 201
  expect visit.failed(span(40, 60)).status() == 200
  expect visit.begin(100).status() == 201
  expect visit.treated("keratin", 60).status() == 200
  expect visit.nothing_else().status() == 200
  expect visit.passed(span(20, 100), 15).status() == 200
  expect visit.aim(span(10, 90)).status() == 200
  _ = visit.show_client()

  started = new_visit(owner)
  _ = started.consult(100)
  expect started.start().status() == 200
  expect started.extend(1).status() == 200
  Customer { people: [owner], leavers: [(spare, spare.new_request("POST", "/logout", ""))] }
}

test "each route keeps stylists apart" with scenarios {
  set_time_limit(5m)
  access_test.run(with_server, set_up_customer)
}

test "no sequence of requests breaks a rule" (seed: request_search.Seed) with scenarios {
  request_search.run(with_server, seed, set_up_customer)
}

test "nobody else can tell that Ann has a client" with scenarios {
  two_worlds.run(with_server, worlds => {
    (ann, bo) = (set_up_customer("ann").people[0], set_up_customer("bo").people[0])
    _ = worlds.secretly(
      owner: ann,
      outsiders: [bo, anonymous()],
      () => ann.post("/clients", `{"name":"Mia"}`),
    )
  })
}

test "nobody else can tell what Ann's products and consultations hold" with scenarios {
  two_worlds.run(with_server, worlds => {
    (ann, bo) = (set_up_customer("ann").people[0], set_up_customer("bo").people[0])
    visit = new_visit(ann)
    outsiders = [bo, anonymous()]
    _ = worlds.secretly(owner: ann, outsiders, () => ann.post("/products", dye("Walnut")))
    _ = worlds.secretly(owner: ann, outsiders, () => {
      _ = visit.begin(100)
      _ = visit.failed(span(0, 10))
      _ = visit.begin(100)
      _ = visit.treated("bleach", 30)
      _ = visit.nothing_else()
      _ = visit.passed(span(0, 100), 10)
      _ = visit.aim(span(0, 30))
      _ = visit.start()
      visit.extend(1)
    })

    _ = worlds.secretly(owner: ann, outsiders, () => ann.delete(visit.earlier_trial(0)))

    // Unless the server is left idle here, the random digits of a later id can differ between the
    // worlds, whatever the secret's writes were.
    wait(10s)
  })
}

test "an old session needs the password to delete the account" with scenarios {
  with_server(() => {
    ann = sign_up("ann")
    wait(day)
    expect ann.delete("/me").status() == 403
    expect ann.call("DELETE", "/me", `{"password":"ann password"}`).status() == 204
  })
}
