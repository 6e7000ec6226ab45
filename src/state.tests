// These tests break each rule in `State.rules` on purpose, since the routes never do.
import ./samples { dye_instructions }

// Returns whether the rules let `user_id` make this edit, where Ann starts with one of each row.
fn is_allowed(user_id: Str, make_edit: fn(edit State)) -> Bool {
  var before = State {}
  add_client(edit before, "ann", 0)
  add_product(edit before, "ann", 0)
  var after = copy before, tx = saved_state.fake_tx(user_id, Moment.epoch())
  make_edit(edit after)
  saved_state.run_rules(before, after, edit tx)
  tx.broken_rule is none
}

fn add_client(edit state: State, owner: Str, number: Int) {
  state.clients.put((owner, "{number}"), Private(owner, Client { name: "Mia" }))
}

fn add_product(edit state: State, owner: Str, number: Int) {
  product = Product { name: "Chestnut", kind: :permanent_dye, instructions: dye_instructions() }
  state.products.put((owner, "{number}"), Private(owner, product))
}

test "a stylist can change only their own products" {
  expect is_allowed("ann", state => state.products.remove(("ann", "0")))
  expect not is_allowed("bo", state => state.products.remove(("ann", "0")))
  expect not is_allowed("bo", state => add_product(edit state, "ann", 1))
}

test "a stylist has at most 500 products" {
  expect is_allowed("ann", state => for i in 1..500 { add_product(edit state, "ann", i) })
  expect not is_allowed("ann", state => for i in 1..501 { add_product(edit state, "ann", i) })
}

test "a stylist can change only their own clients" {
  expect is_allowed("ann", state => state.clients.remove(("ann", "0")))
  expect not is_allowed("bo", state => state.clients.remove(("ann", "0")))
  expect not is_allowed("bo", state => add_client(edit state, "ann", 1))
}

test "a client belongs to the stylist who added them" {
  client = Private("ann", Client { name: "Mia" })
  expect not is_allowed("bo", state => state.clients.insert(("bo", "1"), client))
}

test "a stylist has at most 2,000 clients" {
  expect is_allowed("ann", state => for i in 1..2_000 { add_client(edit state, "ann", i) })
  expect not is_allowed("ann", state => for i in 1..2_001 { add_client(edit state, "ann", i) })
}

test "a removed stylist's rows are deleted, and nobody else's are" {
  var state = State {}, tx = saved_state.fake_tx("ann", Moment.epoch())
  for owner in ["ann", "bo"] {
    add_client(edit state, owner, 0)
    add_product(edit state, owner, 0)
  }

  state.remove_member(edit tx, "ann")
  expect state.clients.all().keys() == [("bo", "0")]
  expect state.products.all().keys() == [("bo", "0")]
}
