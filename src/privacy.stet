// Proves that showing a client, a product or a consultation gives away nothing of another
// stylist's. Nothing calls this code. Lists and writes are left to the tests that use `two_worlds`.
import error
import server/private_rows { Private }
import ./access { Viewer }
import ./client { Client }
import ./clients { ClientView }
import ./consultations
import ./product { Product }
import ./products { ProductView }
import ./state { Rows, State }
import ./views { ConsultationView }

pub type Get = client(id: Text) | product(id: Text) | consultation(id: Text, now: Moment)

type Outcome =
  | client(ClientView)
  | product(ProductView)
  | consultation(ConsultationView)
  | refused(error.Error)

fn reply_to(state: State, viewer: Viewer, get: Get) -> Outcome {
  match get {
    :client(id) => :client(clients.reply_to_show(state, viewer, id))
    :product(id) => :product(products.reply_to_show(state, viewer, id))
    :consultation(id, now) => :consultation(consultations.reply_to_show(state, viewer, id, now))
  }
}

fn outcome_of(state: State, viewer: Viewer, get: Get) -> Outcome {
  reply_to(state, viewer, get) catch refusal { :refused(refusal) }
}

fn set_row<T: Copy + Owned>(edit rows: Rows<T>, owner: Str, id: Str, row: T?) {
  if row is some(it) { rows.put((owner, id), Private(owner, it)) } else { rows.remove((owner, id)) }
}

// Adding, changing or removing another stylist's client or product changes no reply and no refusal.
pub fn hidden_rows_change_no_reply(
  edit state: State,
  viewer: Viewer,
  get: Get,
  other_stylist: Str,
  id: Str,
  client: Client?,
  product: Product?,
) -> ProofOnly<Bool> fails nothing {
  claim result

  if other_stylist == viewer.stylist() { return proof_only(true) }

  before = outcome_of(state, viewer, get)
  set_row(edit state.clients, other_stylist, id, client)
  set_row(edit state.products, other_stylist, id, product)
  proof_only(identical(before, outcome_of(state, viewer, get)))
}
