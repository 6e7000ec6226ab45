// The stored data, and the rules that every change has to pass.
import server/private_rows { Private }
import server/saved_state { Tx }
import server/store
import ./client { Client }
import ./product { Product }

const max_clients = 2_000
const max_products = 500

// A row's key is its stylist and its id.
pub type Rows<T: Copy + Owned> = store.Table<(Text, Text), Private<T>>

pub type State {
  pub clients: Rows<Client> = store.Table(),
  pub products: Rows<Product> = store.Table(),
}

pub State is store.Tables

pub const database = saved_state.Database<State>.new()

// Deletes a removed stylist's rows. The library calls it as that stylist.
pub fn State.remove_member(edit self, edit tx: Tx, _member_id: Str) {
  State { clients: _, products: _ } = self  // A new table won't compile until it's listed here.
  _ = @clients.remove_range(:under(tx.user_id))
  _ = @products.remove_range(:under(tx.user_id))
}

pub State is saved_state.Stored {
  keeps_members = true

  fn rules(before: State, after: State, edit tx: Tx) {
    State { clients, products } = after  // A new table won't compile until it's listed here.

    own_clients = changes_only_own(before.clients, clients, tx.user_id)
    kept_own_clients = tx.keeps_rule("a stylist can change only their own clients", own_clients)
    proved require kept_own_clients

    own_products = changes_only_own(before.products, products, tx.user_id)
    kept_own_products = tx.keeps_rule("a stylist can change only their own products", own_products)
    proved require kept_own_products

    tx.guard_rule(
      "a stylist's clients are within the quota",
      clients.count_under(tx.user_id) <= max_clients,
      message: "You have too many clients.",
    )

    tx.guard_rule(
      "a stylist's products are within the quota",
      products.count_under(tx.user_id) <= max_products,
      message: "You have too many products.",
    )
  }
}

// A row's key decides who can change it, and its owner who can read it, so both have to match.
fn changes_only_own<T: Copy + Owned + Equal>(
  before: Rows<T>,
  after: Rows<T>,
  stylist: Str,
) -> Bool {
  after.all_changes(before, ((owner, _), _, _) => owner == stylist)
    and after.all_new_values(before, row => row.owner, owner => owner == stylist)
}
