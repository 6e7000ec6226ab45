// The stored data, and the rules that every change has to pass.
import server/private_rows { Private }
import server/saved_state { Tx }
import server/store
import ./access { Viewer }
import ./changes
import ./client { Client }
import ./product { Product }
import ./quotas { max_clients, max_products }

// A row's key is its stylist and its id.
pub type Rows<T: Copy + Owned> = store.Table<(Text, Text), Private<T>>

pub type State {
  pub clients: Rows<Client> = store.Table(),
  pub products: Rows<Product> = store.Table(),
}

pub State is store.Tables

pub const database = saved_state.Database<State>.new()

pub fn State.save_client(edit self, tx: Tx, id: Str, take row: Client) {
  spec viewer = access.writer_for(tx)
  claim if (old self).may_save(viewer, id, old row, tx.now) {
    @has_sound_edits(old self, viewer, tx.now)
  }

  @clients.put(access.writer_for(tx).key(id), Private(tx.user_id, row))
}

// Deletes a removed stylist's rows. The library calls it as that stylist.
pub fn State.remove_member(edit self, edit tx: Tx, _member_id: Str) {
  State { clients: _, products: _ } = self  // A new table won't compile until it's listed here.
  _ = @clients.remove_range(:under(tx.user_id))
  _ = @products.remove_range(:under(tx.user_id))
}

pub State is saved_state.Stored {
  keeps_members = true

  fn rules(before: State, after: State, edit tx: Tx) {
    State { clients, products } = after  // A new table won't compile until it's listed here.

    own_clients = changes_only_own(before.clients, clients, tx.user_id)
    kept_own_clients = tx.keeps_rule("a stylist can change only their own clients", own_clients)
    proved require kept_own_clients

    own_products = changes_only_own(before.products, products, tx.user_id)
    kept_own_products = tx.keeps_rule("a stylist can change only their own products", own_products)
    proved require kept_own_products

    viewer = access.writer_for(tx)
    now = tx.now
    reports =
      all_saved(before.clients, clients, viewer, (was, row) => changes.keeps_reports(was, row, now))
    tx.guard_rule("a consultation begins afresh, and keeps its trials", reports)

    left = all_saved(before.clients, clients, viewer, changes.leaves_earlier_trials)
    tx.guard_rule("a consultation's failures and limits outlast it", left)

    earlier = all_saved(before.clients, clients, viewer, changes.keeps_earlier_trials)
    tx.guard_rule("an earlier trial is only ever removed by itself", earlier)

    timers =
      all_saved(before.clients, clients, viewer, (was, row) => changes.keeps_timers(was, row, now))
    tx.guard_rule(
      "running timers stay, except that the rinse can be put off within its limits",
      timers,
    )

    questions = all_saved(before.clients, clients, viewer, changes.asks_again_after_loss)
    tx.guard_rule("losing some history begins the questions again", questions)

    revisions = all_saved(before.products, products, viewer, changes.renumbers_correction)
    kept_revisions = tx.keeps_rule("a corrected product calls for new trials", revisions)
    proved require kept_revisions

    tx.guard_rule(
      "a stylist's clients are within the quota",
      clients.count_under(tx.user_id) <= max_clients,
      message: "You have too many clients.",
    )

    tx.guard_rule(
      "a stylist's products are within the quota",
      products.count_under(tx.user_id) <= max_products,
      message: "You have too many products.",
    )

    // This never runs, and is proved for every route. It says that timers start and move safely,
    // and has `reports`, `left`, `earlier`, `timers` and `questions` again, which the prover can't
    // follow through `keeps_rule`.
    if not tx.skips_proof {
      proved require after.has_sound_edits(before, viewer, now)
    }
  }
}

// A row's key decides who can change it, and its owner who can read it, so both have to match.
fn changes_only_own<T: Copy + Owned + Equal>(
  before: Rows<T>,
  after: Rows<T>,
  stylist: Str,
) -> Bool {
  after.all_changes(before, ((owner, _), _, _) => owner == stylist)
    and after.all_new_values(before, row => row.owner, owner => owner == stylist)
}

// Whether `rule` is true of each row that was added or edited, given what it was before. Rows that
// aren't the viewer's are left to `changes_only_own`.
inline fn all_saved<T: Copy + Owned + Equal>(
  before: Rows<T>,
  after: Rows<T>,
  viewer: Viewer,
  rule: fn(T?, T) -> Bool,
) -> Bool {
  after.all_changes(before, (_, old_row, new_row) => {
    stored = new_row else return true
    row = viewer.open(stored) else return true
    rule(if old_row is some(was) { viewer.open(was) } else { none }, row)
  })
}

spec fn own_row<T: Copy + Owned>(rows: Rows<T>, viewer: Viewer, id: Str) -> T? {
  if rows.row(viewer.key(id)) is some(stored) { viewer.open(stored) } else { none }
}

// The client, if it was added or edited.
spec fn State.edited_client(self, before: State, viewer: Viewer, id: Str) -> Client? {
  row = own_row(@clients, viewer, id)
  if row == own_row(before.clients, viewer, id) { none } else { row }
}

// It's opaque so that a route's proof only has to match it with the claim of `save_client`.
spec fn State.has_sound_edits(self, before: State, viewer: Viewer, now: Moment) -> Bool {
  opaque
  every id: Text {
    if @edited_client(before, viewer, id) is some(row) { before.may_save(viewer, id, row, now) }
  }
}

// Whether `row` may take the place of the saved client, given the product of their consultation.
pub spec fn State.may_save(self, viewer: Viewer, id: Str, row: Client, now: Moment) -> Bool {
  was = own_row(@clients, viewer, id)
  used = if was?.consultation is some(visit) {
    own_row(@products, viewer, visit.product_id)
  } else {
    none
  }

  changes.is_sound(was, row, used, now)
}
