// Who may do what. A stylist may do anything with their own rows, and nothing with anyone else's.
// Handlers look inside rows only through these functions.

import error
import server/http
import server/private_rows { Private, Reader }
import server/saved_state { Tx }
import ./client { Client }
import ./product { Product }
import ./state { State }

// Who is asking. The field is private, so that handlers can't read a row themselves.
pub check Viewer { reader: Reader }

pub fn viewer_for(caller: http.SignedIn<Text>) -> Viewer {
  claim result.reader.owner == caller.id

  Viewer { reader: private_rows.read_as(caller.id) }
}

// Who a change is for, which a handler can't set.
pub fn writer_for(tx: Tx) -> Viewer {
  claim result.reader.owner == tx.user_id

  Viewer { reader: private_rows.read_as(tx.user_id) }
}

pub fn Viewer.stylist(self) -> Str { @reader.owner }

// The key of one of the viewer's rows.
pub fn Viewer.key(self, id: Str) -> (Text, Text) { (@stylist(), id) }

// Returns none if the row is someone else's.
pub fn Viewer.open<T: Copy + Owned>(self, stored: Private<T>) -> T? {
  claim if result is not none { stored.owner == @reader.owner }

  stored.read(@reader)
}

// Someone else's client gets 404, as if there were none.
pub fn Viewer.client(self, state: State, id: Str) -> Client {
  error.found(@open(error.found(state.clients.get(@key(id)))))
}

pub fn Viewer.product(self, state: State, id: Str) -> Product {
  error.found(@find_product(state, id))
}

pub fn Viewer.find_product(self, state: State, id: Str) -> Product? {
  @open(try state.products.get(@key(id)))
}
