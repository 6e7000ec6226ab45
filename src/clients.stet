// The routes for a stylist's clients.
import json { Json }
import server/http { Created, Reply, Request, Response, SignedIn }
import server/private_rows { Private }
import server/verbs { Verbs }
import ./access
import ./state { Client, database, Name }

pub fn add_routes(edit router: http.Router<Text>) { router.write("POST /clients", create) }

data NewClient is Json { name: Name }
data ClientSummary is Json { id: Text, name: Text }

fn create(caller: SignedIn<Text>, request: Request, new: NewClient) -> Response {
  database.write(request, caller, (state, tx) => {
    id = tx.new_id()
    client = Client { name: new.name }
    state.clients.insert(access.writer_for(tx).key(id), Private(tx.user_id, client))
    Created(ClientSummary { id, name: new.name }).respond()
  })
}
