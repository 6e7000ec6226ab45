// The routes of a consultation. Each replies with the whole of it, and with what to do next.
import json { Json }
import server/http { Request, Response, SignedIn }
import server/private_rows { Private }
import server/saved_state { Tx }
import server/verbs { Verbs }
import ./access
import ./client { Client, Consultation }
import ./hair { Growth, Length }
import ./interview { Answer }
import ./state { database, State }
import ./views { ConsultationView }

pub fn add_routes(edit router: http.Router<Text>) {
  router.write("POST /clients/:id/consultation", begin)
  router.read("GET /clients/:id/consultation", show)
  router.write("POST /clients/:id/consultation/answers", answer)
}

data NewConsultation is Json {
  length_mm: Length,
  growth: Growth = Growth { slowest: 6, fastest: 18 },
}

fn begin(caller: SignedIn<Text>, request: Request, id: Str, new: NewConsultation) -> Response {
  database.write(request, caller, (state, tx) => {
    var record = access.writer_for(tx).client(state, id)
    record.begin(Consultation { began: tx.now, length_mm: new.length_mm, growth: new.growth })
    http.json_of(201, save(edit state, tx, id, record))
  })
}

fn show(caller: SignedIn<Text>, request: Request, id: Str) -> ConsultationView {
  database.read(
    request,
    state => views.of_consultation(access.viewer_for(caller).client(state, id)),
  )
}

fn answer(caller: SignedIn<Text>, request: Request, id: Str, given: Answer) -> Response {
  database.write(request, caller, (state, tx) => {
    var record = access.writer_for(tx).client(state, id)
    record.answer(given, tx.new_id(), tx.now)
    http.json_of(200, save(edit state, tx, id, record))
  })
}

fn save(edit state: State, tx: Tx, id: Str, record: Client) -> ConsultationView {
  state.clients.put(access.writer_for(tx).key(id), Private(tx.user_id, record))
  views.of_consultation(record)
}
