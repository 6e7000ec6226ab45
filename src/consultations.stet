// The routes of a consultation. Most reply with the whole of it, and with what to do next.
import error
import json { Json }
import server/http { Request, Response, SignedIn }
import server/saved_state { Tx }
import server/verbs { Verbs }
import ./access { Viewer }
import ./client { Client, Consultation }
import ./clients
import ./hair { Growth, Length, Span }
import ./instructions { Minutes }
import ./interview { Answer }
import ./plan { Trial }
import ./schedule { Pace }
import ./state { database, State }
import ./timers { ExtraMinutes }
import ./views { ConsultationView }

pub fn add_routes(edit router: http.Router<Text>) {
  router.write("POST /clients/:id/consultation", begin)
  router.read("GET /clients/:id/consultation", show)
  router.write("POST /clients/:id/consultation/answers", answer)
  router.write("POST /clients/:id/consultation/trials", report_trial)
  router.write("PUT /clients/:id/consultation/pace", set_pace)
  router.write("PUT /clients/:id/consultation/target", set_target)
  router.write("POST /clients/:id/consultation/start", start)
  router.write("POST /clients/:id/consultation/extend", extend)
  router.write("DELETE /clients/:id/consultation", abandon)
}

data NewConsultation is Json {
  product_id: Text,
  length_mm: Length,
  growth: Growth = Growth { slowest: 6, fastest: 18 },
  pace: Pace,
  target: Span? = none,
}

fn begin(caller: SignedIn<Text>, request: Request, id: Str, new: NewConsultation) -> Response {
  change(caller, request, id, 201, (client, state, tx) => {
    _ = access.writer_for(tx).product(state, new.product_id)
    var visit = Consultation(tx.now, new.product_id, new.length_mm, new.growth, new.pace)
    if new.target is some(target) { visit.aim_at(target) }
    client.begin(visit, tx.new_id())
  })
}

fn show(caller: SignedIn<Text>, request: Request, id: Str) -> ConsultationView {
  now = Clock.now()
  database.read(request, state => reply_to_show(state, access.viewer_for(caller), id, now))
}

pub fn reply_to_show(state: State, viewer: Viewer, id: Str, now: Moment) -> ConsultationView {
  view(state, viewer, viewer.client(state, id), now)
}

fn answer(caller: SignedIn<Text>, request: Request, id: Str, given: Answer) -> Response {
  change(caller, request, id, 200, (client, _, tx) => client.answer(given, tx.new_id(), tx.now))
}

data Passed { span: Span, minutes: Minutes, limit_minutes: Minutes? }
data Failed { span: Span }

type TrialReport = passed(Passed) | failed(Failed)
TrialReport is Json { tag = :member("outcome") }

fn report_trial(
  caller: SignedIn<Text>,
  request: Request,
  id: Str,
  report: TrialReport,
) -> Response {
  change(caller, request, id, 200, (client, state, tx) => match report {
    :passed(Passed { span, minutes, limit_minutes }) => {
      revision = access.writer_for(tx).product(state, client.current().product_id).revision
      client.pass_trial(Trial { span, revision, minutes, limit_minutes }, tx.now)
    }
    :failed(Failed { span }) => client.fail_trial(span, tx.now)
  })
}

fn set_pace(caller: SignedIn<Text>, request: Request, id: Str, pace: Pace) -> Response {
  change(caller, request, id, 200, (client, _, tx) => client.set_pace(pace, tx.now))
}

fn set_target(caller: SignedIn<Text>, request: Request, id: Str, target: Span) -> Response {
  change(caller, request, id, 200, (client, _, tx) => client.set_target(target, tx.now))
}

fn start(caller: SignedIn<Text>, request: Request, id: Str) -> Response {
  change(caller, request, id, 200, (client, state, tx) => {
    used = access.writer_for(tx).product(state, client.current().product_id)
    client.start(used, tx.new_id(), tx.now)
  })
}

data Extension is Json { minutes: ExtraMinutes }

fn extend(caller: SignedIn<Text>, request: Request, id: Str, wanted: Extension) -> Response {
  change(caller, request, id, 200, (client, state, tx) => {
    used = access.writer_for(tx).find_product(state, client.current().product_id)
    client.extend(wanted.minutes, used, tx.now)
  })
}

fn abandon(caller: SignedIn<Text>, request: Request, id: Str) -> Response {
  clients.change(caller, request, id, (client, _, tx) => {
    client.abandon(tx.new_id())
    http.empty(204)
  })
}

// Saves an edit to the client, and replies with their consultation. A repeat of the request gets a
// fresh reply, since the first one's countdown or order could be unsafe to follow by then. So none
// is stored, and any that an older build stored is ignored.
inline fn change(
  caller: SignedIn<Text>,
  request: Request,
  id: Str,
  status: u16,
  make_edit: pure fn(edit Client, State, edit Tx) fails error.Error,
) -> Response {
  written: Response? = clients.change(caller, request, id, (client, state, tx) => {
    make_edit(edit client, state, edit tx)
    tx.mark_response_secret()
    http.json_of(status, view(state, access.writer_for(tx), client, tx.now))
  }) catch error.Error { code: "already_done", .. } {
    none
  }

  match take written {
    some(first) if not first.is_repeat => first
    else => http.json_of(status, show(caller, request, id))
  }
}

// The product is read afresh each time, so that a correction to its instructions counts at once.
fn view(state: State, viewer: Viewer, client: Client, now: Moment) -> ConsultationView {
  views.of_consultation(client, viewer.find_product(state, client.current().product_id), now)
}
