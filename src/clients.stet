// The routes for a stylist's clients.
import error
import json { Json }
import time { Date }
import server/http { Created, Reply, Request, Response, SignedIn }
import server/private_rows { Private }
import server/saved_state { Tx }
import server/verbs { Verbs }
import ./access { Viewer }
import ./client { Client }
import ./earlier { EarlierTrial }
import ./hair { Span }
import ./history { Entry }
import ./names { Name }
import ./paging { Page, Summary, Wanted }
import ./state { database, State }

pub fn add_routes(edit router: http.Router<Text>) {
  router.write("POST /clients", create)
  router.read("GET /clients", list)
  router.read("GET /clients/:id", show)
  router.write("DELETE /clients/:id", delete)
  router.write("DELETE /clients/:id/history/:entry", remove_entry)
  router.write("DELETE /clients/:id/earlier_trials/:trial", remove_earlier_trial)
}

data NewClient is Json { name: Name }

pub data ClientView is Json {
  id: Text,
  name: Text,
  history: List<Entry>,
  earlier_trials: List<EarlierTrialView>,
}

type ReportedOutcome = passed | failed

data EarlierTrialView {
  id: Text,
  product_id: Text,
  date: Date,
  span: Span,
  outcome: ReportedOutcome,
  limit_minutes: Int?,
}

fn of_trial(trial: EarlierTrial) -> EarlierTrialView {
  EarlierTrialView {
    id: trial.id,
    product_id: trial.product_id,
    date: trial.date,
    span: trial.span,
    outcome: if trial.outcome is :failed { :failed } else { :passed },
    limit_minutes: if trial.outcome is :limited(limit) { limit } else { none },
  }
}

fn create(caller: SignedIn<Text>, request: Request, new: NewClient) -> Response {
  database.write(request, caller, (state, tx) => {
    id = tx.new_id()
    client = Client { name: new.name }
    state.clients.insert(access.writer_for(tx).key(id), Private(tx.user_id, client))
    Created(Summary { id, name: new.name }).respond()
  })
}

fn list(caller: SignedIn<Text>, request: Request, wanted: Wanted) -> Page {
  database.read(request, state => {
    viewer = access.viewer_for(caller)
    rows = state.clients.all().under(viewer.stylist())
    page = rows.page(wanted.from, wanted.limit, ((_, id), stored) => {
      client = try viewer.open(stored)
      Summary { id, name: client.name }
    })

    Page { items: page.items, next: page.next }
  })
}

fn show(caller: SignedIn<Text>, request: Request, id: Str) -> ClientView {
  database.read(request, state => reply_to_show(state, access.viewer_for(caller), id))
}

pub fn reply_to_show(state: State, viewer: Viewer, id: Str) -> ClientView {
  client = viewer.client(state, id)
  ClientView {
    id,
    name: client.name,
    history: client.history,
    earlier_trials: client.earlier_trials.map(of_trial),
  }
}

fn delete(caller: SignedIn<Text>, request: Request, id: Str) -> Response {
  database.write(request, caller, (state, tx) => {
    viewer = access.writer_for(tx)
    _ = viewer.client(state, id)
    state.clients.remove(viewer.key(id))
    http.empty(204)
  })
}

fn remove_entry(caller: SignedIn<Text>, request: Request, id: Str, entry: Str) -> Response {
  change(caller, request, id, (client, _, _) => {
    client.remove_entry(entry)
    http.empty(204)
  })
}

fn remove_earlier_trial(caller: SignedIn<Text>, request: Request, id: Str, trial: Str) -> Response {
  change(caller, request, id, (client, _, _) => {
    client.remove_earlier_trial(trial)
    http.empty(204)
  })
}

// Loads one of the caller's clients, edits it and saves it. `make_edit` also makes the reply, since
// a client that was read after it's saved would have to be copied.
pub inline fn change(
  caller: SignedIn<Text>,
  request: Request,
  id: Str,
  make_edit: pure fn(edit Client, State, edit Tx) -> Response fails error.Error,
) -> Response {
  database.write(request, caller, (state, tx) => {
    viewer = access.writer_for(tx)
    var client = viewer.client(state, id)
    reply = make_edit(edit client, state, edit tx)

    // The proof of `State.rules` needs this step for the routes that also read a product.
    prove state.may_save(viewer, id, client, tx.now)
    state.save_client(tx, id, client)
    reply
  })
}
