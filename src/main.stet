// A service that works out which past treatments remain in a client's hair, and guides a stylist
// through testing and timing each section.
//
// What must never happen, and what stops it:
// - The sections leave a gap or overlap. `sections.map` is proved not to.
// - A treatment that might remain is overlooked, an order comes nearer to one than its restriction
//   allows, a doubtful part goes untested, a part is scheduled past a limit, or an order misses or
//   leaves its target. safety.stet says what rules those out. It's proved of each order that
//   `views` shows, and by `State.rules` of each that any route saves.
// - A target isn't a stretch of the hair. A `Consultation` can't hold one.
// - The history doesn't say where a product went. `State.rules` is proved to save timers only with
//   an entry for their target, which then can't change.
// - An answer or a haircut is misdated, or the questions stop while older history might remain. See
//   the claims of `Client.answer`, `history.hair_on` and `interview.next_question`. No other
//   module can raise `Consultation.known_days`.
// - A plan is postponed for no reason. `plan.decide` is proved not to.
// - An order is shown whose timers can't be started. `views.of_consultation` is proved not to.
// - A trial, a limit or a failed trial is forgotten, a running pass moves, or a rinse gets sooner,
//   shorter or longer. `State.rules` refuses that, whichever route tries.
// - A rinse is put off past a limit. `State.rules` is proved to hold it to the limits at the start
//   and those on record now, and `safety.later_rinse_is_safe` proves that the order stays safe.
// - Running timers hide a failed strand, or a limit or a restriction that they break.
//   `views.of_consultation` is proved to show every warning that `warnings.are_due` calls for.
// - News that comes after the start is refused. `Client.answer` and `Client.fail_trial` are proved
//   to take a treatment or a failure for as long as the timers run.
// - A failure or a limit is lost when its consultation ends. `State.rules` refuses that too, and
//   `safety.no_earlier_trial_is_overlooked` proves that orders heed it wherever its hair has moved.
// - A quota hides a failure. `Client.fail_trial` is proved to leave all of that hair on record.
// - A repeated request is shown an old order or countdown. `consultations.change` stores no reply,
//   and replays none that an older build stored.
// - Someone reads another stylist's rows. access.stet's claims refuse that, whichever route tries,
//   and privacy.stet proves that fetching by id doesn't depend on them.
// - Someone changes another stylist's rows. `State.rules` refuses that, whichever route tries.
// - A stylist's rows are kept after they leave. `State.remove_member` won't compile until it lists
//   every table.

import cores
import settings
import system
import server/auth
import server/config
import server/http
import server/members
import server/private_rows
import server/saved_state
import ./access
import ./accounts
import ./clients
import ./consultations
import ./privacy
import ./products
import ./state { database }

// A saved row can only be read for its owner, once they've signed in or in a change that's made
// for them. That takes this claim and those in src/access.stet.
// - It trusts sign-in, and doesn't cover another program that opens the same data.
// - It doesn't follow a row once that's been read. Nor does it hide keys, counts or what's
//   in an index, and `==` can confirm an exact guess.
claim never uses private_rows.read_as except [access.viewer_for, access.writer_for]

fn add_routes(edit router: http.Router<Text>) {
  accounts.add_routes(edit router)
  clients.add_routes(edit router)
  products.add_routes(edit router)
  consultations.add_routes(edit router)
  router.health("/healthz", () => true)
}

fn sign_in(request: http.SignInRequest) -> auth.SignIn<Text> {
  members.identify_caller(request, database.members())
}

// HOSTS lists the names that the server answers to, and DATA is the folder for its data.
fn main() {
  system.private_file_modes()  // so that this machine's other users can't read what it saves
  host = settings.host("HOST") else "127.0.0.1"
  port = settings.port("PORT") else 8080

  http_config = http.Config {
    max_body: 65_536,
    logged_params: ["id"],  // The log shows each write's :id, so it mustn't be a secret.
  }

  // Check the settings first, since opening the data may upgrade it, and that can't be undone.
  http_config.validate(host)
  with saved_state.Store = database.open() {
    // Up to four cores serve requests. They share what's provided above, and each has its own
    // copy of anything that's created inside this call.
    cores.each(config.core_count(port), _ => {
      http.serve(
        host,
        port,
        http_config,
        sign_in,
        http.coded_errors,
        add_routes,
        store: database.upkeep(),
      )
    })
  }
}
