# Hair color history consultation

An HTTP service that works out which past treatments remain along a client's hair, and guides a home
stylist through testing and timing each section. It asks about treatments and haircuts until older
history has been cut away, maps them onto today's hair, and asks for trial strands where there's
doubt. It ends with an application order and timers, or with a reason to postpone.

It knows only the product instructions that the stylist enters, and doesn't track allergy tests. A plan
is for one stretch of the hair, its *target*, such as the roots or the whole length.

## Running it

    stet build
    tmp/main

It listens on `HOST` and `PORT` (127.0.0.1:8080), and keeps its data in the folder `DATA` (data/).
A build from before the rinse could be put off can't read this one's timers, so going back takes a backup.

## A consultation

The client has fresh roots, dyed middles and ends that were bleached two years ago.

```sh
url=http://127.0.0.1:8080
field() { python3 -c "import json, sys; print(json.load(sys.stdin)['$1'])"; }
token=$(curl -s $url/join --json '{"name": "ann", "password": "a long password"}' | field token)
post() { curl -s -w '\n' -H "Authorization: Bearer $token" "$url$1" --json "$2"; }

product=$(post /products '{"name": "Chestnut", "kind": "permanent_dye", "instructions": {
  "minutes": 30, "limit_minutes": 45,
  "restrictions": [{"over": "henna"}, {"over": "perm", "wait_days": 14}],
  "timings": [{"over": "permanent_dye", "minutes": 20, "limit_minutes": 35},
              {"over": "bleach", "minutes": 10, "limit_minutes": 20}]}}' | field id)
visit=/clients/$(post /clients '{"name": "Mia"}' | field id)/consultation

post $visit '{"product_id": "'$product'", "length_mm": 450, "growth": {"slowest": 10, "fastest": 15},
  "pace": {"apply_minutes": 5, "rinse_minutes": 2}}'
post $visit/answers '{"type": "treatment", "kind": "permanent_dye", "days_ago": 90}'
post $visit/answers '{"type": "treatment", "kind": "bleach", "days_ago": 720, "give_or_take_days": 30}'
post $visit/answers '{"type": "nothing_else"}'  # It asks for trials at 30-45 mm and 230-375 mm.
post $visit/trials '{"outcome": "passed", "span": {"from_mm": 30, "to_mm": 45}, "minutes": 20}'
post $visit/trials '{"outcome": "passed", "span": {"from_mm": 230, "to_mm": 375}, "minutes": 10}'
post $visit/start ''  # Roots now, middles at minute 10, ends at 20, and rinse at 35.
```

Each reply has `next`, whose `type` says what to do. Between the last question and the start, it
also has the map, in `sections`, and the spans where the product may go, in `allowed`.

| `next.type` | What to do |
|-|-|
| `ask` | Put its `text` to the client, and send the answer |
| `test` | Try the product on a strand for each of its `trials`, and report how each went |
| `postpone` | Stop, for its `reasons`: `restricted`, `trial_failed` for each span that failed, `over_limit`, `no_order`, `product_deleted`, `history_full`, or `expired` after 24 hours |
| `apply` | Read its `steps`. When you're ready for the first, start, and go by the timers in that reply |
| `follow_timers` | Do each of its `timers` at `starts_at`. Heed its `warnings`, and fetch the consultation for fresh ones and a fresh countdown. You may put the rinse off |
| `done` | The time for the rinse has ended |

## A root touch-up

This client has old henna at the tips, and the product may go on hair that's 20 mm clear of henna.

```sh
product=$(post /products '{"name": "Auburn", "kind": "permanent_dye", "instructions": {
  "minutes": 30, "limit_minutes": 45, "restrictions": [{"over": "henna", "clearance_mm": 20}],
  "timings": [{"over": "permanent_dye", "minutes": 20, "limit_minutes": 35}]}}' | field id)
visit=/clients/$(post /clients '{"name": "Noor"}' | field id)/consultation

post $visit '{"product_id": "'$product'", "length_mm": 300, "growth": {"slowest": 10, "fastest": 15},
  "pace": {"apply_minutes": 5, "rinse_minutes": 2}, "target": {"from_mm": 0, "to_mm": 45}}'
post $visit/answers '{"type": "treatment", "kind": "permanent_dye", "days_ago": 90}'
post $visit/answers '{"type": "treatment", "kind": "henna", "days_ago": 600}'
post $visit/answers '{"type": "nothing_else"}'  # 0-180 mm is allowed. It asks for a trial at 30-45 mm.
post $visit/trials '{"outcome": "passed", "span": {"from_mm": 30, "to_mm": 45}, "minutes": 20}'
post $visit/start ''  # 0-30 mm now, 30-45 mm at minute 10, and rinse at 35. The history has 0-45 mm.
```

## News after the start

While the timers run, a `treatment` answer or a `failed` trial is still saved, and moves no timer. The
treatment counts for restrictions and limits, but calls for no trial now. The failure becomes an earlier
trial like any other. Other answers, passed trials and all reports after `done` get 409 `already_applied`.

Every `follow_timers` has `warnings`, which go by what's on record now, and are empty when all is well.
Each has a `reason`, and a `text` that says what to do. Each comes once at most, in this order. The product's
own entry in the history doesn't count.

| `reason` | Why | What to do |
|-|-|-|
| `trial_failed` | A strand has failed in this consultation | Rinse now |
| `restricted` | The target breaks a restriction | Rinse now |
| `limits_unknown` | Restrictions and limits can't be checked. The product was deleted, or an older build started the timers and a history entry has since been removed | Rinse no later than the timer says |
| `over_limit` | The rinse, as timed, ends past a limit | End it by the warning's `rinse_ends_by`, which may have passed |

## Putting off the rinse

While the timers of that touch-up run, Noor's grey turns out to want a little longer.

```sh
post $visit/extend '{"minutes": 3}'  # The rinse is now from minute 38 to 40. The passes don't move.
post $visit/extend '{"minutes": 6}'  # 409 over_limit: it can be put off by 5 min at most.
```

`minutes` is a whole number from 1 to 30, and the minutes add up. It works even if the rinse is already
due, and the timers then run until the new one ends. A refusal gets 409, and changes nothing.

| `error` | Why |
|-|-|
| `not_started`, `timers_done` | The consultation doesn't say `follow_timers` |
| The first warning's `reason` | The timers have a warning |
| `over_limit` | Some part would process past a limit that held at the start, or one that's on record now. The message says how many minutes are left |

## Routes

| Route | What it does |
|-|-|
| `POST /join`, `/login`, `/logout`; `DELETE /me` | Accounts. The other routes take the bearer token |
| `POST`, `GET /products`; `GET`, `PUT`, `DELETE /products/:id` | Products |
| `POST`, `GET /clients`; `GET`, `DELETE /clients/:id` | Clients, and the `history` and `earlier_trials` that carry over between visits |
| `DELETE /clients/:id/history/:entry` | Removes a mistaken entry |
| `DELETE /clients/:id/earlier_trials/:trial` | Removes a mistaken earlier trial. The plan changes at once |
| `POST`, `GET`, `DELETE /clients/:id/consultation` | Begins, shows or drops the client's consultation |
| `POST …/consultation/answers`, `/trials`, `/start`, `/extend` | As above |
| `PUT …/consultation/pace` | Changes the pace, and keeps the trials |
| `PUT …/consultation/target` | Changes the target to `from_mm` and `to_mm`, and keeps the answers and the trials |

Lists take `?limit=` and `?from=`, which is the last page's `next`. A write that repeats an
`idempotency-key` header within a day is saved once. If its reply is a consultation, the repeat
shows that as it is now, whichever build first answered it, or gets 404 if it has been deleted.

- **Lengths** are millimeters from the scalp, up to 2,000. `length_mm` is the longest hair, and
  `growth` is in millimeters per 30 days. All of a client's hair is taken to grow at one pace, which is
  from 6 to 18 unless you say otherwise.
- **The target** is where the product goes, and is the whole length unless you give one. Every reply
  shows it. One that's empty, backwards or past `length_mm` gets 400.
  - The questions and `sections` cover the whole length. Each section is cut to the target, and what's
    left is a *part*. Trial requests, `over_limit` reasons, steps and timers list parts.
  - Other hair needs no trial and sets no limit, but a failure anywhere in this consultation postpones it.
  - Starting records the product on the target alone, or up to 2,000 if that ends at `length_mm`.
- **Kinds** are `permanent_dye`, `demi_permanent_dye`, `semi_permanent_dye`, `bleach`, `henna`,
  `metallic_dye`, `perm`, `relaxer`, `keratin` and `unknown`, which counts as any of the others.
- **Answers** go from the most recent to the oldest.
  - A treatment or a haircut that's surely older than the question's `to_days_ago` is saved, and the same
    question is asked again. One that might fall within the question counts as the most recent, so
    **answers that are out of order can still skip time.**
  - A `treatment` that didn't cover the whole length has `from_mm` or `to_mm`, which say where it
    went *on that day*. A root touch-up might have `"to_mm": 20`.
  - A `haircut` has `days_ago` and `left_mm`, the longest hair that it left. If unsure, say longer.
  - Both may have `give_or_take_days`.
  - `forgotten` says that there was nothing else until `days_ago`, and that anything may have come before.
  - `nothing_else` says that the record is complete.
- **Instructions** give `minutes` for untreated hair, and `limit_minutes` for any hair. A restriction
  without `wait_days` lasts until the treatment is cut away. A wait runs in full days, from
  the end of the treatment's day in UTC. Two bleachings are timed as one, as are two of any kind, so
  put `"needs_trial": true` in the timing if that matters.
- **A clearance** is a restriction's `clearance_mm`, from 0 to 2,000. The product may be used if that
  much hair lies between the target and everywhere that the treatment might be. With 0 they may touch.
  A restriction without one holds wherever the treatment is, so henna on the ends postpones the roots.
- **`allowed`** lists the longest spans in which a target would break no restriction, from scalp to tip.
  It takes no account of the current target, trials or limits, and is empty when `sections` is.
- **A trial** is asked for where the history is uncertain, where the instructions have no timing for
  a treatment, or where its timing says `"needs_trial": true`. A `passed` one may add a lower
  `limit_minutes`. A `failed` one has only its `span`. A trial's `minutes` are the least that the
  part gets, and not a limit.
- **Limits** come from the instructions and from trials, and the lowest counts. **Lowering a limit
  doesn't move timers that are running,** so heed their warning and rinse sooner yourself. Raising or
  removing one after the start gives no more time.
- **Earlier trials** are the failures, and the passes with a limit, of consultations that were replaced
  or deleted. Each has an `id`, a `product_id`, the `date` that its consultation began, its `span` on
  that day, an `outcome` of `failed` or `passed`, and any `limit_minutes`. The oldest is first.
  - One moves along the hair as a treatment would, and counts for its product until it's surely cut
    away or you remove it. Correcting the product clears none.
  - A part that it might be on needs a passed trial in each consultation. The request's `why` is
    `failed_before` if any failed there, and otherwise `limited_before`.
  - That part keeps to the earlier limit, even after a new pass.
- **The pace** is how long one pass over the head takes, and how long the rinse does. A part gets
  its minutes between the end of its pass and the start of the rinse. Its limit counts from the start
  of its pass to the end of the rinse.
- **Quotas** are 2,000 clients and 500 products for a stylist, 500 history entries for a client, and
  4,000 passed trials in a consultation.
  - After 1,000 failed spans in a consultation, a new span gets 409 `too_many_trials` if all of its hair
    has already failed there. A failure on any other hair is always saved.
  - Beginning a consultation gets 409 `too_many_earlier_trials` if the client would have over 5,000.
    Delete the current one, which the quota never refuses, and remove some. None is dropped for you.

## How sure is it?

The proofs assume that the answers and the length are true, and that all of the hair grew at one pace,
within the range, for whole calendar days. Distances are those of the day that the consultation began.

An order is safe for what's on record when it's shown or started. Running timers are checked again
for each reply. **The service sends nothing by itself,** so fetch the consultation after you correct or
delete its product, or remove an entry.

**Proved:**
- **Answers** (`interview`, `Client.answer`). An answer is saved with just the dates, kind and lengths
  that were told. The questions skip no day that it leaves open, if it really is the most recent. One that's
  surely older than the question counts no day as answered for, and no treatment ends the questions. Only a
  haircut can be refused for what it says. While the timers run, a treatment is saved if the history has
  room, and any other answer is refused.
- **History** (`history.hair_on`). Every saved treatment and haircut is used, with the ages that its
  dates give, and no other is.
- **Questions** (`plan.decide`). They stop when the slowest growth and the haircuts leave no hair that's
  older than the time answered for, and neither sooner nor later.
- **The map** (`hair`, `sections`). Each millimeter is in just one section. Wherever a recorded
  treatment can have moved to, the section there lists it, and it's only called present where it's
  sure to be. Doubt reaches less than a millimeter beyond what the growth rates allow.
- **The target** (`Client.set_target`, `sections.parts_in`). It can be changed to any stretch of the hair,
  until the timers start or the consultation is a day old. That changes nothing else on record. The parts
  are the sections cut to it.
- **Allowed spans** (`Instructions.allowed_spans`). A target inside one breaks no restriction, and any
  other target breaks one. They're in order, and no two touch.
- **Earlier trials** (`earlier.findings`, `safety.no_earlier_trial_is_overlooked`). A product goes on hair
  that one of its earlier trials might be on only after a new trial has passed there, and within the earlier
  limit. Other products' trials don't count. Removing one changes nothing else on record.
- **Failures** (`Client.fail_trial`, `plan.decide`). All the hair that's reported as failed, in an open
  consultation or while its timers run, is on record as failed, even at the quota. Once the questions are
  over, the plan has a reason for each saved span.
- **Any order that's shown or started** (`safety.is_safe`):
  - comes after the questions are over, with no failed trial in this consultation
  - keeps a restriction's clearance from wherever its treatment can have moved to. With no clearance,
    there's no order while the treatment might remain
  - keeps to a restriction with a wait until all of that wait has passed. It counts from the end of the
    treatment's recorded day, which for your own product is the day of the start, and not of the rinse
  - has a passed trial, of the product as it now stands, for each part with an uncertain history,
    a treatment with no timing, a timing that asks for one, or an earlier trial
  - puts every millimeter of the target in just one pass, touches no other hair, has one step at a time,
    and ends by rinsing all of the target
  - gives each part at least its minutes, and keeps it within every limit that had been entered
    for it by then, in the product, in this consultation or with an earlier trial
- **The plan isn't withheld** (`plan.decide`, `Client.start`).
  - Trials are requested for exactly the parts that need one, as above. A request says `failed_before` or
    `limited_before` exactly where those apply.
  - It postpones only for a restriction or a failed trial, or if no schedule suits every part at that pace.
    Working it out never panics.
  - You're shown the plan, unless the consultation is a day old, its product is deleted, or the history has
    no room for an order's product. An order is shown exactly when it can be started.
- **Timers** (`timers`, `views`). There's one for each step of the saved order, at that step's minutes
  after the start. Starting adds the product to the history, on the target.
- **Warnings** (`warnings.are_due`, `views`, `safety.no_late_harm_is_silent`).
  - Running timers have a warning for exactly the reasons that apply, once each and in order.
  - Unless there's a `limits_unknown`, any restriction or limit that they break is warned of, wherever a
    treatment on record can have moved to. Only the entry that's taken for the product's own is left out.
  - `rinse_ends_by` is the last moment at which the rinse could end within every limit on record.
  - No route can put off a rinse that has a warning.
- **Putting off the rinse** (`Client.extend`, `deadline.latest_end`, `safety.later_rinse_is_safe`).
  - The rinse starts and ends just those minutes later, and nothing else on record changes. A refusal
    changes nothing.
  - It's granted exactly when the timers are running, no strand has failed, the product hasn't been deleted,
    every part stays within the limits from the start and those on record now, and the target breaks no
    restriction on record now.
  - However often it's done, the order is still safe, as above, for what was on record at the start.
  - Timers that an older build started are held only to what's on record now. Their rinse can't be put off
    once a history entry has been removed.
- **For every route that saves** (`State.rules`):
  - Timers start only with a safe order, and with a history entry for the target. That target never changes.
  - Running timers move only by putting the rinse off, as above. They're dropped only if their
    consultation or client is deleted.
  - A consultation begins with nothing answered for or tested, and keeps its trials, their limits and its
    failures. Losing a history entry begins the questions again.
  - A consultation that's replaced or deleted leaves its failures and limits as earlier trials, with its
    product and date. An earlier trial is never altered, and is removed only by itself or with its client.
  - A corrected product gets a new revision, so a trial that passed before the correction doesn't vouch for it.
  - No change lets in a haircut that today's hair can't have grown from.
  - A stylist changes only their own rows.
- **Privacy** (`access`, `privacy`). A saved client or product can be read only for its own stylist.
  Another stylist's rows make no difference to the reply or the refusal when a client, a product or a
  consultation is fetched by its id. That says nothing of timing.

**Where the proofs stop:** they trust sign-in and Stet's store. They start from the values that a handler
passes on, and end at the reply's record, before it becomes JSON. The compiler lets only
src/client.stet count days as answered for, but nothing proves that a handler's answer is the one
that was sent.

**Checked at run time:** the quotas on clients and products. The rules on owners, trials, earlier
trials, revisions, lost history and running timers are also checked at every change, and each schedule against its limits.

**Only tested:**
- The handlers pass on the right request, caller, product and time, and the JSON is right (against a
  model, and in examples).
- History entries stay until you remove them, even when a consultation is deleted.
- The order that starts is the one that was shown, if nothing has changed in between. Both are proved safe.
- The schedule has the fewest extra minutes (against a full search).
- Which other reason is given for a trial or a postponement, how the reasons are ordered and shown,
  their wording and their `days_left`, and which restriction a reason names.
- How earlier trials are listed, that their ids differ, and that a consultation which an older build
  saved keeps its trials and is for the whole length.
- How far a haircut narrows the doubt about a treatment that it doesn't remove, and that neighboring
  sections differ. The map is also compared with simulated strands.
- A repeated write never shows an old order or countdown, and puts the rinse off only once. The gate tries
  an upgrade from a stand-in for the first build, and slow/upgrade_from_first_build.py from the real one.
- Which refusal is given when the rinse can't be put off, and the minutes that it says are left.
- The wording of warnings, and that an older build's timers find their product's entry.
- The question that's asked again after an old haircut reaches just as far back.
- Lists and writes give nothing away to another stylist.
- Saved data survives crashes and power losses, requests that race act one at a time, and the largest
  consultation works. With the most earlier trials, that's slow/largest_with_earlier_trials.sh, which
  the gate doesn't run.
