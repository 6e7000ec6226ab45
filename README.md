# Hair color history consultation

A client's hair may have fresh roots, dyed middles and ends that were bleached two years ago, and each of
those takes a product differently. This HTTP service helps a home stylist to treat such hair safely. It asks
about past treatments and haircuts, works out where each treatment may be on today's hair, and asks for
trial strands where there's doubt. It ends with an application order and timers, or with a reason to postpone.

It knows only the product instructions that you enter, and it doesn't track allergy tests. Read its
[known limits](#known-limits) before you rely on it. NOTES.md lists the rules that must always hold, and the
finer points that this page leaves out.

## Running it

    stet build
    tmp/main

It listens on `HOST` and `PORT` (127.0.0.1:8080), and keeps its data in the folder `DATA` (data/).
A build from before the rinse could be put off can't read this one's timers, so going back takes a backup.

## A first consultation

With the service running, paste this into another terminal. It needs curl and Python. It signs you up,
enters a product and a client, and takes that client from the first question to running timers.

```sh
url=http://127.0.0.1:8080
field() { python3 -c "import json, sys; print(json.load(sys.stdin)['$1'])"; }
token=$(curl -s $url/join --json '{"name": "ann", "password": "a long password"}' | field token)
post() { curl -s -w '\n' -H "Authorization: Bearer $token" "$url$1" --json "$2"; }

product=$(post /products '{"name": "Chestnut", "kind": "permanent_dye", "instructions": {
  "minutes": 30, "limit_minutes": 45,
  "restrictions": [{"over": "henna"}, {"over": "perm", "wait_days": 14}],
  "timings": [{"over": "permanent_dye", "minutes": 20, "limit_minutes": 35},
              {"over": "bleach", "minutes": 10, "limit_minutes": 20}]}}' | field id)
visit=/clients/$(post /clients '{"name": "Mia"}' | field id)/consultation

post $visit '{"product_id": "'$product'", "length_mm": 450, "growth": {"slowest": 10, "fastest": 15},
  "pace": {"apply_minutes": 5, "rinse_minutes": 2}}'
post $visit/answers '{"type": "treatment", "kind": "permanent_dye", "days_ago": 90}'
post $visit/answers '{"type": "treatment", "kind": "bleach", "days_ago": 720, "give_or_take_days": 30}'
post $visit/answers '{"type": "nothing_else"}'  # It asks for trials at 30-45 mm and 230-375 mm.
post $visit/trials '{"outcome": "passed", "span": {"from_mm": 30, "to_mm": 45}, "minutes": 20}'
post $visit/trials '{"outcome": "passed", "span": {"from_mm": 230, "to_mm": 375}, "minutes": 10}'
post $visit/start ''  # Roots now, middles at minute 10, ends at 20, and rinse at 35.
```

Lengths are millimeters from the scalp. `length_mm` is the longest hair, and `growth` is the slowest and the
fastest that it might grow in 30 days. The `pace` is how long you take over one pass, and over the rinse.

Each reply has `next`, whose `type` says what to do.

| `next.type` | What to do |
|-|-|
| `ask` | Put its `text` to the client, and send the answer. |
| `test` | Try the product on a strand for each of its `trials`, and report how each went. |
| `postpone` | Stop, and read its `reasons`. Each is `restricted`, `trial_failed` (one for each span that failed), `over_limit`, `no_order`, `product_deleted`, `history_full`, or `expired` after 24 hours. |
| `apply` | Read its `steps`. When you're ready for the first, start, and go by the timers in that reply. |
| `follow_timers` | Do each of its `timers` at `starts_at`, and heed its `warnings`. Fetch the consultation for fresh warnings and a fresh countdown. |
| `done` | The time for the rinse has ended. |

Between the last question and the start, a reply also has the map of the hair, in `sections`, and the spans
where the product may go, in `allowed`. A *section* is a stretch of hair that has one history all along it.

## A root touch-up

The stretch that the product goes on is the *target*. The next client has old henna at the tips, and her
product may go on hair that's 20 mm clear of henna, so you target just her roots. Use the same terminal.

```sh
product=$(post /products '{"name": "Auburn", "kind": "permanent_dye", "instructions": {
  "minutes": 30, "limit_minutes": 45, "restrictions": [{"over": "henna", "clearance_mm": 20}],
  "timings": [{"over": "permanent_dye", "minutes": 20, "limit_minutes": 35}]}}' | field id)
visit=/clients/$(post /clients '{"name": "Noor"}' | field id)/consultation

post $visit '{"product_id": "'$product'", "length_mm": 300, "growth": {"slowest": 10, "fastest": 15},
  "pace": {"apply_minutes": 5, "rinse_minutes": 2}, "target": {"from_mm": 0, "to_mm": 45}}'
post $visit/answers '{"type": "treatment", "kind": "permanent_dye", "days_ago": 90}'
post $visit/answers '{"type": "treatment", "kind": "henna", "days_ago": 600}'
post $visit/answers '{"type": "nothing_else"}'  # 0-180 mm is allowed. It asks for a trial at 30-45 mm.
post $visit/trials '{"outcome": "passed", "span": {"from_mm": 30, "to_mm": 45}, "minutes": 20}'
post $visit/start ''  # 0-30 mm now, 30-45 mm at minute 10, and rinse at 35. The history has 0-45 mm.
```

While those timers run, her grey turns out to want a little longer, so you put the rinse off.

```sh
post $visit/extend '{"minutes": 3}'  # The rinse is now from minute 38 to 40. The passes don't move.
post $visit/extend '{"minutes": 6}'  # 409 over_limit: it can be put off by 5 min at most.
```

## Each step in detail

### Entering a product

A product has a `name`, a `kind` and `instructions`. The kinds are `permanent_dye`, `demi_permanent_dye`,
`semi_permanent_dye`, `bleach`, `henna`, `metallic_dye`, `perm`, `relaxer`, `keratin` and `unknown`. A past
treatment that's `unknown` counts as any of the others.

The instructions give `minutes` for untreated hair, and `limit_minutes` for any hair. Each of their `timings`
gives the minutes and the limit over one kind of treatment, and may say `"needs_trial": true`.

Each of their `restrictions` names a kind that the product mustn't go over. It lasts until that treatment is
cut away, unless it has `wait_days`. A wait runs in full days, from the end of the treatment's day in UTC.
A restriction holds wherever the treatment is, so henna on the ends postpones the roots, unless it has a
`clearance_mm`, from 0 to 2,000. The product may then be used if that much hair lies between the target and
everywhere that the treatment might be. With a clearance of 0, they may touch.

### Beginning a consultation

The hair may be up to 2,000 mm long. All of it is taken to grow at one rate, which is from 6 to 18 mm in
30 days unless you give a `growth`.

The target is the whole length unless you give one, and every reply shows it. One that's empty, backwards or
past `length_mm` gets 400. The questions and the map always cover the whole length. Each section is then cut
to the target, and what's left is a *part*. Trial requests, `over_limit` reasons, steps and timers all list
parts, and other hair needs no trial and sets no limit.

To choose a target, look at `allowed`. It lists the longest spans in which a target would break no
restriction, from scalp to tip. It takes no account of the current target, trials or limits, and is empty when
`sections` is.

### Answering the questions

Give the answers from the most recent to the oldest. Each has one of four types.

| `type` | What it says |
|-|-|
| `treatment` | The hair had a treatment of this `kind`, `days_ago`. If that didn't cover the whole length, `from_mm` and `to_mm` say where it went *on that day*. A root touch-up might have `"to_mm": 20`. |
| `haircut` | The hair was cut `days_ago`, and `left_mm` is the longest hair that was left. If you're unsure, say longer. |
| `forgotten` | There was nothing else until `days_ago`, and anything may have come before. |
| `nothing_else` | The record is complete. |

A treatment or a haircut may also have `give_or_take_days`. One that's surely older than the question's
`to_days_ago` is saved, and the same question is asked again.

### Testing strands

You're asked for a trial where the history is uncertain, where the instructions have no timing for a
treatment, or where its timing asks for one. A trial that `passed` has a `span` and `minutes`, which are the
least that the part then gets, and it may add a lower `limit_minutes`. One that `failed` has only its `span`,
and postpones the consultation even if it's outside the target.

When a consultation is replaced or deleted, its failures and its passes with a limit stay with the client, as
*earlier trials*. They're listed oldest first. Each has an `id`, a `product_id`, the `date` that its
consultation began, its `span` on that day, an `outcome` of `failed` or `passed`, and any `limit_minutes`.

An earlier trial moves along the hair as a treatment would. It counts for its product, even a corrected one,
until it's surely cut away or you remove it. A part that it might be on needs a passed trial in each
consultation, and keeps to the earlier limit even after that. The request's `why` is `failed_before` if any
trial failed there, and otherwise `limited_before`.

### Following the timers

A part gets its minutes between the end of its pass and the start of the rinse. Its limit counts from the
start of its pass to the end of the rinse, and is the lowest that the instructions or any trial gives.
Starting adds the product to the client's history. That entry covers the target alone, or runs on to
2,000 mm if the target ends at `length_mm`.

While the timers run, you can still report a `treatment` or a `failed` trial, and neither moves a timer. The
treatment counts for restrictions and limits, and the failure becomes an earlier trial like any other. Other
answers, passed trials and all reports after `done` get 409 `already_applied`. Once the product is deleted,
though, a passed trial gets 404, whether or not the timers have started.

**Lowering a limit doesn't move running timers,** so heed their `warnings` and rinse sooner yourself. Those go
by what's on record now, apart from the product's own entry, and are empty when all is well. **The service
sends nothing by itself,** so fetch the consultation after you correct or delete its product, or remove an
entry. Each warning has a `reason` and a `text`, and comes once at most, in this order.

| `reason` | Why | What to do |
|-|-|-|
| `trial_failed` | A strand has failed in this consultation. | Rinse now. |
| `restricted` | The target breaks a restriction. | Rinse now. |
| `limits_unknown` | Restrictions and limits can't be checked. Either the product was deleted, or an older build started the timers and a history entry has since been removed. | Rinse no later than the timer says. |
| `over_limit` | The rinse, as timed, ends past a limit. | End it by the warning's `rinse_ends_by`, which may have passed. |

### Putting off the rinse

You can put the rinse off by a whole number of `minutes` from 1 to 30, and the minutes add up. That works even
if the rinse is already due, and the timers then run until the new one ends. Raising or removing a limit after
the start gives no more time. You get all the minutes that you ask for, or else a 409 that changes nothing.

| `error` | Why |
|-|-|
| `not_started`, `timers_done` | The consultation doesn't say `follow_timers`. |
| The first warning's `reason` | The timers have a warning. |
| `over_limit` | Some part would process past a limit that held at the start, or one that's on record now. The message says how many minutes are left. |

## Routes

| Route | What it does |
|-|-|
| `POST /join`, `/login`, `/logout`; `DELETE /me` | These manage your account. The other routes take its bearer token. |
| `POST`, `GET /products`; `GET`, `PUT`, `DELETE /products/:id` | These add, list, show, correct and delete your products. |
| `POST`, `GET /clients`; `GET`, `DELETE /clients/:id` | These add, list, show and delete your clients. A client's `history` and `earlier_trials` carry over between visits. |
| `DELETE /clients/:id/history/:entry` | This removes a mistaken entry. |
| `DELETE /clients/:id/earlier_trials/:trial` | This removes a mistaken earlier trial, and the plan changes at once. |
| `POST`, `GET`, `DELETE /clients/:id/consultation` | These begin, show and drop the client's consultation. |
| `POST …/consultation/answers`, `/trials`, `/start`, `/extend` | These take the steps above. |
| `PUT …/consultation/pace` | This changes the pace, and keeps the trials. |
| `PUT …/consultation/target` | This changes the target to `from_mm` and `to_mm`, and keeps the answers and the trials. |

A list takes `?limit=`, from 1 to 200, and `?from=`, which is the last page's `next`. A name has up to 200
characters.

A write that repeats an `idempotency-key` header within a day is saved once. If its reply is a consultation,
the repeat shows that as it is now, or gets 404 if it has been deleted.

You can have 2,000 clients and 500 products. A client can have 500 history entries, and a consultation 4,000
passed trials. After 1,000 failed spans in a consultation, a new span gets 409 `too_many_trials` if all of its
hair has already failed there, but a failure on any other hair is always saved. Beginning a consultation gets
409 `too_many_earlier_trials` if the client would have over 5,000. None is dropped for you, so delete the
current consultation, which the quota never refuses, and remove some.

## Known limits

These are all known, and are meant to stay as they are.

- If you delete a running consultation and begin again, the minutes already spent don't count toward a limit.
- A trial's minutes aren't a limit, so the rinse can be put off well beyond them.
- Repeated treatments are timed as one. If a second bleaching matters, put `"needs_trial": true` in its timing.
- A restriction over `unknown` stops the product only over treatments that are unknown or forgotten.
- A treatment's `from_mm` is its place on the day. If you give today's place, that can put it off the hair,
  and there's no warning.
- Answers that are out of order can skip time, since one that might fall within the question counts as the
  most recent.
- The length is trusted, so one that's too short can hide a treatment or an earlier trial.
- Correcting a product's kind doesn't correct the histories that it's already in.
- A product that's entered anew has no earlier trials.
- A wait after your own product counts from the day of its start, even if the rinse was after midnight.
- A rinse that you begin late can end past a limit, even just after it was put off.
- A full history refuses a late treatment with 409 `history_full`, so that treatment gives no warning until
  you remove an entry and report it again. The product's own entry may be the one that fills the history.
- Timers that an older build started keep only to what's on record now, so raising a limit gives them more time.

## What's proved and what's tested

A proof covers every input, and a test covers only those that it tries. The proofs assume that the answers
and the length are true, and that all of the hair grew at one rate, within the range, for whole calendar days.
They measure the hair as of the day that the consultation began. The top of src/main.stet says where to find them.

### Proved

**The questions and the map.** An answer is saved just as it was told, and every saved treatment and haircut is
used. The questions skip no day, so long as the answers come in order, and they stop exactly when no hair can be
older than the time answered for. Removing an entry begins them again, and no haircut gets in that today's
hair can't have grown from. Each millimeter is in just one section. That section lists every treatment that
can have moved there, and calls one present only if it's sure to be. A target breaks no restriction exactly
when it's inside an `allowed` span.

**Every order is safe** for what's on record when it's shown or started. It comes after the questions are over,
with no failed trial in that consultation, and it keeps every restriction's wait or clearance. Each doubtful
part has passed a trial of the product as it now stands, and so has any hair that an earlier trial might be on.
The order covers each millimeter of the target once, and no other hair. It gives each part its minutes, and
keeps it within every limit, whether that's from the product, this consultation or an earlier trial.

**No plan is withheld.** Trials are requested for exactly the parts that need one. A plan is postponed only for
a restriction or a failed trial, or if no schedule suits every part at your pace. You're shown the plan unless
the consultation is a day old, its product is deleted, or the history has no room for an order's product.
An order is shown exactly when it can be started.

**Running timers** match the order, and start only along with a history entry for the target. They have
exactly the warnings that apply, and `rinse_ends_by` is the last moment that's within every limit on record.
They move only when the rinse is put off. That's granted exactly when there's no warning and every part stays
within its limits, both those on record now and any that were saved at the start. While they run, a
treatment that you report is saved if the history has room.

**No route loses a trial.** All the hair that's reported as failed in time is on record, even at the quota.
A consultation that ends leaves its failures and its limits as earlier trials, which are never altered, and go
only when you remove them or their client.

**Stylists are kept apart.** You can read and change only your own clients and products. Other stylists'
records make no difference to the reply when you fetch something by its id, though that says nothing of timing.

The proofs trust sign-in and Stet's store. They start from the values that a handler passes on, and end before
the reply becomes JSON. The quotas on clients and products aren't proved, but are checked at every change.
So are the proved rules on owners, trials, revisions, lost history and running timers.

### Only tested

- The handlers pass on the right request, caller, product and time, and their JSON is right. Examples and a
  model check this.
- The order that starts is the one that was shown, if nothing has changed in between, and it has the fewest
  extra minutes.
- Reasons, warnings and refusals have the right wording, order and details, such as the days or minutes left.
- A haircut narrows the doubt about a treatment as far as it should, neighboring sections differ, and a
  question that's asked again reaches just as far back.
- History entries stay until you remove them, and earlier trials are listed in order, with different ids.
- A repeated write never shows an old order or countdown, and puts the rinse off only once.
- A consultation that an older build saved keeps its trials and its whole-length target, and its timers find
  their product's entry.
- Lists and writes give nothing away to another stylist.
- Saved data survives crashes and power losses, requests that race act one at a time, and the largest
  consultation works.

To check all of this, run `stet prove --thorough` and `stet test --thorough --scripts`. Those leave out the two
scripts in slow/, which try the most earlier trials and an upgrade from the real first build.
