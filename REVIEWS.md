# Reviews

## 2027-01-09, at d337b0c: no bug found

### What I tried
All of it was on the built server, except the two cases that need another day, which ran on the
simulated clock.
- README.md's three examples, and 4,000 random clients whose strand I grew, treated and cut day by day.
  The map missed no treatment. Each of the 2,774 orders kept its restrictions and covered its target
  once, and stayed within every limit with the rinse put off as far as it would go.
- Putting off the rinse with odd `minutes`, 20 requests at once, and in real time while it was due, across
  a kill and after `done`. One key went in twins, after a restart or a new login, and for another
  body or client.
- A stranger's requests, misspelled fields, odd names, paging through 2,000 clients, and joining again
  under a deleted account's name.
- Data from two older builds, aa590f3 and 2aed5d4, with running timers, a failure and a trial's limit.
- A full history, 4,000 trials and 5,000 earlier trials together. No timed request took over 60 ms.
- A second server on the same data, and a journal that's halved, emptied or missing. Each refuses to
  start. With only its last 300 bytes cut off, it starts without the last two writes, and logs a torn end.

### For the owner to decide
README.md or NOTES.md allows each of these, but each could hurt a client. The worst is first. They use
README.md's Chestnut, 300 mm of hair and a pace of 5 and 2, which untreated is rinsed from minute 35 to 37.

1. **Nothing that's learned after the start can be recorded.** Start, and then report henna from 100
   days ago, or a failed strand. Both get 409 `already_applied`, and the rinse can still be put off by 8
   minutes. The henna can wait for the next visit's questions, but nothing asks about the failure.
   A strand that fails after the consultation's 24 hours gets 409 `expired`, and is forgotten too
   unless it's reported again in a new one.
2. **Running timers give no warning of a correction.** Start, and lower the limit to 32. A fetch still
   says to rinse from 35 to 37. It's the same if a new restriction rules the product out. Only a
   request to put the rinse off is told.
3. **Deleting the product forgets a lowered limit.** After case 2, putting the rinse off by 1 is
   refused. Delete the product, and 8 is granted, to minute 45. NOTES.md already asks about this.
4. **Beginning again restarts a limit while the product is still on.** Start, delete the consultation,
   begin another and answer `nothing_else`. It gives an order over that same dye, with 35 fresh minutes
   of limit, and doesn't count the minutes already spent.
5. **A short trial doesn't hold the rinse back.** Keratin has no timing, so it needs a trial. One that
   passes at 5 minutes, with no `limit_minutes`, is rinsed from 10 to 12. That can be put off to 43 to
   45, so the hair waits 38 minutes on the strength of a 5-minute trial.
6. **A restriction over `unknown` doesn't count as any of the others,** though README.md's list of kinds
   can be read that way. With just `{"over": "unknown"}`, dyed hair gets an order. It only stops
   the product where the treatment itself is unknown or forgotten.
7. **Repeated treatments are timed as one.** Hair that was bleached three times gets the 10 minutes of
   one bleaching, with no trial.
8. **A failure can be stepped around.** Fail 0-300, delete the product and enter it again, and there's
   an order with no trial. So there is for 300-310, if the same hair is measured again as 310 mm.
9. **A wait after your own product counts from its start.** One that starts at 23:50 UTC is rinsed by
   00:27. A wait of one day is over at 00:01 on the day after, 23 hours and 34 minutes later.

## 2027-01-09, at edb2223: one small bug, after an upgrade

### What I tried
I looked where the review above didn't. All of it was on the built server, and on one UTC day. The
cases below use the same Chestnut, hair and pace, with growth of 10 to 15.
- What's only tested, on 5,000 random consultations against a model of my own: each `why`, the reasons
  with their `days_left` and clearance, the fewest extra minutes, and the minutes that a refusal says are left.
- JSON with repeated fields, nulls, a late tag, two answers in one body and huge numbers. Odd methods,
  paths and keys, and another stylist's cursor.
- 40 kills and shutdowns while 8 callers saved 34,000 trials and extensions, and retried by key. None
  was lost or saved twice.
- A data folder that's linked, moved or replaced while in use, and a journal that can't grow. Each write
  was saved or refused. A stranger's 81,000 keyed writes didn't fill 128 MB, or stop another stylist's.
- Restarting with 2,000 clients of 100 entries each, and then deleting their account.
- Data and keys from aa590f3, 4cd39f2 and 3d16ff4, and going back to each. 3d16ff4 does start on this
  build's data, despite README.md, but not once there's a target or new timers.

### The bug
**A repeat of a write that an early build answered shows its old order, even over henna.**
- Input: on aa590f3, begin, and answer `nothing_else` with an `idempotency-key`. Stop it, and start this
  build on the same data. Report henna from 100 days ago, and then repeat the first answer with its key.
- Right answer: `postpone`, for `restricted` at 33-300, as a fetch says. README.md says that a repeat shows
  the consultation "as it is now", and "never shows an old order or countdown". Rule 2 forbids the order.
- What it did: 200 with `apply`, for 0-300 and a rinse from 35 to 37. A start then gets 409. Likewise a
  repeated start shows the first countdown, and a rinse at minute 35 that has since been put off to 43.

It's narrow, since a key lasts a day, and keys from 4cd39f2 and 3d16ff4 are answered rightly. The message
of 5988e11 admits it, but neither README.md nor NOTES.md does.

### For the owner to decide
These are beside the nine above. An owner could have wanted each, but each could hurt a client. The worst
is first.

1. **A treatment that's placed where it is today vanishes.** Henna from 600 days ago is `restricted` at
   200-300. Add `"from_mm": 200`, because that's where it can be seen, and the hair is mapped as untreated
   and gets an order. README.md does say that it means the place on that day, but no reply warns that
   the answer left nothing on the hair. Nor does one for henna 5 days ago with `"from_mm": 1500`.
2. **Correcting a product's kind doesn't correct the history.** Use a product that was entered as
   `semi_permanent_dye`, and then correct it to `henna`. The next consultation still maps dye, and after
   one trial it orders Chestnut over that henna. Nothing says which entries or clients the product is in.
3. **One old answer ends the questions.** Answer the first with bleach from 1,000 days ago, and there's an
   order at once, for untreated hair. A client who tells her story from the beginning is never asked
   about the years since, and nobody has said `nothing_else`.
4. **A length that can't be right is trusted.** Henna from 100 days ago postpones 300 mm of hair. Begin
   again that day with 30, as in centimeters, and no haircut. There's an order, and starting it records the
   dye on all of the hair.
5. **A late rinse can be put off to a time that has passed.** Take a product of 1 minute with a limit of
   13, and a pace of 1 and 10, so that the rinse is from 2 to 12. At minute 5, putting it off by 1 is
   granted, for 3 to 13. A rinse that begins then ends at 15, past the limit, and the reply doesn't say so.
