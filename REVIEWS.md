# Reviews

## 2027-01-09, at d337b0c: no bug found

### What I tried
All of it was on the built server, except the two cases that need another day, which ran on the
simulated clock.
- README.md's three examples, and 4,000 random clients whose strand I grew, treated and cut day by day.
  The map missed no treatment. Each of the 2,774 orders kept its restrictions and covered its target
  once, and stayed within every limit with the rinse put off as far as it would go.
- Putting off the rinse with odd `minutes`, 20 requests at once, and in real time while it was due, across
  a kill and after `done`. One key went in twins, after a restart or a new login, and for another
  body or client.
- A stranger's requests, misspelled fields, odd names, paging through 2,000 clients, and joining again
  under a deleted account's name.
- Data from two older builds, aa590f3 and 2aed5d4, with running timers, a failure and a trial's limit.
- A full history, 4,000 trials and 5,000 earlier trials together. No timed request took over 60 ms.
- A second server on the same data, and a journal that's halved, emptied or missing. Each refuses to
  start. With only its last 300 bytes cut off, it starts without the last two writes, and logs a torn end.

### For the owner to decide
README.md or NOTES.md allows each of these, but each could hurt a client. The worst is first. They use
README.md's Chestnut, 300 mm of hair and a pace of 5 and 2, which untreated is rinsed from minute 35 to 37.

1. **Nothing that's learned after the start can be recorded.** Start, and then report henna from 100
   days ago, or a failed strand. Both get 409 `already_applied`, and the rinse can still be put off by 8
   minutes. The henna can wait for the next visit's questions, but nothing asks about the failure.
   A strand that fails after the consultation's 24 hours gets 409 `expired`, and is forgotten too
   unless it's reported again in a new one.
2. **Running timers give no warning of a correction.** Start, and lower the limit to 32. A fetch still
   says to rinse from 35 to 37. It's the same if a new restriction rules the product out. Only a
   request to put the rinse off is told.
3. **Deleting the product forgets a lowered limit.** After case 2, putting the rinse off by 1 is
   refused. Delete the product, and 8 is granted, to minute 45. NOTES.md already asks about this.
4. **Beginning again restarts a limit while the product is still on.** Start, delete the consultation,
   begin another and answer `nothing_else`. It gives an order over that same dye, with 35 fresh minutes
   of limit, and doesn't count the minutes already spent.
5. **A short trial doesn't hold the rinse back.** Keratin has no timing, so it needs a trial. One that
   passes at 5 minutes, with no `limit_minutes`, is rinsed from 10 to 12. That can be put off to 43 to
   45, so the hair waits 38 minutes on the strength of a 5-minute trial.
6. **A restriction over `unknown` doesn't count as any of the others,** though README.md's list of kinds
   can be read that way. With just `{"over": "unknown"}`, dyed hair gets an order. It only stops
   the product where the treatment itself is unknown or forgotten.
7. **Repeated treatments are timed as one.** Hair that was bleached three times gets the 10 minutes of
   one bleaching, with no trial.
8. **A failure can be stepped around.** Fail 0-300, delete the product and enter it again, and there's
   an order with no trial. So there is for 300-310, if the same hair is measured again as 310 mm.
9. **A wait after your own product counts from its start.** One that starts at 23:50 UTC is rinsed by
   00:27. A wait of one day is over at 00:01 on the day after, 23 hours and 34 minutes later.
