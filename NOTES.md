# Notes

## Open questions
- **Should a failed trial outlast its consultation?** Taken as no, and the same for a limit that was
  entered with a trial. So beginning again, even just to correct the length, forgets both, and hair
  that isn't doubtful gets an order at once. They could instead stay with the client and the product,
  until a new trial passes or that hair is cut away.
- **Are a trial's minutes also a limit?** Taken as no: they're the least that the section gets. Hair
  that passed at 20 minutes may stay on for as long as the entered limits allow, such as 37 minutes
  with applying and rinsing. A stylist who means "no longer" has to enter `limit_minutes`.
- **Does all of a client's hair grow at one pace?** Taken as yes, so a haircut can narrow the doubt.
  Bleach of 100 days ago may begin anywhere from 20 to 60 mm, but if the hair was then cut to 100 mm
  and is now 160, it begins at 60 and gets no trial. That's wrong for slower strands, or if the length
  was overstated. Haircuts could instead only remove treatments, which would mean more trials.
- **Should lowering a product's limit move running timers?** Taken as no, and there's no warning. The
  timers keep to the limits that were on record at the start.
- **Is hair that was bleached twice doubtful?** Taken as no. A section lists kinds of treatment, and
  not how often each was applied, so two bleachings are timed as one. `needs_trial` covers both.
- **Who is "the owner" of the product instructions?** Taken to be the stylist. Each account enters
  its own products, and shares nothing with other accounts.
- **Who enters a section's limit?** Both readings hold. The product's instructions give limits by
  past treatment, the stylist may enter a lower one with a trial strand, and the lowest counts.
- **Which growth rates?** The spec gives none. They are 6 to 18 mm in 30 days, unless the stylist
  enters others for a consultation. A colorist should confirm that default.
- **Can a product go on part of the hair only?** Taken as no. A plan covers the whole length, so a
  restriction on the ends also postpones the roots.
- **Does a wait of 14 days mean 14 full days?** Taken as yes. The history has dates and no hours, so
  a wait counts from the end of the treatment's day in UTC, and can last up to a day longer than it
  has to. A perm of 14 days ago waits one more day. Counting calendar days instead would let a day's
  wait end minutes after the treatment.

## Rules that must always hold
1. The sections cover my client's hair from scalp to tip, in millimeters, with no gap or overlap.
2. A treatment that might still be in the hair counts as being there, so I'm never given a schedule
   for a product that mustn't go over it.
3. No schedule leaves a section processing longer than a limit that was entered for it.
4. The questions stop only when everything older has been cut away, or my client has no more to tell.
5. I'm never given a schedule while a doubtful section is untested, or after a trial strand failed
   in that consultation.
6. Nobody else can see or change my clients and products.
7. What I was told is saved stays saved, including running timers.

## Other rules
- Days are calendar days in UTC. An answer counts them from the day that it's given. The questions,
  the map and the days left of a wait count from the day that the consultation began.
- A haircut that today's hair couldn't have grown from is refused with 409, whether it's new or is
  already on record when a consultation begins.
- An answer may be sent when no question is open, and the plan changes at once.
- Removing an entry from the history begins the questions again. The other entries stay.
- Where several timings apply to a section, it gets the fewest minutes.
- A trial vouches for each section that it wholly covers, and the latest one gives the minutes. Any
  section may be given one.
- Any correction to a product calls for new trials. A limit that was entered with a trial still holds.
  A trial counts for the product as it stands when the trial is reported.
- Once the timers have started, the consultation can't be changed, and changing or deleting the
  product doesn't move them. Another consultation can begin when they end, or when this one is deleted.
- A product joins the history when its timers start, even if the consultation is then deleted. It's
  dated from that start, and not from the rinse.
- Anyone who can reach the service can sign up.
