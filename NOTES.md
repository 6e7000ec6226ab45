# Notes

## Open questions
None.

## Rules that must always hold
1. The sections cover my client's hair from scalp to tip, in millimeters, with no gap or overlap.
2. A treatment that might still be in the hair counts as being there, so I'm never given a schedule
   that's nearer to it than its restriction allows, however I choose or change the target. A
   restriction with no clearance holds wherever the treatment is.
3. No schedule leaves any hair in my target processing longer than a limit that was entered for it,
   however often I put the rinse off. A limit that I entered with a trial holds for that product while
   that hair might remain, unless I remove it.
4. The questions stop only when everything older has been cut away, or my client has no more to tell.
   An answer that's surely older than the question doesn't move them on.
5. I'm never given a schedule after a trial strand failed anywhere in that consultation, or while a
   doubtful part of my target has passed no trial in it. Hair where the product may have failed before is
   doubtful, unless I removed that earlier trial. A treatment that I report after the start calls for no trial.
6. An order covers each millimeter of my target just once, and no other hair, and the history records
   where it went.
7. Nothing that I report, correct or delete moves a timer. Only putting off the rinse does, and that
   never moves a pass, or makes the rinse sooner, shorter or longer.
8. Running timers always warn me of a failed strand, and of a limit or restriction on record that they
   break, or else that those can't be checked. The rinse can't then be put off.
9. A request that's repeated with its `idempotency-key` puts the rinse off only once, and never shows an
   old order or countdown, whichever build first answered it.
10. What I was told is saved stays saved, including running timers and a rinse's new time.
11. Nobody else can see or change my clients, their earlier trials or my products.

## Other rules
- Days are calendar days in UTC. An answer counts them from the day that it's given. The questions,
  the map, the target, clearances and the days left of a wait are as of the day that the consultation
  began. So after midnight, an answer has to be a day older to fall outside the question.
- A haircut that today's hair couldn't have grown from is refused with 409, whether it's new or is
  already on record when a consultation begins.
- An answer may be sent when no question is open, and the plan changes at once.
- Removing an entry from the history begins the questions again.
- A target needs both of its ends. A bad one gets 400 even if the consultation can't be changed, as do
  bad `minutes` even if the rinse can't be put off.
- If the target breaks several restrictions that last equally long, the reason gives one with no
  clearance, or else the one with the widest.
- Where several timings apply to a part, it gets the fewest minutes.
- Any hair may be given a trial. It vouches for each part that it wholly covers, and the latest one gives
  the minutes.
- A trial vouches for the product as it stands when the trial is reported, so any correction calls for
  new trials. Its limit still holds.
- A span that fails twice in a consultation leaves one earlier trial, and each pass with a limit leaves
  its own. They're listed in the order reported, and a later consultation's repeats are added to them.
- An earlier trial stays listed after its hair is cut away or its product is deleted, and counts
  again if a corrected length or haircut brings that hair back.
- A consultation that has expired can't be changed, even by reporting a trial. But while its timers run,
  however old it is, I can put the rinse off, and report a treatment or a failed strand.
- Once the timers have started, the pace and the target can't be changed. Another consultation can begin
  when they end, or when this one is deleted, which leaves the product in the history.
- While there's a `limits_unknown` warning, no limit is checked, not even a trial's. For an older build's
  timers, removing even an entry that I reported after the start brings that warning. `done` has no warnings.
- A limit that I lower after the start counts until I correct it back.
- Anyone who can reach the service can sign up. Accounts share nothing, and the owner of a product's
  instructions is the stylist who entered them.
