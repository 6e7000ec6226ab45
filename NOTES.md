# Notes

## Open questions
- **Who is "the owner" of the product instructions?** Taken to be the stylist. Each account enters
  its own products, and shares nothing with other accounts.
- **Who enters a section's limit?** Both readings hold. The product's instructions give limits by
  past treatment, the stylist may enter a lower one with a trial strand, and the lowest counts.
- **Which growth rates?** The spec gives none. They are 6 to 18 mm in 30 days, unless the stylist
  enters others for a consultation. A colorist should confirm that default.
- **Can a product go on part of the hair only?** Taken as no. A plan covers the whole length, so a
  restriction on the ends also postpones the roots.

## Rules that must always hold
1. The sections cover my client's hair from scalp to tip, in millimeters, with no gap or overlap.
2. A treatment that might still be in the hair counts as being there, so I'm never given a schedule
   for a product that mustn't go over it.
3. No schedule leaves a section processing longer than a limit that was entered for it.
4. The questions stop only when everything older has been cut away, or my client has no more to tell.
5. I'm never given a schedule while a doubtful section is untested, or after a trial strand failed.
6. Nobody else can see or change my clients and products.
7. What I was told is saved stays saved, including running timers.
