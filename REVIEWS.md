# Reviews

## 2027-01-07, of da1d384
**No bug was found.** Five things that could cost a buyer or the artist are listed below.

### What was tried, on the built server
- About 2,000 random histories of 45 steps: merges, splits, bundles, repairs, corrections, backdated
  orders, paid quotes, variants and refunds. Only a refund ever took a right away, credit never passed
  what was paid, each repair answered as what it repairs, and each paid quote was granted.
- Odd dates, amounts, ids, titles, paths and JSON, strangers, other buyers and `Idempotency-Key`
  repeats. Paging through 450 releases while their dates were corrected.
- 200 races of upgrades, repeats and colors. Eight kills during orders, repairs and corrections, which
  lost nothing that was acknowledged. A second server on the same data and a data file cut in half,
  both of which it refused to start with.
- Data from the first build (24d9f60), which read the same and could be corrected.
- Accounts at the limits, made of parts, and a refund that voids 498 upgrades. No order, refund or quote
  that was timed took over 0.3 s. A correction was made with 150,000 repairs. With 300,000 it got 422
  `over_cpu`, and changed nothing.

### For the owner to decide
Each was seen, and follows from a rule in NOTES.md or README.md. Here `moon-pack`, `sun-pack` and
`star-pack` cost 3000 each. `sky` bundles the first two for 5000, and `all` bundles the three for 7000.

1. **Should buying again after a refund bring back credit too?** Ann buys `moon-pack`, and then `sky`
   for 2000 after credit. She's quoted 5000 for `all`. `moon-pack` is refunded, which voids `sky`. She
   buys both again as quoted, for 3000 and 0. She has the same artwork for the same 5000 in all, but is
   now quoted **7000** for `all`. If she buys just `sky` again, for the same 3000, she's quoted **4000**.
   Rule 9 promises "all that I had before", but her 2000 went toward the second `sky`, and credit
   doesn't pass through an upgrade. If rule 9 covers credit, this is a bug. If not, it should say so.
2. **Should a mistyped date count for orders that are reported after it's corrected?** `v3` is entered
   as 2016-09-01, and corrected to 2026-09-01. Only then is Dee's purchase of 2020-01-10 reported. She's
   granted `v3`, though she never had it and her updates ended in 2021. She's still quoted 500 for the
   release before it, of 2026-03-01. The ticket treats `v3` as having come out on the new day, and rule 1
   doesn't need her to have it. The artist has no way to undo this. It's question 1 in NOTES.md.
3. **Should a part keep its bundle's discount once the rest is refunded?** Cy buys `moon-pack`, and then
   the rest of `all` as a part for 4667. `moon-pack` is refunded. She keeps `sun` and `star` for 4667,
   where a newcomer's best price is 6000. Any buyer who can get a refund can do that.
4. **Should a quote say that something cheaper exists?** A release has three pieces, now sold for 3000
   each, and two of them in a bundle for 4000. A newcomer is quoted 9000, though the bundle and the third
   pack cost 7000. The owner chose not to mix them, but the buyer isn't told.
5. **Should a buyer at the limit on orders be given a quote?** One with 1,000 orders is quoted 2000 for
   `sky`, and the report then gets 409 `too_many_orders`. A refund frees no room, so they can never buy
   or renew again. The owner doesn't expect accounts that large.
