# Reviews

The owner has settled all nine questions below. Questions 7 to 9 were faults, and are fixed. The others
stand as built, and NOTES.md and README.md have their rules.

## 2027-01-07, of da1d384
**No bug was found.** Five things that could cost a buyer or the artist are listed below.

### What was tried, on the built server
- About 2,000 random histories of 45 steps: merges, splits, bundles, repairs, corrections, backdated
  orders, paid quotes, variants and refunds. Only a refund ever took a right away, credit never passed
  what was paid, each repair answered as what it repairs, and each paid quote was granted.
- Odd dates, amounts, ids, titles, paths and JSON, strangers, other buyers and `Idempotency-Key`
  repeats. Paging through 450 releases while their dates were corrected.
- 200 races of upgrades, repeats and colors. Eight kills during orders, repairs and corrections, which
  lost nothing that was acknowledged. A second server on the same data and a data file cut in half,
  both of which it refused to start with.
- Data from the first build (24d9f60), which read the same and could be corrected.
- Accounts at the limits, made of parts, and a refund that voids 498 upgrades. No order, refund or quote
  that was timed took over 0.3 s. A correction was made with 150,000 repairs. With 300,000 it got 422
  `over_cpu`, and changed nothing.

### For the owner to decide
Each was seen, and follows from a rule in NOTES.md or README.md. Here `moon-pack`, `sun-pack` and
`star-pack` cost 3000 each. `sky` bundles the first two for 5000, and `all` bundles the three for 7000.

1. **Should buying again after a refund bring back credit too?** Ann buys `moon-pack`, and then `sky`
   for 2000 after credit. She's quoted 5000 for `all`. `moon-pack` is refunded, which voids `sky`. She
   buys both again as quoted, for 3000 and 0. She has the same artwork for the same 5000 in all, but is
   now quoted **7000** for `all`. If she buys just `sky` again, for the same 3000, she's quoted **4000**.
   Rule 9 promises "all that I had before", but her 2000 went toward the second `sky`, and credit
   doesn't pass through an upgrade. If rule 9 covers credit, this is a bug. If not, it should say so.
2. **Should a mistyped date count for orders that are reported after it's corrected?** `v3` is entered
   as 2016-09-01, and corrected to 2026-09-01. Only then is Dee's purchase of 2020-01-10 reported. She's
   granted `v3`, though she never had it and her updates ended in 2021. She's still quoted 500 for the
   release before it, of 2026-03-01. The ticket treats `v3` as having come out on the new day, and rule 1
   doesn't need her to have it. The artist has no way to undo this. It's question 1 in NOTES.md.
3. **Should a part keep its bundle's discount once the rest is refunded?** Cy buys `moon-pack`, and then
   the rest of `all` as a part for 4667. `moon-pack` is refunded. She keeps `sun` and `star` for 4667,
   where a newcomer's best price is 6000. Any buyer who can get a refund can do that.
4. **Should a quote say that something cheaper exists?** A release has three pieces, now sold for 3000
   each, and two of them in a bundle for 4000. A newcomer is quoted 9000, though the bundle and the third
   pack cost 7000. The owner chose not to mix them, but the buyer isn't told.
5. **Should a buyer at the limit on orders be given a quote?** One with 1,000 orders is quoted 2000 for
   `sky`, and the report then gets 409 `too_many_orders`. A refund frees no room, so they can never buy
   or renew again. The owner doesn't expect accounts that large.

## 2027-01-07, a second review, of ba60e57
**No bug was found.** It looked where the first didn't, and adds four questions for the owner.

### What was tried, on the built server
- Exact answers, against a separate model written for this review: 1,200 histories of 120 steps, with
  ties, prices of 0 and of the limit, bundles of bundles, withdrawals, new prices and kills. All of
  some 21,000 quotes for a release or a variant agreed line by line, as did each refusal of a report,
  each voided order and each account's last days at the end.
- One folder of data, passed back and forth between this build and three older ones (da28e61, b236b3e
  and 415da03). Corrections reached the repairs that the older builds had added.
- Each data file removed, cut, zeroed or with a bit changed. The folder reached by a link, and moved,
  replaced or removed while in use, after which writes got 503. A limit on file size and one on memory,
  which got 507. 24 stops and kills while 500-piece orders were saved. Acknowledged orders were lost
  only along with their files, or when the journal's end was cut or zeroed after a kill. The store takes
  that for a torn write, logs it and starts.
- 100,000 buyers, a catalog of 50,000 pieces, and quotes during 500 merges and splits, none of which
  saw half of a change. Splits and merges that fail partway changed nothing.
- Replaced keys and new orders as seen from 16 connections, odd token settings and time zones, repeats
  of the largest requests, unknown fields inside an item, and README.md's example as it's written.

### For the owner to decide
Each was seen. The packs and prices are those of the first review, and a renewal costs 500.

6. **Should a refunded pack give a year of updates to artwork that was never lost?** Ann bought
   `moon-pack` on 2020-01-10. She buys `sky` on 2025-06-01, and it's refunded. She renews `moon` on
   2025-06-02, which gives her updates through 2026-06-02. On 2025-06-03 she buys `all`, and they now
   run through **2027-06-01**. Bo has the same standing orders but never bought `sky`, and his end on
   **2026-06-03**. So she's granted a release of 2026-09-01 for which he's quoted 500, and only the
   refunded order gave her that. NOTES.md lets an undone pack count once its artwork is bought again,
   so that a refund doesn't lose renewals. Here Ann had lost none. It also says that a refund takes away
   what only its order gave.
7. **Should the artist be able to correct `worth_cents`?** A piece is entered with a worth of 30 in place
   of 3000. Its pack costs 3000, and is bundled with `moon-pack` for 5000. An owner of `moon` is quoted
   **50** for its release, as the bundle's part, where the right worth gives 2500. No route changes a
   worth or takes a piece off sale. The artist can withdraw the bundle, but the worth stays wrong for
   any later bundle or merge.
8. **Should a refund's answer name the renewals and variants that it leaves useless?** Cy buys
   `moon-pack`, a renewal for 500 and a color for 200. The pack is refunded, and the answer is
   `{"voided_orders":[]}`. She owns nothing, and the other two orders still read `standing`. They count
   again if she buys `moon` again, but nothing prompts the shop to offer her the 700 back.
9. **Should a refund with an amount in its query string be refused?**
   `POST /buyers/ann/orders/1/refund?amount_cents=100` gets 200 and refunds the whole order of 3000,
   which is final. NOTES.md says that a refund that names an amount is refused, and in the body it is.
   It isn't counted as a bug, since README.md gives that route no query.

The first review's question 5 can also meet a newcomer, though only in a huge catalog. A release whose
100 pieces are now in 100 packs of 500 is quoted as 100 lines. The first 40 reports are accepted, and the
rest get 409.
