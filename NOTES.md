# Notes

## Rules that must always hold
1. A release that I was entitled to stays mine after my updates lapse, unless I get a refund.
2. Every repair of a release that's mine is mine too, however late it comes.
3. No change to the catalog, such as a split, a merge, a bundle or a corrected date or worth, changes my
   orders, my unspent credit, my artwork, its last days of updates or its variants. Only a corrected
   date changes which of the existing releases are mine, and only a refund undoes an order of mine.
4. No cent that I paid is credited toward two upgrades, or both refunded and credited.
5. If I pay the price that I'm quoted, I get what I asked for, and no change of price gets my order
   refused. The only exceptions are my account's limits, and that another order or a refund has since
   taken the credit or artwork that the quote counted on. An order that's reported twice counts once.
6. Nobody has more color variants than their artwork includes, plus those that they've paid for.
7. Only the artist changes the catalog, only the shop or the artist reports orders, and no other
   buyer can see or change what's mine.
8. Artwork that has been in a pack stays on sale, so if I'm not granted a release or a variant of it,
   I'm given a price.
9. A refund never adds to my updates, and if I buy again what it undid, I have all the artwork,
   updates and colors that I had before. I may not have the same credit, since no cent may go toward
   two upgrades.
10. My last day of updates follows from my orders' dates and which of them stand, whatever their
    sequence. A new order never makes it earlier.
11. A release's quote never costs more than either of two ways through the packs that its missing
    artwork is in today. One is buying those packs, after credit. The other is paying the price by worth
    of what I lack in them, plus renewing its missing pieces that I own.
12. Buying a part changes nothing for the pieces that it doesn't name: not whether I own them, their
    updates or their unspent credit.
13. Once a release's date is corrected, if I own its artwork with updates through that day, it's mine,
    and so are its repairs.
14. A POST, PUT or DELETE with a query changes nothing.
15. Refunding an order that's listed as idle takes away no artwork, release, color or credit that I
    have now.

## Other rules
**Parts**
- A part names 1 to 500 pieces of a pack or a bundle, none twice. It counts as a pack of just those,
  under every rule here for owning, updates, variants, shares, credit, refunds and limits.
- Its pieces count in the pack's order, and its order's `artwork` lists them that way. The order's
  `item` stays as it was first reported, and a repeat may list the pieces in any order.
- Each part's price is rounded up to a cent by itself, also in rule 11.
- A quoted part names all that the buyer lacks of the pack, even pieces that they didn't ask for. It's
  only quoted for a pack that's on sale, of which they own some and lack some.
- The shop may report any pieces of a known pack as a part, even all of them, whatever the buyer owns.
  An unknown pack is refused first, then a piece that isn't in it (409 `not_in_pack`), and then too much
  credit.

**Updates**
- A purchase gives all earlier releases, and those up to and including its anniversary. February 29's
  anniversary is February 28.
- A renewal adds a year to the updates that are left. After a lapse it runs from its own date, and
  also gives the releases that were missed.
- A pack with artwork that the buyer already owns gives that a year from the new date, unless it has
  longer already.
- Updates are counted by `purchased_on`, and on the same date packs count before renewals. So a
  backdated renewal may add less than a year, or nothing.
- The sequence of reports decides credit, shares, whether a renewal's artwork is owned, and how orders
  are listed. So a backdated upgrade can take credit from a purchase with a later date.
- An order or a release may be dated in the past, but not in the future.
- A renewal or a bought variant gives nothing while its artwork isn't owned, as after a refund.
- A refunded or voided pack's year of updates counts while a pack of that artwork with the same or a
  later date stands, even if the buyer never lost the artwork. Rules 9 and 10 together call for that.

**Correcting a release's date**
- The new date may be earlier or later, up to today, and may be corrected again. The pack may be off
  sale. No other release's `released_on` changes.
- Who keeps a release after a later date goes by their orders' dates, even for an order that's reported
  after the correction.
- A repair can't be dated before what it repairs, whichever of them is corrected. That gets 409
  `repair_too_early`, and the same day is allowed.
- A bad or future date is refused first, then an unknown release, and then a repair that's too early.

**Credit and prices**
- Credit is what was really paid for packs, and never expires. Renewals and variants earn none.
- A payment is shared by `worth_cents` among the artwork that it added, or among all of the pack's if
  it added none. A share is only credited toward a pack that has its artwork.
- A new `worth_cents` has the same limits as for new artwork. A `null` is refused, and isn't taken for
  one that was left out.
- Credit is taken first from the payment that was reported first. Within one payment, it's taken in the
  order of the artwork in the pack that was paid for.
- Credit doesn't pass through a second upgrade. Someone who pays $30 for a pack, and then $20 plus that
  credit for a bundle, has $20 of credit toward a larger bundle and not $50.
- Shares are rounded down. The odd cents go to those that lost the most by that, and in a tie to the
  piece that's earlier in the pack.
- A pack only gets credit if it has some artwork that the buyer lacks. So a quoted upgrade's credit is
  refused if another order has since given them the rest of that pack.
- A quote only offers packs that are on sale, though an off-sale pack's pieces can be renewed.
- A quote's credit stops at the price of the pack or the part. A report may take any unspent credit for
  its artwork, whatever today's price is. What it doesn't take stays for later.
- A quote for a release weighs each pack on sale, bundles aside, that has missing artwork. It's quoted
  if the buyer lacks any of those pieces, or if what's due after credit is less than renewing them. A
  tie goes to renewing. The packs that have to be bought come first, then any others, and then one
  renewal of the rest.
- Where the buyer lacks some of a pack's missing pieces, its part takes its place if that's strictly
  cheaper after credit, counting the renewal of the pack's missing pieces that they own. Those join the
  one renewal. That goes for a variant's quote too.
- One bundle replaces all that if it's strictly cheaper, counting the renewal of what it leaves out. It
  has to have all the missing artwork that the buyer lacks, or all that's missing if they lack none. If
  they lack some, it's weighed whole or as its part, whichever is cheaper, and whole in a tie. Of
  bundles that tie, the first by id is quoted.
- The shop may report any amount as paid, and less credit than was quoted. It may report a pack that's
  off sale, or something that the buyer already has, but not a renewal or a variant of artwork that
  they don't own.
- An order's id only has to be unique for its buyer.

**Refunds**
- A refund takes away what only its order, or an upgrade that it voids, gave. The exception is an undone
  pack's year of updates, as above.
- An upgrade that's refunded or voided gives back the credit that it took from purchases that weren't
  refunded. Those cents can then go toward one other upgrade.
- A refund moves no credit between pieces. Someone who owns X, pays in full for a bundle of X and Y,
  and then has X refunded has all of that payment as credit for Y and none for X.

**Variants**
- A variant is one color of one piece of artwork, and doesn't need current updates.
- Asking uses up an included variant only if the color is granted, and is new. An owner who has none
  left is quoted for that color alone.
- A variant of artwork that's in no pack yet gets 409 `not_on_sale`.
- An included variant can't be swapped for another color. Renewing, or buying the artwork again, brings
  no more of them.

**The catalog**
- Each piece of artwork is in one pack that's on sale, and in any bundles. To add artwork to a pack,
  put it in a new one and merge them.
- A merge or a split takes the old packs off sale, and their ids aren't used again. They can still
  have releases and repairs.
- A bundle keeps the artwork that its packs had when it was made. It can't be merged or split, and
  it's the only kind of pack that can be withdrawn.

**Limits**
- An id has up to 64 letters, digits, dashes, underscores or dots, and doesn't start with a dot. A
  title has up to 200 bytes.
- A price is at most 100,000,000 cents, and a piece of artwork includes at most 100 variants.
- A pack has at most 500 pieces, and a piece is in at most 100 bundles that are on sale.
- A buyer has at most 1,000 orders, which name at most 20,000 pieces in all, counting refunded ones.
  Past that, a report gets 409 `too_many_orders`, even if it was quoted.
