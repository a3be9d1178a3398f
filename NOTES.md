# Notes

## Open questions
SPEC.md is a short brief. Each of these is decided as it says here, and the owner may want otherwise.

1. **Does credit carry on through a second upgrade?** No. Someone who pays $30 for a pack, and then
   $20 plus that credit for a bundle, has $20 of credit toward a larger bundle and not $50. Passing
   the $30 on would credit it toward two upgrades.
2. **What if a purchase is refunded after it was credited toward an upgrade?** The shop has already
   paid the money back, so the refund is recorded, and the upgrade is voided because it's no longer
   paid for. What the buyer paid for the upgrade stays theirs as credit toward buying it again.
3. **Does a refund take releases away?** Yes, those that only the refunded order gave. Nothing else
   does.
4. **Are there partial refunds?** No. A refund is of a whole order.

## Rules that must always hold
1. A release that I was entitled to stays mine after my updates lapse, unless I get a refund.
2. Every repair of a release that's mine is mine too, however late it comes.
3. Splitting, merging or bundling packs never takes away my artwork, its updates or its variants.
4. No cent that I paid is credited toward two upgrades, or both refunded and credited.
5. If I pay the price that I'm quoted, I get what I asked for, and an order that's reported twice
   counts once.
6. Nobody has more color variants than their artwork includes, plus those that they've paid for.
7. Only the artist changes the catalog, only the shop or the artist reports orders, and no other
   buyer can see or change what's mine.
