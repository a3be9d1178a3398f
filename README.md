# Theme Pack Update Rights

An HTTP service that decides which releases of an artist's themes each buyer is entitled to, and
prices renewals and bundle upgrades around what they already own.

Buyers own *artwork*: single themes, icon sets and cursors. A *pack* is only a way to sell and
release some artwork, so the artist can merge, split and bundle packs without touching anyone's
rights. NOTES.md has the rules.

## Running it

    stet build
    export ARTIST=$(openssl rand -hex 16) SHOP=$(openssl rand -hex 16)
    ARTIST_TOKENS=mira:$ARTIST SHOP_TOKENS=till:$SHOP tmp/main &

Each of those two settings is a list of `name:token` pairs with commas between them. It listens on
`HOST` and `PORT` (127.0.0.1:8080), and saves in the folder `DATA` (data/). The artist lists two
packs and a bundle, and Ann buys one pack:

    send() { curl -s "127.0.0.1:8080$2" -H "Authorization: Bearer $1" ${3:+--json} ${3:+"$3"}; echo; }
    for id in moon sun; do
      send $ARTIST /artwork '{"id":"'$id'","title":"A theme","kind":"theme","worth_cents":3000,
        "included_variants":2,"renewal_cents":500,"variant_cents":200}'
      send $ARTIST /packs '{"id":"'$id'-pack","title":"A pack","price_cents":3000,"artwork":["'$id'"]}'
    done
    send $ARTIST /bundles '{"id":"sky","title":"Sky","price_cents":5000,"packs":["moon-pack","sun-pack"]}'
    send $ARTIST /packs/sun-pack/releases '{"id":"sun-1.0"}'
    send $SHOP /buyers/ann/orders '{"id":"1001","item":{"pack":"moon-pack"},"paid_cents":3000}'
    ANN=$(send $SHOP /buyers/ann/key '{}' | cut -d'"' -f8)
    send $ANN /buyers/ann/releases/sun-1.0

She doesn't own that release, and after credit the bundle is her cheapest way to it:

    {"granted":false,"granted_artwork":[],"missing_artwork":["sun"],"quote":{"lines":[
      {"item":{"pack":"sky"},"price_cents":5000,"credit_cents":3000,"due_cents":2000}],"due_cents":2000}}

The shop reports the upgrade, and then the release and a color variant are granted:

    send $SHOP /buyers/ann/orders '{"id":"1002","item":{"pack":"sky"},"paid_cents":2000,"credit_cents":3000}'
    send $ANN /buyers/ann/releases/sun-1.0
    send $ANN /buyers/ann/variants '{"artwork":"sun","color":"#ff8800"}'

Later the artist merges a new piece into one of her packs, and releases that:

    send $ARTIST /artwork '{"id":"star","title":"A theme","kind":"theme","worth_cents":3000,
      "included_variants":2,"renewal_cents":500,"variant_cents":200}'
    send $ARTIST /packs '{"id":"star-pack","title":"A pack","price_cents":3000,"artwork":["star"]}'
    send $ARTIST /merges '{"id":"lights","title":"Lights","price_cents":6000,"packs":["sun-pack","star-pack"]}'
    send $ARTIST /packs/lights/releases '{"id":"lights-1.0"}'
    send $ANN /buyers/ann/releases/lights-1.0

The whole pack would cost her $40 after credit, so she's quoted just the *part* that she lacks:

    {"granted":false,"granted_artwork":["sun"],"missing_artwork":["star"],"quote":{"lines":[
      {"item":{"part":{"pack":"lights","artwork":["star"]}},"price_cents":3000,"credit_cents":0,"due_cents":3000}],
      "due_cents":3000}}

She can also ask for that quote by itself. The shop reports the part, and the release is granted:

    send $ANN /buyers/ann/packs/lights/part
    send $SHOP /buyers/ann/orders '{"id":"1003","item":{"part":{"pack":"lights","artwork":["star"]}},"paid_cents":3000}'
    send $ANN /buyers/ann/releases/lights-1.0

Data from before parts were sold opens as it is. Once a part has been reported, a build from before
then can't read that data.

Data from before dates could be corrected opens as it is too, and its releases can be corrected. An
earlier date rewrites all of the release's repairs in one change, which took 0.3 s for 50,000 of them.

Each order rewrites its buyer's whole account, so very large accounts are costly to import. Reporting
1,000 orders without a pause for a buyer with 19,000 pieces left 2 GB in `DATA`, and the next start
took 17 s.

## Routes

Bodies are JSON, amounts are whole cents, and dates are in UTC. A field marked `?` may be left out,
and a date is then today. A refusal is `{"error":CODE,"message":…}`.

**Only a GET takes a query.** A POST, PUT or DELETE that has one gets 400 `bad_request`, whoever sent
it, and changes nothing. A bare `?` counts as no query.

| Anyone | |
|-|-|
| `GET /packs`, `/packs/:id/releases` | A page, with `?limit=`. Pass its `next` as `?from=` |
| `GET /packs/:id` | A pack, with its history in `origin`, `made_from` and `is_on_sale` |
| `GET /artwork/:id`, `/releases/:id`, `/healthz` | |

| The artist | Body |
|-|-|
| `POST /artwork` | `id`, `title`, `kind` (`theme`, `icon_set` or `cursor`), `worth_cents`, `included_variants`, `renewal_cents`, `variant_cents` |
| `POST /packs` | `id`, `title`, `price_cents`, `artwork` |
| `POST /merges`, `/bundles` | `id`, `title`, `price_cents`, `packs` |
| `POST /splits` | `pack`, and `into`, which lists bodies like those of `POST /packs` |
| `DELETE /bundles/:id` | None. It takes the bundle off sale |
| `PUT /packs/:id/price` | `price_cents` |
| `PUT /artwork/:id/prices` | `renewal_cents`, `variant_cents`, `worth_cents?` |
| `POST /packs/:id/releases`, `/releases/:id/repairs` | `id`, `released_on?` |
| `PUT /releases/:id/date` | `released_on`. It corrects the date, and answers with the release |

A new `worth_cents` has the same limits as for new artwork, and the worth stays if it's left out. It
prices parts from then on, and shares the payments that are reported from then on, whatever their
dates. Payments that were already reported keep their shares, and an earlier quote can still be paid.

A date's correction gets 409 `repair_too_early` if it would put a repair before what it repairs. **A later date
takes a release from nobody.** Buyers are granted it by its `counts_as_of`, which is the earliest date
that it has had, or for a repair that of the release that it repairs. So a date that's too early gives
the release away for good.

| The shop or the artist | |
|-|-|
| `POST /buyers/:buyer/orders` | Reports `id`, `item`, `paid_cents`, `credit_cents?` and `purchased_on?`. A repeat gets 200, and counts once |
| `POST /buyers/:buyer/orders/:id/refund` | Reports a refund. It answers with all of the buyer's `voided_orders` and `idle_orders` |
| `POST /buyers/:buyer/key` | Issues the buyer's bearer token, in place of any earlier one |

Those last two take an empty body or `{}`, and refuse any other, such as an amount to refund.

An `item` is `{"pack":ID}`, `{"part":{"pack":ID,"artwork":[ARTWORK,…]}}`, `{"renewal":[ARTWORK,…]}` or
`{"variant":{"artwork":ID,"color":"#1a2b3c"}}`. The pack may be a bundle. A part names 1 to 500 pieces,
none twice, and gets 409 `not_in_pack` if its pack lacks any of them.

Each line of a quote is one order, to report in sequence. A quote reserves nothing, so **report an order
before capturing its payment**: if another order or a refund has since taken the credit or artwork that
it counted on, it gets 409 `not_enough_credit` or `not_owned`, and needs a new quote. A change of price
never gets it refused.

A refund that comes before its order gets 404 `no_such_order`, and isn't remembered. **Send it again**
once the order has been reported, or the order will stand.

What was paid for a voided order may since have been credited toward another upgrade. It's still
listed in `voided_orders`, and refunding it then voids that upgrade too.

`idle_orders` has the ids of the buyer's standing renewals and variants of which they now own no piece,
in the sequence reported, so that the shop can offer to refund those too. They still stand, and count
again if the artwork is bought again. A repeat of the refund lists those that are idle at that time.

**A part keeps its discount when the rest is refunded.** A buyer who has one pack of a bundle, buys the
rest as a part and then has that pack refunded keeps the part, which may have cost less than a newcomer
would pay for it. The refund's answer doesn't list it, so check for one before agreeing to a refund.

| That buyer, the shop or the artist | |
|-|-|
| `GET /buyers/:buyer` | Their artwork, each piece's last day of updates, and their orders |
| `GET /buyers/:buyer/releases/:id` | `granted`, or a `quote`. They may have `granted_artwork` in either case |
| `POST /buyers/:buyer/variants` | Asks for an `artwork` in a `color`. `granted`, or a `quote` |
| `GET /buyers/:buyer/artwork/:id/variants` | Their `colors`, and `included_left` |
| `GET /buyers/:buyer/packs/:id/price` | A quote for a pack or a bundle, after credit |
| `GET /buyers/:buyer/packs/:id/part` | A quote for just what they lack of it, or 409 `not_owned` if they own none |
| `GET /buyers/:buyer/packs/:id/renewal` | A quote for renewing what they own of it |

A release's quote offers a pack or a bundle in place of renewals if that's cheaper, and a part in place
of the whole if that is. **It never mixes a bundle or its part with other packs,** or with another
bundle, so such a mix may cost less than the quote.

## What's proved, and what isn't

Here "pack" also means a part, as a pack of just its pieces. An order *stands* unless it's refunded or
voided. A release *counts as of* the day in its `counts_as_of`, which buyers' updates have to reach.

The proofs take the libraries on trust, including that stored rows read back unchanged. What an order
entitles a buyer to is defined for them in src/rights.stet, which calls none of the service's code.

### Proved of the stored data, whichever route changes it
- **No cent is credited twice.** Each cent that was paid for a pack, and not refunded, is credited
  toward one order at most. That order stands, was reported later, and has the artwork that the cent
  was paid for. All of a standing order's credit is made up of such cents. If it's refunded or voided,
  they can be credited again.
- **Only a refund undoes an order.** No order is lost or rewritten, and a refund is final. Only the
  refund route can mark an order as refunded, and only the one that it names. An order is only voided
  if a purchase that was credited toward it has been refunded.
- **A merge, a split, a bundle or a correction takes nothing away.** No change to the catalog touches
  a buyer's orders, credit or colors, so none changes their last days of updates. Nor does one change
  an existing pack's artwork, remove a release, move it to another pack or make it count as of a later
  day.
- **A repair** goes to the same buyers as what it repairs, and is never dated before it.
- **Any other release** counts as of the earliest date that it has had, and isn't dated in the future.
- **Artwork stays on sale** once it has been in a pack. Bundles aside, it's on sale in exactly one.
- **A chosen color** is never lost or swapped, and nobody chooses more than the artwork includes.
- **A buyer can't change** any account or key, or another buyer's colors.

### Proved of the functions that decide
- **A release** is granted just when the buyer owns all of its artwork, with updates through the day
  that it counts as of. Today's date plays no part, and a new order never takes a right away.
- **After a date's correction** (src/theorems/correcting_dates.stet), a buyer who owns the release's artwork with updates
  through the new day is granted it, its repairs and their repairs. Nobody loses any release. It shows
  the new date, and no other's date changes. Correcting a repair doesn't change who is granted anything.
- **A date's correction** to today or earlier is accepted, unless the release is unknown or a repair would
  then come before what it repairs.
- **Correcting a worth** changes no pack, release or number of included variants. Like any change to
  the catalog, it touches no buyer's orders, credit or colors. So they're granted just what they were.
- **The last day of updates** follows from the orders' dates and which of them stand, whatever sequence
  they were reported in.
  - A pack, or a renewal of owned artwork, gives every release up to a calendar year after its date.
  - An early renewal adds a whole year to what's left, unless it's dated before another pack or renewal
    of that artwork.
  - Updates end. They never run past a year from some pack or renewal, plus a year for each other
    renewal since then. A refunded or voided pack can still be that start, but no later than the date
    of the last pack that stands.
- **A variant** is granted just when the buyer owns the artwork, and has that color already or an
  included variant left. Asking uses one up only if it's granted, and is new.
- **A buyer who isn't granted a release or a variant gets a quote,** unless the artwork has never been
  in a pack. It buys or renews all that's missing, at today's prices, and only from packs that are on
  sale. An owner who asks for a variant is charged for that alone.
- **A release's quote never costs more** than either of these, though it isn't always the cheapest way:
  - buying, after credit, the packs that its missing artwork is in today
  - buying just what the buyer lacks of those packs, priced as parts, and renewing the missing pieces
    that they own
- **A buyer who owns some of a pack on sale, and lacks some, can get a quote for its part.** A quoted
  part names just what they lack. Its price is its share of the pack's by worth, rounded up to a cent,
  and never more than the pack's.
- **An order changes nothing for the pieces that it doesn't name,** such as the rest of a part's pack:
  not whether they're owned, their last day of updates or their unspent credit.
- **What a buyer is shown** agrees with what they're granted: their artwork, its last day of updates,
  their colors, and which of a release's pieces are missing.
- **Credit** toward a pack is the unspent cents that were paid for its own artwork, or nothing if it's
  wholly owned. A quote's credit stops at the price, and no two of its lines count on the same cent.
- **Paying the quote for a release, a variant or a part gets what was asked for** (src/theorems/paying.stet),
  even if the catalog, its prices or its worths have changed since. Each line is accepted in turn, and then the
  release or the variant is granted, or the part's pack is wholly owned. That supposes that the orders
  have new ids and today's date, that the buyer stays within their limits, and that their account
  doesn't otherwise change in between.
- **A report** counts once, and is recorded as it was given. Whatever today's price is, a new one is
  accepted if it's within the buyer's credit and limits, and isn't dated in the future. It has to be for
  a known pack, some of that pack's pieces, or a renewal or a variant of artwork that's owned.
- **A refund** of a known order is accepted. Its answer names every order that isn't refunded, unless
  that stands and the buyer owns some of its artwork. `idle_orders` has just the standing renewals and
  variants of which they own no piece, in the sequence reported.
- **Refunding an idle order takes nothing away** (src/theorems/refunding.stet). The buyer has the same artwork,
  with the same updates and bought colors, and no less unspent credit. That's of an order that's still
  idle when it's refunded.
- **A payment is shared** among the artwork that it added, if it added any. The shares add up to the
  payment, and each is less than a cent from its exact share by worth.
- **Nothing that a buyer is told about an account depends on another buyer's** orders or colors, not
  even a refusal (src/theorems/privacy.stet). That covers the seven routes that a buyer may call under /buyers.
  It says nothing of timing, and nor does any test.

### Proved of the server
- **A route that can change anything never runs for a request with a query.**

### Where the proofs stop
- They suppose that a saved catalog is sound: that its artwork is on sale in one pack each, and that
  its releases and repairs follow the rules above. That's proved of a new catalog, and every change is
  proved to keep it so. Nothing checks the whole catalog when it's loaded from disk.
- The proof about refunding an idle order supposes that no two of a saved account's orders have the
  same id, and that only its packs have earned credit. That too is proved of a new account, is kept by
  every order and refund, and isn't checked on loading.
- They leave out the server's limit on a request's time. A request that they call accepted can still be
  refused for that, as when an earlier date for a release with 300,000 repairs got 422 `over_cpu`.
- They would still hold if every merge, split or bundle were refused. That a valid one is accepted,
  with the price that it was given, is only tested.
- These are only tested too:
  - signing in, and that each route passes the right caller and data to the proved functions, and then
    saves and sends what they return
  - which refusal is given for a query, a correction, a report or the quote of a part
  - that a bare `?` is accepted
  - that a refund's repeat under an `Idempotency-Key` is answered afresh
  - that a repair can't be dated in the future
  - that a new worth is saved, and that one that's left out stays
  - that a payment's shares are saved as they were worked out
  - that a part's pieces are quoted and counted in the pack's order

### Checked at run time
A change to the catalog by anyone but the artist is refused. That isn't proved.

### Only tested
- Against a slow model, on generated histories with uneven prices, corrected dates and worths, and
  dates around anniversaries and leap days: which packs, parts, bundle and renewals a quote chooses,
  even in a tie, exactly how many cents each piece is left with, that the credit that was reported
  first is spent first, and the count of included variants that are left.
- On such histories, without the model: that a refund adds no updates, and that buying again the packs
  that it undid brings back the buyer's artwork and updates. **It may not bring back their credit,**
  since no cent may go toward two upgrades.
- On a simulated server: races, crashes, and that no other route tells a buyer or a stranger what
  someone else has bought, returned or chosen.
- In counted steps: that listing and quoting a full account stays within a request's CPU limit.
- On the real server, by test/largest.stet: the largest requests and accounts.
