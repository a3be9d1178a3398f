# Theme Pack Update Rights

This HTTP service is for an artist who sells desktop themes, icon sets and cursors. It decides which
releases and color variants each buyer is entitled to, and prices renewals and bundle upgrades around
what they already own. The artist records the catalog, the shop reports purchases and refunds, and
buyers ask for a release or a variant. They get permission, or a *quote* for what's missing.

Buyers own *artwork*, a piece at a time. A *pack* is only a way to sell and release some pieces, so the
artist can merge, split and bundle packs without touching anyone's rights. A buyer who owns some of a
pack can buy the rest as a *part*. NOTES.md has the detailed rules and the limits.

## Running it

Build the server, and start it with a token for the artist and one for the shop:

    stet build
    export ARTIST=$(openssl rand -hex 16) SHOP=$(openssl rand -hex 16)
    ARTIST_TOKENS=mira:$ARTIST SHOP_TOKENS=till:$SHOP tmp/main &
    until curl -s 127.0.0.1:8080/healthz > /dev/null; do sleep 1; done

Each of those two settings is a list of `name:token` pairs with commas between them. The server listens
on `HOST` and `PORT` (127.0.0.1:8080). Now the artist lists two packs and a bundle, and Ann buys one
pack and asks for a release of the other:

    send() { curl -s "127.0.0.1:8080$2" -H "Authorization: Bearer $1" ${3:+--json} ${3:+"$3"}; echo; }
    for id in moon sun; do
      send $ARTIST /artwork '{"id":"'$id'","title":"A theme","kind":"theme","worth_cents":3000,
        "included_variants":2,"renewal_cents":500,"variant_cents":200}'
      send $ARTIST /packs '{"id":"'$id'-pack","title":"A pack","price_cents":3000,"artwork":["'$id'"]}'
    done
    send $ARTIST /bundles '{"id":"sky","title":"Sky","price_cents":5000,"packs":["moon-pack","sun-pack"]}'
    send $ARTIST /packs/sun-pack/releases '{"id":"sun-1.0"}'
    send $SHOP /buyers/ann/orders '{"id":"1001","item":{"pack":"moon-pack"},"paid_cents":3000}'
    ANN=$(send $SHOP /buyers/ann/key '{}' | cut -d'"' -f8)
    send $ANN /buyers/ann/releases/sun-1.0

She doesn't own that release, and after credit the bundle is her cheapest way to it:

    {"granted":false,"granted_artwork":[],"missing_artwork":["sun"],"quote":{"lines":[
      {"item":{"pack":"sky"},"price_cents":5000,"credit_cents":3000,"due_cents":2000}],"due_cents":2000}}

The shop reports the upgrade, and then the release and a color variant are granted:

    send $SHOP /buyers/ann/orders '{"id":"1002","item":{"pack":"sky"},"paid_cents":2000,"credit_cents":3000}'
    send $ANN /buyers/ann/releases/sun-1.0
    send $ANN /buyers/ann/variants '{"artwork":"sun","color":"#ff8800"}'

### Keeping the data
The server saves everything in the folder `DATA` (data/). **If that folder is missing, it starts with
an empty store,** as if nobody had bought anything. So after the first start, set `DATA_THERE=1`, and
it will refuse to start instead.

**Back that folder up,** since the server keeps no other copy. The simplest way is to stop the server
and copy the whole folder. `stet deploy backup` writes out/backup, which can copy a running store.

Each order rewrites its buyer's whole account, so very large accounts are costly to import. Reporting
1,000 orders without a pause for a buyer with 19,000 pieces left 2 GB in `DATA`, and the next start
took 17 s.

## Routes

Bodies are JSON, amounts are whole cents, and dates are in UTC. A field marked `?` may be left out,
and a date is then today. A refusal is `{"error":CODE,"message":…}`. A POST, PUT or DELETE with a query
gets 400 `bad_request`, whoever sent it. A bare `?` counts as no query.

| Anyone | |
|-|-|
| `GET /packs`, `/packs/:id/releases` | A page, with `?limit=`. Pass its `next` as `?from=` |
| `GET /packs/:id` | A pack, with its history in `origin`, `made_from` and `is_on_sale` |
| `GET /artwork/:id`, `/releases/:id`, `/healthz` | |

### For the artist

| Route | Body |
|-|-|
| `POST /artwork` | `id`, `title`, `kind` (`theme`, `icon_set` or `cursor`), `worth_cents`, `included_variants`, `renewal_cents`, `variant_cents` |
| `POST /packs` | `id`, `title`, `price_cents`, `artwork` |
| `POST /merges`, `/bundles` | `id`, `title`, `price_cents`, `packs` |
| `POST /splits` | `pack`, and `into`, which lists bodies like those of `POST /packs` |
| `DELETE /bundles/:id` | None. It takes the bundle off sale |
| `PUT /packs/:id/price` | `price_cents` |
| `PUT /artwork/:id/prices` | `renewal_cents`, `variant_cents`, `worth_cents?` |
| `POST /packs/:id/releases`, `/releases/:id/repairs` | `id`, `released_on?` |
| `PUT /releases/:id/date` | `released_on`. It corrects the date, and answers with the release |

- **Titles can't be corrected, and nor can a piece's `kind` or `included_variants`.** Check them first.
- A piece's `worth_cents` weighs it against the others in a pack. A new worth prices parts from then on,
  and shares the payments that are reported from then on, whatever their dates. Earlier payments keep
  their shares. The worth stays as it is if it's left out.
- **A date that's too early gives a release away for good,** since a later date takes it from nobody.
  Buyers are granted a release by its `counts_as_of`, which is the earliest date that it has had, or for
  a repair that of the release that it repairs.

### For the shop
The artist may call these too.

| Route | |
|-|-|
| `POST /buyers/:buyer/orders` | Reports `id`, `item`, `paid_cents`, `credit_cents?` and `purchased_on?`. A repeat gets 200, and counts once |
| `POST /buyers/:buyer/orders/:id/refund` | Reports a refund. It answers with all of the buyer's `voided_orders` and `idle_orders` |
| `POST /buyers/:buyer/key` | Issues the buyer's bearer token, in place of any earlier one |

The last two take an empty body or `{}`, and refuse any other. So a refund is always of a whole order.

An `item` is `{"pack":ID}`, `{"part":{"pack":ID,"artwork":[ARTWORK,…]}}`, `{"renewal":[ARTWORK,…]}` or
`{"variant":{"artwork":ID,"color":"#1a2b3c"}}`. The pack may be a bundle.

- **Report an order before capturing its payment.** Each line of a quote is one order, to report in
  sequence, and a quote reserves nothing. If another order or a refund has since taken the credit or
  artwork that it counted on, it gets 409 `not_enough_credit` or `not_owned`, and needs a new quote.
- **Send a refund again if it came before its order.** It gets 404 `no_such_order`, and isn't remembered.
- A refund *voids* any upgrade that its order was credited toward, and what was paid for that upgrade
  stays the buyer's as credit. If that has since gone toward another upgrade, refunding the voided
  order voids that one too. An order *stands* unless it's refunded or voided.
- An *idle* order is a standing renewal or variant of which the buyer owns no piece. `idle_orders` lists
  them in the sequence reported, so that the shop can offer to refund them too.
- **A list of idle orders can go out of date.** If the buyer buys the artwork again, those orders count
  again, and refunding one takes its year or color away. Repeating the first refund gives a fresh list,
  even under the same `Idempotency-Key`.
- **A part keeps its discount when the rest is refunded.** A buyer who has one pack of a bundle, buys the
  rest as a part and then has that pack refunded may have paid less than a newcomer would. The refund's
  answer doesn't list the part, so check for one before agreeing to a refund.

### For a buyer
The shop and the artist may call these for any buyer.

| Route | |
|-|-|
| `GET /buyers/:buyer` | Their artwork, each piece's last day of updates, and their orders |
| `GET /buyers/:buyer/releases/:id` | `granted`, or a `quote`. They may have `granted_artwork` in either case |
| `POST /buyers/:buyer/variants` | Asks for an `artwork` in a `color`. `granted`, or a `quote` |
| `GET /buyers/:buyer/artwork/:id/variants` | Their `colors`, and `included_left` |
| `GET /buyers/:buyer/packs/:id/price` | A quote for a pack or a bundle, after credit |
| `GET /buyers/:buyer/packs/:id/part` | A quote for just what they lack of it, or 409 `not_owned` if they own none |
| `GET /buyers/:buyer/packs/:id/renewal` | A quote for renewing what they own of it |

A release's quote offers a pack or a bundle in place of renewals if that's cheaper, and a part in place
of the whole if that is. **It never mixes a bundle or its part with other packs,** or with another
bundle, so such a mix may cost less than the quote.

## What's proved, and what's only tested

`stet prove --thorough` checks the proofs, and `stet test --thorough --scripts` runs the tests. In this
section, "pack" also means a part.

### Proved
These hold of the stored data, whichever route changes it:
- **No cent is credited twice,** or both refunded and credited. All of a standing order's credit was
  paid for its own artwork, in packs that were reported before it.
- **Only a refund undoes an order.** No order is lost or rewritten, and a refund is final.
- **A change to the catalog takes nothing away.** It touches no buyer's orders, credit or colors. No
  pack's artwork changes, and no release is removed, moved or made to count as of a later day.
- **A repair goes to the same buyers as what it repairs,** and is never dated before it.
- **Artwork stays on sale** once it has been in a pack.
- **A chosen color is never lost,** and nobody chooses more than the artwork includes.
- **A buyer can't change any account or key,** or another buyer's colors.

These hold of the functions that decide each answer:
- **A release is granted just when the buyer owns all of its artwork,** with updates through the day
  that it counts as of. Today's date plays no role, and a new order never takes a right away.
- **The last day of updates follows from the orders' dates and which of them stand,** whatever sequence
  they were reported in. A pack or a renewal gives a calendar year from its date. An early renewal adds
  a year to what's left, unless it's dated before another pack or renewal of that artwork. Updates do
  end, and the day that a buyer is shown is the one that decides.
- **A variant is granted just when the buyer owns the artwork,** and has that color already or an
  included variant left.
- **A buyer who isn't granted a release or a variant gets a quote** for all that's missing, unless the
  artwork has never been in a pack. It has today's prices, after credit. A part's price is its share of
  the pack's by worth, rounded up to a cent.
- **A release's quote never costs more** than today's packs of its missing artwork after credit, or than
  what the buyer lacks of those by worth plus renewals. It isn't always the cheapest way.
- **Paying the quote for a release, a variant or a part gets what was asked for,** even if the catalog
  has changed since. That supposes new order ids, today's date, and an account that stays within its
  limits and doesn't otherwise change.
- **A report counts once,** and changes nothing for the pieces that it doesn't name. A pack's payment is
  shared by worth among the pieces that it added, if any, to within a cent each.
- **A refund lists just the orders that are idle.** Refunding one that's still idle takes away no
  artwork, updates, color or credit.
- **A corrected date grants the release and its repairs** to a buyer who owns its artwork with updates
  through the new day.
- **Nothing that the seven routes for a buyer tell them depends on another's orders or colors,** not even
  a refusal. That says nothing of timing, and nor does any test.

It's also proved that a route that can change anything never runs for a request with a query.

The proofs take the libraries on trust, including that stored rows read back unchanged. They suppose
that a saved catalog or account is sound, as with unique order ids. Each change to one is proved to keep
it so, but not all of that is checked on loading. They also leave out the limit on a request's time, which
refused an earlier date for a release with 300,000 repairs.

### Only tested
- That only the artist changes the catalog isn't proved, but it's checked at every change.
- Tests on a simulated server cover signing in, races, crashes and which refusal is given. They check
  that each route passes the right caller and data to the proved functions, and saves and sends what
  they return. They also check that a valid merge, split, bundle or new worth is saved as it was given,
  that a repair can't be dated in the future, that a refund's repeat is answered afresh, that a bare `?`
  is accepted, and that no other route tells an outsider what a buyer has.
- A slow model checks generated histories. It covers which lines a quote chooses, even in a tie, the
  order of a part's pieces, exactly which cents are saved and spent, and the count of variants left.
- Those histories also check that a refund adds no updates, and that buying again what it undid brings
  back the buyer's artwork and updates.
- The largest requests and accounts are run on the real server by test/largest.stet, and other tests
  check that listing and quoting a full account stays within a request's CPU limit.
