# Theme Pack Update Rights

An HTTP service that decides which releases of an artist's themes each buyer is entitled to, and
prices renewals and bundle upgrades around what they already own.

Buyers own *artwork*: single themes, icon sets and cursors. A *pack* is only a way to sell and
release some artwork, so the artist can merge, split and bundle packs without touching anyone's
rights. NOTES.md has the rules, and the questions that the brief left open.

## Running it

    stet build
    export ARTIST=$(openssl rand -hex 16) SHOP=$(openssl rand -hex 16)
    ARTIST_TOKENS=mira:$ARTIST SHOP_TOKENS=till:$SHOP tmp/main &

Each of those two settings is a list of `name:token` pairs with commas between them. It listens on
`HOST` and `PORT` (127.0.0.1:8080), and saves in the folder `DATA` (data/). The artist lists two
packs and a bundle, and Ann buys one pack:

    send() { curl -s "127.0.0.1:8080$2" -H "Authorization: Bearer $1" ${3:+--json} ${3:+"$3"}; echo; }
    for id in moon sun; do
      send $ARTIST /artwork '{"id":"'$id'","title":"A theme","kind":"theme","worth_cents":3000,
        "included_variants":2,"renewal_cents":500,"variant_cents":200}'
      send $ARTIST /packs '{"id":"'$id'-pack","title":"A pack","price_cents":3000,"artwork":["'$id'"]}'
    done
    send $ARTIST /bundles '{"id":"sky","title":"Sky","price_cents":5000,"packs":["moon-pack","sun-pack"]}'
    send $ARTIST /packs/sun-pack/releases '{"id":"sun-1.0"}'
    send $SHOP /buyers/ann/orders '{"id":"1001","item":{"pack":"moon-pack"},"paid_cents":3000}'
    ANN=$(send $SHOP /buyers/ann/key '{}' | cut -d'"' -f8)
    send $ANN /buyers/ann/releases/sun-1.0

She doesn't own that release, and after credit the bundle is her cheapest way to it:

    {"granted":false,"granted_artwork":[],"missing_artwork":["sun"],"quote":{"lines":[
      {"item":{"pack":"sky"},"price_cents":5000,"credit_cents":3000,"due_cents":2000}],"due_cents":2000}}

The shop reports the upgrade, and then the release and a color variant are granted:

    send $SHOP /buyers/ann/orders '{"id":"1002","item":{"pack":"sky"},"paid_cents":2000,"credit_cents":3000}'
    send $ANN /buyers/ann/releases/sun-1.0
    send $ANN /buyers/ann/variants '{"artwork":"sun","color":"#ff8800"}'

## Routes

Bodies are JSON, amounts are whole cents, and dates are in UTC. A field marked `?` may be left out,
and a date is then today. A refusal is `{"error":CODE,"message":…}`.

| Anyone | |
|-|-|
| `GET /packs`, `/packs/:id/releases` | A page, with `?limit=`. Pass its `next` as `?from=` |
| `GET /packs/:id` | A pack, with its history in `origin`, `made_from` and `is_on_sale` |
| `GET /artwork/:id`, `/releases/:id`, `/healthz` | |

| The artist | Body |
|-|-|
| `POST /artwork` | `id`, `title`, `kind` (`theme`, `icon_set` or `cursor`), `worth_cents`, `included_variants`, `renewal_cents`, `variant_cents` |
| `POST /packs` | `id`, `title`, `price_cents`, `artwork` |
| `POST /merges`, `/bundles` | `id`, `title`, `price_cents`, `packs` |
| `POST /splits` | `pack`, and `into`, which lists bodies like those of `POST /packs` |
| `DELETE /bundles/:id` | None. It takes the bundle off sale |
| `PUT /packs/:id/price` | `price_cents` |
| `PUT /artwork/:id/prices` | `renewal_cents`, `variant_cents` |
| `POST /packs/:id/releases`, `/releases/:id/repairs` | `id`, `released_on?` |

| The shop or the artist | |
|-|-|
| `POST /buyers/:buyer/orders` | Reports `id`, `item`, `paid_cents`, `credit_cents?` and `purchased_on?`. A repeat gets 200, and counts once |
| `POST /buyers/:buyer/orders/:id/refund` | Reports a refund. It answers with all of the buyer's `voided_orders` |
| `POST /buyers/:buyer/key` | Issues the buyer's bearer token, in place of any earlier one |

An `item` is `{"pack":ID}` (which may be a bundle), `{"renewal":[ARTWORK,…]}` or
`{"variant":{"artwork":ID,"color":"#1a2b3c"}}`. Each line of a quote is one order, to report in
sequence. A quote reserves nothing, so **report an order before capturing its payment**: if its credit
has been spent since, it gets 409 `not_enough_credit`, and needs a new quote.

| That buyer, the shop or the artist | |
|-|-|
| `GET /buyers/:buyer` | Their artwork, each piece's last day of updates, and their orders |
| `GET /buyers/:buyer/releases/:id` | `granted`, or a `quote`. They may have `granted_artwork` in either case |
| `POST /buyers/:buyer/variants` | Asks for an `artwork` in a `color`. `granted`, or a `quote` |
| `GET /buyers/:buyer/artwork/:id/variants` | Their `colors`, and `included_left` |
| `GET /buyers/:buyer/packs/:id/price` | A quote for a pack or a bundle, after credit |
| `GET /buyers/:buyer/packs/:id/renewal` | A quote for renewing what they own of it |

## What's proved, and what isn't

Proved, taking the store's library on trust:
- **No cent is credited twice.** In each buyer's ledger, every cent that was paid for a pack and not
  refunded is there once, and is credited toward one order at most. Every standing order's credit is
  made up of such cents. A refunded or voided order holds none.
- **Rights last.** Whether a release is granted depends only on the buyer's orders, its pack's artwork
  and the date that it counts as of. No route changes those last two, so no merge, split or passing of
  time can alter the answer. A new order never takes a release away, and a refund changes only its
  own order and the upgrades that it was credited toward.
- **A repair** has the pack and the date of what it repairs, so the same buyers are granted it.
- **A pack, or a renewal of owned artwork,** gives every release up to a calendar year after its date.
- **A variant** is only granted to an owner who has bought it or chosen it as an included one, and
  choosing never goes over the artwork's number.
- **A pack's quoted price** is its list price less the credit, and is between nothing and that price.
- **A buyer who's signed in** can't open another's account or colors, or change any account or key.
  Signing in is only tested.

Checked at every change, which is refused otherwise: only the artist changes the catalog, artwork
that has been in a pack stays on sale, no order is lost or rewritten, and a refund is final.

Only tested, mostly against a slow model with generated histories: turning a report into an order, the
exact last day of updates, how a payment is shared among artwork, how much credit is offered, which
packs a quote chooses, and that paying a quote gets what was asked for. Repeated reports, races and
crashes are tested on a simulated server, and test/largest.stet runs the real one at its limits.
