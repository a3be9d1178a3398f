// Plays generated histories on the service's logic and on the model, and compares them at each
// step.
import format { Flat }
import time { Date }
import ./account { Item }
import ./catalog { Artwork, ArtworkIds, Listing, PackIds, Part, Parts }
import ./checkout { Report }
import ./model { Bought, Buyer, Offer, Purchase }

// Chooses among whatever there is by then.
type Pick = Int where 0 <= it < 12
type SmallPrice = Int where 0 <= it <= 40

type Step =
  | wait_months(Pick)
  | release(Pick)
  | repair(Pick)
  | merge(Pick, Pick, SmallPrice)
  | split(Pick, SmallPrice)
  | bundle(Pick, Pick, SmallPrice)
  | buy(Pick, SmallPrice)
  | renew(Pick)
  | pay_for_release(Pick)
  | pay_for_color(Pick, Pick)
  | refund(Pick)

// What the model knows of a release. A repair has the month of what it repairs.
data Published { id: Id, artwork: List<Text>, month: Int }

data World {
  catalog: Catalog = Catalog(),
  account: Account = Account(),
  colors: Map<Text, IncludedColors> = Map(),
  buyer: Buyer = Buyer(),
  published: List<Published> = [],
  month: Int = 0,
  names: Int = 0,
}

const pieces: List<Id> = ["a", "b", "c", "d", "e"]

fn id_of(text: Str) -> Id { Id.of(text) else panic("that's no id") }

fn artwork_of(ids: [Id]) -> ArtworkIds {
  ArtworkIds.of(Set.of(ids)) else panic("that's no artwork")
}

fn texts(ids: Set<Id>) -> List<Text> { ids.map(id => "{id}") }

fn new_world() -> World {
  var world = World {}
  artwork = Artwork {
    title: "A",
    kind: :cursor,
    worth_cents: 1,
    included_variants: 1,
    renewal_cents: 4,
    variant_cents: 2,
  }

  for id in pieces { world.catalog.add_artwork(id, artwork) }
  world.catalog.add_pack(world.listing(25), artwork_of(pieces[..2]))
  world.catalog.add_pack(world.listing(19), artwork_of(pieces[2..4]))
  world.catalog.add_pack(world.listing(10), artwork_of(pieces[4..]))
  for step in [
    Step.bundle(0, 1, 35),
    :bundle(0, 2, 28),
    :release(0),
    :release(1),
    :release(2),
    :release(3),
  ] {
    world.play(step)
  }

  world
}

fn World.new_id(edit self) -> Id {
  @names += 1
  id_of("n{@names.zero_pad(4)}")
}

fn World.listing(edit self, price_cents: SmallPrice) -> Listing {
  Listing { id: @new_id(), title: "P", price_cents }
}

fn date_in(month: Int) -> Date {
  Date.of(2020 + month / 12, 1 + month % 12, 15) else panic("no date")
}

fn World.today(self) -> Date { date_in(@month) }

fn World.on_sale(self, pick: Pick) -> Id {
  ids = @catalog.packs.all().keys().filter(id => @catalog.packs.get(id)?.is_on_sale == true)
  id_of(ids[pick % ids.size])
}

fn World.pieces_of(self, pack: Str) -> List<Text> { texts(@catalog.find_pack(pack).artwork) }
fn World.is_bundle(self, pack: Str) -> Bool { @catalog.find_pack(pack).origin is :bundle }

fn World.order(edit self, item: Item, paid: Int, credit: Int) {
  report = Report {
    id: @new_id(),
    item,
    paid_cents: values.Cents.of(paid) else panic("bad price"),
    credit_cents: values.Cents.of(credit) else panic("bad credit"),
  }

  expect checkout.record(@catalog, edit @account, report, @today().start_of_day()) == :recorded
  purchase = match item {
    :pack(id) => Purchase { bought: :pack, artwork: @pieces_of(id), month: @month }
    :renewal(artwork) => Purchase { bought: :renewal, artwork: texts(artwork), month: @month }
    :variant(it) => Purchase { bought: :color(it.color), artwork: [it.artwork], month: @month }
  }

  @buyer.buy(purchase, paid, credit)
}

fn World.pay(edit self, quote: Quote) {
  expect quote.due_cents == quote.lines.sum(line => line.price_cents - line.credit_cents)
  for line in quote.lines { @order(line.item, line.due_cents, line.credit_cents) }
}

fn World.ask_for_color(edit self, variant: Variant) -> VariantAnswer {
  answer = for_variant(
    @catalog,
    @account,
    edit @colors.get_or_insert(variant.artwork, IncludedColors {}),
    variant,
  )
  expect answer.granted == @buyer.ask_for_color(variant.artwork, variant.color)
  answer
}

fn World.play(edit self, step: Step) {
  match step {
    :wait_months(months) => @month += 1 + months
    :release(pick) => {
      (id, pack) = (@new_id(), @on_sale(pick))
      @catalog.add_release(id, pack, @today())
      @published.push(Published { id, artwork: @pieces_of(pack), month: @month })
    }
    :repair(pick) => {
      (id, repaired) = (@new_id(), copy @published[pick % @published.size])
      @catalog.add_repair(id, repaired.id, @today())
      @published.push(Published { ..repaired, id })
    }
    :merge(a, b, price) => {
      packs = PackIds.of(Set.of([@on_sale(a), @on_sale(b)])) else return
      listing = @listing(price)
      if not packs.any(id => @is_bundle(id)) { @catalog.merge(packs, listing) }
    }
    :split(pick, price) => {
      pack = @on_sale(pick)
      artwork = @catalog.find_pack(pack).artwork.keys()
      if @is_bundle(pack) or artwork.size < 2 { return }
      first = Part { listing: Flat(@listing(price)), artwork: artwork_of(artwork[..1]) }
      rest = Part { listing: Flat(@listing(price)), artwork: artwork_of(artwork[1..]) }
      @catalog.split(pack, [first, rest])
    }
    :bundle(a, b, price) => {
      packs = PackIds.of(Set.of([@on_sale(a), @on_sale(b)])) else return
      listing = @listing(price)
      @catalog.add_bundle(listing, packs)
    }
    :buy(pick, paid) => {
      pack = @on_sale(pick)
      @order(:pack(pack), paid, pricing.credit_toward(@account, @catalog.find_pack(pack)))
    }
    :renew(pick) => {
      pack = @on_sale(pick)
      owned = @pieces_of(pack).count(id => @buyer.owns(id))
      if owned == 0 { return }
      quote = pricing.for_renewal(@catalog, @account, pack)
      expect quote.due_cents == 4 * owned
      @pay(quote)
    }
    :pay_for_release(pick) => {
      id = copy @published[@published.size - 1 - pick % @published.size].id
      if for_release(@catalog, @account, id).quote is some(quote) { @pay(quote) }
      expect for_release(@catalog, @account, id).granted
    }
    :pay_for_color(piece, shade) => {
      color = Color.of("#00000{shade % 3}") else panic("that's no color")
      variant = Variant { artwork: pieces[piece % 2], color }
      if @ask_for_color(variant).quote is some(quote) { @pay(quote) }
      expect @ask_for_color(variant).granted
    }
    :refund(pick) => if not @account.orders.is_empty() {
      number = pick % @account.orders.size
      @account.refund(copy @account.orders[number].id)
      @buyer.refund(number)
    }
  }
}

fn World.expect_agreement(self) {
  for id in pieces {
    expect @account.updates_through(id) == @buyer.last_month(id).map(month => date_in(month))
  }

  on_sale = @catalog.packs.all().values().filter(pack => pack.is_on_sale).map(pack => {
    Offer {
      artwork: texts(pack.artwork),
      price: pack.price_cents,
      is_bundle: pack.origin is :bundle,
    }
  })

  for release in @published {
    answer = for_release(@catalog, @account, release.id)
    expect texts(answer.granted_artwork)
      == release.artwork.filter(id => @buyer.may_have(id, release.month))
    expect (answer.quote?.due_cents else 0)
      == @buyer.price_of(texts(answer.missing_artwork), on_sale)
    expect answer.granted == release.artwork.all(id => @buyer.may_have(id, release.month))
  }

  for pack in @catalog.packs.all().values() {
    expect pricing.credit_toward(@account, pack)
      == @buyer.credit(texts(pack.artwork), pack.price_cents)
  }
}

fn World.all_granted(self) -> List<(Id, Id)> {
  @published.flat_map(release => {
    for_release(@catalog, @account, release.id).granted_artwork
      .map(id => (copy release.id, copy id))
  })
}

fn play_all(steps: [Step]) {
  var world = new_world()
  for step in steps {
    had = world.all_granted()
    world.play(step)
    world.expect_agreement()

    // These two are about harm, and don't rely on the model.
    has = world.all_granted()
    expect step is :refund(_) or had.all(each => has.has(each))
    orders = world.account.orders
    expect orders.sum(order => if order.status is :standing { Int(order.credit_cents) } else { 0 })
      <= orders.sum(order => if order.status is :refunded { 0 } else { Int(order.paid_cents) })
  }
}

test "the service agrees with the model" (steps: [Step; 30]) {
  set_time_limit(120s)
  play_all(steps)
}
