// Plays generated histories of the catalog and one buyer's orders on the service's logic. It
// compares rights, credit, quotes and the catalog with the model at each step, and looks for harm.
import error
import format { Flat }
import random
import time { Date }
import ./account { Account, Item, Order, PackPart, Variant }
import ./catalog { Artwork, ArtworkIds, Catalog, Listing, NewPack, PackIds }
import ./checkout { Report }
import ./credits
import ./model {
  Bought, Buyer, Day, History, Offer, Plan, Published, Purchase, SmallFee, SmallWorth, Terms,
}
import ./ownership
import ./permission { IncludedColors, VariantAnswer, for_release, for_variant, list_variants }
import ./pricing { Quote }
import ./samples { id_of, listing, plain_artwork }
import ./updates
import ./values { Color, Id }

// Chooses among whatever there is by then.
type Pick = Int where 0 <= it < 12
type SmallPrice = Int where 0 <= it <= 40

type FewDays = Int where 0 <= it <= 400
type Nudge = Int where -1 <= it <= 1

// Days that are chosen evenly would hardly ever be the ones on which an answer turns.
type When =
  | today
  | days_ago(FewDays)
  | days_ahead(FewDays)
  | near_last_day_of(Pick, Nudge)
  | near_next_leap_day(Nudge)

type Step =
  | release(Pick)
  | repair(Pick)
  | correct_date(Pick)
  | merge(Pick, Pick, SmallPrice)
  | split(Pick, SmallPrice)
  | bundle(Pick, Pick, SmallPrice)
  | withdraw(Pick)
  | reprice_pack(Pick, SmallPrice)
  | set_prices_and_worth(Pick, SmallFee, SmallFee, SmallWorth?)
  | buy(Pick, SmallPrice)
  | buy_with_less_credit(Pick, SmallPrice, Pick)
  | buy_part(Pick, [Pick; 3], SmallPrice, Pick)
  | pay_for_part(Pick)
  | renew(Pick)
  | pay_for_release(Pick)
  | pay_for_color(Pick, Pick)
  | refund(Pick)

data World {
  catalog: Catalog = Catalog(),
  account: Account = Account(),
  colors: Map<Text, IncludedColors> = Map(),
  buyer: Buyer,
  on_sale: Map<Id, Offer> = Map(),  // the model's own record of the catalog
  history: History = History {},
  today: Date = Date { year: 2023, month: 12, day: 31 },
  // for this step's order, release or correction
  dated: Date = Date { year: 2023, month: 12, day: 31 },
  names: Int = 0,
}

const pieces: List<Id> = ["a", "b", "c", "d", "e"]
const shades: List<Color> = ["#000000", "#000001", "#000002", "#000003"]

fn artwork_of(ids: [Text]) -> ArtworkIds {
  ArtworkIds.of(Set.of(ids.map(id => id_of(id)))) else panic("that's no artwork")
}

fn texts(ids: Set<Id>) -> List<Text> { ids.map(id => "{id}") }

fn new_world(terms: [Terms; 5]) -> World {
  var world = World { buyer: Buyer(Map()) }
  for at, id in pieces {
    world.buyer.terms[id] = terms[at]
    world.catalog.add_artwork(id, Artwork {
      ..plain_artwork,
      worth_cents: terms[at].worth,
      included_variants: terms[at].included,
      renewal_cents: terms[at].renewal,
      variant_cents: terms[at].variant,
    })
  }

  world.add_pack(25, ["a", "b"])
  world.add_pack(19, ["c", "d"])
  world.add_pack(10, ["e"])
  for step in [
    Step.bundle(0, 1, 35),
    :bundle(0, 2, 28),
    :release(0),
    :release(1),
    :release(2),
    :release(3),
  ] {
    world.play(step)
  }

  world
}

fn World.new_id(edit self) -> Id {
  @names += 1
  id_of("n{@names.zero_pad(4)}")
}

// Puts a pack on sale in the model, and returns what the service needs to do the same.
fn World.offer(edit self, price: SmallPrice, artwork: [Text], is_bundle: Bool = false) -> Listing {
  id = @new_id()
  @on_sale[id] = Offer { id, artwork, price, is_bundle }
  listing(id, price)
}

fn World.add_pack(edit self, price: SmallPrice, artwork: [Text]) {
  listed = @offer(price, artwork)
  @catalog.add_pack(listed, artwork_of(artwork))
}

fn day_of(date: Date) -> Day { (date.year, date.month, date.day) }
fn date_of(day: Day) -> Date { Date.of(day.0, day.1, day.2) else panic("that's no date") }

fn next_leap_day(from: Date) -> Date {
  var year: Int = from.year
  loop {
    if Date.of(year, 2, 29) is some(date) and date >= from { return date }
    year += 1
  }
}

// A later day moves the clock on, and an earlier one backdates the next step.
fn World.go_to(edit self, when: When) {
  (near, days): (Date, Int) = match when {
    :today => (@today, 0)
    :days_ago(count) => (@today, -count)
    :days_ahead(count) => (@today, count)
    :near_last_day_of(pick, nudge) =>
      (date_of(@buyer.last_day(pieces[pick % pieces.size]) else day_of(@today)), nudge)
    :near_next_leap_day(nudge) => (next_leap_day(@today), nudge)
  }

  @dated = near.plus_days(days) else panic("that's no date")
  if @dated > @today { @today = @dated }
}

fn World.pack(self, pick: Pick) -> Id { @on_sale.keys().sorted()[pick % @on_sale.size] }
fn World.published(self) -> List<Id> { @history.releases.keys().map(id => id_of(id)) }

// It counts back from the latest.
fn World.release(self, pick: Pick) -> Id { @published().reversed()[pick % @history.releases.size] }

fn World.pieces_of(self, pack: Id) -> List<Text> { @on_sale[pack].artwork }
fn World.is_bundle(self, pack: Id) -> Bool { @on_sale[pack].is_bundle }

fn World.pieces_in(self, packs: PackIds) -> List<Text> {
  Set.of(packs.keys().flat_map(pack => @pieces_of(pack))).keys()
}

fn World.credit_toward(self, pack: Id) -> Int { @buyer.credit(@pieces_of(pack)) }

fn World.order(edit self, item: Item, paid: Int, credit: Int) {
  report = Report {
    id: @new_id(),
    item,
    paid_cents: values.Cents.of(paid) else panic("bad price"),
    credit_cents: values.Cents.of(credit) else panic("bad credit"),
    purchased_on: if @dated == @today { none } else { some(@dated) },
  }

  expect checkout.record(@catalog, edit @account, report, @today.start_of_day()) == :recorded
  day = day_of(@dated)
  purchase = match item {
    :pack(id) => Purchase { bought: :pack, artwork: @pieces_of(id), day }
    :part(part) => Purchase {
      bought: :pack,
      artwork: @pieces_of(part.pack).filter(id => part.artwork.has(id)),
      day,
    }
    :renewal(artwork) => Purchase { bought: :renewal, artwork: texts(artwork), day }
    :variant(it) => Purchase { bought: :color(it.color), artwork: [it.artwork], day }
  }

  @buyer.buy(purchase, paid, credit)
}

// A quote is for an order that's placed today.
fn World.pay(edit self, quote: Quote) {
  @dated = @today
  expect quote.due_cents == quote.lines.sum(line => line.price_cents - line.credit_cents)
  for line in quote.lines { @order(line.item, line.due_cents, line.credit_cents) }
}

fn World.ask_for_color(edit self, variant: Variant) -> VariantAnswer {
  answer = for_variant(
    @catalog,
    @account,
    edit @colors.get_or_insert(variant.artwork, IncludedColors {}),
    variant,
  )
  expect answer.granted == @buyer.ask_for_color(variant.artwork, variant.color)
  expect (answer.quote?.due_cents else 0)
    == @buyer.price_of_color(variant.artwork, variant.color, @on_sale.values())
  answer
}

fn World.play(edit self, step: Step) {
  match step {
    :release(pick) => {
      (id, pack) = (@new_id(), @pack(pick))
      @catalog.add_release(id, pack, @dated)
      @history.releases[id] = Published { artwork: @pieces_of(pack), days: [day_of(@dated)] }
    }
    :repair(pick) => {
      (id, repaired) = (@new_id(), @release(pick))
      @catalog.add_repair(id, repaired, @today)
      @history.releases[id] = Published {
        ..@history.releases[repaired],
        days: [day_of(@today)],
        repairs: repaired,
      }
    }
    :correct_date(pick) => {
      id = @release(pick)
      if @history.correct_date(id, day_of(@dated)) {
        @catalog.correct_date(id, @dated)
      } else {
        expect @catalog.correct_date(id, @dated) fails error.Error { status: 409, .. }
      }
    }
    :merge(a, b, price) => {
      packs = PackIds.of(Set.of([@pack(a), @pack(b)])) else return
      if packs.any(id => @is_bundle(id)) { return }
      listed = @offer(price, @pieces_in(packs))
      @catalog.merge(packs, listed)
      @on_sale.retain((id, _) => not packs.has(id))
    }
    :split(pick, price) => {
      pack = @pack(pick)
      artwork = @pieces_of(pack)
      if @is_bundle(pack) or artwork.size < 2 { return }
      (left, right) = (artwork[..1], artwork[1..])
      first = NewPack { listing: Flat(@offer(price, left)), artwork: artwork_of(left) }
      rest = NewPack { listing: Flat(@offer(price, right)), artwork: artwork_of(right) }
      @catalog.split(pack, [first, rest])
      _ = @on_sale.swap_remove(pack)
    }
    :bundle(a, b, price) => {
      packs = PackIds.of(Set.of([@pack(a), @pack(b)])) else return
      listed = @offer(price, @pieces_in(packs), is_bundle: true)
      @catalog.add_bundle(listed, packs)
    }
    :withdraw(pick) => {
      pack = @pack(pick)
      if not @is_bundle(pack) { return }
      @catalog.withdraw_bundle(pack)
      _ = @on_sale.swap_remove(pack)
    }
    :reprice_pack(pick, price) => {
      pack = @pack(pick)
      @catalog.reprice_pack(pack, price)
      @on_sale[pack].price = price
    }
    :set_prices_and_worth(pick, renewal, variant, worth) => {
      id = pieces[pick % pieces.size]
      @catalog.set_prices_and_worth(id, renewal, variant, worth)
      @buyer.terms[id] = Terms { ..@buyer.terms[id], renewal, variant }
      if worth is some(corrected) { @buyer.terms[id].worth = corrected }
    }
    :buy(pick, paid) => {
      pack = @pack(pick)
      @order(:pack(pack), paid, @credit_toward(pack))
    }
    :buy_with_less_credit(pick, paid, twelfths) => {
      pack = @pack(pick)
      @order(:pack(pack), paid, @credit_toward(pack) * twelfths / 12)
    }
    :buy_part(pick, picks, paid, elevenths) => {
      pack = @pack(pick)
      whole = @pieces_of(pack)
      named = picks.map(each => whole[each % whole.size])
      part = PackPart { pack, artwork: artwork_of(named) }
      @order(:part(part), paid, @buyer.credit(named) * elevenths / 11)
    }
    :pay_for_part(pick) => {
      pack = @pack(pick)
      if @buyer.part_of(@on_sale[pack]) is none { return }
      @pay(pricing.for_part(@catalog, @account, pack))
      expect @pieces_of(pack).all(id => ownership.owns(@account, id))
    }
    :renew(pick) => {
      pack = @pack(pick)
      owned = @pieces_of(pack).filter(id => @buyer.owns(id))
      if owned.is_empty() { return }
      quote = pricing.for_renewal(@catalog, @account, pack)
      expect quote.due_cents == @buyer.renewal_price(owned)
      for line in quote.lines { @order(line.item, line.due_cents, line.credit_cents) }
    }
    :pay_for_release(pick) => {
      id = @release(pick)
      if for_release(@catalog, @account, id).quote is some(quote) { @pay(quote) }
      expect for_release(@catalog, @account, id).granted
    }
    :pay_for_color(piece, shade) => {
      variant = Variant { artwork: pieces[piece % 2], color: shades[shade % shades.size] }
      if @ask_for_color(variant).quote is some(quote) { @pay(quote) }
      expect @ask_for_color(variant).granted
    }
    :refund(pick) => if not @account.orders.is_empty() {
      number = pick % @account.orders.size
      @account.refund(copy @account.orders[number].id)
      @buyer.refund(number)
    }
  }
}

fn World.expect_same_colors(self, id: Id) {
  listed = list_variants(@catalog, @account, @colors.get(id) else IncludedColors {}, id)
  is_owned = @buyer.owns(id)
  expect listed.colors == Set.of(shades.filter(color => is_owned and @buyer.has_color(id, color)))
  expect listed.included_left == if is_owned { @buyer.included_left(id) } else { 0 }
}

fn plan_of(quote: Quote) -> Plan {
  var plan = Plan { packs: Set(), parts: Map(), renewed: [], cost: quote.due_cents }
  for line in quote.lines {
    expect plan.renewed.is_empty()  // Nothing follows a renewal.
    match line.item {
      :pack(id) => expect plan.packs.add(id)
      :part(part) => {
        expect not plan.parts.has(part.pack)
        plan.parts[part.pack] = texts(part.artwork)
      }
      :renewal(artwork) => plan.renewed = texts(artwork)
      :variant(_) => panic("a release needs no variant")
    }
  }

  plan
}

fn World.expect_same_part(self, pack: Id) {
  part = @buyer.part_of(@on_sale[pack]) else {
    expect pricing.for_part(@catalog, @account, pack) fails error.Error { status: 409, .. }
    return
  }

  [line] = pricing.for_part(@catalog, @account, pack).lines else panic("a part is one line")
  expect line.item is :part(quoted)
    and quoted.pack == pack
    and texts(quoted.artwork) == part.artwork
  expect line.price_cents == part.price and line.due_cents == @buyer.due(part)
}

fn World.expect_agreement(self) {
  for id in pieces {
    expect updates.last_days(@account).get(id).map(date => day_of(date)) == @buyer.last_day(id)
    expect @account.ledger.unspent(Set.of([id])) == @buyer.unspent([id])
    @expect_same_colors(id)
  }

  expect ownership.idle_orders(@account) == @buyer.idle().map(number => @account.orders[number].id)
  on_sale = @on_sale.values()
  for release_id, release in @history.releases {
    expect day_of(@catalog.find_release(release_id).released_on) == @history.day_of(release_id)
    answer = for_release(@catalog, @account, release_id)
    granted = release.artwork.filter(id => @history.grants(@buyer, release_id, id))
    expect texts(answer.granted_artwork) == granted
    expect plan_of(answer.quote else Quote([]))
      == @buyer.plan_for(texts(answer.missing_artwork), on_sale)
    expect answer.granted == (granted == release.artwork)
  }

  for id, _ in @on_sale { @expect_same_part(id) }
  for (id, pack) in @catalog.packs.all().to_list() {
    expect pack.is_on_sale == @on_sale.has(id_of(id))
    expect credits.credit_toward(@account, pack.artwork) == @buyer.credit(texts(pack.artwork))
    if pack.is_on_sale and not pack.artwork.all(piece => @buyer.owns(piece)) {
      expect pricing.for_pack(@catalog, @account, id_of(id)).due_cents
        == @buyer.due(@on_sale[id_of(id)])
    }
  }
}

fn World.all_granted(self) -> List<(Id, Id)> {
  @published().flat_map(release => {
    for_release(@catalog, @account, release).granted_artwork.map(id => (copy release, copy id))
  })
}

fn play_all(terms: [Terms; 5], steps: [(When, Step)]) {
  var world = new_world(terms)
  for (when, step) in steps {
    had = world.all_granted()
    world.go_to(when)
    world.play(step)
    world.expect_agreement()

    // These two are about harm, and don't rely on the model.
    has = world.all_granted()
    expect step is :refund(_) or had.all(each => has.has(each))
    orders = world.account.orders
    expect orders.sum(order => if order.status is :standing { Int(order.credit_cents) } else { 0 })
      <= orders.sum(order => if order.status is :refunded { 0 } else { Int(order.paid_cents) })
  }
}

test "the service agrees with the model" (terms: [Terms; 5], steps: [(When, Step); 40]) {
  set_time_limit(120s)
  play_all(terms, steps)
}

// Among all the other steps, a release seldom has repairs of repairs by the time it's corrected.
type DateStep = repair(Pick) | correct_date(Pick)

test "the service agrees with the model on repairs and corrections" (
  terms: [Terms; 5],
  steps: [(When, DateStep); 20],
) {
  set_time_limit(120s)
  var history: List<(When, Step)> = [(:days_ago(400), :buy(3, 35)), (:days_ago(380), :buy(2, 10))]
  for (when, step) in steps {
    history.push(
      (
        when,
        match step {
          :repair(pick) => :repair(pick)
          :correct_date(pick) => :correct_date(pick)
        },
      )
    )
  }

  play_all(terms, history)
}

fn world_after(terms: [Terms; 5], steps: [(When, Step)]) -> World {
  var world = new_world(terms)
  for (when, step) in steps {
    world.go_to(when)
    world.play(step)
  }

  world
}

fn reaches_as_far(account: Account, other: Account) -> Bool {
  last_days = updates.last_days(account)
  updates.last_days(other).all((id, day) => last_days.get(id) is some(reached) and reached >= day)
}

// This is about harm, and doesn't rely on the model.
test "a refund adds no updates, and buying again the packs that it undid loses none" (
  terms: [Terms; 5],
  steps: [(When, Step); 20],
) {
  set_time_limit(120s)
  world = world_after(terms, steps)
  for refunded in world.account.orders {
    var account = copy world.account
    account.refund(refunded.id)
    expect reaches_as_far(world.account, account)
    if refunded.item is :renewal(_) | :variant(_) { continue }

    for at, was in world.account.orders {
      if was.status is not :standing or account.orders[at].status is :standing { continue }
      again = Report { id: id_of("again-{at}"), item: was.item, paid_cents: was.paid_cents }
      _ = checkout.record(world.catalog, edit account, again, world.today.start_of_day())
    }

    expect reaches_as_far(account, world.account)
  }
}

// This is about harm, and doesn't rely on the model.
test "in any sequence, the same orders give the same last days, and none makes one earlier" (
  terms: [Terms; 5],
  steps: [(When, Step); 20],
  seed: u64,
) {
  set_time_limit(120s)
  reported = world_after(terms, steps).account
  var orders = copy reported.orders, rng = random.new(seed), account = Account()
  rng.shuffle(edit orders)
  for order in orders {
    before = copy account

    // Money is left out, since credit does depend on the sequence.
    account.add_order(Order { ..order, paid_cents: 0, credit_cents: 0, status: :standing }, [])
    expect reaches_as_far(account, before)
    if order.status is not :standing { account.refund(order.id) }
  }

  expect updates.last_days(account) == updates.last_days(reported)
}

// This is about harm, and doesn't rely on the model.
test "no change of prices or worths gets a quoted order refused" (
  terms: [Terms; 5],
  steps: [(When, Step); 10],
  price: SmallPrice,
  fee: SmallFee,
  worths: [SmallWorth?; 5],
) {
  set_time_limit(120s)
  quoted = world_after(terms, steps)
  var repriced = copy quoted.catalog
  for id, _ in quoted.on_sale { repriced.reprice_pack(id, price) }
  for at, id in pieces { repriced.set_prices_and_worth(id, fee, fee, worths[at]) }

  for release in quoted.published() {
    quote = for_release(quoted.catalog, quoted.account, release).quote else continue
    var world = World { ..quoted, catalog: copy repriced }
    world.pay(quote)
    expect for_release(world.catalog, world.account, release).granted
  }
}
