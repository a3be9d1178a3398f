// A slow model of one buyer's rights and credit, written from SPEC.md and NOTES.md. It calls none
// of the service's code. It has a calendar of its own, and each cent is an object of its own.

// The year, the month and the day of the month.
pub type Day = (Int, Int, Int)

fn years_after(day: Day, years: Int) -> Day {
  (day.0 + years, day.1, if day.1 == 2 { min(day.2, 28) } else { day.2 })
}

// They're small, so that ties and odd cents are common.
pub type SmallWorth = Int where 1 <= it <= 7
pub type SmallFee = Int where 0 <= it <= 9
pub type FewVariants = Int where 0 <= it <= 2

// What the artist has set for one piece of artwork.
pub data Terms { worth: SmallWorth, included: FewVariants, renewal: SmallFee, variant: SmallFee }

// A part is a pack of just the pieces that it names.
pub type Bought = pack | renewal | color(Text)

pub data Purchase {
  bought: Bought,
  artwork: List<Text>,
  day: Day,
  is_refunded: Bool = false,
  is_voided: Bool = false,
}

data Cent { purchase: Int, artwork: Text, spent_on: Int? = none }

pub type Buyer {
  pub terms: Map<Text, Terms>,
  pub readonly purchases: List<Purchase> = [],
  cents: List<Cent> = [],
  free_colors: Set<(Text, Text)> = Set(),
}

pub fn Buyer.new(take terms: Map<Text, Terms>) -> Buyer { Buyer { terms } }

fn Purchase.counts_for(self, artwork: Text) -> Bool {
  not @is_refunded and not @is_voided and @artwork.has(artwork)
}

pub fn Buyer.owns(self, artwork: Text) -> Bool {
  @purchases.any(purchase => purchase.bought is :pack and purchase.counts_for(artwork))
}

// Each purchase reaches a year ahead, and a year more for each renewal since. The furthest counts.
// They go by date, with packs before renewals of the same date. An undone pack counts as if it were
// bought no later than the last one that stands.
pub fn Buyer.last_day(self, artwork: Text) -> Day? {
  packs = @purchases.filter(each => each.bought is :pack and each.counts_for(artwork))
  last_bought = try packs.map(each => each.day).max()
  by_date = @purchases.sorted_by(each => (each.day, each.bought is :renewal))
  var reached = List<Day>()
  for at, purchase in by_date {
    is_pack = purchase.bought is :pack and purchase.artwork.has(artwork)
    if not (is_pack or (purchase.bought is :renewal and purchase.counts_for(artwork))) { continue }
    renewals = by_date[at + 1..].count(next => next.bought is :renewal and next.counts_for(artwork))
    start = if is_pack and purchase.day > last_bought { last_bought } else { purchase.day }
    reached.push(years_after(start, 1 + renewals))
  }

  reached.max()
}

pub fn Buyer.may_have(self, artwork: Text, day: Day) -> Bool {
  @last_day(artwork) is some(last) and day <= last
}

// A release with every date that it has had, of which it shows the last.
pub data Published { artwork: List<Text>, days: List<Day>, repairs: Text? = none }

pub data History { releases: Map<Text, Published> = Map() }

fn Published.day(self) -> Day { @days[@days.size - 1] }

pub fn History.day_of(self, id: Text) -> Day { @releases[id].day() }

// Returns false, and changes nothing, if some repair would then come before what it repairs.
pub fn History.correct_date(edit self, id: Text, day: Day) -> Bool {
  @releases[id].days.push(day)
  is_in_order = @releases.all((_, each) => {
    repaired = each.repairs else return true
    @day_of(repaired) <= each.day()
  })

  if not is_in_order { _ = @releases[id].days.pop() }
  is_in_order
}

// A repair goes with what it repairs. Any other release stays with whoever its dates have given it.
pub fn History.grants(self, buyer: Buyer, id: Text, artwork: Text) -> Bool {
  release = @releases[id]
  if release.repairs is some(repaired) { return @grants(buyer, repaired, artwork) }
  release.days.any(day => buyer.may_have(artwork, day))
}

pub data Offer { id: Text, artwork: List<Text>, price: Int, is_bundle: Bool, is_part: Bool = false }

pub fn Buyer.renewal_price(self, artwork: [Text]) -> Int {
  artwork.sum(id => Int(@terms[id].renewal))
}

// One way to get some missing artwork. Each part is under its pack's id.
pub data Plan { packs: Set<Text>, parts: Map<Text, List<Text>>, renewed: List<Text>, cost: Int }

fn Buyer.buying(self, bought: [Offer], missing: [Text]) -> Plan {
  renewed = missing.filter(id => not bought.any(offer => offer.artwork.has(id)))
  cost = bought.sum(offer => @due(offer)) + @renewal_price(renewed)
  packs = Set.of(bought.filter(offer => not offer.is_part).map(offer => offer.id))
  parts = Map.of(bought.filter(offer => offer.is_part), offer => (offer.id, offer.artwork))
  Plan { packs, parts, renewed, cost }
}

// Returns the pack or its part, whichever is the cheaper way to the pack's missing pieces. It's the
// pack in a tie, or if the buyer lacks none of those.
fn Buyer.cheaper_way(self, offer: Offer, missing: [Text]) -> Offer {
  wanted = missing.filter(id => offer.artwork.has(id))
  part = @part_of(offer) else return offer
  if wanted.all(id => @owns(id)) { return offer }
  if @buying([part], wanted).cost < @buying([offer], wanted).cost { part } else { offer }
}

pub fn Buyer.plan_for(self, missing: [Text], on_sale: [Offer]) -> Plan {
  packs = on_sale.filter(offer => {
    wanted = missing.filter(id => offer.artwork.has(id))
    not offer.is_bundle
      and (wanted.any(id => not @owns(id)) or @due(offer) < @renewal_price(wanted))
  })

  lacking = missing.filter(id => not @owns(id))
  var plan = @buying(packs.map(offer => @cheaper_way(offer, missing)), missing)
  for offer in on_sale.sorted_by(offer => offer.id) {
    if not offer.is_bundle or lacking.any(id => not offer.artwork.has(id)) { continue }
    other = @buying([@cheaper_way(offer, missing)], missing)
    if lacking.is_empty() and not other.renewed.is_empty() { continue }
    if other.cost < plan.cost { plan = other }
  }

  plan
}

pub fn Buyer.unspent(self, artwork: [Text]) -> Int {
  @cents.count(cent => cent.spent_on is none and artwork.has(cent.artwork))
}

// The most that a report may take.
pub fn Buyer.credit(self, artwork: [Text]) -> Int {
  if artwork.all(id => @owns(id)) { 0 } else { @unspent(artwork) }
}

pub fn Buyer.due(self, offer: Offer) -> Int { max(offer.price - @credit(offer.artwork), 0) }

// What the buyer lacks of a pack, at the fewest cents that are no less than its share by worth.
// There's none unless they own some of the pack and lack some.
pub fn Buyer.part_of(self, offer: Offer) -> Offer? {
  artwork = offer.artwork.filter(id => not @owns(id))
  if artwork.is_empty() or artwork == offer.artwork { return none }
  var price = 0
  while price * @worth(offer.artwork) < offer.price * @worth(artwork) { price += 1 }
  Offer { ..offer, artwork, price, is_part: true }
}

fn Buyer.worth(self, artwork: [Text]) -> Int { artwork.sum(id => Int(@terms[id].worth)) }

// Hands out one cent at a time, each to the first of the pieces that are furthest below their due.
fn Buyer.shares(self, artwork: [Text], paid: Int) -> List<Int> {
  whole = @worth(artwork)
  var shares = List.filled(artwork.size, 0)
  for _ in 0..paid {
    owed = List.filled_by(artwork.size, at => paid * @terms[artwork[at]].worth - shares[at] * whole)
    shares[owed.find_where(each => each == owed.max()) else panic("there's some artwork")] += 1
  }

  shares
}

pub fn Buyer.buy(edit self, take purchase: Purchase, paid: Int, credit: Int) {
  number = @purchases.size
  for _ in 0..credit {
    at = @cents.find_where(cent => cent.spent_on is none and purchase.artwork.has(cent.artwork))
      else panic("the service gave credit that the buyer doesn't have")
    @cents[at].spent_on = number
  }

  if purchase.bought is :pack {
    added = purchase.artwork.filter(id => not @owns(id))
    paid_for = if added.is_empty() { copy purchase.artwork } else { added }
    for at, share in @shares(paid_for, paid) {
      for _ in 0..share {
        @cents.push(Cent { purchase: number, artwork: paid_for[at] })
      }
    }
  }

  @purchases.push(purchase)
}

pub fn Buyer.refund(edit self, number: Int) {
  @purchases[number].is_refunded = true
  for cent in @cents {
    if cent.purchase == number and cent.spent_on is some(upgrade) {
      @purchases[upgrade].is_voided = true
    }
  }

  @cents.retain(cent => cent.purchase != number)
  for edit cent in @cents {
    upgrade = cent.spent_on else continue
    if @purchases[upgrade].is_refunded or @purchases[upgrade].is_voided { cent.spent_on = none }
  }
}

// The numbers of the renewals and colors that count for some artwork, but none that's owned.
pub fn Buyer.idle(self) -> List<Int> {
  List.filled_by(@purchases.size, number => number).filter(number => {
    purchase = @purchases[number]
    counted = purchase.artwork.filter(id => purchase.counts_for(id))
    purchase.bought is not :pack and not counted.is_empty() and not counted.any(id => @owns(id))
  })
}

pub fn Buyer.included_left(self, artwork: Text) -> Int {
  @terms[artwork].included - @free_colors.count(((id, _)) => id == artwork)
}

// It's only theirs to use while they own the artwork.
pub fn Buyer.has_color(self, artwork: Text, color: Text) -> Bool {
  @free_colors.has((artwork, color))
    or @purchases.any(each => each.bought == :color(color) and each.counts_for(artwork))
}

pub fn Buyer.ask_for_color(edit self, artwork: Text, color: Text) -> Bool {
  if not @owns(artwork) { return false }
  if not @has_color(artwork, color) and @included_left(artwork) > 0 {
    @free_colors.add((artwork, color))
  }

  @has_color(artwork, color)
}

pub fn Buyer.price_of_color(self, artwork: Text, color: Text, on_sale: [Offer]) -> Int {
  is_free = @has_color(artwork, color) or @included_left(artwork) > 0
  (if @owns(artwork) { 0 } else { @plan_for([artwork], on_sale).cost })
    + (if is_free { 0 } else { @terms[artwork].variant })
}
