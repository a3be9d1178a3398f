// A slow model of one buyer's rights and credit, written from SPEC.md and NOTES.md. It calls none
// of the service's code. Time is in months, every piece of artwork is worth the same, and each cent
// is an object of its own.

pub type Bought = pack | renewal | color(Text)

pub data Purchase {
  bought: Bought,
  artwork: List<Text>,
  month: Int,
  is_refunded: Bool = false,
  is_voided: Bool = false,
}

data Cent { purchase: Int, artwork: Text, spent_on: Int? = none }

pub type Buyer {
  pub readonly purchases: List<Purchase> = [],
  cents: List<Cent> = [],
  free_colors: Set<(Text, Text)> = Set(),
}

pub fn Buyer.new() -> Buyer { Buyer {} }

fn Purchase.counts_for(self, artwork: Text) -> Bool {
  not @is_refunded and not @is_voided and @artwork.has(artwork)
}

pub fn Buyer.owns(self, artwork: Text) -> Bool {
  @purchases.any(purchase => purchase.bought is :pack and purchase.counts_for(artwork))
}

// Each purchase reaches a year ahead, and a year more for each renewal since. The furthest counts.
pub fn Buyer.last_month(self, artwork: Text) -> Int? {
  if not @owns(artwork) { return none }
  var reached = List<Int>()
  for at, purchase in @purchases {
    if purchase.bought is :color(_) or not purchase.counts_for(artwork) { continue }
    renewals =
      @purchases[at + 1..].count(next => next.bought is :renewal and next.counts_for(artwork))
    reached.push(purchase.month + 12 * (1 + renewals))
  }

  reached.max()
}

pub fn Buyer.may_have(self, artwork: Text, month: Int) -> Bool {
  @last_month(artwork) is some(last) and month <= last
}

pub data Offer { artwork: List<Text>, price: Int, is_bundle: Bool }

// Each renewal costs 4.
fn Buyer.cost(self, bought: [Offer], missing: [Text]) -> Int {
  bought.sum(offer => offer.price - @credit(offer.artwork, offer.price))
    + 4 * missing.count(id => not bought.any(offer => offer.artwork.has(id)))
}

pub fn Buyer.price_of(self, missing: [Text], on_sale: [Offer]) -> Int {
  lacking = missing.filter(id => not @owns(id))
  var price = @cost(
    on_sale.filter(offer => not offer.is_bundle and lacking.any(id => offer.artwork.has(id))),
    missing,
  )
  for offer in on_sale {
    if offer.is_bundle and not lacking.is_empty() and lacking.all(id => offer.artwork.has(id)) {
      price = min(price, @cost([offer], missing))
    }
  }

  price
}

pub fn Buyer.credit(self, artwork: [Text], price: Int) -> Int {
  if artwork.all(id => @owns(id)) { return 0 }
  min(price, @cents.count(cent => cent.spent_on is none and artwork.has(cent.artwork)))
}

pub fn Buyer.buy(edit self, take purchase: Purchase, paid: Int, credit: Int) {
  number = @purchases.size
  for _ in 0..credit {
    at = @cents.find_where(cent => cent.spent_on is none and purchase.artwork.has(cent.artwork))
      else panic("the service gave credit that the buyer doesn't have")
    @cents[at].spent_on = number
  }

  if purchase.bought is :pack {
    added = purchase.artwork.filter(id => not @owns(id))
    paid_for = if added.is_empty() { copy purchase.artwork } else { added }
    for at, artwork in paid_for {
      for cent in 0..paid {
        if cent % paid_for.size == at { @cents.push(Cent { purchase: number, artwork }) }
      }
    }
  }

  @purchases.push(purchase)
}

pub fn Buyer.refund(edit self, number: Int) {
  @purchases[number].is_refunded = true
  for cent in @cents {
    if cent.purchase == number and cent.spent_on is some(upgrade) {
      @purchases[upgrade].is_voided = true
    }
  }

  @cents.retain(cent => cent.purchase != number)
  for edit cent in @cents {
    upgrade = cent.spent_on else continue
    if @purchases[upgrade].is_refunded or @purchases[upgrade].is_voided { cent.spent_on = none }
  }
}

// Each piece of artwork includes one variant.
pub fn Buyer.ask_for_color(edit self, artwork: Text, color: Text) -> Bool {
  if not @owns(artwork) { return false }
  if @purchases.any(each => each.bought == :color(color) and each.counts_for(artwork)) {
    return true
  }

  if not @free_colors.any(((id, _)) => id == artwork) { @free_colors.add((artwork, color)) }
  @free_colors.has((artwork, color))
}
