// One buyer's stored orders, and the ledger of what was paid for them. ownership.stet and
// updates.stet work out what those orders give the buyer.
import error
import json { Json }
import time { Date }
import server/store
import ./catalog { ArtworkIds }
import ./ledger { Ledger, Share, are_apart, credited_toward, free_for }
import ./rights {
  anniversary, counts_as_pack, day_of, entitles, has_bought, is_latest, keeps_rights, paid_through,
}
import ./values { Cents, Color, Id }

pub data Variant is Json { artwork: Id, color: Color }

// Some of a pack's pieces. It counts as a pack of just those.
pub data PackPart is Json { pack: Id, artwork: ArtworkIds }

// What an order is for.
pub type Item = pack(Id) | renewal(ArtworkIds) | variant(Variant) | part(PackPart)
pub Item is Json

pub fn Item.gives_artwork(self) -> Bool { self is :pack(_) | :part(_) }

// Only a standing order gives any rights. An upgrade is voided when a purchase that was credited
// toward it is refunded, but what was paid for it still counts as credit.
pub type Status = standing | refunded | voided

pub data Order is Json {
  id: Id,
  item: Item,
  artwork: ArtworkIds,
  purchased_on: Date,
  paid_cents: Cents,
  credit_cents: Cents,  // what earlier purchases put toward it
  status: Status = :standing,
}

// Whether it's a pack or a part that stands. The buyer owns the artwork of just these orders.
pub fn Order.gives_ownership(self) -> Bool { @item.gives_artwork() and @status is :standing }

// An account is one stored row, which these keep to a few megabytes.
pub const max_orders = 1_000
pub const max_ordered_artwork = 20_000

// The orders are in the sequence that they were reported.
pub type Account { pub readonly orders: List<Order> = [], pub readonly ledger: Ledger = Ledger() }
  // allow(slow-guard): `max_orders` and `max_ordered_artwork` keep it small.
  // The ledger has every cent that was paid for a pack or a part and not refunded, once, and no
  // others.
  claim every number, order in @orders {
    @ledger.lots.sum(lot => if lot.order == number { lot.cents } else { 0 })
      == if order.item is :pack(_) | :part(_) and order.status is not :refunded {
        order.paid_cents
      } else {
        0
      }
  }
  // allow(slow-guard): The same limits apply.
  // An order that stands has all of its credit from those cents, and no other order has any.
  claim every number, order in @orders {
    @ledger.lots.sum(lot => if lot.credited_to is some(it) and it == number {
      lot.cents
    } else {
      0
    }) == if order.status is :standing { order.credit_cents } else { 0 }
  }
  claim every lot in @ledger.lots { lot.order < @orders.size }
  claim every lot in @ledger.lots {
    if lot.credited_to is some(number) {
      number < @orders.size and @orders[number].status is :standing
    }
  }
  // Each cent is for artwork that its order had, and only goes to a later order that has it too.
  claim every lot in @ledger.lots { @orders[lot.order].artwork.has(lot.artwork) }
  claim every lot in @ledger.lots {
    if lot.credited_to is some(number) {
      lot.order < number and @orders[number].artwork.has(lot.artwork)
    }
  }
  // Only a refund changes an order.
  claim every method except [refund] {
    @orders.size >= (old @orders).size
      and every at, order in old @orders { identical(@orders[at], order) }
  }
  claim every method {
    if (old self).is_valid() { @is_valid() }
  }

pub Account is store.Row

// No two orders have the same id, and only a pack or a part has any lots. It's apart from the
// type's claims so that reading a stored account doesn't have to test it.
pub spec fn Account.is_valid(self) -> Bool {
  (every at, order in @orders, earlier in 0..at { @orders[earlier].id != order.id })
    and every lot in @ledger.lots {
      @orders.get(lot.order) is some(order) and counts_as_pack(order.item)
    }
}

pub fn Account.new() -> Account {
  claim result.is_valid()

  Account {}
}

pub fn Account.find_order(self, id: Str) -> read Order? {
  @orders.first_where(order => order.id == id)
}

// These are NOTES.md's limits. They're written out so that the claims check `max_orders` and
// `max_ordered_artwork`, and a slip in one of those can't change what's claimed too.
pub spec fn Account.has_room_for(self, pieces: Int) -> Bool {
  @orders.size < 1_000 and @orders.sum(order => order.artwork.size) + pieces <= 20_000
}

// `shares` are what later upgrades may take as credit.
pub fn Account.add_order(edit self, take order: Order, shares: [Share]) {
  require @find_order(order.id) is none
  require order.status is :standing
  require order.credit_cents <= @ledger.unspent(order.artwork)
  require shares.sum(share => share.cents)
    == if order.item.gives_artwork() { order.paid_cents } else { 0 }
  proved require every share in shares { order.artwork.has(share.artwork) }
  proved require counts_as_pack(order.item) or shares.is_empty()
  claim succeeds == (old self).has_room_for((old order).artwork.size)
  claim if succeeds {
    identical(@orders, old @orders + [old order])
  } else {
    identical(self, old self)
  }

  // A new order never takes anything away.
  claim @continues(old self) and @voids_only_by_refund(old self)
  claim keeps_rights(old @orders, @orders)

  // A pack, or a renewal of what's owned, gives every release up to a year after it was bought.
  claim every artwork in (old order).artwork, date: Date {
    adds_updates = counts_as_pack((old order).item)
      or ((old order).item is :renewal(_) and has_bought(old @orders, artwork))
    if succeeds and adds_updates and day_of(date) <= anniversary(day_of((old order).purchased_on)) {
      entitles(@orders, artwork, date)
    }
  }

  // However early it comes, a renewal adds a whole year to every day that the buyer had, unless
  // it's dated before another pack or renewal of that artwork.
  claim every artwork in (old order).artwork, had: Date, date: Date {
    is_renewed = succeeds and (old order).item is :renewal(_)
    if is_renewed
        and is_latest(old order, old @orders, artwork)
        and entitles(old @orders, artwork, had)
        and day_of(date) <= anniversary(day_of(had)) {
      entitles(@orders, artwork, date)
    }
  }

  // It leaves all other artwork as it was: whether it's owned, its updates and its credit.
  claim every id: Text {
    if not (old order).artwork.has(id) {
      has_bought(@orders, id) == has_bought(old @orders, id)
        and paid_through(@orders, id) == paid_through(old @orders, id)
    }
  }

  claim every other: Set<Id> {
    moves_no_cents = not counts_as_pack((old order).item) and (old order).credit_cents == 0
    if moves_no_cents or are_apart((old order).artwork, other) {
      free_for(@ledger.lots, other) == free_for((old @ledger).lots, other)
    }
  }

  ordered_artwork = @orders.sum(earlier => earlier.artwork.size) + order.artwork.size
  if @orders.size >= max_orders or ordered_artwork > max_ordered_artwork {
    fail error.conflict("This buyer has too many orders.", code: "too_many_orders")
  }

  @ledger.spend(@orders.size, order.artwork, order.credit_cents)
  @ledger.deposit(@orders.size, shares)
  @orders.push(order)
  prove every id: Text { paid_through(old @orders, id) <= paid_through(@orders, id) } by {
    rights.one_more_order(old @orders, old order, id)
  }

  prove every id: Text {
    if not (old order).artwork.has(id) {
      paid_through(@orders, id) == paid_through(old @orders, id)
    }
  } by {
    rights.other_artwork_is_untouched(old @orders, old order, id)
  }
}

// Refunding an order again changes nothing.
pub fn Account.refund(edit self, id: Str) {
  claim succeeds == any order in old @orders { order.id == id }
  claim if succeeds {
    any order in @orders { order.id == id and order.status is :refunded }
  }

  // It touches only that order, and the upgrades that it was credited toward.
  claim @orders.size == (old @orders).size
  claim every at, order in old @orders {
    identical(@orders[at], order) or order.id == id or any lot in (old @ledger).lots {
      lot.credited_to == at and (old @orders)[lot.order].id == id
    }
  }

  // Those upgrades aren't refunded too, so what was paid for them stays the buyer's.
  claim every at, order in old @orders {
    if @orders[at].status is :refunded { order.status is :refunded or order.id == id }
  }

  claim @continues(old self) and @voids_only_by_refund(old self)

  // The only credit that it takes away is what was paid for that order.
  claim every artwork: Set<Id> {
    if every lot in (old @ledger).lots { (old @orders)[lot.order].id != id } {
      free_for(@ledger.lots, artwork) >= free_for((old @ledger).lots, artwork)
    }
  }

  number = @orders.find_where(order => order.id == id)
    else fail error.new(404, "There's no such order.", code: "no_such_order")

  var undone = @ledger.upgrades_funded_by(number)
  undone.add(number)
  for at in 0..@orders.size {
    if undone.has(at) {
      @orders[at].status = if at == number { :refunded } else { :voided }
    }
  }

  @ledger.free_credit(undone)

  // Only the upgrades that still stand have any cents now.
  prove every lot in @ledger.lots {
    if lot.credited_to is some(upgrade) {
      upgrade < @orders.size and @orders[upgrade].status is :standing
    }
  }

  @ledger.withdraw(number)
  prove every at, order in @orders {
    credited_toward(@ledger.lots, at)
      == if order.status is :standing { order.credit_cents } else { 0 }
  } by {
    prove credited_toward(@ledger.lots, at)
      == if undone.has(at) { 0 } else { credited_toward((old @ledger).lots, at) }
    prove (order.status is :standing)
      == ((old @orders)[at].status is :standing and not undone.has(at))
    prove order.credit_cents == (old @orders)[at].credit_cents
  }
}

// Whether this account has all the orders of an earlier version, with no change but being undone.
pub fn Account.continues(self, earlier: Account) -> Bool {
  @orders.size >= earlier.orders.size
    and every at, was in earlier.orders { @orders[at].continues(was) }
}

fn Order.continues(self, was: Order) -> Bool {
  is_undone = @status is :refunded or (@status is :voided and was.status is :standing)
  self == was or (is_undone and Order { ..copy self, status: was.status } == was)
}

// Whether each order that's been voided since an earlier version had credit from one that's been
// refunded.
pub fn Account.voids_only_by_refund(self, earlier: Account) -> Bool {
  every at, was in earlier.orders {
    is_voided = was.status is :standing and @orders.get(at)?.status == :voided
    not is_voided or earlier.ledger.lots.any(lot => {
      lot.credited_to == at and @orders.get(lot.order)?.status == :refunded
    })
  }
}
