// Follows each cent that a buyer has paid for a pack or a part, and which upgrade it has been
// credited toward.
import server/store
import ./values { Cents, Id }

// An order's position in its account.
pub type OrderNumber = Size

// Some cents that one order paid for one piece of artwork. A lot has room for only one upgrade, so
// crediting some of it splits it in two.
pub data Lot { order: OrderNumber, artwork: Id, cents: Cents, credited_to: OrderNumber? = none }

fn Lot.is_free_for(self, artwork: Set<Id>) -> Bool {
  @credited_to is none and artwork.has(@artwork)
}

pub type Ledger { pub readonly lots: List<Lot> = [] }
pub Ledger is store.Row

pub fn Ledger.new() -> Ledger { Ledger {} }

pub spec fn paid_by(lots: [Lot], order: Int) -> Int {
  lots.sum(lot => if lot.order == order { lot.cents } else { 0 })
}

pub spec fn credited_toward(lots: [Lot], upgrade: Int) -> Int {
  lots.sum(lot => if lot.credited_to is some(it) and it == upgrade { lot.cents } else { 0 })
}

pub spec fn free_for(lots: [Lot], artwork: Set<Id>) -> Int {
  lots.sum(lot => if lot.credited_to is none and artwork.has(lot.artwork) { lot.cents } else { 0 })
}

pub spec fn are_apart(a: Set<Id>, b: Set<Id>) -> Bool {
  every id in a { not b.has(id) }
}

// What was paid for this artwork, and hasn't been credited toward anything.
pub fn Ledger.unspent(self, artwork: Set<Id>) -> Int {
  claim result == free_for(@lots, artwork) and result >= 0

  @lots.sum(lot => if lot.is_free_for(artwork) { lot.cents } else { 0 })
}

// Whether the amounts for any pieces add up to what's unspent for them.
pub spec fn are_unspent(amounts: Map<Id, Int>, lots: [Lot]) -> Bool {
  every wanted: Set<Id> { total_for(amounts, wanted.keys()) == free_for(lots, wanted) }
}

pub spec fn total_for(amounts: Map<Id, Int>, ids: [Id]) -> Int {
  ids.sum(id => amounts.get(id) else 0)
}

// What's unspent for each piece, so that many packs can be priced with one pass over the lots.
pub fn Ledger.unspent_by_artwork(self) -> Map<Id, Int> {
  claim are_unspent(result, @lots)

  var amounts = Map<Id, Int>()
  for at, lot in @lots {
    invariant are_unspent(amounts, @lots[..at])

    if lot.credited_to is not none { continue }
    spec before = amounts
    amounts[lot.artwork] = (amounts.get(lot.artwork) else 0) + lot.cents
    prove every wanted: Set<Id> {
      total_for(amounts, wanted.keys())
        == total_for(before, wanted.keys()) + if wanted.has(lot.artwork) { lot.cents } else { 0 }
    } by {
      adds_once(before, amounts, wanted.keys(), lot)
    }
  }

  amounts
}

proof fn adds_once(before: Map<Id, Int>, after: Map<Id, Int>, ids: [Id], lot: Lot) {
  require every at, id in ids, earlier in 0..at { ids[earlier] != id }
  require every id: Id {
    (after.get(id) else 0)
      == (before.get(id) else 0) + if id == lot.artwork { lot.cents } else { 0 }
  }

  claim total_for(after, ids)
    == total_for(before, ids) + if ids.has(lot.artwork) { lot.cents } else { 0 }

  if not ids.is_empty() { adds_once(before, after, ids[..ids.size - 1], lot) }
}

// The cents of an order's payment that are for one piece of artwork.
pub data Share { artwork: Id, cents: Cents }

pub fn Ledger.deposit(edit self, order: OrderNumber, shares: [Share]) {
  claim every n: Int {
    paid_by(@lots, n)
      == paid_by(old @lots, n) + if n == order { shares.sum(share => share.cents) } else { 0 }
  }

  claim every n: Int { credited_toward(@lots, n) == credited_toward(old @lots, n) }
  claim every wanted: Set<Id> {
    free_for(@lots, wanted)
      == free_for(old @lots, wanted)
        + shares.sum(share => if wanted.has(share.artwork) { share.cents } else { 0 })
  }

  for share in shares {
    @lots.push(Lot { order, artwork: share.artwork, cents: share.cents })
  }
}

// Credits the oldest unspent cents that were paid for this artwork.
pub fn Ledger.spend(edit self, upgrade: OrderNumber, artwork: Set<Id>, amount: Cents) {
  require amount <= @unspent(artwork)
  claim every n: Int { paid_by(@lots, n) == paid_by(old @lots, n) }
  claim every n: Int {
    credited_toward(@lots, n)
      == credited_toward(old @lots, n) + if n == upgrade { amount } else { 0 }
  }

  claim every lot in @lots {
    any earlier in old @lots {
      is_taken =
        earlier.credited_to is none and lot.credited_to == upgrade and artwork.has(lot.artwork)
      lot.order == earlier.order
        and lot.artwork == earlier.artwork
        and (is_taken or lot.credited_to == earlier.credited_to)
    }
  }

  claim free_for(@lots, artwork) == free_for(old @lots, artwork) - amount
  claim every other: Set<Id> {
    if amount == 0 or are_apart(artwork, other) {
      free_for(@lots, other) == free_for(old @lots, other)
    }
  }

  var lots = List<Lot>(), left = amount
  for at, lot in @lots {
    invariant left == max(amount - free_for(@lots[..at], artwork), 0)
    invariant free_for(lots, artwork) == free_for(@lots[..at], artwork) - (amount - left)
    invariant every n: Int { paid_by(lots, n) == paid_by(@lots[..at], n) }
    invariant every n: Int {
      credited_toward(lots, n)
        == credited_toward(@lots[..at], n) + if n == upgrade { amount - left } else { 0 }
    }

    invariant every other: Set<Id> {
      if amount == 0 or are_apart(artwork, other) {
        free_for(lots, other) == free_for(@lots[..at], other)
      }
    }

    taken = if lot.is_free_for(artwork) { min(left, lot.cents) } else { 0 }
    if taken > 0 { lots.push(Lot { ..lot, cents: taken, credited_to: upgrade }) }
    if taken < lot.cents { lots.push(Lot { ..lot, cents: lot.cents - taken }) }
    left -= taken
  }

  @lots = lots
}

pub fn Ledger.upgrades_funded_by(self, order: OrderNumber) -> Set<OrderNumber> {
  claim every lot in @lots {
    if lot.order == order and lot.credited_to is some(upgrade) { result.has(upgrade) }
  }

  claim every n: OrderNumber {
    result.has(n) == any lot in @lots { lot.order == order and lot.credited_to == n }
  }

  var upgrades = Set<OrderNumber>()
  for lot in @lots {
    if lot.order == order and lot.credited_to is some(upgrade) { upgrades.add(upgrade) }
  }

  upgrades
}

// These upgrades have been undone, so the cents that they took can be credited again.
pub fn Ledger.free_credit(edit self, upgrades: Set<OrderNumber>) {
  claim @lots.size == (old @lots).size
  claim every at, lot in @lots {
    earlier = (old @lots)[at]
    is_freed = earlier.credited_to is some(upgrade) and upgrades.has(upgrade)
    lot.order == earlier.order
      and lot.artwork == earlier.artwork
      and lot.credited_to == if is_freed { none } else { earlier.credited_to }
  }

  claim every n: Int { paid_by(@lots, n) == paid_by(old @lots, n) }
  claim every n: OrderNumber {
    credited_toward(@lots, n) == if upgrades.has(n) { 0 } else { credited_toward(old @lots, n) }
  }

  claim every artwork: Set<Id> { free_for(@lots, artwork) >= free_for(old @lots, artwork) }

  for edit lot in @lots {
    if lot.credited_to is some(upgrade) and upgrades.has(upgrade) { lot.credited_to = none }
  }
}

// The order's cents have gone back to the buyer, so no upgrade may still be counting on them.
pub fn Ledger.withdraw(edit self, order: OrderNumber) {
  proved require every lot in @lots { lot.order != order or lot.credited_to is none }
  claim every n: Int {
    paid_by(@lots, n) == if n == order { 0 } else { paid_by(old @lots, n) }
  }

  claim every n: Int { credited_toward(@lots, n) == credited_toward(old @lots, n) }
  claim if every lot in old @lots { lot.order != order } { identical(@lots, old @lots) }

  @lots.retain(lot => lot.order != order)
}
