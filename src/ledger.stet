// Follows each cent that a buyer has paid for a pack, and which upgrade it has been credited
// toward.
import server/store
import ./values { Cents, Id }

// An order's position in its account.
pub type OrderNumber = Size

// Some cents that one order paid for one piece of artwork. A lot has room for only one upgrade, so
// crediting part of it splits it in two.
pub data Lot { order: OrderNumber, artwork: Id, cents: Cents, credited_to: OrderNumber? = none }

fn Lot.is_free_for(self, artwork: Set<Id>) -> Bool {
  @credited_to is none and artwork.has(@artwork)
}

pub type Ledger { pub readonly lots: List<Lot> = [] }
pub Ledger is store.Row

pub fn Ledger.new() -> Ledger { Ledger {} }

// What was paid for this artwork, and hasn't been credited toward anything.
pub fn Ledger.unspent(self, artwork: Set<Id>) -> Int {
  @lots.sum(lot => if lot.is_free_for(artwork) { lot.cents } else { 0 })
}

// The part of an order's payment that's for one piece of artwork.
pub data Share { artwork: Id, cents: Cents }

pub fn Ledger.deposit(edit self, order: OrderNumber, shares: [Share]) {
  for share in shares {
    @lots.push(Lot { order, artwork: share.artwork, cents: share.cents })
  }
}

// Credits the oldest unspent cents that were paid for this artwork.
pub fn Ledger.spend(edit self, upgrade: OrderNumber, artwork: Set<Id>, amount: Cents) {
  require amount <= @unspent(artwork)

  var lots = List<Lot>(), left = amount
  for lot in @lots {
    taken = if lot.is_free_for(artwork) { min(left, lot.cents) } else { 0 }
    if taken > 0 { lots.push(Lot { ..lot, cents: taken, credited_to: upgrade }) }
    if taken < lot.cents { lots.push(Lot { ..lot, cents: lot.cents - taken }) }
    left -= taken
  }

  @lots = lots
}

pub fn Ledger.upgrades_funded_by(self, order: OrderNumber) -> Set<OrderNumber> {
  var upgrades = Set<OrderNumber>()
  for lot in @lots {
    if lot.order == order and lot.credited_to is some(upgrade) { upgrades.add(upgrade) }
  }

  upgrades
}

// The order's cents have gone back to the buyer.
pub fn Ledger.withdraw(edit self, order: OrderNumber) { @lots.retain(lot => lot.order != order) }

// These upgrades have been undone, so the cents that they took can be credited again.
pub fn Ledger.free_credit(edit self, upgrades: Set<OrderNumber>) {
  for edit lot in @lots {
    if lot.credited_to is some(upgrade) and upgrades.has(upgrade) { lot.credited_to = none }
  }
}
