// How much of what a buyer has paid can go toward a pack or a part. Quotes offer this credit, and
// reports are held to it.
import ./account { Account }
import ./ledger { are_unspent, free_for }
import ./ownership
import ./rights { has_bought }
import ./values { Id }

// A pack that's wholly owned can take no credit. Any other can take the unspent cents that were
// paid for its own artwork.
pub spec fn usable_credit(account: Account, artwork: Set<Id>) -> Int {
  if every id in artwork { has_bought(account.orders, id) } { return 0 }
  free_for(account.ledger.lots, artwork)
}

// What a price needs to know of an account. A quote may price 600 packs, and works this out once.
pub type Holdings { pub readonly owned: Set<Id>, unspent: Map<Id, Int> }

pub spec fn Holdings.are_of(self, account: Account) -> Bool {
  are_unspent(@unspent, account.ledger.lots)
    and every id: Id { @owned.has(id) == has_bought(account.orders, id) }
}

pub fn holdings_of(account: Account) -> Holdings {
  claim result.are_of(account)

  Holdings { owned: ownership.owned_artwork(account), unspent: account.ledger.unspent_by_artwork() }
}

// The most that earlier purchases can put toward a pack of this artwork, whatever its price. Only
// an upgrade gets any, which is a pack with some artwork that the buyer lacks. Otherwise buying a
// pack again would renew it for free.
pub fn Holdings.credit_toward(self, artwork: Set<Id>) -> Int {
  claim every account: Account {
    if @are_of(account) { result == usable_credit(account, artwork) }
  }

  if @owned.has_all(artwork) { return 0 }
  artwork.keys().sum(id => @unspent.get(id) else 0)
}

pub fn credit_toward(account: Account, artwork: Set<Id>) -> Int {
  claim result == usable_credit(account, artwork)

  holdings_of(account).credit_toward(artwork)
}
