// What things cost a particular buyer.
import ./account { Account }
import ./catalog { Pack }
import ./values { Cents }

// The most that earlier purchases can put toward a pack. Only an upgrade gets any, which is a pack
// with some artwork that the buyer lacks. Otherwise buying a pack again would renew it for free.
pub fn credit_toward(account: Account, pack: Pack) -> Cents {
  if pack.artwork.all(id => account.owns(id)) { return 0 }
  min(account.ledger.unspent(pack.artwork), pack.price_cents)
}
