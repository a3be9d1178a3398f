// Plain values for the tests that call the service's functions without a server.
import time { Date }
import ./catalog { Artwork, Listing }
import ./values { Id, Price }

pub const march = Date { year: 2027, month: 3, day: 1 }

// A test that depends on one of these terms sets it, as in `Artwork { ..plain_artwork, … }`.
pub const plain_artwork = Artwork {
  title: "A",
  kind: :theme,
  worth_cents: 1,
  included_variants: 0,
  renewal_cents: 0,
  variant_cents: 0,
}

pub fn id_of(text: Str) -> Id { Id.of(text) else panic("that's no id") }

pub fn listing(id: Str, price_cents: Price = 100) -> Listing {
  Listing { id: id_of(id), title: "P", price_cents }
}
