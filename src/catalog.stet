// What the artist sells. It knows nothing of buyers, whose rights name artwork and never a pack.
import error
import json { Json }
import server/store
import ./values { Cents, Id, Title }

pub type Kind = theme | icon_set | cursor
pub type Worth = Cents where it >= 1
pub type VariantCount = Int where 0 <= it <= 100

// One theme, icon set or cursor, which is the smallest thing that a buyer can own.
pub data Artwork is Json {
  title: Title,
  kind: Kind,
  worth_cents: Worth,  // What's paid for a pack is shared among its artwork in this proportion.
  included_variants: VariantCount,
  renewal_cents: Cents,
  variant_cents: Cents,
}

pub type Catalog { pub readonly artwork: store.Table<Text, Artwork> = store.Table() }
pub Catalog is store.Tables

pub fn Catalog.new() -> Catalog { Catalog {} }

pub fn Catalog.add_artwork(edit self, id: Id, take artwork: Artwork) {
  if @artwork.has(id) { fail id_taken() }
  @artwork.insert(id, artwork)
}

fn id_taken() -> error.Error { error.conflict("That id is in use.", code: "id_taken") }
