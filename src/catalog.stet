// What the artist sells. It knows nothing of buyers, whose rights name artwork and never a pack.
import error
import json { Json }
import server/store
import ./values { Cents, Id, Title }

pub type Kind = theme | icon_set | cursor
pub type Worth = Cents where it >= 1
pub type VariantCount = Int where 0 <= it <= 100

// One theme, icon set or cursor, which is the smallest thing that a buyer can own.
pub data Artwork is Json {
  title: Title,
  kind: Kind,
  worth_cents: Worth,  // What's paid for a pack is shared among its artwork in this proportion.
  included_variants: VariantCount,
  renewal_cents: Cents,
  variant_cents: Cents,
}

pub type ArtworkIds = Set<Id> where 1 <= it.size <= 500, "must name 1 to 500 pieces of artwork"

// What the artist chooses about any new pack, however it comes about.
pub data Listing is Json { id: Id, title: Title, price_cents: Cents }

// Some artwork that's sold together. Which artwork that is never changes.
pub data Pack is Json { title: Title, price_cents: Cents, artwork: ArtworkIds }

// A piece of artwork's home is the one pack that it's sold in.
pub data PackIndexes { home: store.Index<Text> }

pub PackIndexes is store.Indexes<Text, Pack> {
  fn add_keys(edit self, _id: Text, pack: Pack) {
    for artwork_id in pack.artwork { @home.add_unique(artwork_id) }
  }
}

pub type Catalog {
  pub readonly artwork: store.Table<Text, Artwork> = store.Table(),
  pub readonly packs: store.Table<Text, Pack, store.InMemory, PackIndexes> = store.Table(),
}

pub Catalog is store.Tables

pub fn Catalog.new() -> Catalog { Catalog {} }

pub fn Catalog.find_artwork(self, id: Str) -> Artwork {
  @artwork.get(id) else fail error.new(404, "There's no such artwork.", code: "no_such_artwork")
}

pub fn Catalog.find_pack(self, id: Str) -> Pack {
  @packs.get(id) else fail error.new(404, "There's no such pack.", code: "no_such_pack")
}

// Returns none if the artwork hasn't been put in a pack yet.
pub fn Catalog.home_of(self, artwork_id: Str) -> Text? {
  (pack_id, _) = try @packs.find(it => it.home, artwork_id)
  pack_id
}

pub fn Catalog.add_artwork(edit self, id: Id, take artwork: Artwork) {
  if @artwork.has(id) { fail id_taken() }
  @artwork.insert(id, artwork)
}

pub fn Catalog.reprice_artwork(edit self, id: Str, renewal_cents: Cents, variant_cents: Cents) {
  @artwork.put(id, Artwork { ..@find_artwork(id), renewal_cents, variant_cents })
}

pub fn Catalog.add_pack(edit self, listing: Listing, artwork: ArtworkIds) {
  for id in artwork {
    _ = @find_artwork(id)
    if @home_of(id) is not none {
      fail error.conflict("Some of that artwork is in another pack.", code: "already_packed")
    }
  }

  if @packs.has(listing.id) { fail id_taken() }
  @packs.insert(listing.id, Pack {
    title: listing.title,
    price_cents: listing.price_cents,
    artwork,
  })
}

pub fn Catalog.reprice_pack(edit self, id: Str, price_cents: Cents) {
  @packs.put(id, Pack { ..@find_pack(id), price_cents })
}

fn id_taken() -> error.Error { error.conflict("That id is in use.", code: "id_taken") }
