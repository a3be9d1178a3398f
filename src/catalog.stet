// What the artist sells. It knows nothing of buyers, whose rights name artwork and never a pack.
import error
import format { Flat }
import json { Json }
import time { Date }
import server/store
import ./values { Price, Id, Title }

pub type Kind = theme | icon_set | cursor
pub type Worth = Price where it >= 1
pub type VariantCount = Int where 0 <= it <= 100

// One theme, icon set or cursor, which is the smallest thing that a buyer can own.
pub data Artwork is Json {
  title: Title,
  kind: Kind,
  worth_cents: Worth,  // What's paid for a pack is shared among its artwork in this proportion.
  included_variants: VariantCount,
  renewal_cents: Price,
  variant_cents: Price,
}

pub type ArtworkIds = Set<Id> where 1 <= it.size <= 500, "must name 1 to 500 pieces of artwork"

// What the artist chooses about any new pack, however it comes about.
pub data Listing is Json { id: Id, title: Title, price_cents: Price }

// A pack whose artwork the artist names, either by itself or in a split.
pub data NewPack is Json { listing: Flat<Listing>, artwork: ArtworkIds }

pub type Origin = original | merge | split | bundle

// Some artwork that's sold together. Which artwork that is never changes, so a merge or a split
// makes new packs and takes the old ones off sale.
pub data Pack is Json {
  title: Title,
  price_cents: Price,
  artwork: ArtworkIds,
  origin: Origin,
  made_from: Set<Id>,
  is_on_sale: Bool = true,
}

pub spec fn Pack.is_home_of(self, artwork: Str) -> Bool {
  @is_on_sale and @origin is not :bundle and @artwork.has(artwork)
}

// These have only the packs that are on sale. A piece of artwork's home is the one pack that it's
// sold in, apart from bundles.
pub data PackIndexes { home: store.Index<Text>, bundles: store.Index<Text> }

pub PackIndexes is store.Indexes<Text, Pack> {
  fn add_keys(edit self, _id: Text, pack: Pack) {
    claim every id: Text {
      @home.has(id) == ((old @home).has(id) or pack.is_home_of(id))
    }

    claim every id: Text {
      if @bundles.has(id) { (old @bundles).has(id) or pack.is_on_sale }
    }

    if not pack.is_on_sale { return }
    for id in pack.artwork {
      if pack.origin is :bundle { @bundles.add(id) } else { @home.add_unique(id) }
    }
  }
}

// A version of all the artwork in a pack. A repair has the pack and the `counts_as_of` of the
// release that it repairs, and those two alone decide who is entitled to it. Any other release
// counts as of the earliest date that it has had, so that a correction takes it from nobody.
pub data Release is Json { pack: Id, released_on: Date, counts_as_of: Date, repairs: Id? }

pub fn Release.may_repair(self, repaired: Release) -> Bool {
  @pack == repaired.pack
    and @counts_as_of == repaired.counts_as_of
    and @released_on >= repaired.released_on
}

pub data ReleaseIndexes { pack: store.Index<Text>, repairs: store.Index<Text> }

pub ReleaseIndexes is store.Indexes<Text, Release> {
  fn add_keys(edit self, _id: Text, release: Release) {
    @pack.add(release.pack)
    if release.repairs is some(repaired_id) { @repairs.add(repaired_id) }
  }
}

pub type Catalog {
  pub readonly artwork: store.Table<Text, Artwork> = store.Table(),
  pub readonly packs: store.Table<Text, Pack, store.InMemory, PackIndexes> = store.Table(),
  pub readonly releases: store.Table<Text, Release, store.InMemory, ReleaseIndexes> = store.Table(),
}

pub Catalog is store.Tables

pub fn Catalog.new() -> Catalog { Catalog {} }

pub spec fn Catalog.is_in(self, pack_id: Text, artwork: Text) -> Bool {
  @packs.row(pack_id) is some(pack) and pack.artwork.has(artwork)
}

pub spec fn Catalog.is_home(self, pack_id: Text, artwork: Text) -> Bool {
  @packs.row(pack_id) is some(pack) and pack.is_home_of(artwork)
}

pub spec fn Catalog.sells(self, artwork: Text) -> Bool {
  any pack_id: Text { @is_home(pack_id, artwork) }
}

// Artwork that's in any pack, even an old one or a bundle, has a home.
pub spec fn Catalog.sells_all(self) -> Bool {
  every pack_id: Text, artwork: Text {
    if @is_in(pack_id, artwork) { @sells(artwork) }
  }
}

pub spec fn Catalog.has_one_home_each(self) -> Bool {
  every a: Text, b: Text, artwork: Text {
    if @is_home(a, artwork) and @is_home(b, artwork) { a == b }
  }
}

pub spec fn Catalog.knows_all(self) -> Bool {
  every pack_id: Text, artwork: Text {
    if @is_in(pack_id, artwork) { @artwork.row(artwork) is not none }
  }
}

// Nothing checks this as the server runs. `State.rules` proves that every change keeps it true.
pub spec fn Catalog.is_valid(self) -> Bool {
  @sells_all() and @has_one_home_each() and @knows_all()
}

pub spec fn Catalog.is_repair_of(self, id: Text, repaired_id: Text) -> Bool {
  @releases.row(id) is some(release) and release.repairs is some(it) and it == repaired_id
}

// Nothing checks this of every release either, and `State.rules` proves the same of it.
pub spec fn Catalog.has_valid_releases(self) -> Bool {
  every id: Text {
    if @releases.row(id) is some(release) {
      release.counts_as_of <= release.released_on
        and if release.repairs is some(repaired_id) {
          @releases.row(repaired_id) is some(repaired) and release.may_repair(repaired)
        }
    }
  }
}

// How things stand partway through a merge or a split, while this artwork waits for a new home.
spec fn Catalog.is_valid_without(self, homeless: Set<Id>) -> Bool {
  @has_one_home_each() and every pack_id: Text, artwork: Text {
    (not @is_in(pack_id, artwork) or homeless.has(artwork) or @sells(artwork))
      and not (@is_home(pack_id, artwork) and homeless.has(artwork))
  }
}

pub fn Catalog.find_artwork(self, id: Str) -> Artwork {
  claim succeeds == (@artwork.row(id) is not none)
  claim if succeeds { @artwork.row(id) == some(result) }

  @artwork.get(id) else fail error.new(404, "There's no such artwork.", code: "no_such_artwork")
}

pub fn Catalog.find_pack(self, id: Str) -> Pack {
  @packs.get(id) else fail error.new(404, "There's no such pack.", code: "no_such_pack")
}

pub fn Catalog.find_release(self, id: Str) -> Release {
  @releases.get(id) else fail error.new(404, "There's no such release.", code: "no_such_release")
}

// Returns none if the artwork hasn't been put in a pack yet.
pub fn Catalog.home_of(self, artwork_id: Str) -> Text? {
  claim if result is some(home) { @is_home(home, artwork_id) } else { not @sells(artwork_id) }

  // `find` would copy the whole pack, and a quote asks about each of its pieces.
  @packs.all_with_key(it => it.home, artwork_id).keys().first()
}

pub fn Catalog.bundles_with(self, artwork_id: Str) -> List<Text> {
  @packs.all_with_key(it => it.bundles, artwork_id).keys()
}

// Returns the release's own repairs, and not those of its repairs.
pub fn Catalog.repairs_of(self, id: Str) -> List<Text> {
  claim every other: Text { result.has(other) == @is_repair_of(other, id) }

  @releases.all_with_key(it => it.repairs, id).keys()
}

pub fn Catalog.add_artwork(edit self, id: Id, take artwork: Artwork) {
  claim if succeeds and (old self).is_valid() { @is_valid() }

  if @artwork.has(id) { fail id_taken() }
  @artwork.insert(id, artwork)
}

// The worth stays as it is if none is given.
pub fn Catalog.set_prices_and_worth(
  edit self,
  id: Str,
  renewal_cents: Price,
  variant_cents: Price,
  worth_cents: Worth?,
) {
  claim if succeeds and (old self).is_valid() { @is_valid() }

  // It changes nothing that a buyer's rights rest on.
  claim identical(@packs, old @packs) and identical(@releases, old @releases)
  claim every other: Text {
    @artwork.row(other)?.included_variants == (old @artwork).row(other)?.included_variants
  }

  was = @find_artwork(id)
  @artwork.put(id, Artwork {
    ..was,
    renewal_cents,
    variant_cents,
    worth_cents: worth_cents else was.worth_cents,
  })
}

pub fn Catalog.add_pack(edit self, listing: Listing, artwork: ArtworkIds) {
  claim if succeeds and (old self).is_valid() { @is_valid() }

  for id in artwork {
    _ = @find_artwork(id)
    if @home_of(id) is not none {
      fail error.conflict("Some of that artwork is in another pack.", code: "already_packed")
    }
  }

  @list(listing, artwork, :original, Set())
}

pub fn Catalog.reprice_pack(edit self, id: Str, price_cents: Price) {
  claim if succeeds and (old self).is_valid() { @is_valid() }

  @packs.put(id, Pack { ..@find_pack(id), price_cents })
}

pub type PackIds = Set<Id> where 2 <= it.size <= 500, "must name 2 to 500 packs"

pub fn Catalog.merge(edit self, pack_ids: PackIds, into: Listing) {
  claim if succeeds and (old self).is_valid() { @is_valid() }

  artwork = @artwork_in(pack_ids)
  for id in pack_ids {
    invariant every pack_id: Text, piece: Text {
      is_retired = pack_ids.has(pack_id) and not _rest.has(pack_id)
      @is_in(pack_id, piece) == (old self).is_in(pack_id, piece)
        and @is_home(pack_id, piece) == ((old self).is_home(pack_id, piece) and not is_retired)
        and (not is_retired or (old self).is_home(pack_id, piece) == @is_in(pack_id, piece))
    }

    @retire(id)
  }

  prove if (old self).is_valid() { @is_valid_without(artwork) }
  @list(into, artwork, :merge, pack_ids)
}

pub type NewPacks = List<NewPack> where 2 <= it.size <= 500, "must have 2 to 500 packs"

pub fn Catalog.split(edit self, pack_id: Id, into: NewPacks) {
  claim if succeeds and (old self).is_valid() { @is_valid() }

  if not is_partition(into, @find_pack(pack_id).artwork) {
    fail error.conflict("Each piece of the pack has to be in exactly one part.", code: "bad_split")
  }

  @retire(pack_id)
  for at, new in into {
    invariant if (old self).is_valid() { @has_one_home_each() and @knows_all() }
    invariant if (old self).is_valid() {
      every id: Text, piece: Text {
        if @is_in(id, piece) { @sells(piece) or is_in_any(into[at..], piece) }
      }
    }

    invariant if (old self).is_valid() {
      every id: Text, piece: Text {
        if @is_home(id, piece) { not is_in_any(into[at..], piece) }
      }
    }

    @list(new.listing.value, new.artwork, :split, Set.of([pack_id]))
  }
}

spec fn is_in_any(packs: [NewPack], artwork: Text) -> Bool {
  any pack in packs { pack.artwork.has(artwork) }
}

fn is_partition(packs: NewPacks, whole: ArtworkIds) -> Bool {
  claim if result {
    every id: Text { whole.has(id) == is_in_any(packs, id) }
  }

  claim if result {
    every at, pack in packs, id in pack.artwork { not is_in_any(packs[..at], id) }
  }

  var left: Set<Id> = copy whole
  for at, pack in packs {
    invariant every id: Text {
      left.has(id) == (whole.has(id) and not is_in_any(packs[..at], id))
    }

    invariant every done in 0..at, id in packs[done].artwork {
      whole.has(id) and not is_in_any(packs[..done], id)
    }

    if not left.has_all(pack.artwork) { return false }
    left.remove_all(pack.artwork)
  }

  left.is_empty()
}

// A quote prices each bundle that has the missing artwork, so this bounds its work.
pub const max_bundles_with_artwork = 100

pub fn Catalog.add_bundle(edit self, listing: Listing, pack_ids: PackIds) {
  claim if succeeds and (old self).is_valid() { @is_valid() }

  artwork = @artwork_in(pack_ids)
  if artwork.any(id => @packs.count_by(it => it.bundles, id) >= max_bundles_with_artwork) {
    fail error.conflict("Some of that artwork is in too many bundles.", code: "too_many_bundles")
  }

  @list(listing, artwork, :bundle, pack_ids)
}

// Only a bundle can be withdrawn, so that there's always a price for a release's artwork.
pub fn Catalog.withdraw_bundle(edit self, id: Str) {
  claim if succeeds and (old self).is_valid() { @is_valid() }

  bundle = @find_pack(id)
  if bundle.origin is not :bundle {
    fail error.conflict("That's no bundle.", code: "not_a_bundle")
  }

  @packs.put(id, Pack { ..bundle, is_on_sale: false })
}

pub fn Catalog.find_pack_on_sale(self, id: Str) -> Pack {
  pack = @find_pack(id)
  if not pack.is_on_sale {
    fail error.conflict("That pack is off sale.", code: "not_on_sale")
  }

  pack
}

fn Catalog.artwork_in(self, pack_ids: PackIds) -> ArtworkIds {
  claim if succeeds {
    every id: Text {
      result.has(id) == any pack_id in pack_ids { @is_in(pack_id, id) }
    }
  }

  var artwork = Set<Id>()
  for id in pack_ids {
    invariant every piece: Text {
      artwork.has(piece) == any done in pack_ids { not _rest.has(done) and @is_in(done, piece) }
    }

    artwork.add_all(@find_pack_on_sale(id).artwork)
  }

  ArtworkIds.of(artwork)
    else fail error.conflict("That's too much artwork for one pack.", code: "too_much_artwork")
}

// The caller has to give the pack's artwork a new home.
fn Catalog.retire(edit self, id: Str) {
  claim if succeeds {
    every pack_id: Text, piece: Text {
      @is_in(pack_id, piece) == (old self).is_in(pack_id, piece)
        and @is_home(pack_id, piece) == ((old self).is_home(pack_id, piece) and pack_id != id)
    }
  }

  claim if succeeds {
    every piece: Text { (old self).is_home(id, piece) == @is_in(id, piece) }
  }

  pack = @find_pack_on_sale(id)
  if pack.origin is :bundle {
    fail error.conflict("A bundle can't be merged or split.", code: "is_a_bundle")
  }

  @packs.put(id, Pack { ..pack, is_on_sale: false })
}

fn Catalog.list(
  edit self,
  listing: Listing,
  artwork: ArtworkIds,
  origin: Origin,
  made_from: Set<Id>,
) {
  claim if succeeds {
    every pack_id: Text, piece: Text {
      is_new = pack_id == listing.id and artwork.has(piece)
      @is_in(pack_id, piece) == ((old self).is_in(pack_id, piece) or is_new)
        and @is_home(pack_id, piece)
          == ((old self).is_home(pack_id, piece) or (is_new and origin is not :bundle))
    }
  }

  Listing { id, title, price_cents } = listing
  if @packs.has(id) { fail id_taken() }
  @packs.insert(id, Pack { title, price_cents, artwork, origin, made_from })
}

// The pack may be off sale, since the artist may still owe its buyers updates.
pub fn Catalog.add_release(edit self, id: Id, pack: Id, released_on: Date) {
  _ = @find_pack(pack)
  if @releases.has(id) { fail id_taken() }
  @releases.insert(id, Release { pack, released_on, counts_as_of: released_on, repairs: none })
}

pub fn Catalog.add_repair(edit self, id: Id, repaired_id: Id, released_on: Date) {
  claim if succeeds {
    (old @releases).row(repaired_id) is some(original)
      and @releases.row(id) is some(repair)
      and repair.pack == original.pack
      and repair.counts_as_of == original.counts_as_of
  }

  repaired = @find_release(repaired_id)
  if released_on < repaired.released_on { fail repair_too_early() }
  if @releases.has(id) { fail id_taken() }
  @releases.insert(id, Release { ..repaired, released_on, repairs: repaired_id })
}

spec fn Catalog.may_be_dated(self, id: Text, day: Date) -> Bool {
  @releases.row(id) is not none and every other_id: Text {
    if @releases.row(other_id) is some(other) {
      (not @is_repair_of(id, other_id) or other.released_on <= day)
        and (not @is_repair_of(other_id, id) or day <= other.released_on)
    }
  }
}

pub fn Catalog.correct_date(edit self, id: Str, released_on: Date) {
  claim if (old self).is_valid() { @is_valid() }

  // It's refused just for an unknown release, or if a repair would come before what it repairs.
  claim if (old self).has_valid_releases() { succeeds == (old self).may_be_dated(id, released_on) }

  claim if (old self).has_valid_releases() {
    @has_valid_releases() and (succeeds or identical(self, old self))
  }

  // The release shows that day, and no other's day changes.
  claim every other: Text {
    if succeeds {
      @releases.row(other)?.released_on
        == if other == id { some(released_on) } else { (old @releases).row(other)?.released_on }
    }
  }

  // A repair's date has no bearing on what any release counts as of.
  claim every other: Text {
    if (old @releases).row(id)?.repairs is not none {
      @releases.row(other)?.counts_as_of == (old @releases).row(other)?.counts_as_of
    }
  }

  release = @find_release(id)
  if release.repairs is some(repaired_id) and released_on < @find_release(repaired_id).released_on {
    fail repair_too_early()
  }

  for repair_id in @repairs_of(id) {
    if @find_release(repair_id).released_on < released_on { fail repair_too_early() }
  }

  @releases.put(id, Release { ..release, released_on })
  if release.repairs is none and released_on < release.counts_as_of { @backdate(id, released_on) }
}

spec fn Catalog.counts_by(self, id: Text, day: Date) -> Bool {
  @releases.row(id) is some(release) and release.counts_as_of <= day
}

// How things stand partway through `backdate`. It reaches a repair only after what that repairs,
// and each repair of a release that it has changed is done or is waiting.
spec fn Catalog.is_backdated(self, before: Catalog, id: Text, day: Date, waiting: [Text]) -> Bool {
  (waiting.has(id) or @counts_by(id, day)) and every other: Text {
    match before.releases.row(other) {
      none => @releases.row(other) is none and not waiting.has(other)
      some(was) => {
        backdated = Release { ..was, counts_as_of: min(was.counts_as_of, day) }
        is_reached = waiting.has(other) or @releases.row(other) != some(was)
        (@releases.row(other) == some(was) or @releases.row(other) == some(backdated))
          and match was.repairs {
            none => other == id or not is_reached
            some(repaired_id) => (not is_reached or @counts_by(repaired_id, day))
              and (@releases.row(repaired_id) == before.releases.row(repaired_id)
                or waiting.has(other)
                or @counts_by(other, day))
          }
      }
    }
  }
}

// Makes a release count as of that day at the latest, along with its repairs, and theirs.
fn Catalog.backdate(edit self, id: Str, day: Date) {
  proved require @releases.row(id) is some(release) and release.repairs is none
  claim succeeds and @is_backdated(old self, id, day, [])

  var waiting: List<Text> = [id]
  while waiting.pop() is some(next) {
    invariant @is_backdated(old self, id, day, waiting)

    release = @find_release(next)
    @releases.put(next, Release { ..release, counts_as_of: min(release.counts_as_of, day) })
    waiting.append(@repairs_of(next))
  }
}

fn repair_too_early() -> error.Error {
  error.conflict("A repair can't come before what it repairs.", code: "repair_too_early")
}

fn id_taken() -> error.Error { error.conflict("That id is in use.", code: "id_taken") }
