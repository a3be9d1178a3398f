// The routes by which the artist records the catalog, and anyone reads it.
import format { Flat }
import json { Json }
import time { Date }
import server/http { Anyone, Created, Reply, Request, Response }
import server/verbs { Verbs }
import ./access { Artist }
import ./catalog {
  Artwork, ArtworkIds, Catalog, Listing, NewPack, NewPacks, Pack, PackIds, Release, Worth,
}
import ./state { database }
import ./values { Price, Id, date_or_today }

pub fn add_routes(edit router: http.Router<Text>) {
  // allow(mass-assignment): Every field of an Artwork is the artist's to set.
  router.write("POST /artwork", add_artwork)
  router.read("GET /artwork/:id", show_artwork)
  router.write("PUT /artwork/:id/prices", set_prices_and_worth)
  router.write("POST /packs", add_pack)
  router.read("GET /packs", list_packs)
  router.read("GET /packs/:id", show_pack)
  router.write("PUT /packs/:id/price", reprice_pack)
  router.write("POST /merges", merge)
  router.write("POST /splits", split)
  router.write("POST /bundles", add_bundle)
  router.write("DELETE /bundles/:id", withdraw_bundle)
  router.write("POST /packs/:id/releases", add_release)
  router.read("GET /packs/:id/releases", list_releases)
  router.read("GET /releases/:id", show_release)
  router.write("POST /releases/:id/repairs", add_repair)
  router.write("PUT /releases/:id/date", correct_date)
}

type PageSize = Int where 1 <= it <= 200
data WantedPage is http.Query { from: Text = "", limit: PageSize = 50 }

data NamedArtwork is Json { id: Id, artwork: Flat<Artwork> }

fn add_artwork(artist: Artist, request: Request, new: NamedArtwork) -> Response {
  database.write(request, artist.caller, (state, _) => {
    state.catalog.add_artwork(new.id, new.artwork.value)
    Created(new).respond()
  })
}

fn show_artwork(_: Anyone, id: Id) -> NamedArtwork {
  NamedArtwork { id, artwork: Flat(database.state().catalog.find_artwork(id)) }
}

data PricesAndWorth { renewal_cents: Price, variant_cents: Price, worth_cents: Worth? }

// A null worth is refused, as it is for new artwork, so that it can't pass for a correction.
PricesAndWorth is Json { null_is_none = false }

fn set_prices_and_worth(artist: Artist, request: Request, id: Id, new: PricesAndWorth) -> Response {
  database.write(request, artist.caller, (state, _) => {
    state.catalog.set_prices_and_worth(id, new.renewal_cents, new.variant_cents, new.worth_cents)
    http.empty(204)
  })
}

data NamedPack is Json { id: Text, pack: Flat<Pack> }

fn named_pack(catalog: Catalog, id: Str) -> NamedPack {
  NamedPack { id, pack: Flat(catalog.find_pack(id)) }
}

fn add_pack(artist: Artist, request: Request, new: NewPack) -> Response {
  database.write(request, artist.caller, (state, _) => {
    state.catalog.add_pack(new.listing.value, new.artwork)
    Created(named_pack(state.catalog, new.listing.value.id)).respond()
  })
}

data PackList is Json { packs: List<NamedPack>, next: Text? }

fn list_packs(_: Anyone, request: Request, wanted: WantedPage) -> PackList {
  database.read(request, state => {
    page = state.catalog.packs.all()
      .page(wanted.from, wanted.limit, (id, pack) => { NamedPack { id, pack: Flat(pack) } })

    PackList { packs: page.items, next: page.next }
  })
}

fn show_pack(_: Anyone, id: Id) -> NamedPack { named_pack(database.state().catalog, id) }

data PackPrice is Json { price_cents: Price }

fn reprice_pack(artist: Artist, request: Request, id: Id, price: PackPrice) -> Response {
  database.write(request, artist.caller, (state, _) => {
    state.catalog.reprice_pack(id, price.price_cents)
    http.empty(204)
  })
}

data Combination is Json { listing: Flat<Listing>, packs: PackIds }

fn merge(artist: Artist, request: Request, new: Combination) -> Response {
  database.write(request, artist.caller, (state, _) => {
    state.catalog.merge(new.packs, new.listing.value)
    Created(named_pack(state.catalog, new.listing.value.id)).respond()
  })
}

data Split is Json { pack: Id, into: NewPacks }

fn split(artist: Artist, request: Request, new: Split) -> Response {
  database.write(request, artist.caller, (state, _) => {
    state.catalog.split(new.pack, new.into)
    packs = new.into.map(pack => named_pack(state.catalog, pack.listing.value.id))
    Created(PackList { packs, next: none }).respond()
  })
}

fn add_bundle(artist: Artist, request: Request, new: Combination) -> Response {
  database.write(request, artist.caller, (state, _) => {
    state.catalog.add_bundle(new.listing.value, new.packs)
    Created(named_pack(state.catalog, new.listing.value.id)).respond()
  })
}

fn withdraw_bundle(artist: Artist, request: Request, id: Id) -> Response {
  database.write(request, artist.caller, (state, _) => {
    state.catalog.withdraw_bundle(id)
    http.empty(204)
  })
}

data NamedRelease is Json { id: Text, release: Flat<Release> }

fn named_release(catalog: Catalog, id: Str) -> NamedRelease {
  NamedRelease { id, release: Flat(catalog.find_release(id)) }
}

data NewRelease is Json { id: Id, released_on: Date? }

fn add_release(artist: Artist, request: Request, id: Id, new: NewRelease) -> Response {
  database.write(request, artist.caller, (state, tx) => {
    state.catalog.add_release(new.id, id, date_or_today(new.released_on, tx.now))
    Created(named_release(state.catalog, new.id)).respond()
  })
}

fn add_repair(artist: Artist, request: Request, id: Id, new: NewRelease) -> Response {
  database.write(request, artist.caller, (state, tx) => {
    state.catalog.add_repair(new.id, id, date_or_today(new.released_on, tx.now))
    Created(named_release(state.catalog, new.id)).respond()
  })
}

data DateCorrection is Json { released_on: Date }

fn correct_date(artist: Artist, request: Request, id: Id, correction: DateCorrection) -> Response {
  database.write(request, artist.caller, (state, tx) => {
    state.catalog.correct_date(id, date_or_today(correction.released_on, tx.now))
    http.json_of(200, named_release(state.catalog, id))
  })
}

data ReleaseList is Json { releases: List<NamedRelease>, next: Text? }

fn list_releases(_: Anyone, request: Request, id: Id, wanted: WantedPage) -> ReleaseList {
  database.read(request, state => {
    _ = state.catalog.find_pack(id)
    rows = state.catalog.releases.all_with_key(it => it.pack, id)
    page = rows.page(wanted.from, wanted.limit, (release_id, release) => {
      NamedRelease { id: release_id, release: Flat(release) }
    })

    ReleaseList { releases: page.items, next: page.next }
  })
}

fn show_release(_: Anyone, id: Id) -> NamedRelease { named_release(database.state().catalog, id) }
