// The routes by which the artist records the catalog.
import format { Flat }
import json { Json }
import server/http { Created, Reply, Request, Response }
import server/verbs { Verbs }
import ./access { Artist }
import ./catalog { Artwork }
import ./state { database }
import ./values { Id }

pub fn add_routes(edit router: http.Router<Text>) {
  // allow(mass-assignment): Every field of an Artwork is the artist's to set.
  router.write("POST /artwork", add_artwork)
}

data NamedArtwork is Json { id: Id, artwork: Flat<Artwork> }

fn add_artwork(artist: Artist, request: Request, new: NamedArtwork) -> Response {
  database.write(request, artist.caller, (state, _) => {
    state.catalog.add_artwork(new.id, new.artwork.value)
    Created(new).respond()
  })
}
