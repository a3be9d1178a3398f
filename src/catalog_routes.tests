import server/scenarios { anonymous, kill, start }
import ./scene { artist, artwork_json, is_refused, with_server }

with scenarios

test "the artist adds artwork, whose id is then taken, even after a crash" {
  with_server(() => {
    expect anonymous().post("/artwork", artwork_json("dusk")).status() == 401
    added = artist().post("/artwork", artwork_json("dusk"))
    expect added.status() == 201 and added.body == artwork_json("dusk")

    kill()
    start([])
    expect is_refused(artist().post("/artwork", artwork_json("dusk")), 409, "id_taken")
  })
}

test "artwork needs an id that fits in a path, and some worth" {
  with_server(() => {
    for id in ["", "..", "a/b", "a:b", "é"] {
      expect artist().post("/artwork", artwork_json(id)).status() == 400
    }

    expect artist().post("/artwork", artwork_json("dusk", worth_cents: 0)).status() == 400
  })
}
