// Proves what correcting a release's date does for a buyer. It acts as the artist, with the
// service's own functions. Nothing calls this code.
import time { Date }
import ../account { Account }
import ../catalog { Catalog }
import ../permission { for_release }
import ../rights { entitles }

// `line` is the release that's corrected, then any repair of it, any repair of that, and so on.
// A buyer who has its artwork with updates through the new day is granted them all.
pub fn correcting_a_date_grants_the_release(
  edit catalog: Catalog,
  account: Account,
  line: [Text],
  day: Date,
) -> Bool fails nothing {
  proved require catalog.has_valid_releases()
  proved require every at in 1..line.size { catalog.is_repair_of(line[at], line[at - 1]) }
  proved require line.size > 0
    and catalog.releases.row(line[0]) is some(release)
    and catalog.packs.row(release.pack) is some(pack)
    and every piece in pack.artwork { entitles(account.orders, piece, day) }
  claim result

  catalog.correct_date(line[0], day) catch _ { return true }
  for at, id in line {
    invariant at == line.size
      or (catalog.releases.row(line[at]) is some(release)
        and release.pack == (old catalog).releases.row(line[0])?.pack
        and release.counts_as_of <= day)

    answer = for_release(catalog, account, id) catch _ { return false }
    if not answer.granted { return false }
  }

  true
}

// Whichever release is corrected, and to whatever day, the buyer keeps all that they had of each.
pub fn correcting_a_date_takes_nothing(
  edit catalog: Catalog,
  account: Account,
  corrected_id: Str,
  day: Date,
  asked_id: Str,
) -> Bool fails nothing {
  proved require catalog.is_valid()
  claim result

  had = for_release(catalog, account, asked_id) catch _ { return true }
  catalog.correct_date(corrected_id, day) catch _ {}
  has = for_release(catalog, account, asked_id) catch _ { return false }
  has.granted_artwork.has_all(had.granted_artwork) and (has.granted or not had.granted)
}
