// Answers a buyer who asks for something.
import json { Json }
import ./account { Account }
import ./catalog { Catalog }
import ./pricing { Quote }
import ./values { Id }

// After a merge, a release may have some artwork that's the buyer's and some that isn't. They may
// have `granted_artwork` even if the whole release isn't granted.
pub data ReleaseAnswer is Json {
  granted: Bool,
  granted_artwork: Set<Id>,
  missing_artwork: Set<Id>,
  quote: Quote?,
}

pub fn for_release(catalog: Catalog, account: Account, release_id: Str) -> ReleaseAnswer {
  release = catalog.find_release(release_id)
  artwork = catalog.find_pack(release.pack).artwork
  granted_artwork = artwork.filter(id => account.is_entitled(id, release.counts_as_of))
  missing_artwork = artwork.difference(granted_artwork)
  granted = missing_artwork.is_empty()
  quote = if granted { none } else { some(pricing.for_missing(catalog, account, missing_artwork)) }
  ReleaseAnswer { granted, granted_artwork, missing_artwork, quote }
}
