// Answers a buyer who asks for something.
import json { Json }
import ./account { Account, Variant }
import ./catalog { Catalog }
import ./ownership
import ./pricing { Quote }
import ./rights { entitles, has_bought, has_bought_color }
import ./updates
import ./values { Color, Id }

// After a merge, a release may have some artwork that's the buyer's and some that isn't. They may
// have `granted_artwork` even if the whole release isn't granted.
pub data ReleaseAnswer is Json {
  granted: Bool,
  granted_artwork: Set<Id>,
  missing_artwork: Set<Id>,
  quote: Quote?,
}

pub fn for_release(catalog: Catalog, account: Account, release_id: Str) -> ReleaseAnswer {
  // The answer rests on the buyer's orders, the pack's artwork and the release's date, and on
  // nothing else.
  claim if succeeds {
    catalog.releases.row(release_id) is some(release)
      and catalog.packs.row(release.pack) is some(pack)
      and result.granted
        == pack.artwork.all(id => entitles(account.orders, id, release.counts_as_of))
      and every id: Id {
        result.granted_artwork.has(id)
            == (pack.artwork.has(id) and entitles(account.orders, id, release.counts_as_of))
          and result.missing_artwork.has(id)
            == (pack.artwork.has(id) and not result.granted_artwork.has(id))
      }
  }

  claim if catalog.releases.row(release_id) is some(release)
      and catalog.packs.row(release.pack) is some(pack) {
    if pack.artwork.all(id => entitles(account.orders, id, release.counts_as_of)) { succeeds }
  }

  // Anyone else gets a fair quote, which buys or renews each piece that they may not have.
  claim if catalog.is_valid() and catalog.releases.row(release_id) is some(release) {
    succeeds == (catalog.packs.row(release.pack) is not none)
  }

  claim if succeeds {
    match result.quote {
      none => result.granted
      some(quote) =>
        not result.granted and quote.is_fair(catalog, account) and quote.has_no_variant()
    }
  }

  claim every id: Id {
    if succeeds
        and result.quote is some(quote)
        and catalog.releases.row(release_id) is some(release)
        and catalog.is_in(release.pack, id) {
      result.granted_artwork.has(id) or quote.covers(catalog, id)
    }
  }

  claim if succeeds and catalog.is_valid() and result.quote is some(quote) {
    quote.is_no_dearer_than_packs(catalog, account, result.missing_artwork)
  }

  claim if succeeds and catalog.is_valid() and result.quote is some(quote) {
    quote.is_no_dearer_than_parts(catalog, account, result.missing_artwork)
  }

  release = catalog.find_release(release_id)
  artwork = catalog.find_pack(release.pack).artwork
  granted_artwork = updates.entitled_among(account, artwork, release.counts_as_of)
  missing_artwork = artwork.difference(granted_artwork)
  granted = missing_artwork.is_empty()
  quote = if granted { none } else { some(pricing.for_missing(catalog, account, missing_artwork)) }
  ReleaseAnswer { granted, granted_artwork, missing_artwork, quote }
}

// The colors that a buyer has chosen as the variants that come with one piece of artwork. They
// outlast a refund, so that buying the artwork again doesn't bring new ones.
pub data IncludedColors { colors: Set<Color> = Set() }

pub data VariantAnswer is Json { granted: Bool, quote: Quote? }

// Uses up an included variant only if the answer is yes. Variants don't need updates.
pub fn for_variant(
  catalog: Catalog,
  account: Account,
  edit included: IncludedColors,
  variant: Variant,
) -> VariantAnswer {
  // A variant is only granted to an owner, who has paid for it or has it as an included one.
  claim if succeeds and result.granted {
    has_bought(account.orders, variant.artwork)
      and (included.colors.has(variant.color)
        or has_bought_color(account.orders, variant.artwork, variant.color))
  }

  // An owner who has that color already, or has an included variant left, is granted it.
  spec is_bought = has_bought_color(account.orders, variant.artwork, variant.color)
  claim if has_bought(account.orders, variant.artwork)
      and catalog.artwork.row(variant.artwork) is some(piece) {
    had = old included.colors
    if is_bought or had.has(variant.color) or had.size < piece.included_variants {
      succeeds and result.granted
    }
  }

  // Asking uses up an included variant only for that color, if it's granted and wasn't bought.
  claim every color in included.colors {
    (old included.colors).has(color)
      or (color == variant.color and succeeds and result.granted and not is_bought)
  }

  // An included one is never lost, and one is only added while there's room.
  claim every color in old included.colors { included.colors.has(color) }
  claim included.colors.size == (old included.colors).size
    or (catalog.artwork.row(variant.artwork) is some(piece)
      and included.colors.size <= piece.included_variants)

  // Anyone else gets a fair quote, which has the artwork if they lack it.
  claim if catalog.is_valid() and catalog.sells(variant.artwork) { succeeds }
  claim if succeeds {
    match result.quote {
      none => result.granted
      some(quote) => not result.granted
        and quote.is_fair(catalog, account)
        and quote.is_in_sequence(catalog, account)
        and (has_bought(account.orders, variant.artwork) or quote.covers(catalog, variant.artwork))
    }
  }

  // It charges for the color just when they lack it and have no included variant left.
  claim if succeeds
      and result.quote is some(quote)
      and catalog.artwork.row(variant.artwork) is some(piece) {
    had = old included.colors
    (any line in quote.lines { line.item == :variant(variant) })
      == not (is_bought or had.has(variant.color) or had.size < piece.included_variants)
  }

  // An owner is charged for nothing else.
  claim if succeeds
      and result.quote is some(quote)
      and has_bought(account.orders, variant.artwork) {
    quote.lines.size == 1
  }

  Variant { artwork, color } = variant
  has_room = included.colors.size < catalog.find_artwork(artwork).included_variants
  has_color = included.colors.has(color) or ownership.bought_colors(account, artwork).has(color)
  is_owned = ownership.owns(account, artwork)
  if is_owned and (has_color or has_room) {
    if not has_color { included.colors.add(color) }
    return VariantAnswer { granted: true, quote: none }
  }

  var lines = List<pricing.Line>()
  if not is_owned {
    lines = pricing.for_missing(catalog, account, Set.of([artwork])).lines
  }

  if not (has_color or has_room) { lines.push(pricing.variant_line(catalog, variant)) }
  VariantAnswer { granted: false, quote: Quote(lines) }
}

pub data VariantList is Json { colors: Set<Color>, included_left: Int }

pub fn list_variants(
  catalog: Catalog,
  account: Account,
  included: IncludedColors,
  artwork: Id,
) -> VariantList {
  claim succeeds == (catalog.artwork.row(artwork) is not none)
  claim every color: Color {
    has_color = included.colors.has(color) or has_bought_color(account.orders, artwork, color)
    if succeeds {
      result.colors.has(color) == (has_bought(account.orders, artwork) and has_color)
    }
  }

  included_left = catalog.find_artwork(artwork).included_variants - included.colors.size
  if not ownership.owns(account, artwork) { return VariantList { colors: Set(), included_left: 0 } }
  VariantList {
    colors: Set.of(included.colors.keys() + ownership.bought_colors(account, artwork)),
    included_left,
  }
}
