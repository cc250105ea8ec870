// The daemon leaves an empty, hidden tag in each lot's folder. A tag never identifies a lot, since
// it's copied with everything else, but that's just why it gives a copy away.
import ./folders { Sighting }
import ./ledger { Ledger, Lot, LotId }

const prefix = ".lot-"

pub fn is_tag(name: Str) -> Bool { name.starts_with(prefix) }

// The folder's birth time keeps another lab's L7 from being taken for this one's.
pub fn tag_of(lot: Lot) -> Text { "{prefix}{lot.id}-{lot.folder.born_nanos}" }

// Returns the lots that these tags were made for.
pub fn tagged_lots(book: Ledger, found: [Text]) -> List<LotId> {
  claim every id in result { id <= book.lots.size }

  found.filter_map(tag => {
    id = try LotId.of(try tag.trim_prefix(prefix).cut('-').0.to_int())
    if id <= book.lots.size and tag_of(book.lot(id)) == tag { id } else { none }
  })
}

// Whether finding `owner`'s tag in a lot gives it a new original. A tag that's copied back from one
// of the lot's own copies doesn't.
pub fn reveals_original(book: Ledger, owner: LotId, lot: Lot) -> Bool {
  owner != lot.id and not lot.originals.has(owner) and not book.lot(owner).originals.has(lot.id)
}

// Returns the lots that a folder's tags are about to make it a copy of.
pub fn new_originals(book: Ledger, sighting: Sighting) -> List<LotId> {
  tagged = tagged_lots(book, sighting.tags)
  known = book.lot_with(sighting.folder) else return tagged
  tagged.filter(id => reveals_original(book, id, book.lot(known)))
}
