// Looks places up by name, under a set of spelling equivalences.
import ./gazetteer { Gazetteer, Level, Place, PlaceId }
import ./spelling { Speller, Spelling }

// A name is filed under each of its openings, or under none if it has too many.
type Files = Map<Text?, List<PlaceId>>

pub type Index {
  pub readonly list: Gazetteer,
  pub readonly speller: Speller,
  spellings: List<List<Spelling>>,
  by_opening: Files,
}
  claim @spellings.size == @list.places.size
  claim every id in 0..@spellings.size {
    identical(@spellings[id], spell_names(@speller, @list.places[id]))
  }
  claim every id in 0..@spellings.size {
    every name in @spellings[id] { is_findable(@by_opening, name, id) }
  }

spec fn is_findable(files: Files, name: Spelling, id: PlaceId) -> Bool {
  openings = name.openings else return is_filed(files, none, id)
  every opening in openings { is_filed(files, opening, id) }
}

spec fn is_filed(files: Files, opening: Text?, id: PlaceId) -> Bool {
  files.get(opening) is some(ids) and ids.has(id)
}

fn spell_names(speller: Speller, place: Place) -> List<Spelling> {
  place.names().map(name => speller.spell(name))
}

pub fn Index.new(take list: Gazetteer, take speller: Speller) -> Index {
  spellings = list.places.map(place => spell_names(speller, place))
  var by_opening: Files = Map()
  for id, names in spellings {
    for name in names { file(edit by_opening, name, id) }
  }

  Index { list, speller, spellings, by_opening }
}

fn file(edit files: Files, name: Spelling, id: PlaceId) {
  claim is_findable(files, name, id)
  claim every opening: Text? {
    every other: PlaceId {
      if is_filed(old files, opening, other) { is_filed(files, opening, other) }
    }
  }

  if name.openings is some(openings) {
    for opening in openings { files.get_or_insert(some(opening), []).push(id) }
  } else {
    files.get_or_insert(none, []).push(id)
  }
}

// Whether this is one of the place's names, however it's spelled.
pub fn Index.is_called(self, id: PlaceId, name: Str) -> Bool { @fits(id, @speller.spell(name)) }

fn Index.fits(self, id: PlaceId, written: Spelling) -> Bool {
  @spellings[id].any(official => @speller.are_same(official, written))
}

// Returns the places that are worth comparing with a spelling.
fn Index.leads(self, written: Spelling) -> List<PlaceId> {
  claim every id in 0..@spellings.size {
    if @fits(id, written) { result.has(id) }
  }

  openings = written.openings else return List.filled_by(@spellings.size, id => id)
  @filed(none) + openings.flat_map(opening => @filed(opening))
}

fn Index.filed(self, opening: Text?) -> List<PlaceId> { @by_opening.get(opening) else [] }

// Returns each place at this level, in this area, that has one of these names.
pub fn Index.named(self, names: [Text], level: Level, area: PlaceId?) -> List<PlaceId> {
  claim every id: PlaceId {
    result.has(id)
      == (@list.is_choice(id, level, area) and any name in names { @is_called(id, name) })
  }

  claim if result.size > 1 { result[0] != result[1] }

  var found = List<PlaceId>()
  for done, name in names {
    invariant if found.size > 1 { found[0] != found[1] }
    invariant every other: PlaceId {
      found.has(other)
        == (@list.is_choice(other, level, area)
          and any earlier in names[..done] { @is_called(other, earlier) })
    }

    written = @speller.spell(name)
    ids = @leads(written).filter(id => @list.is_choice(id, level, area) and @fits(id, written))
    spec before = found
    for at, id in ids {
      invariant if found.size > 1 { found[0] != found[1] }
      invariant every other: PlaceId {
        found.has(other) == (before.has(other) or ids[..at].has(other))
      }

      if not found.has(id) { found.push(id) }
    }
  }

  found
}

// Returns pairs of places that are in the same area and share a name. Each such place is in a pair.
pub fn Index.neighboring_namesakes(self) -> List<(PlaceId, PlaceId)> {
  var pairs = Set<(PlaceId, PlaceId)>()
  for _, ids in @by_opening {
    if ids.size < 2 { continue }
    for _, neighbors in ids.group_by(id => @list.places[id].parent) {
      for id in neighbors {
        first =
          neighbors.first_where(other => other < id and @share_a_name(other, id)) else continue
        pairs.add((first, id))
      }
    }
  }

  for id in @filed(none) {
    place = @list.places[id]
    for other in @named(place.names(), place.code.level, place.parent) {
      if other != id { pairs.add((min(id, other), max(id, other))) }
    }
  }

  pairs.into_list()
}

fn Index.share_a_name(self, first: PlaceId, second: PlaceId) -> Bool {
  @spellings[second].any(name => @fits(first, name))
}
