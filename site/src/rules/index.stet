// Looks places up by name, under a set of spelling equivalences.
import ./gazetteer { Gazetteer, Level, Place, PlaceId }
import ./spelling { Speller }

pub type Index {
  pub readonly list: Gazetteer,
  pub readonly speller: Speller,
  by_key: Map<Text, List<PlaceId>>,
}
  claim every key: Text {
    every id: PlaceId {
      is_filed(@by_key, key, id)
        == (id < @list.places.size and keys(@speller, @list.places[id]).has(key))
    }
  }

spec fn is_filed(by_key: Map<Text, List<PlaceId>>, key: Text, id: PlaceId) -> Bool {
  by_key.get(key) is some(ids) and ids.has(id)
}

fn keys(speller: Speller, place: Place) -> List<Text> {
  place.names().map(name => speller.key(name))
}

pub fn Index.new(take list: Gazetteer, take speller: Speller) -> Index {
  var by_key = Map<Text, List<PlaceId>>()
  for id, place in list.places { file(edit by_key, keys(speller, place), id) }

  Index { list, speller, by_key }
}

fn file(edit by_key: Map<Text, List<PlaceId>>, under: [Text], id: PlaceId) {
  for at, new_key in under {
    invariant every key: Text {
      every other: PlaceId {
        is_filed(by_key, key, other)
          == (is_filed(old by_key, key, other) or (other == id and under[..at].has(key)))
      }
    }

    by_key.get_or_insert(new_key, []).push(id)
  }
}

// Whether this is one of the place's names, however it's spelled.
pub fn Index.is_called(self, id: PlaceId, name: Str) -> Bool {
  keys(@speller, @list.places[id]).has(@speller.key(name))
}

// Returns each place at this level, in this area, that has one of these names.
pub fn Index.named(self, names: [Text], level: Level, area: PlaceId?) -> List<PlaceId> {
  claim every id: PlaceId {
    result.has(id)
      == (@list.is_choice(id, level, area) and any name in names { @is_called(id, name) })
  }

  claim if result.size > 1 { result[0] != result[1] }

  var found = List<PlaceId>()
  for done, name in names {
    invariant if found.size > 1 { found[0] != found[1] }
    invariant every other: PlaceId {
      found.has(other)
        == (@list.is_choice(other, level, area)
          and any earlier in names[..done] { @is_called(other, earlier) })
    }

    ids = @by_key.get(@speller.key(name)) else continue
    spec before = found
    for at, id in ids {
      invariant if found.size > 1 { found[0] != found[1] }
      invariant every other: PlaceId {
        found.has(other)
          == (before.has(other) or (@list.is_choice(other, level, area) and ids[..at].has(other)))
      }

      if @list.is_choice(id, level, area) and not found.has(id) { found.push(id) }
    }
  }

  found
}

// Returns each group of places that go by one name.
pub fn Index.namesakes(self) -> List<List<PlaceId>> { @by_key.values().filter(ids => ids.size > 1) }
