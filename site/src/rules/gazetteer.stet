// The official list of places: villages within districts within provinces.
import json { Json }
import ./spelling

pub table Level | title: Str | plural: Str | depth: Int {
  province      | "Province" | "Provinces" | 1
  district      | "District" | "Districts" | 2
  village       | "Village"  | "Villages"  | 3
}

pub Level is Json

// A place's position in the list. Wherever one is optional, none stands for the whole country.
pub type PlaceId = Size

// What names a place from one day to the next. Some lists number each level from 1, so a code's
// text isn't enough by itself.
pub data Code { level: Level, text: Text }
pub Code is Json

// `is_code_made_up` is for a place that the list gave no code, whose name stands in for one.
pub data Place {
  code: Code,
  is_code_made_up: Bool = false,
  name: Text,
  other_names: List<Text> = [],
  parent: PlaceId?,
}

pub fn Place.names(self) -> List<Text> { [@name] + @other_names }

// Whether a plain spelling is one of this place's names, with no help from an equivalence.
pub fn Place.has_name(self, spelled: Str) -> Bool {
  @names().any(name => spelling.plain(name) == spelled)
}

// Returns the plain spelling of the code, if it's one that a report could give in place of a name.
fn Place.plain_code(self) -> Text? {
  if @is_code_made_up { return none }
  spelled = spelling.plain(@code.text)
  if spelling.is_blank(spelled) { none } else { spelled }
}

// Whether a plain spelling is this place's code.
pub fn Place.has_code(self, spelled: Str) -> Bool {
  claim result
    == (spelling.plain(@code.text) == spelled
      and not @is_code_made_up
      and not spelling.is_blank(spelled))

  @plain_code() == spelled
}

// The code was already given to a place of another name, or in another district or province.
pub data CodeTaken { by: PlaceId }

pub type Gazetteer {
  pub readonly places: List<Place> = [],
  by_code: Map<Code, PlaceId> = Map(),
  by_plain_code: Map<Text, List<PlaceId>> = Map(),
}
  claim every place in @places { has_right_parent(@places, place) }
  claim every code, id in @by_code { id < @places.size and @places[id].code == code }
  claim every id in 0..@places.size { @by_code.get(@places[id].code) == id }
  claim every spelled, ids in @by_plain_code {
    every at, id in ids {
      id < @places.size and @places[id].has_code(spelled) and not ids[..at].has(id)
    }
  }
  claim every id, place in @places {
    if place.plain_code() is some(spelled) {
      @by_plain_code.get(spelled) is some(ids) and ids.has(id)
    }
  }

// A village is in a district, a district is in a province, and a province is in nothing.
fn has_right_parent(places: [Place], place: Place) -> Bool {
  parent = place.parent else return place.code.level == :province
  parent < places.size and places[parent].code.level.depth + 1 == place.code.level.depth
}

pub fn Gazetteer.new() -> Gazetteer { Gazetteer {} }

// Adds a place, unless it's there already. In that case, any new names become its other names.
pub fn Gazetteer.add(edit self, take place: Place) -> PlaceId {
  require has_right_parent(@places, place)

  // Two places are never merged: each is listed as it was given, and stays that way.
  claim if succeeds {
    result < @places.size and is_same_place(@places[result], old place)
  }

  claim every id in 0..old @places.size {
    id < @places.size and is_same_place(@places[id], (old @places)[id])
  }

  if @by_code.get(place.code) is some(id) {
    is_renamed = spelling.plain(@places[id].name) != spelling.plain(place.name)
    if is_renamed or @places[id].parent != place.parent { fail CodeTaken { by: id } }
    known = @places[id].names()
    @places[id].other_names.append(place.names().filter(name => not known.has(name)))
    return id
  }

  @by_code[place.code] = @places.size
  if place.plain_code() is some(spelled) {
    @by_plain_code.get_or_insert(spelled, []).push(@places.size)
  }

  @places.push(place)
  @places.size - 1
}

spec fn is_same_place(first: Place, second: Place) -> Bool {
  first.code == second.code
    and first.parent == second.parent
    and spelling.plain(first.name) == spelling.plain(second.name)
}

pub fn Gazetteer.find(self, code: Code) -> PlaceId? {
  claim if result is some(id) { id < @places.size and @places[id].code == code }
  claim every id in 0..@places.size {
    if @places[id].code == code { result == id }
  }

  @by_code.get(code)
}

// Returns each place at this level, in this area, whose code has this plain spelling. There are
// several if their codes differ only in capitals, accents or punctuation.
pub fn Gazetteer.coded(self, spelled: Str, level: Level, area: PlaceId?) -> List<PlaceId> {
  claim every id: PlaceId {
    result.has(id) == (@is_choice(id, level, area) and @places[id].has_code(spelled))
  }

  claim if result.size > 1 { result[0] != result[1] }

  ids = @by_plain_code.get(spelled) else return []
  ids.filter(id => @is_choice(id, level, area))
}

// Whether a plain spelling is the code of a place at this level, anywhere in the country.
pub fn Gazetteer.is_code(self, spelled: Str, level: Level) -> Bool {
  claim result == any place in @places { place.code.level == level and place.has_code(spelled) }

  not @coded(spelled, level, none).is_empty()
}

pub fn Gazetteer.level(self, id: PlaceId) -> Level { @places[id].code.level }

pub fn Gazetteer.count(self, level: Level) -> Int {
  @places.count(place => place.code.level == level)
}

// Returns the province, district or village that a place is in, which may be the place itself.
pub fn Gazetteer.enclosing(self, place: PlaceId?, level: Level) -> PlaceId? {
  claim every area in 0..@places.size {
    (result == area) == (@level(area) == level and is_within(self, place, area))
  }

  claim if result is some(area) { area < @places.size }

  id = try place
  if @level(id) == level { return id }
  parent = try @places[id].parent
  if @level(parent) == level { return parent }
  grandparent = try @places[parent].parent
  if @level(grandparent) == level { grandparent } else { none }
}

// Whether a place is the area itself, or lies inside it.
pub fn Gazetteer.contains(self, area: PlaceId?, place: PlaceId?) -> Bool {
  claim result == (area is none or is_within(self, place, area))

  outer = area else return true
  @enclosing(place, @level(outer)) == outer
}

spec fn is_within(list: Gazetteer, place: PlaceId?, area: PlaceId?) -> Bool {
  place == area or parent_of(list, place) == area or parent_of(list, parent_of(list, place)) == area
}

spec fn parent_of(list: Gazetteer, place: PlaceId?) -> PlaceId? {
  if place is some(id) and id < list.places.size { list.places[id].parent } else { none }
}

// Whether a place is one of those that a name at this level, in this area, could stand for.
pub fn Gazetteer.is_choice(self, id: PlaceId, level: Level, area: PlaceId?) -> Bool {
  id < @places.size and @level(id) == level and @contains(area, id)
}

pub fn Gazetteer.choices(self, level: Level, area: PlaceId?) -> List<PlaceId> {
  claim every id in result { @is_choice(id, level, area) }
  claim every id in 0..@places.size {
    if @is_choice(id, level, area) { result.has(id) }
  }

  var found = List<PlaceId>()
  for id in 0..@places.size {
    if @is_choice(id, level, area) { found.push(id) }
  }

  found
}

// Returns the name of the place's province, district or village, or "" if it has none.
pub fn Gazetteer.name_at(self, place: PlaceId?, level: Level) -> Text {
  claim result == if @enclosing(place, level) is some(area) { @places[area].name } else { "" }

  id = @enclosing(place, level) else return ""
  @places[id].name
}

pub fn Gazetteer.code_at(self, place: PlaceId?, level: Level) -> Text {
  claim result == if @enclosing(place, level) is some(area) { @places[area].code.text } else { "" }

  id = @enclosing(place, level) else return ""
  @places[id].code.text
}
