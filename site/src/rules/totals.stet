// Adds up households. Placed and unplaced ones always come to the reported total.
import ./gazetteer { Gazetteer, Level, PlaceId }
import ./matcher { Placed }

// Households, by how far down they've been placed.
pub data Tally { village: Int = 0, district: Int = 0, province: Int = 0, unplaced: Int = 0 }

pub fn Tally.total(self) -> Int { @village + @district + @province + @unplaced }

// The level is none for the households that aren't placed at all.
pub fn Tally.at(self, level: Level?) -> Int {
  match level {
    some(:village) => @village
    some(:district) => @district
    some(:province) => @province
    none => @unplaced
  }
}

fn Tally.add(edit self, level: Level?, households: Int) {
  match level {
    some(:village) => @village += households
    some(:district) => @district += households
    some(:province) => @province += households
    none => @unplaced += households
  }
}

pub fn level_reached(list: Gazetteer, placed: Placed) -> Level? {
  list.level(try placed.placement.place)
}

fn households(placed: Placed) -> Int { placed.report.households() }

pub fn tally(list: Gazetteer, all: [Placed]) -> Tally {
  claim result.total() == all.sum(households)
  claim every level: Level? {
    result.at(level) == all.filter(it => level_reached(list, it) == level).sum(households)
  }

  var sums = Tally {}
  for done, placed in all {
    invariant sums.total() == all[..done].sum(households)
    invariant every level: Level? {
      sums.at(level) == all[..done].filter(it => level_reached(list, it) == level).sum(households)
    }

    sums.add(level_reached(list, placed), households(placed))
  }

  sums
}

// A report is totaled under its district. If that isn't known it goes under its province, and if
// that isn't either, under none.
pub fn totaled_under(list: Gazetteer, placed: Placed) -> PlaceId? {
  list.enclosing(placed.placement.place, :district) else placed.placement.place
}

pub fn by_district(list: Gazetteer, all: [Placed]) -> Map<PlaceId?, Tally> {
  claim result.values().sum(whole) == all.sum(households)
  claim every area: PlaceId? {
    whole(result.get(area) else Tally {})
      == all.filter(it => totaled_under(list, it) == area).sum(households)
  }

  var areas = Map<PlaceId?, Tally>()
  for done, placed in all {
    invariant areas.values().sum(whole) == all[..done].sum(households)
    invariant every area: PlaceId? {
      whole(areas.get(area) else Tally {})
        == all[..done].filter(it => totaled_under(list, it) == area).sum(households)
    }

    edit sums = areas.get_or_insert(totaled_under(list, placed), Tally {})
    sums.add(level_reached(list, placed), households(placed))
  }

  areas
}

// This is `Tally.total` for the claims, where a sum can't overflow.
spec fn whole(sums: Tally) -> Int { sums.village + sums.district + sums.province + sums.unplaced }
