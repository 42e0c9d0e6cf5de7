// Adds up households. Placed and unplaced ones always come to the reported total.
import ./gazetteer { Gazetteer, Level, PlaceId }
import ./matcher { Placed }

// Households, by how far down they've been placed. `uncounted` is a number of reports, whose
// households are in none of the other figures.
pub data Tally {
  village: Int = 0,
  district: Int = 0,
  province: Int = 0,
  unplaced: Int = 0,
  uncounted: Int = 0,
}

pub fn Tally.total(self) -> Int { @village + @district + @province + @unplaced }

// The level is none for the households that aren't placed at all.
pub fn Tally.at(self, level: Level?) -> Int {
  // The claims below find a figure by its level, and the screens find it by its name.
  claim result == [@unplaced, @province, @district, @village][level?.depth else 0]

  match level {
    some(:village) => @village
    some(:district) => @district
    some(:province) => @province
    none => @unplaced
  }
}

fn Tally.add(edit self, level: Level?, count: u32?) {
  households = count else {
    @uncounted += 1
    return
  }

  match level {
    some(:village) => @village += households
    some(:district) => @district += households
    some(:province) => @province += households
    none => @unplaced += households
  }
}

pub fn level_reached(list: Gazetteer, placed: Placed) -> Level? {
  claim (result is none) == (placed.placement.place is none)
  claim if placed.placement.place is some(id) { result == list.places[id].code.level }

  list.level(try placed.placement.place)
}

pub fn households(placed: Placed) -> Int {
  claim result == (placed.report.count else 0)

  placed.report.households()
}

pub spec fn has_no_count(placed: Placed) -> Bool { placed.report.count is none }

pub fn tally(list: Gazetteer, all: [Placed]) -> Tally {
  claim result.total() == all.sum(households)
  claim every level: Level? {
    result.at(level) == all.filter(it => level_reached(list, it) == level).sum(households)
  }

  var sums = Tally {}
  for done, placed in all {
    invariant sums.total() == all[..done].sum(households)
    invariant every level: Level? {
      sums.at(level) == all[..done].filter(it => level_reached(list, it) == level).sum(households)
    }

    sums.add(level_reached(list, placed), placed.report.count)
  }

  sums
}

// A report is totaled under its district. If that isn't known it goes under its province, and if
// that isn't either, under none.
pub fn totaled_under(list: Gazetteer, placed: Placed) -> PlaceId? {
  claim match placed.placement.place {
    some(id) if list.places[id].code.level == :village => result == list.places[id].parent
    else => result == placed.placement.place
  }

  // No household is credited to an area that it isn't in, and no village has a row to itself.
  claim list.contains(result, placed.placement.place)
  claim if result is some(area) { list.level(area) != :village }

  list.enclosing(placed.placement.place, :district) else placed.placement.place
}

pub fn by_district(list: Gazetteer, all: [Placed]) -> Map<PlaceId?, Tally> {
  claim result.values().sum(whole) == all.sum(households)

  // An area's total is the sum of its own reports.
  claim every area: PlaceId? {
    whole(result.get(area) else Tally {})
      == all.filter(it => totaled_under(list, it) == area).sum(households)
  }

  // So is each of its figures, such as the households that are in a village.
  claim every area: PlaceId? {
    every level: Level? {
      (result.get(area) else Tally {}).at(level) == figure(list, all, area, level)
    }
  }

  // Each report with no count is counted once, under its own area.
  claim result.values().sum(it => it.uncounted) == all.count(has_no_count)
  claim every area: PlaceId? {
    (result.get(area) else Tally {}).uncounted == uncounted_under(list, all, area)
  }

  // An area has a row just if it has a report, even one with no count.
  claim every area: PlaceId? {
    result.has(area) == all.any(it => totaled_under(list, it) == area)
  }

  var areas = Map<PlaceId?, Tally>()
  for done, placed in all {
    invariant areas.values().sum(whole) == all[..done].sum(households)
    invariant every area: PlaceId? {
      whole(areas.get(area) else Tally {})
        == all[..done].filter(it => totaled_under(list, it) == area).sum(households)
    }

    invariant every area: PlaceId? {
      every level: Level? {
        (areas.get(area) else Tally {}).at(level) == figure(list, all[..done], area, level)
      }
    }

    invariant areas.values().sum(it => it.uncounted) == all[..done].count(has_no_count)
    invariant every area: PlaceId? {
      (areas.get(area) else Tally {}).uncounted == uncounted_under(list, all[..done], area)
    }

    invariant every area: PlaceId? {
      areas.has(area) == all[..done].any(it => totaled_under(list, it) == area)
    }

    edit sums = areas.get_or_insert(totaled_under(list, placed), Tally {})
    sums.add(level_reached(list, placed), placed.report.count)
  }

  areas
}

// The households that are totaled under this area, and were placed down to just this level.
pub spec fn figure(list: Gazetteer, all: [Placed], area: PlaceId?, level: Level?) -> Int {
  all
    .filter(it => totaled_under(list, it) == area and level_reached(list, it) == level)
    .sum(households)
}

pub spec fn uncounted_under(list: Gazetteer, all: [Placed], area: PlaceId?) -> Int {
  all.count(it => totaled_under(list, it) == area and has_no_count(it))
}

// This is `Tally.total` for the claims, where a sum can't overflow.
pub spec fn whole(sums: Tally) -> Int {
  sums.village + sums.district + sums.province + sums.unplaced
}
