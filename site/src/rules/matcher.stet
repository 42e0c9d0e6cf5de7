// Places a report from the top down: its province, then its district, and then its village. Each
// name is looked for only inside the area that the names above it have made certain.
import ./answers { Answers }
import ./gazetteer { Gazetteer, Level, PlaceId }
import ./index { Index }
import ./reports { Report }
import ./step { Step, decide }

// `place` is the deepest one that's certain. The steps end at the first name that isn't settled.
pub data Placement { steps: List<Step>, place: PlaceId? }

pub data Placed { report: Report, placement: Placement }

pub fn place_all(names: Index, given: Answers, all: [Report]) -> List<Placed> {
  // No report is lost, repeated or changed, and neither is any household.
  claim result.size == all.size
  claim every at in 0..all.size {
    result[at].report == all[at] and result[at].placement == place(names, given, all[at])
  }

  claim result.sum(it => it.report.households()) == all.sum(report => report.households())

  all.map(report => Placed { report, placement: place(names, given, report) })
}

pub fn place(names: Index, given: Answers, report: Report) -> Placement {
  // A village is never matched outside its confirmed district.
  claim every step in result.steps {
    if step.topic.level == :district and step.verdict is :matched(district) {
      result.place is some(id) and (id == district or names.list.places[id].parent == district)
    }
  }

  // Nor does a report end up outside anything else that was matched on the way.
  claim every step in result.steps { names.list.contains(step.narrowed(), result.place) }

  // Each level is decided in turn, inside the area that the one above has narrowed it to.
  claim 1 <= result.steps.size <= 3
  claim every at in 0..result.steps.size {
    result.steps[at] == decide(names, given, report, Level.all[at], area_before(result.steps, at))
  }

  // It goes on until a name isn't settled, and no further.
  spec last = result.steps[result.steps.size - 1]
  claim every at in 0..result.steps.size - 1 { result.steps[at].is_settled() }
  claim if last.is_settled() {
    result.steps.size == 3 and result.place == last.narrowed()
  } else if last.contenders.size < 2 {
    result.place == last.area
  } else {
    is_smallest_with_all(names.list, result.place, last.contenders)
  }

  var steps = List<Step>(), area: PlaceId? = none
  for done, level in Level.all {
    invariant steps.size == done and area == area_before(steps, done)
    invariant if area is some(id) {
      id < names.list.places.size and names.list.level(id).depth <= done
    }

    invariant every at in 0..done {
      identical(steps[at], decide(names, given, report, Level.all[at], area_before(steps, at)))
    }

    invariant every earlier in steps {
      earlier.is_settled()
        and earlier.is_in_bounds(names.list)
        and names.list.contains(earlier.narrowed(), area)
    }

    step = decide(names, given, report, level, area)
    steps.push(step)
    match step.verdict {
      :blank => {}
      :matched(id) => area = id
      :open | :left => return Placement { steps, place: resting_place(names.list, step) }
    }
  }

  Placement { steps, place: area }
}

// Returns where a report stays for as long as this step isn't settled.
pub fn resting_place(list: Gazetteer, last: Step) -> PlaceId? {
  if last.contenders.size < 2 { last.area } else { shared_area(list, last.contenders) }
}

// Returns the smallest area that has all of these namesakes. It's certain whichever was meant.
fn shared_area(list: Gazetteer, namesakes: [PlaceId]) -> PlaceId? {
  require namesakes.size > 1 and namesakes[0] != namesakes[1]
  require every id in namesakes {
    id < list.places.size and list.level(id) == list.level(namesakes[0])
  }

  claim is_smallest_with_all(list, result, namesakes)

  parent = try list.places[namesakes[0]].parent
  if namesakes.all(id => list.contains(parent, id)) { return parent }
  grandparent = try list.places[parent].parent
  if namesakes.all(id => list.contains(grandparent, id)) { grandparent } else { none }
}

spec fn area_before(steps: [Step], at: Int) -> PlaceId? {
  if 0 < at <= steps.size { steps[at - 1].narrowed() } else { none }
}

spec fn is_smallest_with_all(list: Gazetteer, area: PlaceId?, ids: [PlaceId]) -> Bool {
  has_all(list, area, ids) and every other in 0..list.places.size {
    if has_all(list, other, ids) { list.contains(other, area) }
  }
}

spec fn has_all(list: Gazetteer, area: PlaceId?, ids: [PlaceId]) -> Bool {
  every id in ids { list.contains(area, id) }
}
