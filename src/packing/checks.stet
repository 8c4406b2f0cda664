// What has been checked off, and how that differs from the list.
import ./items { Count }
import ./lines { Line, Place }
import ./names { Key, Name }

// How many someone has said are in the bag. It has the item's name, since it outlasts its line if
// the trip changes. `by` is an account id.
pub data Check { count: Count, name: Name, by: Text, at: Moment }

pub type Checks = Map<Place, Check>

pub data Difference { add: Map<Place, Int>, remove: Map<Place, Int> }

pub spec fn listed(planned: [Line], place: Place) -> Int {
  planned.sum(line => if line.place == place { line.quantity } else { 0 })
}

pub spec fn packed(checks: Checks, place: Place) -> Int { checks.get(place)?.count else 0 }

// Following the difference turns `from` into `to`, and nothing is both added and removed.
spec fn leads(difference: Difference, place: Place, from: Int, to: Int) -> Bool {
  match (difference.add.get(place), difference.remove.get(place)) {
    (none, none) => from == to
    (some(added), none) => added > 0 and from + added == to
    (none, some(removed)) => removed > 0 and from - removed == to
    (some(_), some(_)) => false
  }
}

// What's left to put in the bags, and to take out of them.
pub fn left_to_do(checks: Checks, planned: [Line]) -> Difference {
  claim every place: Place {
    leads(result, place, packed(checks, place), listed(planned, place))
  }

  difference(packed_counts(checks), quantities(planned))
}

// What a change of plans adds to the list, and takes off it.
pub fn between(before: [Line], after: [Line]) -> Difference {
  claim every place: Place {
    leads(result, place, listed(before, place), listed(after, place))
  }

  difference(quantities(before), quantities(after))
}

pub spec fn lists_the_same(these: [Line], those: [Line]) -> Bool {
  every place: Place { listed(these, place) == listed(those, place) }
}

// A line that's all at the destination has a bag too, which the quantities alone don't show.
pub spec fn has_the_same_lines(these: [Line], those: [Line]) -> Bool {
  lists_the_same(these, those) and every place: Place {
    these.any(line => line.place == place) == those.any(line => line.place == place)
  }
}

// Whether two lists have the same quantities in the same bags, whatever their reasons are.
pub fn are_same(these: [Line], those: [Line]) -> Bool {
  claim result == has_the_same_lines(these, those)

  // They're nearly always in the same order too, which is much quicker to see.
  match_line_by_line(these, those) or quantities(these) == quantities(those)
}

fn match_line_by_line(these: [Line], those: [Line]) -> Bool {
  claim if result { has_the_same_lines(these, those) }

  if these.size != those.size { return false }
  for at, line in these {
    if line.place != those[at].place or line.quantity != those[at].quantity { return false }
  }

  true
}

fn packed_counts(checks: Checks) -> Map<Place, Size> {
  claim every place: Place { (result.get(place) else 0) == packed(checks, place) }

  var counts = Map<Place, Size>()
  for place, check in checks { counts[place] = check.count }
  counts
}

fn quantities(planned: [Line]) -> Map<Place, Size> {
  claim every place: Place { (result.get(place) else 0) == listed(planned, place) }
  claim every place: Place {
    result.has(place) == planned.any(line => line.place == place)
  }

  var counts = Map<Place, Size>()
  for line in planned {
    counts[line.place] = (counts.get(line.place) else 0) + line.quantity
  }

  counts
}

fn difference(from: Map<Place, Size>, to: Map<Place, Size>) -> Difference {
  claim every place: Place {
    leads(result, place, from.get(place) else 0, to.get(place) else 0)
  }

  Difference { add: excess(to, from), remove: excess(from, to) }
}

fn excess(these: Map<Place, Size>, over: Map<Place, Size>) -> Map<Place, Int> {
  claim every place: Place {
    extra = (these.get(place) else 0) - (over.get(place) else 0)
    result.get(place) == if extra > 0 { some(extra) } else { none }
  }

  var extras = Map<Place, Int>()
  for place, count in these {
    extra = count - (over.get(place) else 0)
    if extra > 0 { extras[place] = extra }
  }

  extras
}

// Records how many are in the bag now. It's a count and not a tick, so it stays true if the list
// changes meanwhile, or if it's sent twice. Returns false if that's neither listed nor packed.
pub fn check_off(
  edit checks: Checks,
  planned: [Line],
  place: Place,
  count: Count,
  by: Str,
  at: Moment,
) -> Bool {
  claim result == (planned.any(line => line.place == place) or (old checks).has(place))
  claim if result { packed(checks, place) == count }
  claim every other: Place {
    if other != place or not result { checks.get(other) == (old checks).get(other) }
  }

  name = planned.first_where(line => line.place == place)?.name
    else checks.get(place)?.name
    else return false
  if count == 0 {
    _ = checks.swap_remove(place)
  } else {
    checks[place] = Check { count, name, by, at }
  }

  true
}

// Records that a bag holds just what the list says. Lines that were already right keep their marks.
// Returns false if there's no such bag.
pub fn check_off_bag(edit checks: Checks, planned: [Line], bag: Key, by: Str, at: Moment) -> Bool {
  claim every place: Place {
    if place.bag == bag {
      packed(checks, place) == listed(planned, place)
    } else {
      checks.get(place) == (old checks).get(place)
    }
  }

  is_known =
    planned.any(line => line.place.bag == bag) or checks.any((place, _) => place.bag == bag)
  wanted = quantities(planned)

  // A line that's all at the destination gets no mark, or it would stay in the bag after it's gone.
  checks.retain((place, _) => place.bag != bag or (wanted.get(place) else 0) > 0)
  for done, line in planned {
    invariant every place, _ in checks { place.bag != bag or wanted.has(place) }
    invariant every place: Place {
      if place.bag != bag { checks.get(place) == (old checks).get(place) }
    }

    invariant every earlier in planned[..done] {
      if earlier.place.bag == bag {
        packed(checks, earlier.place) == (wanted.get(earlier.place) else 0)
      }
    }

    count = Count.of(wanted.get(line.place) else 0) else panic("a place has one line")
    if line.place.bag == bag and (checks.get(line.place)?.count else 0) != count {
      checks[line.place] = Check { count, name: line.name, by, at }
    }
  }

  is_known
}
