// A list's version is what stops someone from checking off a bag that they packed from an old list.
part of state

// Returns the trip with a new list, and how that differs from the one that it had.
pub fn SavedTrip.revised(self, take trip: Trip, take planned: List<Line>) -> (SavedTrip, Changes) {
  claim identical(result.0.lines, old planned) and identical(result.0.trip, old trip)
  claim every place: Place {
    checklist.turns(result.1, place, listed(@lines, place), listed(result.0.lines, place))
  }

  claim result.0.version
    == if has_the_same_lines(@lines, result.0.lines) { @version } else { @version + 1 }

  changes = checklist.changes_between(@lines, planned)
  version = if checks.are_same(@lines, planned) { @version } else { @version + 1 }
  (SavedTrip { trip, lines: planned, version }, changes)
}

// Whether `now` may be saved over this. No version is ever used for two different lists.
pub fn SavedTrip.may_become(self, now: SavedTrip) -> Bool {
  claim result
    == (now.version > @version
      or (now.version == @version and has_the_same_lines(@lines, now.lines)))

  now.version > @version or (now.version == @version and checks.are_same(@lines, now.lines))
}

// Checks off a whole bag for someone who packed it from the list with the version `seen`.
pub fn SavedTrip.check_off_bag(
  self,
  edit checked: Checks,
  bag: Key,
  seen: Int,
  by: Str,
  at: Moment,
) {
  claim succeeds
    == (seen == @version
      and (@lines.any(line => line.place.bag == bag)
        or (old checked).any((place, _) => place.bag == bag)))
  claim if seen != @version { identical(checked, old checked) }
  claim every place: Place {
    if succeeds and place.bag == bag { packed(checked, place) == listed(@lines, place) }
  }

  if seen != @version {
    fail error.conflict("The list has changed. Look at it again.", code: "list_changed")
  }

  if not checks.check_off_bag(edit checked, @lines, bag, by, at) {
    fail error.not_found("The list has no such bag.")
  }
}
