// The record that's saved with a finished trip. using_up.stet makes it, giving_back.stet undoes it,
// and shortages.stet says whether a later trip stops that.
import ./destinations { Kept }
import ./names { Key }

// What finishing a trip really took off. That depended on the day's counts, so its list can't say.
pub data Used {
  from_home: List<Kept> = [],
  there: List<Kept> = [],

  // The items of which it couldn't take all that the list needed.
  short_of: Set<Key> = Set(),

  // A trip that was finished later has a higher turn. Those from before this was recorded have 0.
  turn: Int = 0,
}
