fn along(parts: Size, person: Int? = none) -> Need {
  Need { parts, from: 0, until: 7 * minutes_per_day, person, activity: none, reason: 0 }
}

fn during(activity: Int, from: Int, until: Int, parts: Size, person: Int? = none) -> Need {
  Need { parts, from, until, person, activity, reason: 0 }
}

test "used-up things add across activities, and are rounded up once" {
  expect count_used_up([during(0, 0, 60, 2), during(1, 90, 120, 3), along(1)], 1).quantity == 6
  expect count_used_up([along(1), along(1), along(1)], 3).quantity == 1
  expect count_used_up([along(1), along(3)], 3).quantity == 2
}

test "reusable things add only while activities overlap" {
  expect count_reusable([during(0, 0, 60, 2), during(1, 60, 120, 3)], 1).quantity == 3
  overlapping = count_reusable([during(0, 0, 61, 2), during(1, 60, 120, 3)], 1)
  expect overlapping.quantity == 5 and overlapping.peak == 60
}

test "two lists that ask one person for a thing mean the same one" {
  expect count_reusable([along(1, 0), along(2, 0), during(0, 0, 60, 1, 0)], 1).quantity == 2
  expect count_reusable([along(1, 0), along(1, 0), along(1, 1)], 1).quantity == 2
}

type Few = Int where 0 <= it <= 3
data Request { parts: Few, person: Few?, activity: Few? }

test "reusable things match a model that tries every minute" (
  times: [(Few, Few); 4],
  requests: [Request],
  extra_parts: Few,
) {
  needs = requests.map(request => match request.activity {
    some(at) =>
      during(at, times[at].0, times[at].0 + times[at].1 + 1, request.parts, request.person)
    none => along(request.parts, request.person)
  })

  for_trip = requests.filter(request => request.activity is none)
  var most = asked_by(for_trip)
  for minute in 0..8 {
    under_way = requests.filter(request => {
      request.activity is some(at) and times[at].0 <= minute <= times[at].0 + times[at].1
    })

    per_person = (for_trip + under_way).filter(request => request.person is not none)
    most = max(most, max(asked_by(under_way), asked_by(per_person)))
  }

  unit = extra_parts + 1
  expect count_reusable(needs, unit).quantity == (most + unit - 1) / unit
}

// Each person counts once, and what isn't per person counts once for each activity.
fn asked_by(requests: [Request]) -> Int {
  activities: [Int?] = [none, 0, 1, 2, 3]
  [0, 1, 2, 3].sum(person => largest(requests.filter(request => request.person == person)))
    + activities.sum(activity => {
      largest(requests.filter(request => request.person is none and request.activity == activity))
    })
}

fn largest(requests: [Request]) -> Int { requests.map(request => Int(request.parts)).max() else 0 }

fn daily(amounts: [Int]) -> List<Need> {
  List.filled_by(amounts.size, day => Need {
    ..along(amounts[day]),
    from: day * minutes_per_day,
    until: (day + 1) * minutes_per_day,
  })
}

fn for_a_week(unit: Denominator, wash_days: [Int], drying_days: Size) -> Int {
  laundry = Laundry { wash_days: copy wash_days, drying_days }
  count_washable(daily([1; 7]), unit, laundry, 7).quantity
}

test "washable things last for the longest stretch between washes" {
  expect for_a_week(1, [], 0) == 7 and for_a_week(1, [6], 0) == 7
  expect for_a_week(1, [2, 5], 0) == 3 and for_a_week(1, [5, 2], 0) == 3
  expect for_a_week(1, [0], 0) == 6
  expect for_a_week(1, [2, 5], 1) == 4
}

// Two pairs are in the wash on the fourth day, so a third is needed.
test "half-worn trousers go in the wash too" { expect for_a_week(2, [2, 5], 1) == 3 }

test "a spare that's along for the whole trip isn't freed by a wash" {
  laundry = Laundry { wash_days: [0, 1], drying_days: 0 }
  expect count_washable(daily([1; 7]) + [along(2)], 1, laundry, 7).quantity == 7
}

// Lives through a trip with a drawer of clean things, and returns whether it was ever empty.
fn runs_out(packed: Int, days: [(Few, Bool)], unit: Int, drying_days: Int) -> Bool {
  var clean = packed, dirty = 0, wear_left = 0, drying = List<(Int, Int)>()
  for day, (parts, has_wash) in days {
    clean += drying.sum(((dry_on, count)) => if dry_on == day { count } else { 0 })
    for _ in 0..parts {
      if wear_left == 0 {
        if clean == 0 { return true }
        clean -= 1
        dirty += 1
        wear_left = unit
      }

      wear_left -= 1
    }

    if has_wash {
      drying.push((day + 1 + drying_days, dirty))
      dirty = 0
      wear_left = 0
    }
  }

  false
}

test "the clean things never run out, and one fewer would" (
  days: [(Few, Bool)],
  extra_parts: Few,
  drying_days: Few,
) {
  unit = extra_parts + 1
  wash_days = List.filled_by(days.size, day => day).filter(day => days[day].1)
  needs = daily(days.map(((parts, _)) => Int(parts)))
  packed = count_washable(needs, unit, Laundry { wash_days, drying_days }, days.size).quantity
  expect not runs_out(packed, days, unit, drying_days)
  if packed > 0 { expect runs_out(packed - 1, days, unit, drying_days) }
}
