fn along(parts: Size, person: Int? = none) -> Need {
  Need { parts, from: 0, until: 7 * minutes_per_day, person, activity: none, reason: 0 }
}

fn during(activity: Int, from: Int, until: Int, parts: Size, person: Int? = none) -> Need {
  Need { parts, from, until, person, activity, reason: 0 }
}

test "used-up things add across activities, and are rounded up once" {
  expect count_used_up([during(0, 0, 60, 2), during(1, 90, 120, 3), along(1)], 1).quantity == 6
  expect count_used_up([along(1), along(1), along(1)], 3).quantity == 1
  expect count_used_up([along(1), along(3)], 3).quantity == 2
}

test "reusable things add only while activities overlap" {
  expect count_reusable([during(0, 0, 60, 2), during(1, 60, 120, 3)], 1).quantity == 3
  overlapping = count_reusable([during(0, 0, 61, 2), during(1, 60, 120, 3)], 1)
  expect overlapping.quantity == 5 and overlapping.peak == 60
}

test "two lists that ask one person for a thing mean the same one" {
  expect count_reusable([along(1, 0), along(2, 0), during(0, 0, 60, 1, 0)], 1).quantity == 2
  expect count_reusable([along(1, 0), along(1, 0), along(1, 1)], 1).quantity == 2
}

type Few = Int where 0 <= it <= 3
data Request { parts: Few, person: Few?, activity: Few? }

test "reusable things match a model that tries every minute" (
  times: [(Few, Few); 4],
  requests: [Request],
  extra_parts: Few,
) {
  needs = requests.map(request => match request.activity {
    some(at) =>
      during(at, times[at].0, times[at].0 + times[at].1 + 1, request.parts, request.person)
    none => along(request.parts, request.person)
  })

  var most = asked_by(requests, none)
  for minute in 0..8 {
    var at_once = 0
    for activity, (from, length) in times {
      if from <= minute <= from + length { at_once += asked_by(requests, activity) }
    }

    most = max(most, at_once)
  }

  unit = extra_parts + 1
  expect count_reusable(needs, unit).quantity == (most + unit - 1) / unit
}

fn asked_by(requests: [Request], activity: Int?) -> Int {
  people: [Int?] = [none, 0, 1, 2, 3]
  people.sum(person => {
    theirs = requests.filter(request => request.person == person and request.activity == activity)
    theirs.map(request => Int(request.parts)).max() else 0
  })
}
