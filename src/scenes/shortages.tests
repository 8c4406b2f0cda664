// When a trip that went short stops another from being reopened.
import tasks
import server/scenarios
import ../main { with_server }
import ./helpers/families { elsas_family }
import ./helpers/family { trip_json, week_for }
import ./helpers/replies { is_stopped_by }

test "reopening doesn't bring back diapers that a later week went short of" with scenarios {
  with_server(() => {
    family = elsas_family(diapers: 12)
    this_week = family.save(week_for("elsa", 1))
    next_week = family.save(week_for("elsa", 8))
    for trip in [next_week, this_week] { expect family.finish(trip).status() == 200 }
    finished = family.parent.get(next_week).body
    for _ in 0..2 {
      expect is_stopped_by(family.reopen(next_week), this_week)
      expect family.parent.get(next_week).body == finished and family.diapers_owned(:household) == 0
      scenarios.kill()
      scenarios.start([])
    }

    expect family.reopen(this_week).status() == 200 and family.diapers_owned(:household) == 2
    expect family.reopen(next_week).status() == 200 and family.diapers_owned(:household) == 12
    expect family.finish(this_week).status() == 200 and family.diapers_owned(:household) == 2
    expect family.parent.get(next_week).json_at("bags.0.lines.0.supply")
      == `{"own":0,"from_household":2,"missing":8}`
  })
}

test "a later week only stops a reopening if it went short, and until it's deleted" with scenarios {
  with_server(() => {
    family = elsas_family(diapers: 30)
    this_week = family.save(week_for("elsa", 1))
    next_week = family.save(week_for("elsa", 8))
    for trip in [next_week, this_week] { expect family.finish(trip).status() == 200 }
    expect family.diapers_owned(:household) == 10 and family.reopen(next_week).status() == 200
    expect family.diapers_owned(:household) == 20 and family.reopen(this_week).status() == 200

    family.set_household_diapers(12)
    for trip in [this_week, next_week] { expect family.finish(trip).status() == 200 }
    expect family.diapers_owned(:household) == 0
      and is_stopped_by(family.reopen(this_week), next_week)
    family.set_household_diapers(50)
    expect is_stopped_by(family.reopen(this_week), next_week)
    expect family.parent.delete(next_week).status() == 204
    expect family.reopen(this_week).status() == 200 and family.diapers_owned(:household) == 60
  })
}

test "a refused reopening names the last week to go short, whatever the clock says" with scenarios {
  with_server(() => {
    family = elsas_family(diapers: 12)
    a = family.save(week_for("elsa", 1))
    b = family.save(week_for("elsa", 8))
    c = family.save(week_for("elsa", 15))
    for trip in [a, c, b] {
      expect family.finish(trip).status() == 200
      scenarios.move_clock(-1h)
    }

    expect [a, c].all(trip => is_stopped_by(family.reopen(trip), b))
    expect family.reopen(b).status() == 200 and is_stopped_by(family.reopen(a), c)
    expect [c, a].all(trip => family.reopen(trip).status() == 200)
      and family.diapers_owned(:household) == 12
  })
}

test "a week that's reopened as another is finished leaves the 2 diapers, or is refused"
    with scenarios {
  with_server(() => {
    family = elsas_family(diapers: 12)
    (anna, _) = family.add_member("anna", "parent")
    this_week = family.save(week_for("elsa", 1))
    next_week = family.save(week_for("elsa", 8))
    expect family.finish(next_week).status() == 200
    replies = simulate(only: [], () => tasks.map_index(2, at => match at {
      0 => family.reopen(next_week)
      else => anna.post("{this_week}/finish", "")
    }))

    expect replies[1].status() == 200
    expect if replies[0].status() == 200 {
      family.diapers_owned(:household) == 2
    } else {
      is_stopped_by(replies[0], this_week) and family.diapers_owned(:household) == 0
    }
  })
}

type Stocked = Int where 0 <= it <= 24
type Outing = Int where 0 <= it < 4

// This knows nothing of when a reopening is refused.
test "however trips are finished and reopened, we own just what the finished ones leave" (
  stocked: Stocked,
  toggled: [Outing; 16],
) with scenarios {
  with_server(() => {
    family = elsas_family(diapers: stocked)
    days = [5, 5, 3, 1]
    trips = days.map(count => family.save(trip_json("elsa", 1, count, "care")))
    var finished = Set<Int>()
    for at in toggled {
      if not finished.has(at) {
        expect family.finish(trips[at]).status() == 200
        finished.add(at)
      } else {
        reply = family.reopen(trips[at])
        if reply.status() == 200 {
          finished.retain(other => other != at)
        } else {
          expect finished.any(other => other != at and is_stopped_by(reply, trips[other]))
        }
      }

      expect family.diapers_owned(:household)
        == max(stocked - finished.keys().sum(it => 2 * days[it]), 0)
    }
  })
}

test "a reopening is refused for a later shortage before it is for want of room" with scenarios {
  with_server(() => {
    family = elsas_family(diapers: 12)
    this_week = family.save(week_for("elsa", 1))
    next_week = family.save(week_for("elsa", 8))
    for trip in [next_week, this_week] { expect family.finish(trip).status() == 200 }
    family.set_household_diapers(100_000)
    expect is_stopped_by(family.reopen(next_week), this_week)
    no_room = family.reopen(this_week)
    expect no_room.status() == 409 and no_room.text_at("error") == "too_many"

    family.set_household_diapers(99_998)
    expect family.reopen(this_week).status() == 200 and family.diapers_owned(:household) == 100_000
    full_again = family.reopen(next_week)
    expect full_again.status() == 409 and full_again.text_at("error") == "too_many"
  })
}

test "a week goes short though there are more diapers at another destination" with scenarios {
  with_server(() => {
    family = elsas_family(diapers: 30)
    family.keep_diapers(:household, "preschool", 15)
    this_week = family.save(week_for("elsa", 1))
    next_week = family.save(week_for("elsa", 8))
    expect family.finish(next_week).status() == 200 and family.diaper_counts(:household) == (15, 20)
    expect family.finish(this_week).status() == 200 and family.diaper_counts(:household) == (15, 15)
    expect is_stopped_by(family.reopen(next_week), this_week)
  })
}

test "a later week that used the household's diapers stops nothing, and they stay used"
    with scenarios {
  with_server(() => {
    family = elsas_family(diapers: 12)
    family.define(
      "items/diapers",
      `{"name":"Diapers","kind":"used_up","owned":12,"owned_by":{"elsa":10}}`,
    )
    this_week = family.save(week_for("elsa", 1))
    next_week = family.save(week_for("elsa", 8))
    for trip in [next_week, this_week] { expect family.finish(trip).status() == 200 }
    expect family.diapers_owned(:elsa) == 0 and family.diapers_owned(:household) == 2
    expect family.reopen(next_week).status() == 200
    expect family.diapers_owned(:elsa) == 10 and family.diapers_owned(:household) == 2
  })
}
