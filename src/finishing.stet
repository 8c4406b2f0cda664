// Finishing a trip when the family comes home, and reopening one that was finished by mistake.
part of state

pub fn SavedTrip.require_unfinished(self) {
  if @is_finished {
    fail error.conflict("The trip is finished.", code: "finished")
  }
}

// Takes what the trip has used up off `setup`, which has to be saved in the same change. `held` is
// what the other lists hold at its destination, and `finished` is the household's finished trips.
pub fn SavedTrip.finish(edit self, edit setup: Setup, held: [Hold], finished: [Finished]) {
  claim succeeds == not old @is_finished
  claim identical(self, SavedTrip { ..old self, is_finished: true, used: @used })
  claim if fails { identical(self, old self) and identical(setup, old setup) }
  claim if succeeds {
    @used is some(used) and used.turn > 0 and every other in finished { other.turn < used.turn }
  }

  @require_unfinished()
  turn = shortages.next_turn(finished)
  @used = using_up.use_up(edit setup, @trip.destination, @lines, held, turn)
  @is_finished = true
}

// Gives back to `setup` what finishing took off, so it has to be saved in the same change.
pub fn SavedTrip.reopen(edit self, edit setup: Setup, finished: [Finished]) {
  claim if old @is_finished and old @used is some(used) {
    succeeds
      == (giving_back.has_room_for(old setup, used)
        and every other in finished { not shortages.is_in_the_way(other, old setup, used) })
  }

  // Nothing comes back that a trip finished since then went short of.
  claim if succeeds and old @used is some(used) {
    every other in finished {
      every stock: Stock {
        if other.turn > used.turn and other.short_of.has(stock.item) {
          owned(setup, stock) == owned(old setup, stock)
        }
      }
    }
  }

  claim if succeeds {
    old @is_finished
      and old @used is not none
      and identical(self, SavedTrip { ..old self, is_finished: false, used: none })
  }

  claim if succeeds { (old self).reopens_as(self) }

  if not @is_finished {
    fail error.conflict("The trip isn't finished.", code: "not_finished")
  }

  used = @used else fail error.conflict(
    "The trip was finished before the service recorded what trips use up.",
    code: "finished_for_good",
  )

  if shortages.last_in_the_way(finished, setup, used) is some(later) {
    fail refusals.finished_since(later.id)
  }

  giving_back.give_back(edit setup, @trip.destination, used) catch problem {
    fail refusals.too_many(problem)
  }

  @is_finished = false
  @used = none
}

// Nothing calls this, but it's proved. A trip that's just been finished can be reopened, and every
// count is then as it was, so finishing it again doesn't use anything up twice.
pub fn reopening_undoes_finishing(
  saved: SavedTrip,
  setup: Setup,
  held: [Hold],
  finished: [Finished],
) -> ProofOnly<Bool> fails nothing {
  proved require has_only_real_owners(setup)
  claim result

  var trip = copy saved, after = copy setup
  trip.finish(edit after, held, finished) catch _ { return proof_only(saved.is_finished) }
  spec used = trip.used else Used {}
  proof giving_back.each_is_due_their_own(after, used.from_home)
  proof giving_back.each_is_due_their_own(after, used.there)
  trip.reopen(edit after, finished) catch _ { return proof_only(false) }
  proof_only(giving_back.has_the_same_counts(after, setup))
}

// Whether `now` is this finished trip, with no change but that it's been reopened.
pub fn SavedTrip.reopens_as(self, now: SavedTrip) -> Bool {
  @is_finished and @used is not none and now == SavedTrip { ..self, is_finished: false, used: none }
}
