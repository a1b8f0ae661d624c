// Two trains that stand at the same place can trade their duties, until they meet again.
import ./plan {
  Code, Duties, Plan, Train, can_start, differs_only_in_codes, stands_at, starts_in_place,
}

// The trains at `first` and `second` trade their duties for the days in `from..until`.
pub data Swap { first: Size, second: Size, from: Size, until: Size }
  where first != second and from < until

// `train`, with the duties that `other` has on the days of the swap.
pub fn Swap.hand_over(self, train: Train, other: Train) -> Train {
  require @until <= train.codes.size and @until <= other.codes.size
  claim identical(result, Train { ..train, codes: result.codes })
  claim result.codes.size == train.codes.size
  claim every day, code in result.codes {
    code == if @from <= day < @until { other.codes[day] } else { train.codes[day] }
  }

  var changed = copy train
  for day in @from..@until { changed.codes[day] = other.codes[day] }

  changed
}

// The plan with the swap made, wherever that leaves the two trains.
pub fn Swap.traded(self, plan: Plan) -> Plan {
  require @fits(plan)
  claim @is_made(plan, result)
  claim every day in 0..plan.days() {
    every code: Code { result.cover(code, day) == plan.cover(code, day) }
  }

  (first, second) = (plan.trains[@first], plan.trains[@second])
  var after = copy plan
  after.trains[@first] = @hand_over(first, second)
  after.trains[@second] = @hand_over(second, first)

  after
}

// Returns the plan with the swap made, or none if the trains don't meet at both its ends. It's also
// refused if a duty that would change hands is out of place already, or has a second train.
pub fn Swap.applied_to(self, plan: Plan) -> Plan? {
  // It's refused for no other reason.
  claim if @fits(plan)
      and @joins_up(plan.trains[@first], plan.trains[@second], plan.duties)
      and every day in @from..@until {
        is_only_train(plan, @first, day) and is_only_train(plan, @second, day)
      } {
    result is not none
  }

  // The two trains' duties change hands on those days, and nothing else changes at all.
  claim if result is some(after) { @is_made(plan, after) }

  // Every duty keeps the cover that it had, and each that changes hands has exactly one train.
  claim if result is some(after) {
    every day in 0..plan.days() {
      every code: Code { after.cover(code, day) == plan.cover(code, day) }
    }
  }

  claim if result is some(after) {
    every day in @from..@until {
      is_only_train(after, @first, day) and is_only_train(after, @second, day)
    }
  }

  // Each duty that changes hands starts where its new train stands.
  claim if result is some(after) {
    every day in @from..@until {
      starts_in_place(after.trains[@first], day, plan.duties)
        and starts_in_place(after.trains[@second], day, plan.duties)
    }
  }

  // No train is left stranded on any other day, either.
  claim if result is some(after) {
    every index, train in plan.trains {
      every day in 0..plan.days() {
        if starts_in_place(train, day, plan.duties) {
          starts_in_place(after.trains[index], day, plan.duties)
        }
      }
    }
  }

  if not @fits(plan) { return none }
  (first, second) = (plan.trains[@first], plan.trains[@second])
  if not @joins_up(first, second, plan.duties) { return none }
  for day in @from..@until {
    if not is_only_train(plan, @first, day) or not is_only_train(plan, @second, day) { return none }
  }

  after = @traded(plan)
  proof follows_other(self, first, second, after.trains[@first], plan.duties)
  proof follows_other(self, second, first, after.trains[@second], plan.duties)
  after
}

// Whether `after` is `plan` with this swap made, and with the same limits, duties, depot, readings
// and bookings.
pub spec fn Swap.is_made(self, plan: Plan, after: Plan) -> Bool {
  @first < plan.trains.size
    and @second < plan.trains.size
    and @until <= plan.days()
    and identical(after, Plan { ..plan, trains: after.trains })
    and after.trains.size == plan.trains.size
    and every index, train in plan.trains {
      changed = after.trains[index]
      giver = if index == @first { @second } else if index == @second { @first } else { index }
      differs_only_in_codes(train, changed) and every day in 0..plan.days() {
        changed.codes[day]
          == plan.trains[if @from <= day < @until { giver } else { index }].codes[day]
      }
    }
}

pub fn Swap.fits(self, plan: Plan) -> Bool {
  @first < plan.trains.size and @second < plan.trains.size and @until <= plan.days()
}

// Whether no other train has this train's duty on this day.
fn is_only_train(plan: Plan, index: Size, day: Size) -> Bool {
  code = plan.trains[index].codes[day] else return true
  plan.cover(code, day) == 1
}

// Whether the trains meet at both ends of the swap, and run without a break in between. A swap that
// lasts to the end of the month needs no second meeting.
fn Swap.joins_up(self, first: Train, second: Train, duties: Duties) -> Bool {
  require @until <= first.codes.size and first.codes.size == second.codes.size
  claim result
    == (meet_at_ends(self, first, second, duties) and every day in @from..@until {
      starts_in_place(first, day, duties) and starts_in_place(second, day, duties)
    })

  (ours, theirs) = (first.nights(duties), second.nights(duties))
  if ours[@from] != theirs[@from] { return false }
  if @until < first.codes.size and ours[@until] != theirs[@until] { return false }
  for day in @from..@until {
    if not can_start(first.codes[day], ours[day], duties) { return false }
    if not can_start(second.codes[day], theirs[day], duties) { return false }
  }

  true
}

spec fn meet_at_ends(swap: Swap, first: Train, second: Train, duties: Duties) -> Bool {
  require swap.until <= first.codes.size and first.codes.size == second.codes.size

  stands_at(first, duties, swap.from) == stands_at(second, duties, swap.from)
    and (swap.until == first.codes.size
      or stands_at(first, duties, swap.until) == stands_at(second, duties, swap.until))
}

// During a swap a train is wherever the other would have been, and otherwise where it would have.
proof fn follows_other(swap: Swap, train: Train, other: Train, changed: Train, duties: Duties) {
  require swap.until <= train.codes.size and train.codes.size == other.codes.size
  require meet_at_ends(swap, train, other, duties)
  require changed.start == train.start and changed.codes.size == train.codes.size
  require every day, code in changed.codes {
    code == if swap.from <= day < swap.until { other.codes[day] } else { train.codes[day] }
  }

  claim every night in 0..train.codes.size {
    stands_at(changed, duties, night)
      == stands_at(if swap.from <= night < swap.until { other } else { train }, duties, night)
  }
}
