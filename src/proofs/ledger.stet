// Lemmas about how a ledger shares out its lifts.

part of ledger

// A pass only looks at the lifts that are still waiting, but those are all that it could take.
proof fn one_more_pass(
  steps: [Step],
  next: Pass,
  lifts: [Lift],
  gaps: [Gap],
  seen: [Sighting],
  unplaced: [Lift],
) {
  spec waiting = lifts.filter(lift => lift.is_after(steps))
  spec more = steps + [Step.pass(next)]
  spec later = waiting.filter(lift => lift.at > next.left)
  spec missed =
    waiting.filter(lift => lift.at <= next.left and not next.takes(lift, true, gaps, seen))

  require every step in steps { step is :pass(pass) and pass.left <= next.entered }
  require steps.size == 0 or (steps[steps.size - 1] is :pass(last) and last.left == next.entered)
  require next.entered <= next.left
  require are_counted(steps, lifts, gaps, seen)
    and are_left_over(unplaced + waiting, steps, lifts, gaps, seen)
  require next.lifts == waiting.count(lift => next.takes(lift, true, gaps, seen))
    and next.is_judged_by(gaps)

  claim are_counted(more, lifts, gaps, seen)
  claim are_left_over(unplaced + missed + later, more, lifts, gaps, seen)
  claim later == lifts.filter(lift => lift.is_after(more))

  prove every lift: Lift {
    lift.is_after(more) == (lift.is_after(steps) and lift.at > next.left)
  }

  prove every lift: Lift {
    next.takes(lift, steps.size == 0, gaps, seen)
      == (lift.is_after(steps) and next.takes(lift, true, gaps, seen))
  }

  filter_twice(
    lifts,
    lift => lift.is_after(steps),
    lift => lift.at > next.left,
    lift => lift.is_after(more),
  )
  prove next.lifts == lifts.count(lift => next.takes(lift, steps.size == 0, gaps, seen))
}

proof fn filter_twice(
  lifts: [Lift],
  first: fn(Lift) -> Bool,
  second: fn(Lift) -> Bool,
  both: fn(Lift) -> Bool,
) {
  require every lift: Lift { both(lift) == (first(lift) and second(lift)) }
  claim lifts.filter(first).filter(second) == lifts.filter(both)

  if lifts.size > 0 { filter_twice(lifts[..lifts.size - 1], first, second, both) }
}
