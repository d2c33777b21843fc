// Chooses one shape for each chord, so that the whole song is as easy as it can be. Choosing chord
// by chord wouldn't do, since the easiest shape now may leave the hand far from the next.
import ./comfort { movement }
import ./search { Candidate }

// A route has the position of one candidate for each chord.
pub spec fn is_route(chords: [List<Candidate>], route: [Int]) -> Bool {
  route.size == chords.size and every at in 0..route.size { 0 <= route[at] < chords[at].size }
}

// The effort of each shape from `at` onward, and the movement between them.
pub spec fn cost_from(chords: [List<Candidate>], route: [Int], at: Int) -> Int {
  require is_route(chords, route) and 0 <= at <= chords.size
  decreases chords.size - at

  if at == chords.size { return 0 }
  here = chords[at][route[at]]
  if at + 1 == chords.size { return here.effort }
  here.effort
    + movement(here.shape, chords[at + 1][route[at + 1]].shape)
    + cost_from(chords, route, at + 1)
}

pub fn easiest(chords: [List<Candidate>]) -> List<Int> {
  require every candidates in chords { candidates.size > 0 }
  claim is_route(chords, result)
  claim every other: List<Int> {
    if is_route(chords, other) { cost_from(chords, result, 0) <= cost_from(chords, other, 0) }
  }

  if chords.is_empty() { return [] }
  plans = plan_backward(chords)
  var route: List<Int> = [least(plans[0].map(plan => plan.cost))]
  for at in 1..chords.size {
    // Each shape is the one that the plan before it chose.
    invariant route.size == at and follows(plans, route)

    route.push(plans[at - 1][route[at - 1]].next)
  }

  proof plans_are_met(chords, plans, route, 0)
  prove every other: List<Int> {
    if is_route(chords, other) { plans[0][other[0]].cost <= cost_from(chords, other, 0) }
  } by {
    if is_route(chords, other) { plans_are_never_beaten(chords, plans, other, 0) }
  }

  route
}

// The best way to finish the song from one shape: what that costs, and which shape comes next.
data Plan { cost: Int, next: Int = 0 }

// Makes a plan for each candidate of each chord.
fn plan_backward(chords: [List<Candidate>]) -> List<List<Plan>> {
  require every candidates in chords { candidates.size > 0 }
  claim are_best_from(chords, result, 0)

  var plans = List.filled(chords.size, List<Plan>())
  for at in reverse 0..chords.size {
    // Every later chord already has its best plans.
    invariant are_best_from(chords, plans, at + 1)

    plans[at] = if at + 1 == chords.size {
      chords[at].map(here => Plan { cost: here.effort })
    } else {
      chords[at].map(here => best_plan(here, chords[at + 1], plans[at + 1]))
    }
  }

  plans
}

fn best_plan(here: Candidate, following: [Candidate], their_plans: [Plan]) -> Plan {
  require following.size == their_plans.size and following.size > 0
  claim is_best(result, here, following, their_plans)

  costs = List.filled_by(following.size, next => {
    here.effort + movement(here.shape, following[next].shape) + their_plans[next].cost
  })

  next = least(costs)
  Plan { cost: costs[next], next }
}

fn least(costs: [Int]) -> Int {
  require costs.size > 0
  claim 0 <= result < costs.size and every cost in costs { costs[result] <= cost }

  var best = 0
  for at, cost in costs {
    if cost < costs[best] { best = at }
  }

  best
}

// The rest is the proof, by induction from the end of the song.

spec fn is_best(plan: Plan, here: Candidate, following: [Candidate], their_plans: [Plan]) -> Bool {
  following.size == their_plans.size
    and 0 <= plan.next < following.size
    and plan.cost
      == here.effort
        + movement(here.shape, following[plan.next].shape)
        + their_plans[plan.next].cost
    and every next in 0..following.size {
      plan.cost
        <= here.effort + movement(here.shape, following[next].shape) + their_plans[next].cost
    }
}

spec fn are_best_from(chords: [List<Candidate>], plans: [List<Plan>], first: Int) -> Bool {
  first >= 0 and plans.size == chords.size and every at in first..chords.size {
    plans[at].size == chords[at].size and every pick in 0..chords[at].size {
      if at + 1 == chords.size {
        plans[at][pick].cost == chords[at][pick].effort
      } else {
        is_best(plans[at][pick], chords[at][pick], chords[at + 1], plans[at + 1])
      }
    }
  }
}

spec fn follows(plans: [List<Plan>], route: [Int]) -> Bool {
  route.size <= plans.size and every at in 1..route.size {
    0 <= route[at - 1] < plans[at - 1].size and route[at] == plans[at - 1][route[at - 1]].next
  }
}

proof fn plans_are_met(chords: [List<Candidate>], plans: [List<Plan>], route: [Int], at: Int) {
  require are_best_from(chords, plans, 0) and is_route(chords, route) and follows(plans, route)
  require 0 <= at < chords.size
  decreases chords.size - at
  claim cost_from(chords, route, at) == plans[at][route[at]].cost

  if at + 1 < chords.size { plans_are_met(chords, plans, route, at + 1) }
}

proof fn plans_are_never_beaten(
  chords: [List<Candidate>],
  plans: [List<Plan>],
  route: [Int],
  at: Int,
) {
  require are_best_from(chords, plans, 0) and is_route(chords, route)
  require 0 <= at < chords.size
  decreases chords.size - at
  claim cost_from(chords, route, at) >= plans[at][route[at]].cost

  if at + 1 < chords.size { plans_are_never_beaten(chords, plans, route, at + 1) }
}
