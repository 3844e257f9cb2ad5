// A product's route through the factory. A Route can only be made from steps that let parts finish.
import ./fraction { Fraction }
import ./rational { total, whole }

// Where a part goes after a step. At `done` and at `scrap`, its pallet starts over with a new part.
pub type Destination = step(Size) | done | scrap

pub data Branch { to: Destination, share: Fraction }

// `station` is an index into the factory's stations.
pub data Step { station: Size, seconds: Fraction, branches: List<Branch> }

// Whether every part that leaves a step takes just one of its branches.
pub spec fn shares_add_up(branches: [Branch]) -> Bool {
  total(branches.map(branch => branch.share.value())) == whole(1)
}

// Every part starts at the first step.
pub type Route { pub readonly steps: List<Step> }
  claim is_sound(@steps)
  claim every step in @steps { shares_add_up(step.branches) }

pub type DeadEnd =
  | trapped(List<Size>)  // A part that gets to any of these steps never leaves the line.
  | no_good_parts        // Every part is scrapped in the end.

pub fn Route.new(take steps: List<Step>) -> Route {
  proved require every step in steps { shares_add_up(step.branches) }
  claim succeeds == is_sound(old steps)
  claim if succeeds { result.steps == old steps }

  can_finish = steps_that_reach(steps, :done)
  can_be_scrapped = steps_that_reach(steps, :scrap)
  var trapped = List<Size>()
  for at in 0..steps.size {
    invariant trapped.is_empty()
      == every seen in 0..at { can_finish[seen] or can_be_scrapped[seen] }

    if not can_finish[at] and not can_be_scrapped[at] { trapped.push(at) }
  }

  if not trapped.is_empty() { fail DeadEnd.trapped(trapped) }
  if steps.is_empty() or not can_finish[0] { fail DeadEnd.no_good_parts }
  Route { steps }
}

// A new part can become a good one, and there's a way out of the line from every step.
pub spec fn is_sound(steps: [Step]) -> Bool {
  steps.size > 0
    and can_reach(steps, 0, :done)
    and every at in 0..steps.size { can_reach(steps, at, :done) or can_reach(steps, at, :scrap) }
}

spec data Moves { count: Int }

spec fn can_reach(steps: [Step], at: Int, exit: Destination) -> Bool {
  any moves: Moves { can_reach_within(steps, at, exit, moves.count) }
}

spec fn can_reach_within(steps: [Step], at: Int, exit: Destination, moves: Int) -> Bool {
  decreases moves

  if moves <= 0 or not 0 <= at < steps.size { return false }
  any branch in steps[at].branches {
    branch.share.value() != whole(0) and match branch.to {
      :step(next) => can_reach_within(steps, next, exit, moves - 1)
      else => branch.to == exit
    }
  }
}

// Flags each step from which some part gets to `exit`, by working back from it a move at a time.
fn steps_that_reach(steps: [Step], exit: Destination) -> List<Bool> {
  claim result.size == steps.size
  claim every at in 0..steps.size { result[at] == can_reach(steps, at, exit) }

  var reaches = List.filled(steps.size, false)
  spec var moves = 0
  loop {
    invariant moves >= 0 and reaches.size == steps.size
    invariant every at in 0..steps.size { reaches[at] == can_reach_within(steps, at, exit, moves) }

    further = steps.map(step => step.branches.any(branch => leads_on(branch, exit, reaches)))
    if further == reaches {
      prove every at in 0..steps.size { reaches[at] == can_reach(steps, at, exit) } by {
        nothing_further(steps, at, exit, Moves { count: moves })
      }

      return reaches
    }

    reaches = further
    spec moves += 1
  }
}

fn leads_on(branch: Branch, exit: Destination, reaches: [Bool]) -> Bool {
  if branch.share.is_zero() { return false }
  if branch.to is :step(next) { reaches.get(next) == true } else { branch.to == exit }
}

spec fn is_settled(steps: [Step], exit: Destination, moves: Int) -> Bool {
  moves >= 0 and every at in 0..steps.size {
    can_reach_within(steps, at, exit, moves + 1) == can_reach_within(steps, at, exit, moves)
  }
}

// Once one more move adds no step, no number of moves will.
proof fn nothing_further(steps: [Step], at: Int, exit: Destination, settled: Moves) {
  require is_settled(steps, exit, settled.count)
  claim can_reach(steps, at, exit) == can_reach_within(steps, at, exit, settled.count)

  prove every moves: Moves {
    if can_reach_within(steps, at, exit, moves.count) {
      can_reach_within(steps, at, exit, settled.count)
    }
  } by {
    within_settled(steps, exit, settled.count, moves.count)
  }
}

proof fn within_settled(steps: [Step], exit: Destination, settled: Int, moves: Int) {
  require is_settled(steps, exit, settled)
  claim every at in 0..steps.size {
    if can_reach_within(steps, at, exit, moves) { can_reach_within(steps, at, exit, settled) }
  }

  decreases moves

  if moves > 0 { within_settled(steps, exit, settled, moves - 1) }
}
