// Solves a route's visit rates exactly. Each step has one equation, which says that its visits are
// the new parts that start there, plus the shares that the steps leading to it send on.
import ./fraction { Fraction }
import ./rational { Rational, whole }
import ./route { Branch, Destination, Route, Step }

// Averages for one part that's started.
pub data Flow {
  visits: List<Fraction>,  // to each step
  good_share: Fraction,    // the share that isn't scrapped
}

// Each step is visited once for every part that starts there or is sent there, however often that
// part has been before. Every part ends up either good or scrapped.
pub spec fn Flow.balances(self, steps: [Step]) -> Bool {
  @visits.size == steps.size
    and (every at in 0..steps.size { @balances_at(steps, at) })
    and @good_share.value() == rational.total(inflows(steps, @visits, :done))
    and @good_share.value().plus(rational.total(inflows(steps, @visits, :scrap))) == whole(1)
}

spec fn Flow.balances_at(self, steps: [Step], at: Size) -> Bool {
  visits = @visits.get(at) else return false
  started = whole(if at == 0 { 1 } else { 0 })
  visits.value() == started.plus(rational.total(inflows(steps, @visits, :step(at))))
}

// The parts that take each of the branches that lead to `to`.
spec fn inflows(steps: [Step], visits: [Fraction], to: Destination) -> [Rational] {
  last = steps.last() else return []
  at = steps.size - 1
  last_visits = visits.get(at) else return []
  inflows(steps[..at], visits, to) + sent(last.branches, last_visits.value(), to)
}

spec fn sent(branches: [Branch], visits: Rational, to: Destination) -> [Rational] {
  branches.filter(branch => branch.to == to).map(branch => visits.times(branch.share.value()))
}

pub fn solve(route: Route) -> Flow {
  claim result.balances(route.steps)

  var equations = equations_of(route)
  for at in 0..equations.size {
    equations[at].remove_loop(at)
    for later in at + 1..equations.size {
      equations.edit_two(at, later, (known, equation) => equation.substitute(at, known))
    }
  }

  // Now each equation only mentions later steps.
  var visits = List.filled(equations.size, Fraction(0))
  for at, equation in reverse equations { visits[at] = equation.evaluate(visits) }

  flow = Flow { good_share: arrivals(route, visits, :done), visits }
  if not is_balanced(route, flow) { panic("the visit rates don't balance") }
  flow
}

// Whether as many parts arrive at each step as visit it, and every part leaves the line.
pub fn is_balanced(route: Route, flow: Flow) -> Bool {
  claim if result { flow.balances(route.steps) }

  if flow.visits.size != route.steps.size { return false }
  for at, visits in flow.visits {
    invariant every earlier in 0..at { flow.balances_at(route.steps, earlier) }

    if visits != new_parts(at).add(arrivals(route, flow.visits, :step(at))) { return false }
  }

  flow.good_share == arrivals(route, flow.visits, :done)
    and flow.good_share.add(arrivals(route, flow.visits, :scrap)) == Fraction(1)
}

fn new_parts(at: Size) -> Fraction {
  Fraction(if at == 0 { 1 } else { 0 })
}

fn arrivals(route: Route, visits: [Fraction], destination: Destination) -> Fraction {
  require visits.size == route.steps.size
  claim result.value() == rational.total(inflows(route.steps, visits, destination))

  var total = Fraction(0)
  for at, step in route.steps {
    invariant total.value() == rational.total(inflows(route.steps[..at], visits, destination))

    spec earlier = inflows(route.steps[..at], visits, destination)
    for nth, branch in step.branches {
      invariant total.value()
        == rational.total(earlier + sent(step.branches[..nth], visits[at].value(), destination))

      if branch.to == destination { total = total.add(visits[at].mul(branch.share)) }
    }
  }

  total
}

// A step's visits equal `constant`, plus each share times the visits to the step that is its key.
// Most steps have only one or two others leading to them, so a Map keeps long routes quick.
type Equation { constant: Fraction, shares: Map<Size, Fraction> = Map() }

fn equations_of(route: Route) -> List<Equation> {
  var equations = List.filled_by(route.steps.size, at => Equation { constant: new_parts(at) })
  for at, step in route.steps {
    for branch in step.branches {
      if branch.to is :step(next) { equations[next].add_share(at, branch.share) }
    }
  }

  equations
}

fn Equation.add_share(edit self, step: Size, share: Fraction) {
  edit total = @shares.get_or_insert(step, Fraction(0))
  total = total.add(share)
}

// Turns `v = rest + returning * v` into `v = rest / (1 - returning)`.
fn Equation.remove_loop(edit self, own_step: Size) {
  returning = @shares.swap_remove(own_step) else return
  leaving = Fraction(1).checked_sub(returning) else panic("a step's shares add up to 1")
  @constant = @constant.div(leaving)  // `leaving` isn't 0, since a Route has no traps.
  for _, edit share in @shares { share = share.div(leaving) }
}

// Replaces the visits to `step` with the right-hand side of that step's equation.
fn Equation.substitute(edit self, step: Size, known: Equation) {
  weight = @shares.swap_remove(step) else return
  @constant = @constant.add(weight.mul(known.constant))
  for other, share in known.shares { @add_share(other, weight.mul(share)) }
}

fn Equation.evaluate(self, visits: [Fraction]) -> Fraction {
  var total = @constant
  for step, share in @shares { total = total.add(share.mul(visits[step])) }
  total
}
