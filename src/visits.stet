// Solves a route's visit rates exactly. Each step has one equation, which says that its visits are
// the new parts that start there, plus the shares that the steps leading to it send on.
import ./fraction { Fraction }
import ./route { Destination, Route }

// Averages for one part that's started.
pub data Flow {
  visits: List<Fraction>,  // to each step
  good_share: Fraction,    // the share that isn't scrapped
}

pub fn solve(route: Route) -> Flow {
  claim is_balanced(route, result)

  var equations = equations_of(route)
  for at in 0..equations.size {
    equations[at].remove_loop(at)
    for later in at + 1..equations.size {
      equations.edit_two(at, later, (known, equation) => equation.substitute(at, known))
    }
  }

  // Now each equation only mentions later steps.
  var visits = List.filled(equations.size, Fraction(0))
  for at, equation in reverse equations { visits[at] = equation.evaluate(visits) }

  flow = Flow { good_share: arrivals(route, visits, :done), visits }
  if not is_balanced(route, flow) { panic("the visit rates don't balance") }
  flow
}

// Whether as many parts arrive at each step as visit it, and every part leaves the line.
pub fn is_balanced(route: Route, flow: Flow) -> Bool {
  if flow.visits.size != route.steps.size { return false }
  for at, visits in flow.visits {
    if visits != new_parts(at).add(arrivals(route, flow.visits, :step(at))) { return false }
  }

  flow.good_share == arrivals(route, flow.visits, :done)
    and flow.good_share.add(arrivals(route, flow.visits, :scrap)) == Fraction(1)
}

fn new_parts(at: Size) -> Fraction {
  Fraction(if at == 0 { 1 } else { 0 })
}

fn arrivals(route: Route, visits: [Fraction], destination: Destination) -> Fraction {
  var total = Fraction(0)
  for at, step in route.steps {
    for branch in step.branches {
      if branch.to == destination { total = total.add(visits[at].mul(branch.share)) }
    }
  }

  total
}

// A step's visits equal `constant`, plus each share times the visits to the step that is its key.
// Most steps have only one or two others leading to them, so a Map keeps long routes quick.
type Equation { constant: Fraction, shares: Map<Size, Fraction> = Map() }

fn equations_of(route: Route) -> List<Equation> {
  var equations = List.filled_by(route.steps.size, at => Equation { constant: new_parts(at) })
  for at, step in route.steps {
    for branch in step.branches {
      if branch.to is :step(next) { equations[next].add_share(at, branch.share) }
    }
  }

  equations
}

fn Equation.add_share(edit self, step: Size, share: Fraction) {
  edit total = @shares.get_or_insert(step, Fraction(0))
  total = total.add(share)
}

// Turns `v = rest + returning * v` into `v = rest / (1 - returning)`.
fn Equation.remove_loop(edit self, own_step: Size) {
  returning = @shares.swap_remove(own_step) else return
  leaving = Fraction(1).checked_sub(returning) else panic("a step's shares add up to 1")
  @constant = @constant.div(leaving)  // `leaving` isn't 0, since a Route has no traps.
  for _, edit share in @shares { share = share.div(leaving) }
}

// Replaces the visits to `step` with the right-hand side of that step's equation.
fn Equation.substitute(edit self, step: Size, known: Equation) {
  weight = @shares.swap_remove(step) else return
  @constant = @constant.add(weight.mul(known.constant))
  for other, share in known.shares { @add_share(other, weight.mul(share)) }
}

fn Equation.evaluate(self, visits: [Fraction]) -> Fraction {
  var total = @constant
  for step, share in @shares { total = total.add(share.mul(visits[step])) }
  total
}
