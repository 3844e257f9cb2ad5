// Random factories, and a plain model of the whole command that shares no code with it.
import random

pub const machine_count = 3  // m0 to m2, and m3 is a conveyor

pub data Visit { station: Int, seconds: Int }

// After its last step, a part is scrapped, starts over or is done. The shares are in percent.
pub data Job { target: Int, visits: List<Visit>, rework: Int, scrap: Int }

pub data Line { pallets: Int, jobs: List<Job> }

pub fn random_line(seed: u64) -> Line {
  var rng = random.new(seed), jobs = List<Job>()
  products = rng.between(1, 4)
  for _ in 0..products {
    visits = List.filled_by(rng.between(2, 5), _ => {
      Visit { station: rng.below(machine_count + 1), seconds: 10 * rng.between(1, 4) }
    })

    target = rng.between(100, 300)
    jobs.push(Job { target, visits, rework: 20 * rng.below(2), scrap: 20 * rng.below(2) })
  }

  // The answers are largest where the busiest machine is nearly full, so scale the targets to that.
  var line = Line { pallets: rng.between(6, 24), jobs }
  peak = max(line.load(0), max(line.load(1), line.load(2)))
  wanted = full_load * rng.between(75, 106) / 100
  if peak > 0 {
    for edit job in line.jobs { job.target = max(job.target * wanted / peak, 1) }
  }

  line
}

pub fn Line.text(self) -> Text {
  var text = "pallets {@pallets}\nstation m0\ndelay m3\nstation m1\nstation m2"
  for index, job in @jobs {
    text.add("\nproduct p{index} {job.target}/h")
    for at, visit in job.visits { text.add("\ns{at} at m{visit.station} {visit.seconds}s") }
    text.add(" -> {job.rework}% s0, {job.scrap}% scrap, done")
  }

  text
}

// Takes twice as long over every step at one station.
pub fn Line.slowed(self, station: Int) -> Line {
  jobs = @jobs.map(job => Job {
    ..job,
    visits: job.visits.map(visit => {
      if visit.station == station { Visit { station, seconds: 2 * visit.seconds } } else { visit }
    }),
  })

  Line { ..self, jobs }
}

fn Job.done(self) -> Int { 100 - @rework - @scrap }

// Loads are whole numbers in this unit, so ties and full machines are exact.
pub const full_load = 12 * 3600

pub fn Line.load(self, station: Int) -> Int { @jobs.sum(job => job.load(station)) }

pub fn Job.load(self, station: Int) -> Int {
  seconds = @visits.filter(visit => visit.station == station).sum(visit => visit.seconds)
  @target * seconds * (1200 / @done())
}

// The average seconds from a part's start until it's done or scrapped.
pub fn Job.lead_time(self, pallets: Int, output: F64) -> F64 {
  starts = output * F64(@target) * F64(@done() + @scrap) / F64(@done())
  3600.0 * F64(pallets) / starts
}

// `passes` is how often each product gets through its steps, in a second. `backlogs` is in seconds.
data Means { passes: List<F64>, backlogs: List<F64> }

// Remembers each mix by its counts, so it doesn't depend on any order of mixes.
pub type Model { line: Line, known: Map<List<Int>, Means> = Map() }

pub fn Model.new(line: Line) -> Model { Model { line } }

fn Model.means(edit self, counts: [Int]) -> Means {
  if @known.get(counts) is some(means) { return means }
  var means = Means { passes: [], backlogs: List.filled(machine_count + 1, 0.0) }
  for product, count in counts {
    if count == 0 {
      means.passes.push(0.0)
      continue
    }

    var fewer = copy counts
    fewer[product] -= 1
    waits = @means(fewer).backlogs
    visits = @line.jobs[product].visits
    stays = visits.map(visit => F64(visit.seconds) + waits[visit.station])
    passes = F64(count) / stays.sum()
    means.passes.push(passes)
    for at, visit in visits {
      if visit.station == machine_count { continue }
      here = visits.filter(other => other.station == visit.station)
      average = F64(here.sum(other => other.seconds)) / F64(here.size)
      means.backlogs[visit.station] += passes * stays[at] * average
    }
  }

  @known[counts] = means
  means
}

// Each product's output as a share of its target, cut back to what its machines can do.
pub fn Model.outputs(edit self, counts: [Int]) -> List<F64> {
  passes = @means(counts).passes
  var busy = List.filled(machine_count + 1, 0.0)
  for product, job in @line.jobs {
    for visit in job.visits.filter(each => each.station < machine_count) {
      busy[visit.station] += passes[product] * F64(visit.seconds)
    }
  }

  List.filled_by(counts.size, product => {
    job = @line.jobs[product]
    excess = job.visits.map(visit => busy[visit.station]).max() else panic("a job has steps")
    passes[product] * 36.0 * F64(job.done()) / F64(job.target) / max(excess, 1.0)
  })
}

pub fn Model.lowest_output(edit self, counts: [Int]) -> F64 {
  @outputs(counts).min() else panic("a line has a product")
}

// The most that any mix of `total` pallets does for its worst-off product.
pub fn Model.best_with(edit self, total: Int) -> F64 {
  var best = 0.0
  for counts in mixes_of(total, @line.jobs.size) { best = max(best, @lowest_output(counts)) }
  best
}

fn mixes_of(total: Int, products: Int) -> List<List<Int>> {
  if products == 1 { return [[total]] }
  var mixes = List<List<Int>>()
  for first in 0..=total {
    for rest in mixes_of(total - first, products - 1) { mixes.push([first] + rest) }
  }

  mixes
}
