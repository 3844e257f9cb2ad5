// Random factories, and a plain model of the whole command that shares no code with it.
import random
import ./corrections { Floor, Traffic }
import ./counting { mixes_of, without_one }

pub const station_count = 3  // m0 to m2, and m3 is a conveyor

pub data Visit { station: Int, seconds: Int }

// After its last step, a part is scrapped, starts over or is done. The shares are in percent.
// `pallets` is the count that an option gives it.
pub data Job { target: Int, visits: List<Visit>, rework: Int, scrap: Int, pallets: Int? = none }

// `machines` has a count for each of m0 to m2.
pub data Line { pallets: Int, machines: List<Int>, jobs: List<Job> }

pub fn random_line(seed: u64, most_machines: Int) -> Line {
  var rng = random.new(seed), jobs = List<Job>()
  products = rng.between(1, 4)
  for _ in 0..products {
    visits = List.filled_by(rng.between(2, 5), _ => {
      Visit { station: rng.below(station_count + 1), seconds: 10 * rng.between(1, 4) }
    })

    target = rng.between(100, 300)
    jobs.push(Job { target, visits, rework: 20 * rng.below(2), scrap: 20 * rng.below(2) })
  }

  pallets = rng.between(6, 24)
  machines = List.filled_by(station_count, _ => rng.between(1, most_machines))

  // The answers are largest where the busiest machine is nearly full, so scale the targets to that.
  var line = Line { pallets, machines, jobs }
  peak = max(line.load(0), max(line.load(1), line.load(2)))
  wanted = full_load * rng.between(75, 106) / 100
  if peak > 0 {
    for edit job in line.jobs { job.target = max(job.target * wanted / peak, 1) }
  }

  line
}

// Gives some or all of the products a count. Those are near a good mix's, so that many get a plan.
pub fn Line.with_random_counts(self, seed: u64) -> Line {
  var rng = random.new(~seed), line = self, plain = Model(self)
  good = mixes_of(rng.between(@pallets / 2, @pallets), @jobs.size)
      .max_by(counts => plain.lowest_output(counts))
    else panic("every total has a mix")
  always_named = rng.below(@jobs.size)
  for at, count in good {
    if at == always_named or rng.below(3) == 0 {
      line.jobs[at].pallets = max(count + rng.between(-2, 1), 1)
    }
  }

  line
}

pub fn Line.pallet_options(self) -> Text {
  var options = ""
  for index, job in @jobs {
    if job.pallets is some(count) { options = " --pallets p{index}={count}{options}" }
  }

  options
}

pub fn Line.allows(self, counts: [Int]) -> Bool {
  every at, job in @jobs { job.pallets is none or job.pallets == counts[at] }
}

pub fn Line.text(self) -> Text {
  [m0, m1, m2] = @machines.map(count => if count > 1 { "x{count}" } else { "" })
    else panic("there are three stations")
  var text = "pallets {@pallets}\nstation m0 {m0}\ndelay m3\nstation m1 {m1}\nstation m2 {m2}"
  for index, job in @jobs {
    text.add("\nproduct p{index} {job.target}/h")
    for at, visit in job.visits { text.add("\ns{at} at m{visit.station} {visit.seconds}s") }
    text.add(" -> {job.rework}% s0, {job.scrap}% scrap, done")
  }

  text
}

// Takes twice as long over every step at one station.
pub fn Line.slowed(self, station: Int) -> Line {
  jobs = @jobs.map(job => Job {
    ..job,
    visits: job.visits.map(visit => {
      if visit.station == station { Visit { station, seconds: 2 * visit.seconds } } else { visit }
    }),
  })

  Line { ..self, jobs }
}

fn Job.done(self) -> Int { 100 - @rework - @scrap }

// Loads on up to four machines are whole numbers in this unit, so ties and full machines are exact.
pub const full_load = 12 * 12 * 3600

pub fn Line.load(self, station: Int) -> Int {
  @jobs.sum(job => job.load(station, @machines[station]))
}

fn Job.seconds_at(self, station: Int) -> Int {
  @visits.filter(visit => visit.station == station).sum(visit => visit.seconds)
}

pub fn Job.load(self, station: Int, machines: Int) -> Int {
  @target * @seconds_at(station) * (1200 / @done()) * (12 / machines)
}

// The average seconds from a part's start until it's done or scrapped.
pub fn Job.lead_time(self, pallets: Int, output: F64) -> F64 {
  starts = output * F64(@target) * F64(@done() + @scrap) / F64(@done())
  3600.0 * F64(pallets) / starts
}

// Remembers each mix by its counts, so it doesn't depend on any order of mixes.
pub type Model {
  line: Line,
  floor: Floor,
  known: Map<List<Int>, List<F64>> = Map(),
  known_waits: Map<List<Int>, List<List<F64>>> = Map(),
  known_chances: Map<List<Int>, List<List<F64>>> = Map(),
}

pub fn Model.new(line: Line) -> Model {
  Model { line, floor: Floor(line.machines, line.jobs.map(job => job.traffic())) }
}

fn Job.traffic(self) -> Traffic {
  passes = F64(100 * @target) / F64(@done())
  visits = List.filled_by(station_count, at => F64(@visits.count(visit => visit.station == at)))
  Traffic {
    arrivals: visits.map(count => passes * count),
    hours: List.filled_by(station_count, at => {
      if visits[at] > 0.0 { F64(@seconds_at(at)) / visits[at] / 3600.0 } else { 0.0 }
    }),
    in_delays: passes * F64(@seconds_at(station_count)) / 3600.0,
  }
}

// For each station, the chance of each number of pallets there, if its steps took equally long.
// This is the textbook's way (Reiser and Lavenberg, 1980), which is accurate enough on a small
// line.
fn Model.chances(edit self, counts: [Int]) -> List<List<F64>> {
  if @known_chances.get(counts) is some(chances) { return chances }
  total = counts.sum()
  var chances = List.filled(station_count, List.filled(total + 1, 0.0))
  for product, count in counts {
    if count == 0 { continue }
    fewer = without_one(counts, product)
    var shares = @chances(fewer), round_trip = F64(@line.jobs[product].seconds_at(station_count))
    for station, machines in @line.machines {
      seconds = F64(@line.jobs[product].seconds_at(station))
      for ahead in 0..total {
        shares[station][ahead] *= seconds / F64(min(ahead + 1, machines))
        round_trip += F64(ahead + 1) * shares[station][ahead]
      }
    }

    for station in 0..station_count {
      for ahead, share in shares[station] {
        chances[station][ahead + 1] += F64(count) / round_trip * share
      }
    }
  }

  for edit at_station in chances { at_station[0] = 1.0 - at_station.sum() }
  @known_chances[counts] = chances
  chances
}

// The chance that a pallet that joins this mix leaves none of the station's machines free.
fn Model.chance_of_filling(edit self, counts: [Int], station: Int) -> F64 {
  machines = @line.machines[station]
  if machines == 1 { return 1.0 }
  1.0 - @chances(counts)[station].first_items(machines - 1).sum()
}

// The seconds that one more pallet would wait at each station, and on the conveyor.
fn Model.backlogs(edit self, counts: [Int]) -> List<F64> {
  if @known.get(counts) is some(backlogs) { return backlogs }
  var backlogs = List.filled(station_count + 1, 0.0)
  for product, count in counts {
    if count == 0 { continue }
    fewer = without_one(counts, product)
    waits = @backlogs(fewer)
    visits = @line.jobs[product].visits
    stays = visits.map(visit => F64(visit.seconds) + waits[visit.station])
    passes = F64(count) / stays.sum()
    for visit in visits {
      if visit.station == station_count { continue }
      here = visits.filter(other => other.station == visit.station)
      average = F64(here.sum(other => other.seconds)) / F64(here.size)
      machines = F64(@line.machines[visit.station])
      in_the_way = F64(visit.seconds) / machines * @chance_of_filling(fewer, visit.station)
      backlogs[visit.station] += passes * (waits[visit.station] + in_the_way) * average / machines
    }
  }

  @known[counts] = backlogs
  backlogs
}

// Each product's hours of waiting at each station.
fn Model.waits(edit self, counts: [Int]) -> List<List<F64>> {
  if @known_waits.get(counts) is some(waits) { return waits }
  estimates = List.filled_by(counts.size, product => {
    fewer = if counts[product] > 0 { without_one(counts, product) } else { copy counts }
    @backlogs(fewer)[..station_count].map(seconds => seconds / 3600.0)
  })

  waits = @floor.corrected(counts, estimates)
  @known_waits[counts] = waits
  waits
}

// Each product's output as a share of its target.
pub fn Model.outputs(edit self, counts: [Int]) -> List<F64> {
  waits = @waits(counts)
  @floor.outputs(counts, waits)
}

// The pallets at each station and on the conveyor.
pub fn Model.queues(edit self, counts: [Int]) -> List<F64> {
  waits = @waits(counts)
  var queues = List.filled(station_count + 1, 0.0)
  for product, output in @outputs(counts) {
    job = @line.jobs[product]
    passes = output * F64(100 * job.target) / F64(job.done())
    for visit in job.visits {
      wait = waits[product].get(visit.station) else 0.0
      queues[visit.station] += passes * (F64(visit.seconds) / 3600.0 + wait)
    }
  }

  queues
}

pub fn Model.lowest_output(edit self, counts: [Int]) -> F64 {
  if counts.has(0) { return 0.0 }
  @outputs(counts).min() else panic("a line has a product")
}

// The most that any allowed mix of `total` pallets does for its worst-off product.
pub fn Model.best_with(edit self, total: Int) -> F64 {
  var best = 0.0
  for counts in mixes_of(total, @line.jobs.size) {
    if @line.allows(counts) { best = max(best, @lowest_output(counts)) }
  }

  best
}
