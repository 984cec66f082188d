// Maps where each of many starts ends up.
import ./newton { Outcome, Run }
import ./problem { Problem }
import ./safeguard { Bracket }
import ./start

// Evenly spaced starts. Like a guess, `first` and `spacing` are in hundred-thousandths.
pub data Strip { first: Int, spacing: Int, count: Size } where spacing > 0 and count > 0

pub fn Strip.start(self, position: Int) -> Int { @first + position * @spacing }
pub fn Strip.last(self) -> Int { @start(@count - 1) }

pub type Method = plain | guarded(walls: Bracket)

pub data Sample { outcome: Outcome, steps: Size }

// A sample's color is its outcome, and its height is its count of steps.
spec fn Sample.sums_up(self, run: Run) -> Bool {
  @outcome == run.outcome and @steps == run.points.size - 1
}

fn sample(problem: Problem, method: Method, x: F64) -> Sample {
  claim if method is :plain { result.sums_up(newton.follow(problem, x)) }
  claim if method is :guarded(walls) {
    result.sums_up(safeguard.follow_guarded(problem, walls, x).run)
  }

  claim result.steps <= problem.stopping.step_limit
  claim if result.outcome is :root(index) { index < problem.roots.size }
  claim if result.outcome is :undecided { result.steps == problem.stopping.step_limit }

  run = match method {
    :plain => newton.follow(problem, x)
    :guarded(walls) => safeguard.follow_guarded(problem, walls, x).run
  }

  Sample { outcome: run.outcome, steps: run.steps() }
}

pub fn survey(problem: Problem, strip: Strip, method: Method = :plain) -> List<Sample> {
  claim result.size == strip.count
  claim every i, each in result {
    each == sample(problem, method, start.x_of(strip.first + i * strip.spacing))
  }

  // The key has a row for every start.
  claim every each in result { fates(problem).has(fate_of(each.outcome)) }

  List.filled_by(strip.count, i => sample(problem, method, start.x_of(strip.start(i))))
}

// What a start is colored and counted by. That's its outcome, except that all cycles are alike.
pub type Fate = root(index: Size) | cycle | flat | runaway | undecided

pub table fate_of(outcome: Outcome) -> Fate {
  :root(index) => :root(index)
  :cycle(_)    => :cycle
  :flat        => :flat
  :runaway     => :runaway
  :undecided   => :undecided
}

// Every fate that a start could have on this curve.
pub fn fates(problem: Problem) -> List<Fate> {
  claim every fate: Fate {
    result.has(fate) == (if fate is :root(index) { index < problem.roots.size } else { true })
  }

  claim every later in 0..result.size {
    every earlier in 0..later { result[earlier] != result[later] }
  }

  List.filled_by(problem.roots.size, index => Fate.root(index))
    + [Fate.cycle, :flat, :runaway, :undecided]
}

// How many starts have each fate. A fate that none has is left out.
pub fn tally(samples: [Sample]) -> Map<Fate, Int> {
  claim result.values().sum() == samples.size
  claim every fate: Fate {
    (result.get(fate) else 0) == samples.count(each => fate_of(each.outcome) == fate)
  }

  var counts = Map<Fate, Int>()
  for each in samples { counts.get_or_insert(fate_of(each.outcome), 0) += 1 }
  counts
}

// Neighboring samples with one fate, from position `from` up to but not including `to`.
pub data Band { fate: Fate, from: Size, to: Size }

// The bands cover the strip without a gap or an overlap, and each start lies in one of its fate.
pub fn bands(samples: [Sample]) -> List<Band> {
  claim (result.last()?.to else 0) == samples.size
  claim every i, band in result {
    band.from == (if i == 0 { 0 } else { result[i - 1].to }) and band.from < band.to <= samples.size
  }

  claim every band in result {
    every at in band.from..band.to { fate_of(samples[at].outcome) == band.fate }
  }

  // So each border between two bands is a real one.
  claim every i in 1..result.size { result[i - 1].fate != result[i].fate }

  var found = List<Band>()
  for at, each in samples {
    fate = fate_of(each.outcome)
    if found.size > 0 and found[found.size - 1].fate == fate {
      found[found.size - 1].to = at + 1
    } else {
      found.push(Band { fate, from: at, to: at + 1 })
    }
  }

  found
}
