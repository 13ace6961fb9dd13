// Many logs under every policy, compared with the model and checked for harm.

import random
import spans { Figures, Pairing, Period, Policy, Role, SecondStart, Span, StillOpen }
import ./helpers { Line, at, pair_lines, parse, period }
import ./model { Outcome, Run }

// The period is from 1 to 12, so some events fall outside it, and many share a time.
const from = 1
const to = 12

type Second = Int where 0 <= it <= 13
type Name = a | b
type Limit = Int where 1 <= it <= 12
type Orphans = anomaly | from_period_start | allowance(Limit)

data Choices {
  second_start: SecondStart,
  orphaned_stop: Orphans,
  still_open: StillOpen,
  max_length: Limit?,
  max_silence: Limit?,
}

// The model only knows whole seconds. A Scale puts them on another clock, where second 0 is at
// `origin` and each lasts for `tick`.
data Scale { origin: Moment, tick: Duration }

// A log that's paired on its own.
data Day { opens: Int, closes: Int, log: List<Line> }

const whole_seconds = Scale { origin: at(0), tick: 1s }

type Origin = Moment where at(-500_000_000_000) <= it <= at(500_000_000_000)
type Tick = Duration where 1us <= it <= 24h

test "generated logs" (entries: List<(Name, Second, Role)>, choices: Choices) {
  check(log_of(entries), choices.policy())
}

test "generated logs, at any time and to the microsecond" (
  entries: List<(Name, Second, Role)>,
  choices: Choices,
  origin: Origin,
  tick: Tick,
) {
  check(log_of(entries), choices.policy(), Scale { origin, tick })
}

// These are long, since a sort that isn't stable often keeps the order of a short list.
test "hundreds of events of a key at the same time" (seed: u32, choices: Choices) {
  var rng = random.new(seed), log = List<Line>()
  moments = List.filled_by(1 + rng.below(4), _ => at(rng.below(14)))
  for _ in 0..400 {
    log.push(Line {
      machine: if rng.below(8) == 0 { "b" } else { "a" },
      at: moments[rng.below(moments.size)],
      role: Role.all[rng.below(4)],
    })
  }

  check(log, choices.policy(), Scale { origin: at(1_800_000_000) - 700ms, tick: 125ms })
}

test "every order of five events of one key" {
  set_time_limit(120s)
  policy = Policy {
    second_start: each(SecondStart.all),
    orphaned_stop: each(:anomaly, :from_period_start, :allowance(2s), :allowance(5s)),
    still_open: each(StillOpen.all),
  }

  for number in 0..4.pow(5) {
    var log = List<Line>()
    for place, second in [2, 4, 4, 7, 11] {
      log.push(Line { machine: "a", at: at(second), role: Role.all[number / 4.pow(place) % 4] })
    }

    check(log, policy)
    check(log, Policy { ..policy, max_length: 7s, max_silence: 3s })
  }
}

type TimeOfDay = Duration where 0s <= it <= 24h

// Each day has the time of its stop, or none if that was lost.
test "a daily job has a span for each day, whichever stops are lost" (
  days: List<TimeOfDay?>,
  choices: Choices,
) {
  var log = List<Line>(), expected = List<(Moment, Duration, Bool)>()
  for day, stop in days {
    began = at(0) + 24h * day
    log.push(Line { machine: "a", at: began, role: :start })
    if stop is some(length) {
      log.push(Line { machine: "a", at: began + length, role: :stop })
    }

    expected.push((began, stop else 24h, stop is not none))
  }

  policy = Policy { ..choices.policy(), max_length: 24h, max_silence: each(none, 24h) }
  pairing = pair_lines(log, Period { from: at(0), to: at(0) + 24h * days.size }, policy)
  expect pairing.spans.map(span => (span.start.at, span.active_time(), span.end.is_observed()))
    == expected
  expect pairing.anomalies.is_empty() and pairing.spans.all(span => span.depth == 0)
}

test "totals of generated logs, at any time and to the microsecond" (
  entries: List<(Name, Second, Role)>,
  choices: Choices,
  borders: List<(Second, Second)>,
  origin: Origin,
  tick: Tick,
) {
  windows = borders.map(((one, other)) => (Int(min(one, other)), Int(max(one, other))))
  check_totals(log_of(entries), choices.policy(), windows, Scale { origin, tick })
}

// About half of the events are starts, so that spans nest.
test "totals of many keys in many windows" (seed: u32, choices: Choices) {
  var rng = random.new(seed)
  key_count = 1 + rng.below(12)
  log = List.filled_by(rng.below(60), _ => Line {
    machine: "{rng.below(key_count)}",
    at: at(rng.below(14)),
    role: if rng.below(3) == 0 { :start } else { Role.all[rng.below(4)] },
  })

  windows = List.filled_by(rng.below(40), _ => {
    opens = rng.below(16) - 1
    (opens, opens + rng.below(if rng.below(8) == 0 { 16 } else { 3 }))
  })

  check_totals(log, Policy { ..choices.policy(), second_start: each(SecondStart.all) }, windows)
}

// The events tie at the period's start, at the deadline of a span that began there, or at its end.
test "totals of every order of five nested events" {
  set_time_limit(120s)
  policy = Policy {
    second_start: :nest,
    orphaned_stop: each(:from_period_start, :allowance(3s)),
    still_open: each(StillOpen.all),
    max_length: each(none, 6s),
  }

  seconds = each([1, 1, 1, 4, 9], [1, 3, 7, 7, 7], [7, 9, 10, 12, 12])
  for number in 0..4.pow(5) {
    var log = List<Line>()
    for place, second in seconds {
      log.push(Line { machine: "a", at: at(second), role: Role.all[number / 4.pow(place) % 4] })
    }

    check_totals(log, policy, [(0, 1), (1, 7), (7, 13)])
  }
}

// The days are short, so many events are on a border, and some days take no time.
test "joined days keep the time that each has alone" (seed: u32, choices: Choices) {
  var rng = random.new(seed), days = List<Day>()
  for _ in 0..2 + rng.below(3) {
    opens = days.last()?.closes else 0
    length = rng.below(5)
    log = List.filled_by(rng.below(8), _ => Line {
      machine: if rng.below(8) == 0 { "b" } else { "a" },
      at: at(opens + rng.below(length + 1)),
      role: if rng.below(3) == 0 { :start } else { Role.all[rng.below(4)] },
    })

    days.push(Day { opens, closes: opens + length, log })
  }

  rng.shuffle(edit days)
  check_joined(days, Policy { ..choices.policy(), second_start: each(SecondStart.all) })
}

test "joined days, with every order of up to four events on their border" {
  policy = Policy {
    second_start: each(SecondStart.all),
    orphaned_stop: each(:anomaly, :from_period_start, :allowance(2s)),
    still_open: each(StillOpen.all),
  }

  for number in 0..4.pow(4) {
    ties = List.filled_by(4, place => {
      Line { machine: "a", at: at(2), role: Role.all[number / 4.pow(place) % 4] }
    })

    for size in 0..=4 {
      for cut in 0..=size {
        first = Day { opens: 0, closes: 2, log: parse("a start 1") + ties[..cut] }
        second = Day { opens: 2, closes: 4, log: ties[cut..size] + parse("a stop 3") }
        check_joined([first, second], policy)
      }
    }
  }
}

fn log_of(entries: [(Name, Second, Role)]) -> List<Line> {
  entries.map(((name, second, role)) => Line { machine: name.name, at: at(second), role })
}

fn Choices.policy(self) -> Policy {
  Policy {
    second_start: @second_start,
    orphaned_stop: match @orphaned_stop {
      :anomaly => :anomaly
      :from_period_start => :from_period_start
      :allowance(seconds) => :allowance(Duration.from_seconds(seconds))
    },
    still_open: @still_open,
    max_length: @max_length.map(seconds => Duration.from_seconds(seconds)),
    max_silence: @max_silence.map(seconds => Duration.from_seconds(seconds)),
  }
}

fn check(log: [Line], policy: Policy, scale: Scale = whole_seconds) {
  pairing = scale.pair(log, policy)
  expect scale.outcome(pairing) == model.pair(log, from, to, policy)

  for i, earlier in pairing.spans {
    for later in pairing.spans[i + 1..] {
      if later.key != earlier.key or earlier.end.at <= later.start.at { continue }
      expect policy.second_start == :nest
      expect later.depth > earlier.depth and later.end.at <= earlier.end.at
    }

    if policy.max_length is some(limit) { expect earlier.length() <= scale.duration(limit) }
  }

  for span in pairing.spans { check_stretches(span) }

  // An anomaly changes no span. The events of a dropped span stay, since others may be nested in
  // it.
  var rest = List<Line>()
  for index, line in log {
    if not pairing.anomalies.any(odd => odd.event.index == index and odd.reason != :never_stopped) {
      rest.push(line)
    }
  }

  expect scale.pair(rest, policy).spans.map(span => scale.shape(span))
    == pairing.spans.map(span => scale.shape(span))
}

fn check_totals(log: [Line], policy: Policy, windows: [(Int, Int)], scale: Scale = whole_seconds) {
  pairing = scale.pair(log, policy)
  periods = windows.map(((opens, closes)) => scale.period(opens, closes))
  totals = spans.total(pairing, scale.period(from, to), periods)

  first_spans = model.pair(log, from, to, policy).runs.map(run => run.machine)
  names = Set.of(first_spans + log.map(line => line.machine) + ["absent"]).keys()
  var expected = model.total(log, from, to, policy, names, windows)
  for edit row in expected {
    row.figures = scale.figures(row.figures)
    expect totals.figures(row.key, periods[row.window]) == row.figures
  }

  expect totals.rows == expected.filter(row => {
    row.figures != Figures { idle: row.figures.idle, unobserved: row.figures.unobserved }
  })
}

// Each second is as the model has it for that day alone. Only an end can move to another day.
fn check_joined(days: [Day], policy: Policy) {
  var joined = Pairing<Text> {}
  for day in days {
    joined.append(pair_lines(day.log, period(day.opens, day.closes), policy))
  }

  whole = period(0, days.sum(day => day.closes - day.opens))
  unsorted = spans.total(joined, whole, [])
  joined.sort()
  totals = spans.total(joined, whole, [])
  runs = days.flat_map(day => model.pair(day.log, day.opens, day.closes, policy).runs)
  for day in days {
    seconds = List.filled_by(day.closes - day.opens, i => (day.opens + i, day.opens + i + 1))
    for alone in model.total(day.log, day.opens, day.closes, policy, ["a", "b"], seconds) {
      (opens, closes) = seconds[alone.window]
      ended = runs.filter(run => {
        run.machine == alone.key and (run.end?.0 == closes or (run.end?.0 == 0 and opens == 0))
      })

      expected = Figures {
        ..alone.figures,
        observed_ends: ended.count(run => run.end?.1 == :observed),
        inferred_ends: ended.count(run => run.end?.1 != :observed),
      }

      expect totals.figures(alone.key, period(opens, closes)) == expected
      expect unsorted.figures(alone.key, period(opens, closes)) == expected
    }
  }
}

// The model can't see where one stretch meets the next. Each pause and resume divides a span, and
// nothing else does.
fn check_stretches(span: Span<Text>) {
  toggles = span.events.filter(event => event.role is :pause | :resume).map(event => event.at)
  var cuts = [span.start.at] + toggles + [span.end.at]
  cuts.dedup()
  expect (span.active + span.paused).sorted_by(stretch => stretch.from)
    == List.filled_by(cuts.size - 1, i => Period { from: cuts[i], to: cuts[i + 1] })
}

// Pairs a log that's in the model's seconds, after moving it and the policy to this scale.
fn Scale.pair(self, log: [Line], policy: Policy) -> Pairing<Text> {
  pair_lines(
    log.map(line => Line { ..line, at: @moment(line.at.seconds()) }),
    @period(from, to),
    Policy {
      ..policy,
      orphaned_stop: match policy.orphaned_stop {
        :allowance(seconds) => :allowance(@duration(seconds))
        else => policy.orphaned_stop
      },
      max_length: policy.max_length.map(limit => @duration(limit)),
      max_silence: policy.max_silence.map(limit => @duration(limit)),
    },
  )
}

fn Scale.moment(self, second: Int) -> Moment { @origin + @tick * second }

fn Scale.period(self, first: Int, last: Int) -> Period {
  Period { from: @moment(first), to: @moment(last) }
}

fn Scale.figures(self, figures: Figures) -> Figures {
  Figures {
    ..figures,
    active: @duration(figures.active),
    paused: @duration(figures.paused),
    idle: @duration(figures.idle),
    unobserved: @duration(figures.unobserved),
    inferred_active: @duration(figures.inferred_active),
    inferred_paused: @duration(figures.inferred_paused),
  }
}

fn Scale.duration(self, seconds: Duration) -> Duration { @tick * seconds.seconds() }

// The model's second for a time in the result, which has to be exactly on a tick.
fn Scale.second(self, moment: Moment) -> Int {
  second = (moment - @origin) / @tick
  expect @moment(second) == moment
  second
}

fn Scale.shape(self, span: Span<Text>) -> Run { Run { ..@run(span), lines: [] } }

fn Scale.outcome(self, pairing: Pairing<Text>) -> Outcome {
  Outcome {
    runs: pairing.spans.map(span => @run(span)),
    anomalies: pairing.anomalies.map(odd => (Int(odd.event.index), odd.reason)),
  }
}

fn Scale.run(self, span: Span<Text>) -> Run {
  Run {
    machine: span.key,
    start: (@second(span.start.at), span.start.basis),
    end: (@second(span.end.at), span.end.basis),
    depth: span.depth,
    lines: span.events.map(event => Int(event.index)),
    active_seconds: span.active.flat_map(stretch => @seconds_in(stretch)),
    paused_seconds: span.paused.flat_map(stretch => @seconds_in(stretch)),
  }
}

fn Scale.seconds_in(self, stretch: Period) -> List<Int> {
  first = @second(stretch.from)
  List.filled_by(@second(stretch.to) - first, i => first + i)
}
