// Many logs under every policy, compared with the model and checked for harm.

import spans { OrphanedStop, Pairing, Period, Policy, Role, SecondStart, Span, StillOpen }
import ./helpers { Line, at, pair_lines, period }
import ./model { Outcome, Run }

// The period is from 1 to 12, so some events fall outside it, and many share a time.
const from = 1
const to = 12

type Second = Int where 0 <= it <= 13
type Name = a | b
type Limit = Int where 1 <= it <= 12

data Choices {
  second_start: SecondStart,
  orphaned_stop: OrphanedStop,
  still_open: StillOpen,
  max_length: Limit?,
  max_silence: Limit?,
}

test "generated logs" (entries: List<(Name, Second, Role)>, choices: Choices) {
  log = entries.map(((name, second, role)) => Line { machine: name.name, at: at(second), role })
  policy = Policy {
    second_start: choices.second_start,
    orphaned_stop: choices.orphaned_stop,
    still_open: choices.still_open,
    max_length: choices.max_length.map(seconds => Duration.from_seconds(seconds)),
    max_silence: choices.max_silence.map(seconds => Duration.from_seconds(seconds)),
  }

  check(log, policy)
}

test "every order of five events of one key" {
  set_time_limit(120s)
  policy = Policy {
    second_start: each(SecondStart.all),
    orphaned_stop: each(OrphanedStop.all),
    still_open: each(StillOpen.all),
  }

  for number in 0..4.pow(5) {
    var log = List<Line>()
    for place, second in [2, 4, 4, 7, 11] {
      log.push(Line { machine: "a", at: at(second), role: Role.all[number / 4.pow(place) % 4] })
    }

    check(log, policy)
    check(log, Policy { ..policy, max_length: 7s, max_silence: 3s })
  }
}

fn check(log: [Line], policy: Policy) {
  pairing = pair_lines(log, period(from, to), policy)
  expect outcome(pairing) == model.pair(log, from, to, policy)

  for i, earlier in pairing.spans {
    for later in pairing.spans[i + 1..] {
      if later.key != earlier.key or earlier.end.at <= later.start.at { continue }
      expect policy.second_start == :nest
      expect later.depth > earlier.depth and later.end.at <= earlier.end.at
    }

    if policy.max_length is some(limit) { expect earlier.length() <= limit }
  }

  // An anomaly changes no span. The events of a dropped span stay, since others may be nested in
  // it.
  var rest = List<Line>()
  for index, line in log {
    if not pairing.anomalies.any(odd => odd.event.index == index and odd.reason != :never_stopped) {
      rest.push(line)
    }
  }

  expect pair_lines(rest, period(from, to), policy).spans.map(shape) == pairing.spans.map(shape)
}

fn shape(span: Span<Text>) -> Run { Run { ..as_run(span), lines: [] } }

fn outcome(pairing: Pairing<Text>) -> Outcome {
  Outcome {
    runs: pairing.spans.map(as_run),
    anomalies: pairing.anomalies.map(odd => (Int(odd.event.index), odd.reason)),
  }
}

fn as_run(span: Span<Text>) -> Run {
  Run {
    machine: span.key,
    start: (span.start.at.seconds(), span.start.basis),
    end: (span.end.at.seconds(), span.end.basis),
    depth: span.depth,
    lines: span.events.map(event => Int(event.index)),
    active_seconds: span.active.flat_map(seconds_in),
    paused_seconds: span.paused.flat_map(seconds_in),
  }
}

fn seconds_in(stretch: Period) -> List<Int> {
  List.filled_by(stretch.length().seconds(), i => stretch.from.seconds() + i)
}
