// The pairings of many logs under every policy, compared with the model's and checked for harm.

import random
import spans { Period, Policy, Role, SecondStart, Span, StillOpen }
import ./helpers { Line, at, pair_lines }
import ./inputs { Choices, Name, Second, every_order, from, log_of, to }
import ./model
import ./scale { Origin, Scale, Tick, whole_seconds }

test "generated logs" (entries: List<(Name, Second, Role)>, choices: Choices) {
  check(log_of(entries), choices.policy())
}

test "generated logs, at any time and to the microsecond" (
  entries: List<(Name, Second, Role)>,
  choices: Choices,
  origin: Origin,
  tick: Tick,
) {
  check(log_of(entries), choices.policy(), Scale { origin, tick })
}

// These are long, since a sort that isn't stable often keeps the order of a short list.
test "hundreds of events of a key at the same time" (seed: u32, choices: Choices) {
  var rng = random.new(seed), log = List<Line>()
  moments = List.filled_by(1 + rng.below(4), _ => at(rng.below(14)))
  for _ in 0..400 {
    log.push(Line {
      machine: if rng.below(8) == 0 { "b" } else { "a" },
      at: moments[rng.below(moments.size)],
      role: Role.all[rng.below(4)],
    })
  }

  check(log, choices.policy(), Scale { origin: at(1_800_000_000) - 700ms, tick: 125ms })
}

test "every order of five events of one key" {
  set_time_limit(120s)
  policy = Policy {
    second_start: each(SecondStart.all),
    orphaned_stop: each(:anomaly, :from_period_start, :allowance(2s), :allowance(5s)),
    still_open: each(StillOpen.all),
  }

  for log in every_order([2, 4, 4, 7, 11]) {
    check(log, policy)
    check(log, Policy { ..policy, max_length: 7s, max_silence: 3s })
  }
}

type TimeOfDay = Duration where 0s <= it <= 24h

// Each day has the time of its stop, or none if that was lost.
test "a daily job has a span for each day, whichever stops are lost" (
  days: List<TimeOfDay?>,
  choices: Choices,
) {
  var log = List<Line>(), expected = List<(Moment, Duration, Bool)>()
  for day, stop in days {
    began = at(0) + 24h * day
    log.push(Line { machine: "a", at: began, role: :start })
    if stop is some(length) {
      log.push(Line { machine: "a", at: began + length, role: :stop })
    }

    expected.push((began, stop else 24h, stop is not none))
  }

  policy = Policy { ..choices.policy(), max_length: 24h, max_silence: each(none, 24h) }
  pairing = pair_lines(log, Period { from: at(0), to: at(0) + 24h * days.size }, policy)
  expect pairing.spans.map(span => (span.start.at, span.active_time(), span.end.is_observed()))
    == expected
  expect pairing.anomalies.is_empty() and pairing.spans.all(span => span.depth == 0)
}

fn check(log: [Line], policy: Policy, scale: Scale = whole_seconds) {
  pairing = scale.pair(log, policy)
  expect scale.outcome(pairing) == model.pair(log, from, to, policy)

  for i, earlier in pairing.spans {
    for later in pairing.spans[i + 1..] {
      if later.key != earlier.key or earlier.end.at <= later.start.at { continue }
      expect policy.second_start == :nest
      expect later.depth > earlier.depth and later.end.at <= earlier.end.at
    }

    if policy.max_length is some(limit) { expect earlier.length() <= scale.duration(limit) }
  }

  for span in pairing.spans { check_stretches(span) }

  // An anomaly changes no span. The events of a dropped span stay, since others may be nested in
  // it.
  var rest = List<Line>()
  for index, line in log {
    if not pairing.anomalies.any(odd => odd.event.index == index and odd.reason != :never_stopped) {
      rest.push(line)
    }
  }

  expect scale.pair(rest, policy).spans.map(span => scale.shape(span))
    == pairing.spans.map(span => scale.shape(span))
}

// The model can't see where one stretch meets the next. Each pause and resume divides a span, and
// nothing else does.
fn check_stretches(span: Span<Text>) {
  toggles = span.events.filter(event => event.role is :pause | :resume).map(event => event.at)
  var cuts = [span.start.at] + toggles + [span.end.at]
  cuts.dedup()
  expect (span.active + span.paused).sorted_by(stretch => stretch.from)
    == List.filled_by(cuts.size - 1, i => Period { from: cuts[i], to: cuts[i + 1] })
}
