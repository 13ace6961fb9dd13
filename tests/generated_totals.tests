// The totals of many logs under every policy, compared with the model's.

import random
import spans { Figures, Policy, Role, SecondStart, StillOpen }
import ./helpers { Line, at }
import ./inputs { Choices, Name, Second, every_order, from, log_of, to }
import ./model
import ./scale { Origin, Scale, Tick, whole_seconds }

test "totals of generated logs, at any time and to the microsecond" (
  entries: List<(Name, Second, Role)>,
  choices: Choices,
  borders: List<(Second, Second)>,
  origin: Origin,
  tick: Tick,
) {
  windows = borders.map(((one, other)) => (Int(min(one, other)), Int(max(one, other))))
  check_totals(log_of(entries), choices.policy(), windows, Scale { origin, tick })
}

// About half of the events are starts, so that spans nest.
test "totals of many keys in many windows" (seed: u32, choices: Choices) {
  var rng = random.new(seed)
  key_count = 1 + rng.below(12)
  log = List.filled_by(rng.below(60), _ => Line {
    machine: "{rng.below(key_count)}",
    at: at(rng.below(14)),
    role: if rng.below(3) == 0 { :start } else { Role.all[rng.below(4)] },
  })

  windows = List.filled_by(rng.below(40), _ => {
    opens = rng.below(16) - 1
    (opens, opens + rng.below(if rng.below(8) == 0 { 16 } else { 3 }))
  })

  check_totals(log, Policy { ..choices.policy(), second_start: each(SecondStart.all) }, windows)
}

// The events tie at the period's start, at the deadline of a span that began there, or at its end.
test "totals of every order of five nested events" {
  set_time_limit(120s)
  policy = Policy {
    second_start: :nest,
    orphaned_stop: each(:from_period_start, :allowance(3s)),
    still_open: each(StillOpen.all),
    max_length: each(none, 6s),
  }

  seconds = each([1, 1, 1, 4, 9], [1, 3, 7, 7, 7], [7, 9, 10, 12, 12])
  for log in every_order(seconds) { check_totals(log, policy, [(0, 1), (1, 7), (7, 13)]) }
}

fn check_totals(log: [Line], policy: Policy, windows: [(Int, Int)], scale: Scale = whole_seconds) {
  pairing = scale.pair(log, policy)
  periods = windows.map(((opens, closes)) => scale.period(opens, closes))
  totals = spans.total(pairing, scale.period(from, to), periods)

  first_spans = model.pair(log, from, to, policy).runs.map(run => run.machine)
  names = Set.of(first_spans + log.map(line => line.machine) + ["absent"]).keys()
  var expected = model.total(log, from, to, policy, names, windows)
  for edit row in expected {
    row.figures = scale.figures(row.figures)
    expect totals.figures(row.key, periods[row.window]) == row.figures
  }

  expect totals.rows == expected.filter(row => {
    row.figures != Figures { idle: row.figures.idle, unobserved: row.figures.unobserved }
  })
}
