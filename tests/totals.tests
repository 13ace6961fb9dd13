// A key's figures in a window. The log covers the seconds from 0 to 100.

import spans { Figures, Policy }
import ./helpers { pair_log, period, usual }

const nest = Policy { ..usual, second_start: :nest }

// The figures of key a in the window from `from` to `to`.
fn figures(log: Str, policy: Policy = usual, from: Int = 0, to: Int = 100) -> Figures {
  spans.total(pair_log(log, policy), period(0, 100)).figures("a", period(from, to))
}

test "a run is shared between the windows that it crosses" {
  log = "a start 10, a pause 40, a resume 60, a stop 80"
  expect figures(log, to: 50) == Figures { active: 30s, paused: 10s, idle: 10s }
  expect figures(log, from: 50) == Figures { active: 20s, paused: 10s, idle: 20s }
  expect figures(log) == Figures { active: 50s, paused: 20s, idle: 30s }
  expect figures(log, from: 45, to: 45) == Figures {}
}

test "the innermost open span decides each moment" {
  log = "a start 10, a pause 20, a start 30, a stop 40, a resume 50, "
    + "a start 60, a pause 65, a stop 70, a stop 80"
  expect figures(log, nest) == Figures { active: 45s, paused: 25s, idle: 30s }
}

test "time outside the period is unobserved, and never idle" {
  log = "a start 10, a stop 20"
  expect figures(log, from: -30, to: 120) == Figures { active: 10s, idle: 90s, unobserved: 50s }
  expect figures(log, from: -30, to: -10) == Figures { unobserved: 20s }
  expect figures(log, from: 100, to: 200) == Figures { unobserved: 100s }
}

test "a key that has no span stood still" {
  expect figures(each("", "a stop 5", "b start 5"), to: 110)
    == Figures { idle: 100s, unobserved: 10s }
}
