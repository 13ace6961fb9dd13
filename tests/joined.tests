// Totals of two days that were paired apart and then joined. Day 1 is from 0 to 100, and day 2 from
// 100 to 200.

import spans { Figures, Policy }
import ./helpers { pair_lines, parse, period, usual }

const presume = Policy { ..usual, orphaned_stop: :from_period_start }
const nest = Policy { ..presume, second_start: :nest }

// The figures of key a in the window from `from` to `to`.
fn figures(first: Str, second: Str, from: Int, to: Int, policy: Policy = presume) -> Figures {
  var joined = pair_lines(parse(first), period(0, 100), policy)
  joined.append(pair_lines(parse(second), period(100, 200), policy))
  joined.sort()
  spans.total(joined, period(0, 200), []).figures("a", period(from, to))
}

test "a start as the next day begins doesn't show that a run lasted until then" {
  (first, second) = ("a start 10", "a start 100, a stop 150")
  expect figures(first, second, 0, 100)
    == Figures { active: 90s, inferred_active: 90s, idle: 10s, inferred_ends: 1 }
  expect figures(first, second, 100, 200) == Figures { active: 50s, idle: 50s, observed_ends: 1 }
}

test "a run that's presumed from the next day's start shows nothing about the day before" {
  expect figures("a start 10", "a stop 150", 0, 200) == Figures {
    active: 140s,
    inferred_active: 140s,
    idle: 60s,
    observed_ends: 1,
    inferred_ends: 1,
  }
}

test "a pause that lasts overnight is inferred on both days" {
  (first, second) = ("a start 10, a pause 40", "a resume 120, a stop 150")
  expect figures(first, second, 0, 100)
    == Figures { active: 30s, paused: 60s, inferred_paused: 60s, idle: 10s, inferred_ends: 1 }
  expect figures(first, second, 100, 200)
    == Figures { active: 30s, paused: 20s, inferred_paused: 20s, idle: 50s, observed_ends: 1 }
}

test "the next day's run isn't nested in one that never stopped" {
  expect figures("a start 10, a start 20, a stop 30", "a start 100, a stop 150", 0, 100, nest)
    == Figures { active: 90s, inferred_active: 70s, idle: 10s, observed_ends: 1, inferred_ends: 1 }
}

test "a span that's nested at the very border only speaks for its own day" {
  blip = "a start 100, a stop 100"
  expected = Figures { active: 90s, idle: 10s, observed_ends: 1, inferred_ends: 1 }
  expect figures("a start 10, {blip}", "a start 100, a stop 150", 0, 100, nest) == expected
  expect figures("a start 10", "a start 100, {blip}, a stop 150", 0, 100, nest)
    == Figures { ..expected, inferred_active: 90s }
}
