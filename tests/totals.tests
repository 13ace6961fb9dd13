// A key's figures in a window. The log covers the seconds from 0 to 100.

import spans { Figures, Period, Policy }
import ./helpers {
  figures, nest, outline, pair_lines, pair_log, parse, period, presume, repeat, usual,
}

test "a run is shared between the windows that it crosses" {
  log = "a start 10, a pause 40, a resume 60, a stop 80"
  expect figures(log, to: 50) == Figures { active: 30s, paused: 10s, idle: 10s }
  expect figures(log, from: 50) == Figures { active: 20s, paused: 10s, idle: 20s, observed_ends: 1 }
  expect figures(log) == Figures { active: 50s, paused: 20s, idle: 30s, observed_ends: 1 }
  expect figures(log, from: 45, to: 45) == Figures {}
}

test "the innermost open span decides each moment" {
  log = "a start 10, a pause 20, a start 30, a stop 40, a resume 50, "
    + "a start 60, a pause 65, a stop 70, a stop 80"
  expect figures(log, nest) == Figures { active: 45s, paused: 25s, idle: 30s, observed_ends: 3 }
}

test "time outside the period is unobserved, and never idle" {
  log = "a start 10, a stop 20"
  expect figures(log, from: -30, to: 120)
    == Figures { active: 10s, idle: 90s, unobserved: 50s, observed_ends: 1 }
  expect figures(log, from: -30, to: -10) == Figures { unobserved: 20s }
  expect figures(log, from: 100, to: 200) == Figures { unobserved: 100s }
}

test "a key that has no span stood still" {
  expect figures(each("", "a stop 5", "b start 5"), to: 110)
    == Figures { idle: 100s, unobserved: 10s }
}

test "a timeout's time after the last event is inferred, and a window's edge infers nothing" {
  log = "a start 10, a pause 20, a resume 30"
  policy = Policy { ..usual, max_length: 50s }
  expect figures(log, policy, to: 40)
    == Figures { active: 20s, inferred_active: 10s, paused: 10s, idle: 10s }
  expect figures(log, policy, from: 40, to: 60)
    == Figures { active: 20s, inferred_active: 20s, inferred_ends: 1 }
  expect figures(log, policy, from: 60) == Figures { idle: 40s }
}

test "a presumed span's time before its first event is inferred" {
  log = "a resume 20, a pause 90"
  expect figures(log, presume, from: -50, to: 50)
    == Figures { active: 30s, paused: 20s, inferred_paused: 20s, unobserved: 50s }
  expect figures(log, presume, from: 50, to: 150)
    == Figures { active: 40s, paused: 10s, inferred_paused: 10s, unobserved: 50s, inferred_ends: 1 }
  expect figures(log, presume, from: 100, to: 200) == Figures { unobserved: 100s }
}

test "a nested span's events show that the one around it was still open" {
  log = "a start 10, a start 20, a stop 30"
  expect figures(log, nest)
    == Figures { active: 90s, inferred_active: 70s, idle: 10s, observed_ends: 1, inferred_ends: 1 }
  expect figures(log, Policy { ..nest, still_open: :until_last_event })
    == Figures { active: 20s, idle: 80s, observed_ends: 1, inferred_ends: 1 }
  expect figures(log, Policy { ..nest, still_open: :anomaly })
    == Figures { active: 10s, idle: 90s, observed_ends: 1 }
}

test "the start that ends a span shows nothing about it" {
  expected = Figures {
    active: 25s,
    inferred_active: 20s,
    idle: 75s,
    observed_ends: 1,
    inferred_ends: 1,
  }

  expect figures("a start 10, a start 30, a stop 35") == expected

  log = "a start 10, a start 30, a start 30, a stop 30, a stop 35"
  expect figures(log, Policy { ..nest, max_length: 20s })
    == Figures { ..expected, observed_ends: 2 }
}

test "a span that was nested in a dropped one shows nothing about the one before" {
  policy = Policy { ..nest, still_open: :anomaly, max_length: 60s }
  expect figures("a start 0, a start 60, a start 60, a stop 60", policy)
    == Figures { active: 60s, inferred_active: 60s, idle: 40s, observed_ends: 1, inferred_ends: 1 }
}

test "a nested span that starts as the log ends shows that the one around it lasted" {
  expect figures("a start 10, a start 100", nest)
    == Figures { active: 90s, idle: 10s, inferred_ends: 2 }
  expect figures("a start 10, a start 40", Policy { ..nest, still_open: :until_last_event })
    == Figures { active: 30s, idle: 70s, inferred_ends: 2 }
}

test "a repeated start shows that a span lasted, and an anomaly doesn't" {
  expect figures("a start 10, a start 40, a resume 70", repeat)
    == Figures { active: 90s, inferred_active: 60s, idle: 10s, inferred_ends: 1 }
}

test "a period that's too short leaves the rest unobserved, and counts no moment twice" {
  totals = spans.total(pair_log("a start 10, a pause 60"), period(20, 50), [])
  expect totals.figures("a", period(0, 90)) == Figures { active: 30s, unobserved: 60s }
}

test "an end on a border counts for the window that ends there, except at the period's start" {
  log = "a start 0, a stop 0, a start 20, a stop 50, a start 50, a stop 50"
  expect figures(log, from: -10, to: 0) == Figures { unobserved: 10s }
  expect figures(log, to: 50) == Figures { active: 30s, idle: 20s, observed_ends: 3 }
  expect figures(log, from: 50) == Figures { idle: 50s }
  expect figures(log, from: -10, to: 10) == Figures { idle: 10s, unobserved: 10s, observed_ends: 1 }
}

test "a window that takes no time counts no end" {
  moment = each(0, 50, 100)
  log = "a start 0, a stop 0, a start 20, a stop 50, a start 60"
  expect figures(log, from: moment, to: moment) == Figures {}
}

test "an end in a period that takes no time counts for the window that begins there" {
  totals = spans.total(pair_lines(parse("a start 5"), period(5, 5)), period(5, 5), [])
  expect totals.figures("a", period(0, 5)) == Figures { unobserved: 5s }
  expect totals.figures("a", period(5, 9)) == Figures { unobserved: 4s, inferred_ends: 1 }
}

test "the figures are the same after a program has reordered the spans" {
  log = "a start 10, a start 10, a pause 20, a stop 40, a start 50, a stop 50, a pause 70"
  var pairing = pair_log(log, nest)
  pairing.spans.reverse()
  expect spans.total(pairing, period(0, 100), []).figures("a", period(0, 100)) == figures(log, nest)
}

test "a run and a window can last from the first Moment to the last" {
  longest = Duration.from_seconds(Int.max_value())
  always = Period { from: Moment.epoch() - longest, to: Moment.epoch() + longest }
  pairing = pair_lines(parse("a pause 0"), always, presume)
  half = always.length() / 2
  expect spans.total(pairing, always, [always]).rows.map(row => row.figures) == [
    Figures {
      active: half,
      inferred_active: half,
      paused: half,
      inferred_paused: half,
      inferred_ends: 1,
    },
  ]
}

test "a doubled pause makes no time inferred" {
  log = "a start 10, a pause 20, a pause 40, a resume 50, a stop 60"
  expect outline(pair_log(log)) == ["a 10..60 [0, 1, 3, 4]", "2 already_paused"]
  expect figures(log) == Figures { active: 20s, paused: 30s, idle: 50s, observed_ends: 1 }
}

test "after a lost stop, nesting counts the later gaps as observed, and a repeat merges two runs" {
  log = "a start 10, a start 30, a stop 40, a start 60, a stop 70"
  expect figures(log, nest)
    == Figures { active: 90s, inferred_active: 30s, idle: 10s, observed_ends: 2, inferred_ends: 1 }

  expect outline(pair_log(log, repeat)) == ["a 10..40 [0, 1, 2]", "a 60..70 [3, 4]"]
  expect figures(log, repeat) == Figures { active: 40s, idle: 60s, observed_ends: 2 }
}
