// Days that were paired apart and then joined. Day 1 is from 0 to 100, day 2 from 100 to 200, and
// so on.

import spans { Figures, Pairing, Policy }
import ./helpers { allow, at, outline, pair_lines, parse, period, presume, usual }

const presume_and_nest = Policy { ..presume, second_start: :nest }

fn join(days: [Str], policy: Policy) -> Pairing<Text> {
  var joined = Pairing<Text> {}
  for day, log in days {
    joined.append(pair_lines(parse(log), period(100 * day, 100 * (day + 1)), policy))
  }

  joined.sort()
  joined
}

// The figures of key a in the window from `from` to `to`.
fn joined_figures(days: [Str], from: Int, to: Int, policy: Policy = presume) -> Figures {
  spans.total(join(days, policy), period(0, 100 * days.size), []).figures("a", period(from, to))
}

test "a start as the next day begins doesn't show that a run lasted until then" {
  days = ["a start 10", "a start 100, a stop 150"]
  expect joined_figures(days, 0, 100)
    == Figures { active: 90s, inferred_active: 90s, idle: 10s, inferred_ends: 1 }
  expect joined_figures(days, 100, 200) == Figures { active: 50s, idle: 50s, observed_ends: 1 }
}

test "a run that's presumed from the next day's start shows nothing about the day before" {
  expect joined_figures(["a start 10", "a stop 150"], 0, 200) == Figures {
    active: 140s,
    inferred_active: 140s,
    idle: 60s,
    observed_ends: 1,
    inferred_ends: 1,
  }
}

test "a pause that lasts overnight is inferred on both days" {
  days = ["a start 10, a pause 40", "a resume 120, a stop 150"]
  expect joined_figures(days, 0, 100)
    == Figures { active: 30s, paused: 60s, inferred_paused: 60s, idle: 10s, inferred_ends: 1 }
  expect joined_figures(days, 100, 200)
    == Figures { active: 30s, paused: 20s, inferred_paused: 20s, idle: 50s, observed_ends: 1 }
}

test "the next day's run isn't nested in one that never stopped" {
  expect joined_figures(
    ["a start 10, a start 20, a stop 30", "a start 100, a stop 150"],
    0,
    100,
    presume_and_nest,
  ) == Figures { active: 90s, inferred_active: 70s, idle: 10s, observed_ends: 1, inferred_ends: 1 }
}

test "a span that's nested at the very border only speaks for its own day" {
  blip = "a start 100, a stop 100"
  expected = Figures { active: 90s, idle: 10s, observed_ends: 1, inferred_ends: 1 }
  expect joined_figures(["a start 10, {blip}", "a start 100, a stop 150"], 0, 100, presume_and_nest)
    == expected
  expect joined_figures(["a start 10", "a start 100, {blip}, a stop 150"], 0, 100, presume_and_nest)
    == Figures { ..expected, inferred_active: 90s }
}

test "an index still refers to its own day's list, so sorting mixes the days' anomalies" {
  days = ["a start 10, a stop 20, a stop 30", "a stop 110, a start 120, a stop 130"]
  joined = join(days, usual)
  expect outline(joined)
    == ["a 10..20 [0, 1]", "a 120..130 [1, 2]", "0 not_started", "2 not_started"]
  expect joined.anomalies.map(odd => odd.event.at) == [at(110), at(30)]
}

test "an allowance doesn't reach back into the day before" {
  days = ["a start 80, a stop 95", "a stop 105"]
  expect outline(join(days, allow)) == ["a 80..95 [0, 1]", "a 100(assumed)..105 [0]"]
  expect joined_figures(days, 0, 200, allow)
    == Figures { active: 20s, inferred_active: 5s, idle: 180s, observed_ends: 2 }
}

test "a day with no events is idle, even if a run may have lasted all through it" {
  days = ["a start 10", "", "a stop 250"]
  expect joined_figures(days, 0, 100)
    == Figures { active: 90s, inferred_active: 90s, idle: 10s, inferred_ends: 1 }
  expect joined_figures(days, 100, 200) == Figures { idle: 100s }
  expect joined_figures(days, 200, 300)
    == Figures { active: 50s, inferred_active: 50s, idle: 50s, observed_ends: 1 }

  windows = [period(0, 100), period(100, 200), period(200, 300)]
  totals = spans.total(join(days, presume), period(0, 300), windows)
  expect totals.rows.map(row => row.window) == [0, 2]
}
