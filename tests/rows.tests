// Which windows and keys get a row, and in what order. The log covers the seconds from 0 to 100.

import spans { Figures, Period, Policy, Row, Totals }
import ./helpers { pair_log, period, presume, usual }

fn total(log: Str, windows: [Period], policy: Policy = usual) -> Totals<Text> {
  spans.total(pair_log(log, policy), period(0, 100), windows)
}

fn windows_and_keys(totals: Totals<Text>) -> List<Text> {
  totals.rows.map(row => "{row.window} {row.key}")
}

test "rows are in the order of the windows, and then of the keys' first spans" {
  log = "a start 60, a stop 70, b start 10, b stop 90, c stop 5"
  totals = total(log, [period(50, 100), period(0, 50)])
  expect totals.rows == [
    Row { window: 0, key: "b", figures: Figures { active: 40s, idle: 10s, observed_ends: 1 } },
    Row { window: 0, key: "a", figures: Figures { active: 10s, idle: 40s, observed_ends: 1 } },
    Row { window: 1, key: "b", figures: Figures { active: 40s, idle: 10s } },
  ]

  expect totals.figures(each("a", "c", "unknown"), period(0, 50)) == Figures { idle: 50s }
}

test "a key keeps its place in a window where another ran before it" {
  log = "a start 5, a stop 5, b start 50, b stop 60, a start 70, a stop 80"
  expect windows_and_keys(total(log, [period(40, 100)])) == ["0 a", "0 b"]
}

test "windows that overlap or repeat each get a row, and one that takes no time gets none" {
  log = "a start 10, a pause 40, a resume 60, a stop 80"
  windows = [period(0, 50), period(50, 100), period(0, 100), period(45, 45), period(0, 50)]
  expect windows_and_keys(total(log, windows)) == ["0 a", "1 a", "2 a", "4 a"]
}

test "a window that's all idle or unobserved has no row" {
  log = "a start 10, a pause 20, a resume 30"
  windows = [period(0, 40), period(40, 60), period(60, 100)]
  expect windows_and_keys(total(log, windows, Policy { ..usual, max_length: 50s }))
    == ["0 a", "1 a"]

  around = [period(-50, 50), period(50, 150), period(100, 200)]
  expect windows_and_keys(total("a resume 20, a pause 90", around, presume)) == ["0 a", "1 a"]
}

test "a run that only touches a window's border has no row there" {
  log = "a start 0, a stop 0, a start 20, a stop 50, a start 50, a stop 50"
  expect windows_and_keys(total(log, [period(-10, 0), period(0, 50), period(50, 100)])) == ["1 a"]
}

test "paused time or an end is enough for a row" {
  log = "a start 0, a pause 0, b start 20, b stop 20, c start 100"
  expect windows_and_keys(total(log, [period(10, 20), period(20, 100)]))
    == ["0 a", "0 b", "1 a", "1 c"]
}

test "there are no rows without windows, or without spans" {
  expect total("a start 10", []).rows.is_empty()
  expect total("", [period(0, 100)]).rows.is_empty()
}
