// Spans that are open at either edge of the period.

import spans { Policy }
import ./helpers { outline, pair_lines, pair_log, parse, period, presume, usual }

const until_last = Policy { ..usual, still_open: :until_last_event }
const drop_open = Policy { ..usual, still_open: :anomaly }

test "an orphaned stop is an anomaly, or ends a span whose start is inferred" {
  log = parse("a stop 30")
  expect outline(pair_lines(log, period(5, 100))) == ["0 not_started"]
  expect outline(pair_lines(log, period(5, 100), presume)) == ["a 5(period_edge)..30 [0]"]
}

test "only a key's first event can show that it was already running" {
  expect outline(pair_log("a stop 30, a stop 40, b start 10, b stop 20, b stop 50", presume))
    == ["a 0(period_edge)..30 [0]", "b 10..20 [2, 3]", "1 not_started", "4 not_started"]
}

test "a first pause shows that the span was active, and a first resume that it was paused" {
  log = "a pause 30, a stop 40, b resume 30, b stop 40"
  [a, b] = pair_log(log, presume).spans else panic("not two spans")
  expect a.active == [period(0, 30)] and a.paused == [period(30, 40)]
  expect b.paused == [period(0, 30)] and b.active == [period(30, 40)]
}

test "a span that started before the period is presumed only from the period's start" {
  expect outline(pair_log("a start -10, a stop 30", presume))
    == ["a 0(period_edge)..30 [1]", "0 outside_period"]
}

test "events outside the period inform nothing" {
  expect outline(pair_log("a start -10, a stop 110", presume))
    == ["0 outside_period", "1 outside_period"]
  expect outline(pair_log("a stop -10, a stop 90", presume))
    == ["a 0(period_edge)..90 [1]", "0 outside_period"]
}

test "a span that's still open is ended or dropped, as requested" {
  log = "a start 10, a pause 20, a resume 30"
  expect outline(pair_log(log)) == ["a 10..100(period_edge) [0, 1, 2]"]
  expect outline(pair_log(log, until_last)) == ["a 10..30(last_event) [0, 1, 2]"]
  expect outline(pair_log(log, drop_open))
    == ["0 never_stopped", "1 never_stopped", "2 never_stopped"]
}

test "an anomaly doesn't count as a span's last event" {
  expect outline(pair_log("a start 10, a resume 20, a stop 101", until_last))
    == ["a 10..10(last_event) [0]", "1 not_paused", "2 outside_period"]
}

test "an open span lasts as long as those that were nested in it" {
  policy = Policy { ..until_last, second_start: :nest }
  expect outline(pair_log("a start 10, a start 20, a stop 30", policy))
    == ["a 10..30(last_event) [0]", "a 20..30 [1, 2]"]
}

test "dropping an open span keeps those that stopped inside it" {
  pairing =
    pair_log("a start 10, a start 20, a stop 30", Policy { ..drop_open, second_start: :nest })
  expect outline(pairing) == ["a 20..30 [1, 2]", "0 never_stopped"]
  expect pairing.spans[0].depth == 1
}
