import spans { Event, Period }
import ./helpers { at, outline, pair_lines, pair_log, parse, period }

test "an empty log has no spans and no anomalies" { expect outline(pair_log("")).is_empty() }

test "a start and a stop make a span" {
  [span] = pair_log("a start 10, a stop 25").spans else panic("not one span")
  expect span.key == "a" and span.length() == 15s
  expect span.start.is_observed() and span.end.is_observed()
  expect span.events
    == [Event { index: 0, at: at(10), role: :start }, Event { index: 1, at: at(25), role: :stop }]
}

test "keys are paired apart" {
  expect outline(pair_log("a start 10, b start 20, a stop 30, c stop 35, b stop 40"))
    == ["a 10..30 [0, 2]", "b 20..40 [1, 4]", "3 not_started"]
}

test "a log needn't be in order" {
  expect outline(pair_log("a stop 60, a stop 20, b stop 40, a start 50, b start 30, a start 10"))
    == ["a 10..20 [5, 1]", "b 30..40 [4, 2]", "a 50..60 [3, 0]"]
}

test "events with the same time are taken in the order given" {
  expect outline(pair_log("a start 10, a stop 10")) == ["a 10..10 [0, 1]"]
  expect outline(pair_log("a stop 10, a start 10"))
    == ["a 10..100(period_edge) [1]", "0 not_started"]
}

test "a log that's newest first has to be reversed" {
  log = parse("a stop 30, a start 20, a stop 20, a start 10")
  expect outline(pair_lines(log.reversed(), period(0, 100)))
    == ["a 10..20 [0, 1]", "a 20..30 [2, 3]"]
  expect outline(pair_lines(log, period(0, 100)))
    == ["a 10..20(restart) [3]", "a 20..20 [1, 2]", "0 not_started"]
}

test "spans that start together, and anomalies, are listed in the order given" {
  expect outline(pair_log("a stop 9, b stop 8, a stop 7, b start 10, a start 10")) == [
    "b 10..100(period_edge) [3]",
    "a 10..100(period_edge) [4]",
    "0 not_started",
    "1 not_started",
    "2 not_started",
  ]
}

test "a second start ends the span before it, and that end is inferred" {
  expect outline(pair_log("a start 10, a start 20, a stop 30"))
    == ["a 10..20(restart) [0]", "a 20..30 [1, 2]"]
}

test "results can be compared" {
  expect pair_log("a start 10, a stop 20") == pair_log("a start 10, a stop 20")
  expect pair_log("a start 10, a stop 20") != pair_log("a start 10, a stop 21")
}

test "the period includes both of its ends" {
  expect outline(pair_log("a start 0, a stop 100")) == ["a 0..100 [0, 1]"]
  expect outline(pair_lines(parse("a start 5, a stop 5"), period(5, 5))) == ["a 5..5 [0, 1]"]
}

test "an event outside the period neither starts nor stops a span" {
  expect outline(pair_log("a start -1, a stop 10, b start 90, b stop 101"))
    == ["b 90..100(period_edge) [2]", "0 outside_period", "1 not_started", "3 outside_period"]
}

test "a period can't end before it begins" {
  expect Period.between(at(2), at(1)) is none
  expect Period.between(at(1), at(1)) == period(1, 1)
}
