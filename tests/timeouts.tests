import spans { Period, Policy }
import ./helpers { Line, at, outline, pair_lines, pair_log, period, usual }

const short = Policy { ..usual, max_length: 20s }
const quiet = Policy { ..usual, max_silence: 10s }

test "a span that runs too long times out, and its late stop is an anomaly" {
  pairing = pair_log("a start 10, a pause 25, a stop 31", short)
  expect outline(pairing) == ["a 10..30(timeout) [0, 1]", "2 not_started"]
  expect not pairing.spans[0].end.is_observed()
  expect pairing.spans[0].paused == [period(25, 30)]
}

test "an event at the deadline is in time" {
  expect outline(pair_log("a start 10, a stop 30", short)) == ["a 10..30 [0, 1]"]
  expect outline(pair_log("a start 10, a stop 20", quiet)) == ["a 10..20 [0, 1]"]
}

test "each event that a span uses puts off the silence timeout, and an anomaly doesn't" {
  policy = Policy { ..quiet, second_start: :repeat }
  expect outline(pair_log("a start 10, a start 18, a pause 26, a pause 34, a stop 42", policy))
    == ["a 10..36(timeout) [0, 1, 2]", "3 already_paused", "4 not_started"]
}

test "a run survives a pause only if that's no longer than max_silence" {
  expect outline(pair_log("a start 10, a pause 15, a resume 25, a stop 30", quiet))
    == ["a 10..30 [0, 1, 2, 3]"]
  expect outline(pair_log("a start 10, a pause 15, a resume 26, a stop 30", quiet))
    == ["a 10..25(timeout) [0, 1]", "2 not_started", "3 not_started"]
}

test "the earlier of the two timeouts ends the span" {
  both = Policy { ..usual, max_length: 20s, max_silence: 10s }
  expect outline(pair_log("a start 10, b start 10, b pause 18, b resume 26", both))
    == ["a 10..20(timeout) [0]", "b 10..30(timeout) [1, 2, 3]"]
}

test "a start after a timeout isn't a second start" {
  policy = Policy { ..short, second_start: each(:restart, :nest, :repeat) }
  expect outline(pair_log("a start 10, a start 50, a stop 60", policy))
    == ["a 10..30(timeout) [0]", "a 50..60 [1, 2]"]
}

test "a timeout counts only if it runs out within the period" {
  expect outline(pair_log("a start 80, b start 81", short))
    == ["a 80..100(timeout) [0]", "b 81..100(period_edge) [1]"]
  expect outline(pair_log("a start 80, b start 81", Policy { ..short, still_open: :anomaly }))
    == ["a 80..100(timeout) [0]", "1 never_stopped"]
}

test "nested spans time out with the one around them" {
  expect outline(pair_log("a start 10, a start 25, a stop 35", Policy {
    ..short,
    second_start: :nest,
  })) == ["a 10..30(timeout) [0]", "a 25..30(timeout) [1]", "2 not_started"]
}

test "a span isn't silent while one inside it has events" {
  log = "a start 10, a start 18, a stop 26, a stop 34"
  expect outline(pair_log(log, Policy { ..quiet, second_start: :nest }))
    == ["a 10..34 [0, 3]", "a 18..26 [1, 2]"]
}

test "a span that would have timed out isn't presumed" {
  expect outline(pair_log("a stop 20, b stop 21", Policy {
    ..short,
    orphaned_stop: :from_period_start,
  })) == ["a 0(period_edge)..20 [0]", "1 not_started"]
}

test "lengths are exact, and no timeout is made up, at the ends of time" {
  first = Moment.checked_from_micros(-(1 << 59)) else panic("not a Moment")
  last = Moment.checked_from_micros(1 << 59) else panic("not a Moment")
  all_time = Period { from: first, to: last }

  long = pair_lines([Line { machine: "a", at: first, role: :start }], all_time).spans[0]
  expect long.active_time().micros() == 1 << 60 and long.length().micros() == 1 << 60

  late = pair_lines([Line { machine: "a", at: last - 1s, role: :start }], all_time, short).spans[0]
  expect late.end.basis == :period_edge and late.length() == 1s
}

test "a microsecond decides whether a stop is in time" {
  limit = 1500ms
  policy = each(Policy { ..usual, max_length: limit }, Policy { ..usual, max_silence: limit })
  late = each(0us, 1us)
  began = at(10) + 999_999us
  log = [
    Line { machine: "a", at: began, role: :start },
    Line { machine: "a", at: began + limit + late, role: :stop },
  ]

  [span] = pair_lines(log, period(0, 100), policy).spans else panic("not one span")
  expect span.end.at == began + limit and span.active_time() == limit
  expect span.end.basis == if late == 0us { :observed } else { :timeout }
}

test "a span that timed out isn't still open, so it doesn't end at its last event" {
  policy = Policy { ..usual, still_open: :until_last_event, max_silence: 30s }
  expect outline(pair_log("a start 10, a pause 20", policy)) == ["a 10..50(timeout) [0, 1]"]
  expect outline(pair_log("a start 80, a pause 90", policy)) == ["a 80..90(last_event) [0, 1]"]
}
