import ./helpers { nest, outline, pair_log, period, repeat }

const doubled = "a start 10, a start 20, a stop 30, a stop 40"

test "the same doubled start is a restart, a nested span or a repeat, as requested" {
  expect outline(pair_log(doubled)) == ["a 10..20(restart) [0]", "a 20..30 [1, 2]", "3 not_started"]
  expect outline(pair_log(doubled, nest)) == ["a 10..40 [0, 3]", "a 20..30 [1, 2]"]
  expect outline(pair_log(doubled, repeat)) == ["a 10..30 [0, 1, 2]", "3 not_started"]
}

test "nested spans have depths, and an outer one comes before those in it" {
  pairing = pair_log("a start 10, a start 10, a start 10, a stop 20, a start 30, b start 40", nest)
  expect outline(pairing) == [
    "a 10..100(period_edge) [0]",
    "a 10..100(period_edge) [1]",
    "a 10..20 [2, 3]",
    "a 30..100(period_edge) [4]",
    "b 40..100(period_edge) [5]",
  ]

  expect pairing.spans.map(span => span.depth) == [0, 1, 2, 2, 0]
}

test "a pause belongs to the innermost span" {
  log = "a start 10, a start 20, a pause 25, a stop 30, a stop 40"
  [outer, inner] = pair_log(log, nest).spans else panic("not two spans")
  expect outer.active == [period(10, 40)]
  expect inner.active == [period(20, 25)] and inner.paused == [period(25, 30)]
}

test "a span that's nested in a paused one is active" {
  log = "a start 10, a pause 15, a start 20, a stop 30, a resume 35, a stop 40"
  [outer, inner] = pair_log(log, nest).spans else panic("not two spans")
  expect outer.paused == [period(15, 35)] and inner.active == [period(20, 30)]
}

test "a repeat neither divides a stretch nor resumes a span" {
  log = "a start 10, a start 15, a pause 20, a start 25, a stop 30"
  [span] = pair_log(log, repeat).spans else panic("not one span")
  expect span.active == [period(10, 20)] and span.paused == [period(20, 30)]
  expect span.events.size == 5
}
