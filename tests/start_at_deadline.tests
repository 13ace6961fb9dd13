// A start that comes at the very moment when a timeout runs out for an open span.

import spans { Policy }
import ./helpers { nest, outline, pair_log, period, repeat }

const short_repeat = Policy { ..repeat, max_length: 20s }
const short_nest = Policy { ..nest, max_length: 20s }

test "a start just as max_length runs out begins a new span" {
  pairing = pair_log("a start 10, a start 30, a stop 35", each(short_repeat, short_nest))
  expect outline(pairing) == ["a 10..30(timeout) [0]", "a 30..35 [1, 2]"]
  expect pairing.spans.map(span => span.depth) == [0, 0]
}

test "under :restart, the old span's end is a restart" {
  policy = Policy { ..short_repeat, second_start: :restart }
  expect outline(pair_log("a start 10, a start 30, a stop 35", policy))
    == ["a 10..30(restart) [0]", "a 30..35 [1, 2]"]
}

test "nested spans time out too, and the new span begins active at depth 0" {
  pairing =
    pair_log("a start 10, a start 15, a pause 25, a start 30, a stop 35, a stop 40", short_nest)
  expect outline(pairing)
    == ["a 10..30(timeout) [0]", "a 15..30(timeout) [1, 2]", "a 30..35 [3, 4]", "5 not_started"]

  [outer, inner, next] = pairing.spans else panic("not three spans")
  expect outer.depth == 0 and outer.active == [period(10, 30)]
  expect inner.depth == 1 and inner.active == [period(15, 25)] and inner.paused == [period(25, 30)]
  expect next.depth == 0 and next.active == [period(30, 35)]
}

test "a start on the dot is in time for max_silence, unless max_length runs out too" {
  log = "a start 0, a start 10, a start 20, a start 30, a stop 35"
  policy = Policy { ..short_repeat, max_silence: 10s }
  expect outline(pair_log(log, policy)) == ["a 0..20(timeout) [0, 1]", "a 20..35 [2, 3, 4]"]
  expect outline(pair_log(log, Policy { ..policy, max_length: none }))
    == ["a 0..35 [0, 1, 2, 3, 4]"]
}

test "a stop at that moment goes to the old span or the new one, by the order given" {
  policy = each(short_repeat, short_nest)
  expect outline(pair_log("a start 10, a stop 30, a start 30, a stop 35", policy))
    == ["a 10..30 [0, 1]", "a 30..35 [2, 3]"]
  expect outline(pair_log("a start 10, a start 30, a stop 30", policy))
    == ["a 10..30(timeout) [0]", "a 30..30 [1, 2]"]
}

test "so does a pause or a resume" {
  log = "a start 10, a pause 30, a start 30, a resume 30, a pause 30, a stop 35"
  expect outline(pair_log(log, each(short_repeat, short_nest)))
    == ["a 10..30(timeout) [0, 1]", "a 30..35 [2, 4, 5]", "3 not_paused"]
}

test "a second start at that moment repeats or nests in the new span" {
  log = "a start 10, a start 30, a start 30, a stop 35"
  expect outline(pair_log(log, short_repeat)) == ["a 10..30(timeout) [0]", "a 30..35 [1, 2, 3]"]
  expect outline(pair_log(log, short_nest))
    == ["a 10..30(timeout) [0]", "a 30..50(timeout) [1]", "a 30..35 [2, 3]"]
}

test "a span that was presumed and paused times out first too" {
  policy = Policy { ..short_repeat, orphaned_stop: :from_period_start }
  pairing = pair_log("a pause 5, a start 20, a stop 25", policy)
  expect outline(pairing) == ["a 0(period_edge)..20(timeout) [0]", "a 20..25 [1, 2]"]

  [presumed, next] = pairing.spans else panic("not two spans")
  expect presumed.active == [period(0, 5)] and presumed.paused == [period(5, 20)]
  expect next.active == [period(20, 25)]
}

test "still_open applies to the new span" {
  log = "a start 80, a start 100"
  expect outline(pair_log(log, short_repeat))
    == ["a 80..100(timeout) [0]", "a 100..100(period_edge) [1]"]
  expect outline(pair_log(log, Policy { ..short_repeat, still_open: :anomaly }))
    == ["a 80..100(timeout) [0]", "1 never_stopped"]
}

test "a start just before the deadline still repeats or nests" {
  log = "a start 10, a start 29, a stop 35"
  expect outline(pair_log(log, short_repeat)) == ["a 10..30(timeout) [0, 1]", "2 not_started"]
  expect outline(pair_log(log, short_nest))
    == ["a 10..30(timeout) [0]", "a 29..30(timeout) [1]", "2 not_started"]
}
