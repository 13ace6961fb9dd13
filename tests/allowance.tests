// A run whose start was lost, and that's given an allowance.

import spans { Figures, Period, Policy }
import ./helpers { allow, at, figures, outline, pair_lines, pair_log, parse, period, usual }

const allow_and_nest = Policy { ..allow, second_start: :nest }

test "an orphaned stop ends a span that began the allowance before it" {
  pairing = pair_log("a stop 40", allow)
  expect outline(pairing) == ["a 25(assumed)..40 [0]"]
  expect pairing.spans[0].active == [period(25, 40)] and pairing.spans[0].paused.is_empty()
}

test "an allowance is given as often as it's needed" {
  expect outline(pair_log("a start 10, a stop 20, a stop 50, a stop 90", allow))
    == ["a 10..20 [0, 1]", "a 35(assumed)..50 [2]", "a 75(assumed)..90 [3]"]
}

test "the span was active until a first pause" {
  pairing = pair_log("a pause 30, a resume 40, a stop 60", allow)
  expect outline(pairing) == ["a 15(assumed)..60 [0, 1, 2]"]
  expect pairing.spans[0].paused == [period(30, 40)] and pairing.spans[0].active_time() == 35s
}

test "the span was paused until a first resume" {
  pairing = pair_log("a resume 30, a stop 60", allow)
  expect outline(pairing) == ["a 15(assumed)..60 [0, 1]"]
  expect pairing.spans[0].paused == [period(15, 30)] and pairing.spans[0].active_time() == 30s
}

test "a span with an assumed start can be left open" {
  pairing = pair_log("a pause 30", allow)
  expect outline(pairing) == ["a 15(assumed)..100(period_edge) [0]"]
  expect pairing.spans[0].active == [period(15, 30)]
  expect pairing.spans[0].paused == [period(30, 100)]

  expect outline(pair_log("a pause 30", Policy { ..allow, still_open: :anomaly }))
    == ["0 never_stopped"]
  expect outline(pair_log("a pause 30", Policy { ..allow, still_open: :until_last_event }))
    == ["a 15(assumed)..30(last_event) [0]"]
}

test "a second start restarts it, repeats or nests in it" {
  log = "a pause 30, a start 50, a stop 60"
  expect outline(pair_log(log, allow)) == ["a 15(assumed)..50(restart) [0]", "a 50..60 [1, 2]"]
  expect outline(pair_log(log, Policy { ..allow, second_start: :repeat }))
    == ["a 15(assumed)..60 [0, 1, 2]"]

  pairing = pair_log("{log}, a stop 70", allow_and_nest)
  expect outline(pairing) == ["a 15(assumed)..70 [0, 3]", "a 50..60 [1, 2]"]
  expect pairing.spans.map(span => span.depth) == [0, 1]
  expect pairing.spans[0].paused == [period(30, 70)]
}

test "max_length counts from the assumed start" {
  pairing = pair_log("a pause 30, a resume 35", Policy { ..allow, max_length: 40s })
  expect outline(pairing) == ["a 15(assumed)..55(timeout) [0, 1]"]
  expect pairing.spans[0].active_time() == 35s and pairing.spans[0].paused_time() == 5s
}

test "an assumed start sets a span's place, and an event outside the period gets none" {
  expect outline(pair_log("a start 10, a stop 50, b stop 20, b stop 120", allow))
    == ["b 5(assumed)..20 [2]", "a 10..50 [0, 1]", "3 outside_period"]
}

test "in the totals, the allowance is inferred" {
  totals =
    spans.total(pair_log("a stop 55", allow), period(0, 100), [period(0, 50), period(50, 100)])
  expect totals.rows.map(row => row.figures) == [
    Figures { active: 10s, inferred_active: 10s, idle: 40s },
    Figures { active: 5s, inferred_active: 5s, idle: 45s, observed_ends: 1 },
  ]
}

test "an allowance is cut short at the period's start, and is still marked as assumed" {
  expect outline(pair_log("a stop 10, b stop 0, c start -5, c stop 8", allow))
    == ["b 0(assumed)..0 [1]", "a 0(assumed)..10 [0]", "c 0(assumed)..8 [3]", "2 outside_period"]
}

test "an allowance is cut short at the end of the key's previous span" {
  expect outline(
    pair_log("a start 10, a stop 20, a stop 25, a stop 25", each(allow, allow_and_nest))
  ) == ["a 10..20 [0, 1]", "a 20(assumed)..25 [2]", "a 25(assumed)..25 [3]"]
}

test "a span follows the one that cut its allowance short, even if that took no time" {
  expect outline(pair_log("a stop 25, a start 20, a stop 20", allow))
    == ["a 20..20 [1, 2]", "a 20(assumed)..25 [0]"]
  expect outline(pair_log("a stop 2, a stop 0", allow))
    == ["a 0(assumed)..0 [1]", "a 0(assumed)..2 [0]"]
}

test "an allowance is cut short where the previous span timed out, and not at its last event" {
  policy = each(
    Policy { ..allow_and_nest, max_length: 40s },
    Policy { ..allow_and_nest, max_silence: 20s },
  )
  expect outline(pair_log("a start 10, a start 25, a stop 30, a stop 55", policy))
    == ["a 10..50(timeout) [0]", "a 25..30 [1, 2]", "a 50(assumed)..55 [3]"]
}

test "an allowance is cut short to a timeout" {
  short = Policy { ..allow, max_length: 10s }
  quiet = Policy { ..allow, max_silence: 10s }
  expect outline(pair_log("a stop 40", each(short, quiet))) == ["a 30(assumed)..40 [0]"]

  log = "a pause 40, a resume 45, a stop 48"
  expect outline(pair_log(log, quiet)) == ["a 30(assumed)..48 [0, 1, 2]"]
  expect outline(pair_log(log, short))
    == ["a 30(assumed)..40(timeout) [0]", "a 40(assumed)..48 [1, 2]"]
}

test "an allowance may be longer than all of time" {
  ages = Period { from: Moment.epoch() - 1us * (1 << 59), to: at(100) }
  policy = Policy { ..usual, orphaned_stop: :allowance(1us * (1 << 60)) }
  expect pair_lines(parse("a stop -5, a stop 40"), ages, policy).spans.map(span => span.start.at)
    == [ages.from, at(-5)]
}

test "an allowance is active even if the run before it timed out while paused" {
  log = "a start 0, a pause 10, a stop 60"
  policy = Policy { ..allow, max_silence: 20s }
  pairing = pair_log(log, policy)
  expect outline(pairing) == ["a 0..30(timeout) [0, 1]", "a 45(assumed)..60 [2]"]
  expect pairing.spans[1].active == [period(45, 60)]
  expect figures(log, policy) == Figures {
    active: 25s,
    inferred_active: 15s,
    paused: 20s,
    inferred_paused: 20s,
    idle: 55s,
    observed_ends: 1,
    inferred_ends: 1,
  }
}

test "a stray resume opens a span that stays open" {
  log = "a start 10, a stop 20, a resume 21"
  pairing = pair_log(log, allow)
  expect outline(pairing) == ["a 10..20 [0, 1]", "a 20(assumed)..100(period_edge) [2]"]
  expect pairing.spans[1].paused == [period(20, 21)]
  expect figures(log, allow) == Figures {
    active: 89s,
    inferred_active: 79s,
    paused: 1s,
    inferred_paused: 1s,
    idle: 10s,
    observed_ends: 1,
    inferred_ends: 1,
  }
}
