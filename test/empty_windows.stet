// Totals many keys in many windows that give no rows, which should cost next to nothing.
import random
import spans { Figures, Period, Policy, Row }
import ./support/logs { Line, period }

const key_count = 10_000
const window_count = 10_000
const end = 100_000

// Each shape takes about a hundredth of a second. Trying every key in every window takes five.
const time_limit = 1s

const presume = Policy {
  second_start: :restart,
  orphaned_stop: :from_period_start,
  still_open: :until_period_end,
}

data WrongRows { shape: Text }
data TooSlow { shape: Text }

// These are on both sides of the period, and some touch it.
fn outside(i: Int) -> Period {
  gap = i % 3 * i
  if i % 2 == 0 { period(-gap - i, -gap) } else { period(end + gap, end + gap + i) }
}

// Every key runs all through the period. The windows are followed by one from 0 to 50.
fn check(shape: Str, window_at: fn(Int) -> Period) {
  whole = period(0, end)
  var log = List<Line>()
  for key in 0..key_count {
    log += logs.evenly_spaced(2, whole.length(), i => (key, if i == 0 { :start } else { :stop }))
  }

  pairing = logs.pair(log, whole, presume)

  windows = List.filled_by(window_count, i => window_at(i)) + [period(0, 50)]
  began = Clock.monotonic()
  rows = spans.total(pairing, whole, windows).rows
  took = Clock.monotonic() - began
  Console.print("{shape}: {took}, {rows.size} rows")

  var expected = List<Row<Int>>()
  for window, times in windows {
    active = min(times.to, whole.to) - max(times.from, whole.from)
    if active <= 0s { continue }
    for key in 0..key_count {
      expected.push(Row { window, key, figures: Figures { active } })
    }
  }

  if rows != expected { fail WrongRows { shape } }
  if took > time_limit { fail TooSlow { shape } }
}

fn main() {
  check("windows that take no time", i => period(1 + 9 * i, 1 + 9 * i))
  check(
    "those among ordinary ones",
    i => period(9 * i, 9 * i + if i % 2000 == 0 { 500 } else { 0 }),
  )
  check("windows outside the period", i => outside(i))

  var rng = random.new(1)
  drawn = List.filled_by(window_count, i => {
    moment = rng.below(end + 1)
    if rng.below(2) == 0 { outside(i) } else { period(moment, moment) }
  })

  check("all of those, in any order", i => if i % 2000 == 0 { period(i, 2 * i) } else { drawn[i] })
}
