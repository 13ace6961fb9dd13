// Totals many keys in many windows that give no rows, which should cost next to nothing.
import spans { Figures, Period, Policy, Role }

const key_count = 10_000
const window_count = 10_000
const end = 100_000

// Each shape takes a few hundredths of a second. Trying every key in every window takes about five.
const time_limit = 1s

data Line { key: Int, second: Int, role: Role }
data WrongRows { shape: Text }
data TooSlow { shape: Text }

fn period(from: Int, to: Int) -> Period {
  Period { from: Moment.from_seconds(from), to: Moment.from_seconds(to) }
}

// Every key runs all through the period. The windows are followed by one from 0 to 50, which is the
// only one that should have rows.
fn check(shape: Str, window_at: fn(Int) -> Period) {
  var log = List<Line>()
  for key in 0..key_count {
    log.push(Line { key, second: 0, role: :start })
    log.push(Line { key, second: end, role: :stop })
  }

  pairing = spans.pair(
    log,
    key: line => line.key,
    time: line => Moment.from_seconds(line.second),
    role: line => line.role,
    period: period(0, end),
    policy: Policy {
      second_start: :restart,
      orphaned_stop: :from_period_start,
      still_open: :until_period_end,
    },
  )

  windows = List.filled_by(window_count, i => window_at(i)) + [period(0, 50)]
  began = Clock.monotonic()
  rows = spans.total(pairing, period(0, end), windows).rows
  took = Clock.monotonic() - began
  Console.print("{shape}: {took}, {rows.size} rows")

  is_right = rows.size == key_count
    and rows.all(row => row.window == window_count and row.figures == Figures { active: 50s })
  if not is_right { fail WrongRows { shape } }
  if took > time_limit { fail TooSlow { shape } }
}

fn main() {
  check("windows that take no time", i => period(1 + 9 * i, 1 + 9 * i))
}
