// Pairs a million shuffled events in each of the shapes that could make pairing slow.
import random
import spans { OrphanedStop, Period, Policy, Role, Timeout }

const size = 1_000_000
const cycle: [Role; 4] = [:start, :pause, :resume, :stop]

data Line { machine: Int, second: Int, role: Role }
data Wrong { shape: Text }

fn check(
  shape: Str,
  span_count: Int,
  active_seconds: Int,
  line_at: fn(Int) -> Line,
  max_length: Timeout? = none,
  orphaned_stop: OrphanedStop = :anomaly,
) {
  var lines = List.filled_by(size, line_at), rng = random.new(1)
  rng.shuffle(edit lines)

  began = Clock.monotonic()
  pairing = spans.pair(
    lines,
    key: line => line.machine,
    time: line => Moment.from_seconds(line.second),
    role: line => line.role,
    period: Period { from: Moment.epoch(), to: Moment.from_seconds(size) },
    policy: Policy {
      second_start: :nest,
      orphaned_stop,
      still_open: :until_period_end,
      max_length,
    },
  )

  Console.print("{shape}: {Clock.monotonic() - began}")
  is_right = pairing.spans.size == span_count
    and pairing.anomalies.is_empty()
    and pairing.spans.sum(span => span.events.size) == size
    and pairing.spans.sum(span => span.active_time().seconds()) == active_seconds
  if not is_right { fail Wrong { shape } }
}

fn main() {
  check("one key", size / 4, size / 2, i => Line { machine: 0, second: i, role: cycle[i % 4] })
  check("many keys", size / 4, size / 2, i => Line {
    machine: i / 4,
    second: i,
    role: cycle[i % 4],
  })

  check("deep nesting", size, size * (size + 1) / 2, i => Line {
    machine: 0,
    second: i,
    role: :start,
  })

  check(
    "a start at each deadline",
    size,
    size,
    i => Line { machine: 0, second: i, role: :start },
    1s,
  )

  // Each allowance is cut short by the span before it, and the first by the period's start.
  check(
    "every start lost",
    size,
    size - 1,
    i => Line { machine: 0, second: i, role: :stop },
    orphaned_stop: :allowance(15s),
  )

  check("one long span", 1, size / 2, i => {
    Line { machine: 0, second: i, role: if i == 0 { :start } else { cycle[2 - i % 2] } }
  })
}
