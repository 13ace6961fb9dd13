// Totals a million events over a year of eight-hour shifts, in each of the shapes that could make
// that slow.
import spans { Figures, OrphanedStop, Period, Policy, Role }

const size = 1_000_000
const shift_count = 365 * 3
const gap = 30s
const cycle: [Role; 4] = [:start, :pause, :resume, :stop]

data Line { machine: Int, role: Role }
data Wrong { shape: Text }

// The lines are `gap` apart. Their totals are checked over the shifts, and again over a last window
// that has the whole year, which a search can never skip.
fn check(
  shape: Str,
  active: Duration,
  inferred: Duration,
  ends: Int,
  line_at: fn(Int) -> Line,
  orphaned_stop: OrphanedStop = :anomaly,
) {
  opening = Moment.epoch()
  year = Period { from: opening, to: opening + 8h * shift_count }
  pairing = spans.pair(
    List.filled_by(size, i => (line_at(i), opening + gap * i)),
    key: entry => entry.0.machine,
    time: entry => entry.1,
    role: entry => entry.0.role,
    period: year,
    policy: Policy { second_start: :nest, orphaned_stop, still_open: :until_period_end },
  )

  shifts = List.filled_by(shift_count, i => {
    Period { from: opening + 8h * i, to: opening + 8h * (i + 1) }
  })

  began = Clock.monotonic()
  totals = spans.total(pairing, year, shifts + [year])
  Console.print("{shape}: {Clock.monotonic() - began}, {totals.rows.size} rows")

  first_of_year = totals.rows.partition_point(row => row.window < shift_count)
  for rows in [totals.rows[..first_of_year], totals.rows[first_of_year..]] {
    is_right = rows.sum(row => row.figures.active.micros()) == active.micros()
      and rows.sum(row => row.figures.inferred_active.micros()) == inferred.micros()
      and rows.sum(row => row.figures.observed_ends + row.figures.inferred_ends) == ends
    if not is_right { fail Wrong { shape } }
  }
}

fn main() {
  year = 8h * shift_count
  tail = year - gap * (size - 1)  // This is the time after the last line.

  check("one key", gap * (size / 2), 0s, size / 4, i => Line { machine: 0, role: cycle[i % 4] })
  check("a key for every run", gap * (size / 2), 0s, size / 2, i => Line {
    machine: i / 2,
    role: cycle[i % 2 * 3],
  })

  check("keys that run twice, months apart", gap * (size / 2), 0s, size / 2, i => Line {
    machine: i / 2 % (size / 4),
    role: cycle[i % 2 * 3],
  })

  check("deep nesting that never stops", year, tail, size, _ => Line { machine: 0, role: :start })
  check("deep nesting that unwinds", year - tail, 0s, size / 2, i => Line {
    machine: 0,
    role: if i < size / 2 { :start } else { :stop },
  })

  // The first stop is at the period's start, and so gets none of its allowance.
  assumed = 10s * (size - 1)
  check(
    "every start lost",
    assumed,
    assumed,
    size,
    i => Line { machine: i % 100, role: :stop },
    :allowance(10s),
  )

  // After its start, the outer span repeats a start and a stop inside it, a pause and a resume.
  inside: [Role; 4] = [:resume, :start, :stop, :pause]
  check("many spans inside one with many pauses", gap * (size / 4 * 3), 0s, size / 4 + 1, i => {
    Line { machine: 0, role: if i == 0 { :start } else { inside[i % 4] } }
  })
}
