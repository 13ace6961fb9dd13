// Totals a million events over a year of eight-hour shifts, in each of the shapes that could make
// that slow.
import spans { Policy, Role }
import ./support/logs { cycle, nest, period }

const size = 1_000_000
const shift_count = 365 * 3
const shift = 8h
const gap = 30s

data Wrong { shape: Text }

// The lines are `gap` apart. Their totals are checked over the shifts, and again over a last window
// that has the whole year, which a search can never skip.
fn check(
  shape: Str,
  active: Duration,
  inferred: Duration,
  ends: Int,
  event_at: fn(Int) -> (Int, Role),
  policy: Policy = nest,
) {
  length = shift.seconds()
  year = period(0, length * shift_count)
  shifts = List.filled_by(shift_count, i => period(length * i, length * (i + 1)))
  pairing = logs.pair(logs.evenly_spaced(size, gap, event_at), year, policy)

  began = Clock.monotonic()
  totals = spans.total(pairing, year, shifts + [year])
  Console.print("{shape}: {Clock.monotonic() - began}, {totals.rows.size} rows")

  first_of_year = totals.rows.partition_point(row => row.window < shift_count)
  for rows in [totals.rows[..first_of_year], totals.rows[first_of_year..]] {
    is_right = rows.sum(row => row.figures.active.micros()) == active.micros()
      and rows.sum(row => row.figures.inferred_active.micros()) == inferred.micros()
      and rows.sum(row => row.figures.observed_ends + row.figures.inferred_ends) == ends
    if not is_right { fail Wrong { shape } }
  }
}

fn main() {
  year = shift * shift_count
  half = gap * (size / 2)
  tail = year - gap * (size - 1)  // This is the time after the last line.

  check("one key", half, 0s, size / 4, i => (0, cycle[i % 4]))
  check("a key for every run", half, 0s, size / 2, i => (i / 2, cycle[i % 2 * 3]))
  check("keys that run twice, months apart", half, 0s, size / 2, i => {
    (i / 2 % (size / 4), cycle[i % 2 * 3])
  })

  check("deep nesting that never stops", year, tail, size, _ => (0, :start))
  check("deep nesting that unwinds", year - tail, 0s, size / 2, i => {
    (0, if i < size / 2 { :start } else { :stop })
  })

  // The first stop is at the period's start, and so gets none of its allowance.
  allow = Policy { ..nest, orphaned_stop: :allowance(10s) }
  assumed = 10s * (size - 1)
  check("every start lost", assumed, assumed, size, i => (i % 100, :stop), allow)

  // After its start, the outer span repeats a start and a stop inside it, a pause and a resume.
  inside: [Role; 4] = [:resume, :start, :stop, :pause]
  check("many spans inside one with many pauses", gap * (size / 4 * 3), 0s, size / 4 + 1, i => {
    (0, if i == 0 { :start } else { inside[i % 4] })
  })
}
