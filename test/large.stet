// Pairs a million shuffled events in each of the shapes that could make pairing slow.
import random
import spans { Policy, Role }
import ./support/logs { cycle, nest, period }

const size = 1_000_000

data Wrong { shape: Text }

fn check(
  shape: Str,
  span_count: Int,
  active_seconds: Int,
  event_at: fn(Int) -> (Int, Role),
  policy: Policy = nest,
) {
  var lines = logs.evenly_spaced(size, 1s, event_at), rng = random.new(1)
  rng.shuffle(edit lines)

  began = Clock.monotonic()
  pairing = logs.pair(lines, period(0, size), policy)
  Console.print("{shape}: {Clock.monotonic() - began}")
  is_right = pairing.spans.size == span_count
    and pairing.anomalies.is_empty()
    and pairing.spans.sum(span => span.events.size) == size
    and pairing.spans.sum(span => span.active_time().seconds()) == active_seconds
  if not is_right { fail Wrong { shape } }
}

fn main() {
  check("one key", size / 4, size / 2, i => (0, cycle[i % 4]))
  check("many keys", size / 4, size / 2, i => (i / 4, cycle[i % 4]))
  check("deep nesting", size, size * (size + 1) / 2, _ => (0, :start))
  check("a start at each deadline", size, size, _ => (0, :start), Policy { ..nest, max_length: 1s })

  // Each allowance is cut short by the span before it, and the first by the period's start.
  allow = Policy { ..nest, orphaned_stop: :allowance(15s) }
  check("every start lost", size, size - 1, _ => (0, :stop), allow)

  check("one long span", 1, size / 2, i => (0, if i == 0 { :start } else { cycle[2 - i % 2] }))
}
