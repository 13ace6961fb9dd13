// Keys that have several parts.

import spans { Boundary, Event, Pairing, Period, Policy, Role }
import ./helpers { at, period }

type Number = Int where 0 <= it <= 1
type Host = a | b
type Second = Int where 0 <= it <= 5

data Job { host: Text, number: Int }
data Entry { job: Job, at: Moment, role: Role }

// A span, with its key as text.
data Named {
  name: Text,
  start: Boundary,
  end: Boundary,
  depth: Int,
  active: List<Period>,
  events: List<Event>,
}

fn pair_by<K: Key + Copy + Owned>(
  log: [Entry],
  policy: Policy,
  key: pure fn(Job) -> K,
) -> Pairing<K> {
  spans.pair(log, it => key(it.job), it => it.at, it => it.role, period(0, 4), policy)
}

fn named<K: Owned>(pairing: Pairing<K>, name: fn(K) -> Text) -> List<Named> {
  pairing.spans.map(span => Named {
    name: name(span.key),
    start: span.start,
    end: span.end,
    depth: span.depth,
    active: span.active,
    events: span.events,
  })
}

test "a tuple or a record pairs as a text with the same parts does" (
  entries: List<(Host, Number, Second, Role)>,
  policy: Policy,
) {
  log = entries.map(((host, number, second, role)) => {
    Entry { job: Job { host: host.name, number }, at: at(second), role }
  })

  by_text = pair_by(log, policy, job => "{job.host}/{job.number}")
  by_tuple = pair_by(log, policy, job => (job.host, job.number))
  by_record = pair_by(log, policy, job => job)

  expected = named(by_text, name => name)
  expect named(by_tuple, ((host, number)) => "{host}/{number}") == expected
  expect named(by_record, job => "{job.host}/{job.number}") == expected
  expect by_tuple.anomalies == by_text.anomalies and by_record.anomalies == by_text.anomalies
}
