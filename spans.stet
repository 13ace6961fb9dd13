// Pairs start and stop events by key into spans.

pub module

import ./pairing
import ./policy
import ./span
import ./track

pub type Period = span.Period
pub type Role = span.Role
pub type Event = span.Event
pub type Basis = span.Basis
pub type Boundary = span.Boundary
pub type Span<K: Owned> = span.Span<K>
pub type Policy = policy.Policy
pub type SecondStart = policy.SecondStart
pub type OrphanedStop = policy.OrphanedStop
pub type StillOpen = policy.StillOpen
pub type Timeout = policy.Timeout
pub type Reason = pairing.Reason
pub type Anomaly = pairing.Anomaly
pub type Pairing<K: Owned> = pairing.Pairing<K>

// Pairs events into spans, and lists those that fit nowhere. `key` says what an event is about,
// `time` when it happened and `role` what happened. `period` is the time that the log covers, and
// includes both of its ends.
//
// The events may be in any order. Those of one key that have the same time are taken in the order
// given. The spans are returned in order of their starts, and the anomalies in the order given.
pub fn pair<T, K: Key + Copy + Owned>(
  events: [T],
  key: pure fn(T) -> K,
  time: pure fn(T) -> Moment,
  role: pure fn(T) -> Role,
  period: Period,
  policy: Policy,
) -> Pairing<K> {
  claim every span in result.spans { period.from <= span.start.at and span.end.at <= period.to }

  var by_key = Map<K, List<Event>>()
  for index, event in events {
    by_key.get_or_insert(key(event), []).push(Event { index, at: time(event), role: role(event) })
  }

  var all = Pairing<K> {}
  for name, group in by_key { all.append(track.pair_key(name, group, period, policy)) }
  all.sort()
  all
}
