// Pairs start and stop events by key into spans, and totals each key's time by shift or by day.

pub module

// Keep each guard provable without the claims. One that needs them passes here, and can still fail
// the release of a program that imports this package, as test/importer.sh would show.
must not panic

import ./boundary
import ./event { are_in_sequence }
import ./pairing
import ./period
import ./policy
import ./proofs/maps
import ./rules
import ./span
import ./timeline
import ./totals
import ./track

pub type Period = period.Period
pub type Role = event.Role
pub type Event = event.Event
pub type Basis = boundary.Basis
pub type Boundary = boundary.Boundary
pub type Span<K: Owned> = span.Span<K>
pub type Policy = policy.Policy
pub type SecondStart = policy.SecondStart
pub type OrphanedStop = policy.OrphanedStop
pub type Allowance = policy.Allowance
pub type StillOpen = policy.StillOpen
pub type Timeout = policy.Timeout
pub type Reason = pairing.Reason
pub type Anomaly = pairing.Anomaly
pub type Pairing<K: Owned> = pairing.Pairing<K>
pub type Figures = timeline.Figures
pub type Row<K: Owned> = totals.Row<K>
pub type Totals<K: Key + Copy + Owned> = totals.Totals<K>

// Pairs events into spans, and lists those that fit nowhere. `key` says what an event is about,
// `time` when it happened and `role` what happened. `period` is the time that the log covers, and
// includes both of its ends.
//
// The events may be in any order. Those of one key that have the same time are taken in the order
// given. The spans are returned in order of their starts, and the anomalies in the order given.
pub fn pair<T, K: Key + Copy + Owned>(
  events: [T],
  key: pure fn(T) -> K,
  time: pure fn(T) -> Moment,
  role: pure fn(T) -> Role,
  period: Period,
  policy: Policy,
) -> Pairing<K> {
  // Each event appears exactly once, and nothing appears that the caller didn't pass.
  claim every index, item in events {
    result.uses(Event { index, at: time(item), role: role(item) }) == 1
  }

  claim every odd in result.anomalies { is_from(odd.event, events, time, role) }
  claim every span in result.spans {
    every event in span.events {
      is_from(event, events, time, role) and key(events[event.index]) == span.key
    }
  }

  claim every span in result.spans { period.from <= span.start.at and span.end.at <= period.to }
  claim every odd in result.anomalies { odd.is_justified(period, policy) }
  claim every span in result.spans { are_in_sequence(span.events) }

  // The spans are those that the log and the policy call for. rules.stet defines these terms.
  claim rules.overlap_only_by_nesting(result.spans, policy)
  claim every span in result.spans { rules.fits_policy(span, period, policy) }
  claim every span in result.spans { rules.is_well_timed(span, result.spans, period, policy) }
  claim every name, log in group(events, key, time, role) {
    rules.agrees_with_log(result, name, log, period, policy)
  }

  claim result.is_sorted()
  claim terminates

  by_key = group(events, key, time, role)
  proof maps.keys_are_distinct(by_key)  // Some keys need this, as slow/keys.sh shows.
  var all = Pairing<K> {}
  for name, its_events in by_key {
    invariant every index, item in events {
      all.uses(Event { index, at: time(item), role: role(item) }) == Int(not _rest.has(key(item)))
    }

    invariant every span in all.spans {
      every event in span.events {
        is_from(event, events, time, role) and key(events[event.index]) == span.key
      }
    }

    invariant every span in all.spans { not _rest.has(span.key) }
    invariant every odd in all.anomalies {
      is_from(odd.event, events, time, role) and not _rest.has(key(events[odd.event.index]))
    }

    invariant every other, log in by_key { rules.agrees_with_log(all, other, log, period, policy) }
    invariant every span in all.spans { rules.is_well_timed(span, all.spans, period, policy) }
    invariant rules.overlap_only_by_nesting(all.spans, policy)

    paired = track.pair_key(name, its_events, period, policy)
    proof rules.other_keys_keep_timing(all.spans, paired.spans, period, policy)
    all.append(paired)
  }

  spec unsorted = all.spans
  all.sort()
  proof rules.sorting_keeps_timing(unsorted, all.spans, period, policy)
  all
}

// Totals each key's time in each window, such as a shift or a day. `period` has to be the one that
// the log was paired with, or for joined pairings, the whole of their periods, which have to follow
// one another. The windows may be any periods, in any order.
pub fn total<K: Key + Copy + Owned>(
  paired: Pairing<K>,
  period: Period,
  windows: [Period],
) -> Totals<K> {
  // The figures are those that the key's spans call for. moments.stet defines these terms.
  claim every key: K {
    every window: Period {
      result.figures(key, window).follow(totals.spans_of(paired.spans, key), window, period)
    }
  }

  claim result.has_rows_for(windows)
  claim terminates

  Totals<K>.of(paired.spans, period, windows)
}

fn group<T, K: Key + Copy + Owned>(
  events: [T],
  key: pure fn(T) -> K,
  time: pure fn(T) -> Moment,
  role: pure fn(T) -> Role,
) -> Map<K, List<Event>> {
  claim every index, item in events {
    result.get(key(item)) is some(list)
      and list.count_of(Event { index, at: time(item), role: role(item) }) == 1
  }

  claim every name, list in result {
    every event in list {
      is_from(event, events, time, role) and key(events[event.index]) == name
    }
  }

  claim every _, list in result { track.are_as_given(list) }

  var by_key = Map<K, List<Event>>()
  for done, next in events {
    invariant every index, item in events[..done] {
      by_key.get(key(item)) is some(list)
        and list.count_of(Event { index, at: time(item), role: role(item) }) == 1
    }

    invariant every name, list in by_key {
      every event in list {
        event.index < done
          and is_from(event, events, time, role)
          and key(events[event.index]) == name
      }
    }

    by_key.get_or_insert(key(next), [])
      .push(Event { index: done, at: time(next), role: role(next) })
  }

  by_key
}

// The event has the time and the role of the caller's event at its index.
pub spec fn is_from<T: Exact>(
  event: Event,
  events: [T],
  time: fn(T) -> Moment,
  role: fn(T) -> Role,
) -> Bool {
  event.index < events.size
    and event.at == time(events[event.index])
    and event.role == role(events[event.index])
}
