// What pairing returns: the spans, and the events that fit in none of them.

import ./event { Event }
import ./period { Period }
import ./policy { Policy }
import ./span { Span }

// Why an event fits nowhere.
pub type Reason =
  | outside_period  // It's before or after the period that was observed.
  | not_started     // It needs an open span, and its key had none.
  | already_paused  // It pauses a span that was paused.
  | not_paused      // It resumes a span that was active.
  | never_stopped   // Its span was still open at the end, and the policy keeps no such span.

pub data Anomaly { event: Event, reason: Reason }

pub data Pairing<K: Owned> { spans: List<Span<K>> = [], anomalies: List<Anomaly> = [] }

internal fn Pairing.reject(edit self, event: Event, reason: Reason) {
  claim identical(@spans, old @spans) and @anomalies == old @anomalies + [Anomaly { event, reason }]
  claim every other: Event { @uses(other) == (old self).uses(other) + Int(other == event) }

  @anomalies.push(Anomaly { event, reason })
}

// Joins another pairing to this one, such as the next day's. No spans are merged.
pub fn Pairing.append(edit self, take other: Pairing<K>) {
  claim identical(@spans, old @spans + old other.spans)
  claim @anomalies == old @anomalies + old other.anomalies
  claim every event: Event {
    @uses(event) == (old self).uses(event) + (old other).uses(event)
  }

  @spans.append(other.spans)
  @anomalies.append(other.anomalies)
}

// Puts the spans in order of their starts, and the anomalies in the order of the caller's list.
pub fn Pairing.sort(edit self) {
  claim is_permutation(@spans, old @spans) and is_permutation(@anomalies, old @anomalies)
  claim every event: Event { @uses(event) == (old self).uses(event) }
  claim @is_sorted()

  @spans.sort_by(span => (span.start.at, reaches_back(span), span.first_index))
  @anomalies.sort_by_int(anomaly => anomaly.event.index)
}

// Whether an allowance put a span's start before its first event. If so, it follows any others that
// start then, since one of its own key may have ended there without taking any time.
fn reaches_back<K: Owned>(span: Span<K>) -> Bool {
  span.start.basis == :assumed and span.start.at < span.first_own_event_at()
}

// How many times an event appears, in the spans and the anomalies together.
pub spec fn Pairing.uses(self, event: Event) -> Int {
  @spans.sum(span => span.events.count_of(event)) + @anomalies.count(odd => odd.event == event)
}

// The spans are in order of their starts, and the anomalies in the order of the caller's list.
pub spec fn Pairing.is_sorted(self) -> Bool {
  (every j, span in @spans {
    every i in 0..j { @spans[i].start.at <= span.start.at }
  })
    and every j, odd in @anomalies {
      every i in 0..j { @anomalies[i].event.index <= odd.event.index }
    }
}

// An event is called outside the period exactly if it is, and a start in the period is an anomaly
// only if the policy drops open spans. This keeps the other claims from being met by rejecting all.
pub spec fn Anomaly.is_justified(self, period: Period, policy: Policy) -> Bool {
  is_inside = period.from <= @event.at <= period.to
  match @reason {
    :outside_period => not is_inside
    :not_started =>
      is_inside and @event.role != :start and policy.orphaned_stop is not :allowance(_)
    :already_paused => is_inside and @event.role == :pause
    :not_paused => is_inside and @event.role == :resume
    :never_stopped => is_inside and policy.still_open == :anomaly
  }
}
