// Follows one key through its events, in order of time.

part proofs/track, proofs/steps

import ./boundary { Boundary }
import ./event { Event, are_in_sequence }
import ./pairing { Anomaly, Pairing }
import ./period { Period }
import ./policy { Policy }
import ./rules
import ./span { OpenSpan, Span }

type Track<K: Key + Copy + Owned> {
  key: K,
  period: Period,
  policy: Policy,
  // The time of the latest event that a span has used, or the period's start if there's none yet.
  last_used: Moment,
  // The outermost is first. There's at most one unless spans are nested.
  open: List<OpenSpan> = [],
  done: Pairing<K> = Pairing {},
  // All of the key's events, including those still to come.
  log: ProofOnly<List<Event>>,
}
  claim @period.from <= @last_used <= @period.to
  claim every span in @open {
    not span.events.is_empty() and @period.from <= span.start.at and span.is_up_to(@last_used)
  }
  claim @open.is_empty() or @policy.allows_length(@open[0].start.at, @last_used)
  claim @open.size <= 1 or @policy.second_start == :nest
  claim every depth in 1..@open.size { @open[depth].start.is_observed() }
  claim every span in @open {
    @open[0].start.at <= span.start.at
      and rules.began_by_policy(span.start, span.events, @period, @policy)
  }
  // No span takes in a start, as a repeat or as a nested span, as its `max_length` runs out.
  claim every span in @open {
    every event in span.events {
      event.role != :start or @policy.has_length_left(@open[0].start.at, event.at)
    }
  }
  claim every span in @done.spans { rules.fits_policy(span, @period, @policy) }
  claim every span in @done.spans { span.key == @key and span.is_within(@period) }
  claim every odd in @done.anomalies { odd.is_justified(@period, @policy) }

// Pairs the events of one key. Those that have the same time are taken in the order given.
pub fn pair_key<K: Key + Copy + Owned>(
  key: K,
  events: [Event],
  period: Period,
  policy: Policy,
) -> Pairing<K> {
  claim every span in result.spans { span.key == key and span.is_within(period) }
  claim every event: Event { result.uses(event) == events.count_of(event) }
  claim every span in result.spans {
    every event in span.events { events.has(event) }
  }

  claim every odd in result.anomalies { events.has(odd.event) and odd.is_justified(period, policy) }
  claim every span in result.spans { rules.fits_policy(span, period, policy) }
  claim if are_as_given(events) { follows_rules(result, key, events, period, policy) }

  var track = Track { key, period, policy, last_used: period.from, log: proof_only(events) }
  in_order = events.sorted_by(event => event.at)
  for at, event in in_order {
    invariant every other: Event { track.uses(other) == in_order[..at].count_of(other) }

    // The sort is what keeps time from going backward for `add`.
    invariant every later in in_order[at..] { track.is_up_to(max(later.at, period.from)) }
    invariant if are_as_given(events) {
      track.is_sound() and every later in in_order[at..] { track.is_before(later) }
    }

    track.add(event)
  }

  track.finish()
  track.done
}

fn Track.add(edit self, event: Event) {
  proved require @is_up_to(max(event.at, @period.from))
  claim @is_up_to(max(event.at, @period.from))
  claim @has_gained(old self, event)
  claim @stays_sound(old self, event)

  if not (@period.from <= event.at <= @period.to) { return @done.reject(event, :outside_period) }
  if @deadline_before(event.at) is some(at) { @end_open(Boundary { at, basis: :timeout }) }
  match event.role {
    :start => @start(event)
    :pause | :resume => @pause_or_resume(event)
    :stop => @stop(event)
  }
}

fn Track.start(edit self, event: Event) {
  proved require event.role == :start and @is_in_time(event.at)
  claim @is_up_to(event.at)
  claim @has_gained(old self, event)
  claim @stays_sound(old self, event)

  if @policy.second_start == :restart {
    @end_open(Boundary { at: event.at, basis: :restart })
  } else if @reaches_max_length(event.at) {
    // If the start joined a span that's about to time out, the run that it begins would be lost.
    @end_open(Boundary { at: event.at, basis: :timeout })
  }

  @last_used = event.at
  match @policy.second_start {
    :restart | :nest => {}
    :repeat => if edit @open.last() is some(span) { return span.repeat(event) }
  }

  @open.push(OpenSpan.started_by(event))
}

fn Track.pause_or_resume(edit self, event: Event) {
  proved require event.role is :pause | :resume and @is_in_time(event.at)
  claim @is_up_to(event.at)
  claim @has_gained(old self, event)
  claim @stays_sound(old self, event)

  var span = @take_span_for(event) else return @done.reject(event, :not_started)
  match (event.role, span.is_paused) {
    (:pause, true) => @done.reject(event, :already_paused)
    (:resume, false) => @done.reject(event, :not_paused)
    else => {
      span.toggle(event)
      @last_used = event.at
    }
  }

  @open.push(span)
}

fn Track.stop(edit self, event: Event) {
  proved require event.role == :stop and @is_in_time(event.at)
  claim @is_up_to(event.at)
  claim @has_gained(old self, event)
  claim @stays_sound(old self, event)

  span = @take_span_for(event) else return @done.reject(event, :not_started)
  @done.spans.push(span.stopped_by(@key, @open.size, event))
  @last_used = event.at
}

// Takes out the span that a pause, a resume or a stop is about. That's the innermost open span, or
// a new one whose start was lost, if the policy presumes or assumes a start for it.
fn Track.take_span_for(edit self, event: Event) -> OpenSpan? {
  if @open.pop() is some(span) { return span }
  OpenSpan.with_lost_start(try @lost_start(event.at), event)
}

// Where the policy begins a span for an event at `now` that found none open, if it does.
fn Track.lost_start(self, now: Moment) -> Boundary? {
  match @policy.orphaned_stop {
    :anomaly => none
    :from_period_start => {
      if not @done.spans.is_empty() or @deadline_before(now) is not none { return none }
      Boundary { at: @period.from, basis: :period_edge }
    }
    :allowance(allowance) => {
      Boundary { at: max(@last_end(), @policy.reach_back(now, allowance)), basis: :assumed }
    }
  }
}

// When the key's latest finished span ended, or the period's start if there's none yet.
fn Track.last_end(self) -> Moment { @done.spans.last()?.end.at else @period.from }

// When the open spans time out, or none if that isn't within the period. They all do so together,
// since the outermost is the first to reach `max_length`. If none is open, this is about the span
// that might be presumed from the period's start.
fn Track.deadline(self) -> Moment? {
  started = @open.first()?.start.at else @period.from
  @policy.deadline(started, @last_used, @period.to)
}

// The deadline, if an event at `now` has missed it. One at the deadline itself hasn't, though
// `start` may still end the spans there.
fn Track.deadline_before(self, now: Moment) -> Moment? {
  if @deadline() is some(at) and at < now { at } else { none }
}

// `max_length` runs out for the open spans at this very moment.
fn Track.reaches_max_length(self, now: Moment) -> Bool {
  @open.first() is some(outermost) and @policy.max_length == now - outermost.start.at
}

// Settles the spans that are still open at the end of the period.
fn Track.finish(edit self) {
  claim @open.is_empty() and @has_same_events(old self)
  claim if (old self).is_sound() { @has_sound_result() }

  if @deadline() is some(at) { @end_open(Boundary { at, basis: :timeout }) }
  match @policy.still_open {
    :until_period_end => @end_open(Boundary { at: @period.to, basis: :period_edge })
    :until_last_event => @end_open(Boundary { at: @last_used, basis: :last_event })
    :anomaly => @reject_open()
  }
}

fn Track.end_open(edit self, end: Boundary) {
  proved require not end.is_observed() and (@open.is_empty() or @last_used <= end.at <= @period.to)
  proved require rules.ended_by_policy(end, @period, @policy)
  proved require @open.is_empty() or @policy.allows_length(@open[0].start.at, end.at)
  claim @open.is_empty() and @has_same_events(old self)
  claim @last_end() == if old @open.is_empty() { (old self).last_end() } else { end.at }
  claim if (old self).is_sound() and (old self).may_end(end) { @is_sound() }
  claim every next: Event {
    if (old self).is_before(next) and (old self).ends_before(end, next) { @is_before(next) }
  }

  while @open.pop() is some(span) {
    invariant @has_same_events(old self)
    invariant @has_ended_spans(old self, end)

    @done.spans.push(span.ended(@key, @open.size, end, @last_used))
  }

  proof ending_keeps_sound(old self, self, end)
}

fn Track.reject_open(edit self) {
  proved require @policy.still_open == :anomaly and @has_time_left()
  claim @open.is_empty() and @has_same_events(old self)
  claim if (old self).is_sound() { @has_sound_result() }

  while @open.pop() is some(span) {
    invariant @has_dropped_spans(old self)
      and @open.size <= old @open.size
      and identical(@open, (old @open)[..@open.size])

    for at, event in span.events {
      invariant every other: Event {
        @uses(other) + span.events.count_of(other)
          == (old self).uses(other) + span.events[..at].count_of(other)
      }

      @done.reject(event, :never_stopped)
    }
  }

  proof dropping_keeps_sound(old self, self)
}

// The events are in the order of the caller's list.
pub spec fn are_as_given(events: [Event]) -> Bool {
  every j, event in events {
    every i in 0..j { events[i].index < event.index }
  }
}

// The rules that the result of one key follows, if its events were in the order given.
pub spec fn follows_rules<K: Owned>(
  pairing: Pairing<K>,
  key: K,
  log: [Event],
  period: Period,
  policy: Policy,
) -> Bool {
  rules.overlap_only_by_nesting(pairing.spans, policy)
    and rules.agrees_with_log(pairing, key, log, period, policy)
    and every span in pairing.spans { rules.is_well_timed(span, pairing.spans, period, policy) }
}

// No span has used an event or ended later than `now`.
spec fn Track.is_up_to(self, now: Moment) -> Bool { @last_used <= now and @last_end() <= now }

// An event at `now` is in the period, follows those before it, and finds no open span overdue.
spec fn Track.is_in_time(self, now: Moment) -> Bool {
  @is_up_to(now)
    and now <= @period.to
    and (@open.is_empty() or @policy.allows_length(@open[0].start.at, now))
    and (@open.is_empty() or @policy.allows_silence(@last_used, now))
}

// No timeout ends the open spans within the period.
spec fn Track.has_time_left(self) -> Bool {
  @open.is_empty() or @policy.is_running_at(@open[0].start.at, @last_used, @period.to)
}

// How many times an event appears, in the open spans and in what's done.
spec fn Track.uses(self, event: Event) -> Int {
  @open.sum(span => span.events.count_of(event)) + @done.uses(event)
}

spec fn Track.has_same_events(self, before: Track<K>) -> Bool {
  every event: Event { @uses(event) == before.uses(event) }
}

spec fn Track.has_gained(self, before: Track<K>, added: Event) -> Bool {
  every event: Event { @uses(event) == before.uses(event) + Int(event == added) }
}
