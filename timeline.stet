// What one key was doing at each moment, with its nested spans flattened.

part proofs/timeline

import ./coverage { Coverage, counts_each_moment }
import ./event { is_paused_at }
import ./moments {
  State, are_by_start, count_ends, counts_for, is_open_at, is_state_at, state_by_order,
}
import ./period { Period, are_in_order, covering }
import ./span { Span }

// A key's totals in a window. The first four add up to the window's length.
pub data Figures {
  active: Duration = 0s,
  paused: Duration = 0s,
  // None of its spans was open.
  idle: Duration = 0s,
  // It's outside the log's period, so nobody knows.
  unobserved: Duration = 0s,
  // How much of `active` and of `paused` rests on a start or an end that was inferred.
  inferred_active: Duration = 0s,
  inferred_paused: Duration = 0s,
  // How many of its spans ended, at any depth.
  observed_ends: Int = 0,
  inferred_ends: Int = 0,
}

pub type Timeline {
  active: Time = Time {},
  paused: Time = Time {},
  // When its spans ended, in order.
  observed_ends: List<Moment> = [],
  inferred_ends: List<Moment> = [],
}
  claim every now: Moment { not (@active.all.has(now) and @paused.all.has(now)) }
  claim @observed_ends.is_sorted() and @inferred_ends.is_sorted()

// One kind of time, and the part of it that was inferred.
type Time { all: Coverage = Coverage.empty(), inferred: Coverage = Coverage.empty() }
  claim every now: Moment { @all.has(now) or not @inferred.has(now) }

internal fn Timeline.empty() -> Timeline { Timeline {} }

// The spans are all of one key, in order of their starts and then of their depths.
internal fn Timeline.of<K: Owned>(spans: [Span<K>]) -> Timeline {
  proved require are_by_start(spans)
  claim every now: Moment { result.state_at(now) == state_by_order(spans, now) }
  claim result.has_ends_of(spans)

  var timeline = Timeline {
    observed_ends: ends_of(spans, is_observed: true),
    inferred_ends: ends_of(spans, is_observed: false),
  }

  // These are the positions of the spans that may still be open, with the innermost last.
  var open = List<Size>()
  for index, span in spans {
    invariant every now: Moment {
      timeline.state_at(now)
        == if index < spans.size and spans[index].start.at <= now {
          :idle
        } else {
          state_by_order(spans, now)
        }
    }

    invariant every position in open { position < index }
    invariant index == spans.size or has_open_spans(open, spans, index, spans[index].start.at)

    open.push(index)

    // This shares out the time from this span's start to the next one's.
    var from = span.start.at
    while open.last() is some(position) {
      invariant every now: Moment {
        timeline.state_at(now) == if from <= now { :idle } else { state_by_order(spans, now) }
      }

      invariant span.start.at <= from
        and (index + 1 == spans.size or from <= spans[index + 1].start.at)
      invariant every earlier in open { earlier <= index }
      invariant has_open_spans(open, spans, index + 1, from)

      proof last_open_decides(open, spans, index + 1, from)
      innermost = spans[position]
      if spans.get(index + 1) is some(next) and takes_in(innermost, next.start.at) {
        timeline.add(innermost, from, next.start.at, last_used: next.start.at)
        break
      }

      timeline.add(innermost, from, innermost.end.at, last_used: innermost.last_own_event_at())
      from = max(from, innermost.end.at)
      _ = open.pop()
    }

    proof none_open_is_idle(open, spans, index + 1, from)
  }

  timeline
}

// Whether a later span of its key that starts at `at` is nested in `outer`. Depths can't tell,
// since the span that the later one was in may have been dropped. Nor can times, at its very end,
// since the later one may have followed a timeout or a restart, or be from the next day's pairing.
fn takes_in<K: Owned>(outer: Span<K>, at: Moment) -> Bool {
  at < outer.end.at or (at == outer.end.at and outer.is_left_open_at_last_used)
}

fn ends_of<K: Owned>(spans: [Span<K>], is_observed: Bool) -> List<Moment> {
  claim result.is_sorted() and are_ends_of(result, spans, is_observed)

  var ends = List<Moment>()
  for done, span in spans {
    invariant are_ends_of(ends, spans[..done], is_observed)

    if span.end.is_observed() == is_observed { ends.push(span.end.at) }
  }

  ends.sort()
  ends
}

// Lets a span decide the time between `from` and `to`. The log shows that it lasted until
// `last_used`, which needn't look past the first event at or after `to`.
fn Timeline.add<K: Owned>(edit self, span: Span<K>, from: Moment, to: Moment, last_used: Moment) {
  proved require every now: Moment { now < from or @state_at(now) == :idle }
  claim every now: Moment {
    @state_at(now)
      == if from <= now < to and is_open_at(span, now) {
        state_given(span, last_used, now)
      } else {
        (old self).state_at(now)
      }
  }

  claim @observed_ends == old @observed_ends and @inferred_ends == old @inferred_ends

  @active.add(span.active, from, to, span.first_own_event_at(), last_used)
  @paused.add(span.paused, from, to, span.first_own_event_at(), last_used)
}

// Whatever is before `first_used` or after `last_used` is inferred. That's nothing at a start or an
// end that was observed, since it has an event of its own.
fn Time.add(
  edit self,
  stretches: [Period],
  from: Moment,
  to: Moment,
  first_used: Moment,
  last_used: Moment,
) {
  proved require are_in_order(stretches) and @all.ends_by(from)
  claim every now: Moment {
    is_added = from <= now < to and covering(stretches, now) > 0
    @all.has(now) == ((old self).all.has(now) or is_added)
      and @inferred.has(now)
        == ((old self).inferred.has(now) or (is_added and not (first_used <= now < last_used)))
  }

  @all.add(stretches, from, to)
  @inferred.add(stretches, from, min(to, first_used))
  @inferred.add(stretches, max(from, max(first_used, last_used)), to)
}

// `period` is the time that the log covers.
internal fn Timeline.figures(self, window: Period, period: Period) -> Figures {
  claim result.fills(window)
  claim @gives(result, window, period)

  // This is the part of the window that's in the period. It takes no time if there's none.
  from = max(window.from, period.from)
  in_period = Period { from, to: max(from, min(window.to, period.to)) }
  proof totals_are_bounded(self, in_period.from, in_period.to)
  (active, paused) = (@active.all.time_in(in_period), @paused.all.time_in(in_period))
  Figures {
    active,
    paused,
    idle: in_period.length() - active - paused,
    unobserved: window.length() - in_period.length(),
    inferred_active: @active.inferred.time_in(in_period),
    inferred_paused: @paused.inferred.time_in(in_period),
    observed_ends: ends_in(@observed_ends, window, period),
    inferred_ends: ends_in(@inferred_ends, window, period),
  }
}

// The key has any active time, paused time or end in the window.
internal fn Timeline.shows_run(self, window: Period, period: Period) -> Bool {
  claim result == @has_run(window, period)

  got = @figures(window, period)
  got.active > 0s or got.paused > 0s or got.observed_ends > 0 or got.inferred_ends > 0
}

fn ends_in(ends: [Moment], window: Period, period: Period) -> Int {
  proved require ends.is_sorted()
  claim result == ends_before(ends, window.to, period) - ends_before(ends, window.from, period)

  count_before(ends, window.to, period) - count_before(ends, window.from, period)
}

fn count_before(ends: [Moment], border: Moment, period: Period) -> Size {
  proved require ends.is_sorted()
  claim result == ends_before(ends, border, period)

  ends.partition_point(end => counts_before(end, border, period))
}

// An end on a border belongs to the time before it, unless that's where the log begins.
fn counts_before(end: Moment, border: Moment, period: Period) -> Bool {
  end < border or (end == border and border != period.from)
}

pub spec fn Timeline.state_at(self, now: Moment) -> State {
  if @active.all.has(now) { return :active(@active.inferred.has(now)) }
  if @paused.all.has(now) { :paused(@paused.inferred.has(now)) } else { :idle }
}

// Each moment of the window counts once, and no more is inferred than there is.
pub spec fn Figures.fills(self, window: Period) -> Bool {
  @active.micros() + @paused.micros() + @idle.micros() + @unobserved.micros()
      == window.length().micros()
    and 0s <= @inferred_active <= @active
    and 0s <= @inferred_paused <= @paused
    and @idle >= 0s
    and @unobserved >= 0s
}

pub spec fn Figures.is_sum_of(self, a: Figures, b: Figures) -> Bool {
  @active.micros() == a.active.micros() + b.active.micros()
    and @paused.micros() == a.paused.micros() + b.paused.micros()
    and @idle.micros() == a.idle.micros() + b.idle.micros()
    and @unobserved.micros() == a.unobserved.micros() + b.unobserved.micros()
    and @inferred_active.micros() == a.inferred_active.micros() + b.inferred_active.micros()
    and @inferred_paused.micros() == a.inferred_paused.micros() + b.inferred_paused.micros()
    and @observed_ends == a.observed_ends + b.observed_ends
    and @inferred_ends == a.inferred_ends + b.inferred_ends
}

// The window is one microsecond long, and that's counted as `state`.
internal spec fn Figures.is_one_moment_of(self, state: State) -> Bool {
  @active.micros() == Int(state is :active(_))
    and @paused.micros() == Int(state is :paused(_))
    and @idle.micros() == Int(state is :idle)
    and @inferred_active.micros() == Int(state is :active(true))
    and @inferred_paused.micros() == Int(state is :paused(true))
}

// The figures are those that a key's spans call for. Of time in the period, this only speaks for a
// window that's one microsecond long. Any other is the sum of those, by `cut_changes_nothing`.
pub spec fn Figures.follow<K: Owned>(
  self,
  spans: [Span<K>],
  window: Period,
  period: Period,
) -> Bool {
  in_period = max(0s, min(window.to, period.to) - max(window.from, period.from))
  @unobserved == window.length() - in_period
    and @observed_ends == count_ends(spans, true, window, period)
    and @inferred_ends == count_ends(spans, false, window, period)
    and (window.length() != 1us or in_period == 0s or any state: State {
      is_state_at(state, spans, window.from) and @is_one_moment_of(state)
    })
}

pub spec fn Timeline.has_run(self, window: Period, period: Period) -> Bool {
  opaque
  @figures(window, period).has_time_or_end()
}

pub spec fn Figures.has_time_or_end(self) -> Bool {
  @active > 0s or @paused > 0s or @observed_ends > 0 or @inferred_ends > 0
}
