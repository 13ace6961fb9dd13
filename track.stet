// Follows one key through its events, in order of time.

import ./pairing { Pairing }
import ./span { Boundary, Event, OpenSpan, Period }

type Track<K: Key + Copy + Owned> {
  key: K,
  period: Period,
  open: OpenSpan? = none,
  done: Pairing<K> = Pairing {},
}

// Pairs the events of one key. Those that have the same time are taken in the order given.
pub fn pair_key<K: Key + Copy + Owned>(key: K, events: [Event], period: Period) -> Pairing<K> {
  var track = Track { key, period }
  for event in events.sorted_by(event => event.at) { track.add(event) }
  track.end_open(Boundary { at: period.to, basis: :period_edge })
  track.done
}

fn Track.add(edit self, event: Event) {
  if not (@period.from <= event.at <= @period.to) { return @done.reject(event, :outside_period) }

  match event.role {
    :start => @start(event)
    :pause | :resume => @pause_or_resume(event)
    :stop => @stop(event)
  }
}

fn Track.start(edit self, event: Event) {
  @end_open(Boundary { at: event.at, basis: :restart })
  @open = OpenSpan.started_by(event)
}

fn Track.pause_or_resume(edit self, event: Event) {
  var span = @open.take() else return @done.reject(event, :not_started)
  match (event.role, span.is_paused) {
    (:pause, true) => @done.reject(event, :already_paused)
    (:resume, false) => @done.reject(event, :not_paused)
    else => span.toggle(event)
  }

  @open = span
}

fn Track.stop(edit self, event: Event) {
  span = @open.take() else return @done.reject(event, :not_started)
  @done.spans.push(span.stopped_by(@key, event))
}

fn Track.end_open(edit self, end: Boundary) {
  if @open.take() is some(span) { @done.spans.push(span.ended(@key, end)) }
}
