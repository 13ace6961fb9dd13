// Follows one key through its events, in order of time.

import ./pairing { Pairing }
import ./policy { Policy }
import ./span { Boundary, Event, OpenSpan, Period }

type Track<K: Key + Copy + Owned> {
  key: K,
  period: Period,
  policy: Policy,
  // The outermost is first. There's at most one unless spans are nested.
  open: List<OpenSpan> = [],
  done: Pairing<K> = Pairing {},
}

// Pairs the events of one key. Those that have the same time are taken in the order given.
pub fn pair_key<K: Key + Copy + Owned>(
  key: K,
  events: [Event],
  period: Period,
  policy: Policy,
) -> Pairing<K> {
  var track = Track { key, period, policy }
  for event in events.sorted_by(event => event.at) { track.add(event) }
  track.end_open(Boundary { at: period.to, basis: :period_edge })
  track.done
}

fn Track.add(edit self, event: Event) {
  if not (@period.from <= event.at <= @period.to) { return @done.reject(event, :outside_period) }

  match event.role {
    :start => @start(event)
    :pause | :resume => @pause_or_resume(event)
    :stop => @stop(event)
  }
}

fn Track.start(edit self, event: Event) {
  match @policy.second_start {
    :restart => @end_open(Boundary { at: event.at, basis: :restart })
    :nest => {}
    :repeat => if edit @open.last() is some(span) { return span.repeat(event) }
  }

  @open.push(OpenSpan.started_by(event))
}

fn Track.pause_or_resume(edit self, event: Event) {
  var span = @open.pop() else return @done.reject(event, :not_started)
  match (event.role, span.is_paused) {
    (:pause, true) => @done.reject(event, :already_paused)
    (:resume, false) => @done.reject(event, :not_paused)
    else => span.toggle(event)
  }

  @open.push(span)
}

fn Track.stop(edit self, event: Event) {
  span = @open.pop() else return @done.reject(event, :not_started)
  @done.spans.push(span.stopped_by(@key, @open.size, event))
}

fn Track.end_open(edit self, end: Boundary) {
  while @open.pop() is some(span) { @done.spans.push(span.ended(@key, @open.size, end)) }
}
