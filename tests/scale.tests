// Converts between the model's whole seconds and any other clock.

import spans { Figures, Pairing, Period, Policy, Span }
import ./helpers { Line, at, pair_lines }
import ./inputs { from, to }
import ./model { Outcome, Run }

// The model only knows whole seconds. A Scale puts them on another clock, where second 0 is at
// `origin` and each lasts for `tick`.
pub data Scale { origin: Moment, tick: Duration }

pub const whole_seconds = Scale { origin: at(0), tick: 1s }

pub type Origin = Moment where at(-500_000_000_000) <= it <= at(500_000_000_000)
pub type Tick = Duration where 1us <= it <= 24h

// Pairs a log that's in the model's seconds, after moving it and the policy to this scale.
pub fn Scale.pair(self, log: [Line], policy: Policy) -> Pairing<Text> {
  pair_lines(
    log.map(line => Line { ..line, at: @moment(line.at.seconds()) }),
    @period(from, to),
    Policy {
      ..policy,
      orphaned_stop: match policy.orphaned_stop {
        :allowance(seconds) => :allowance(@duration(seconds))
        else => policy.orphaned_stop
      },
      max_length: policy.max_length.map(limit => @duration(limit)),
      max_silence: policy.max_silence.map(limit => @duration(limit)),
    },
  )
}

fn Scale.moment(self, second: Int) -> Moment { @origin + @tick * second }

pub fn Scale.period(self, first: Int, last: Int) -> Period {
  Period { from: @moment(first), to: @moment(last) }
}

pub fn Scale.figures(self, figures: Figures) -> Figures {
  Figures {
    ..figures,
    active: @duration(figures.active),
    paused: @duration(figures.paused),
    idle: @duration(figures.idle),
    unobserved: @duration(figures.unobserved),
    inferred_active: @duration(figures.inferred_active),
    inferred_paused: @duration(figures.inferred_paused),
  }
}

pub fn Scale.duration(self, seconds: Duration) -> Duration { @tick * seconds.seconds() }

// The model's second for a time in the result, which has to be exactly on a tick.
fn Scale.second(self, moment: Moment) -> Int {
  second = (moment - @origin) / @tick
  expect @moment(second) == moment
  second
}

pub fn Scale.shape(self, span: Span<Text>) -> Run { Run { ..@run(span), lines: [] } }

pub fn Scale.outcome(self, pairing: Pairing<Text>) -> Outcome {
  Outcome {
    runs: pairing.spans.map(span => @run(span)),
    anomalies: pairing.anomalies.map(odd => (Int(odd.event.index), odd.reason)),
  }
}

fn Scale.run(self, span: Span<Text>) -> Run {
  Run {
    machine: span.key,
    start: (@second(span.start.at), span.start.basis),
    end: (@second(span.end.at), span.end.basis),
    depth: span.depth,
    lines: span.events.map(event => Int(event.index)),
    active_seconds: span.active.flat_map(stretch => @seconds_in(stretch)),
    paused_seconds: span.paused.flat_map(stretch => @seconds_in(stretch)),
  }
}

fn Scale.seconds_in(self, stretch: Period) -> List<Int> {
  first = @second(stretch.from)
  List.filled_by(@second(stretch.to) - first, i => first + i)
}
