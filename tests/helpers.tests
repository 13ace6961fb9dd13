// A short way to write logs and results. Times are in seconds.

import spans { Boundary, Figures, Pairing, Period, Policy, Role, Span }

pub data Line { machine: Text, at: Moment, role: Role }

pub const usual = Policy {
  second_start: :restart,
  orphaned_stop: :anomaly,
  still_open: :until_period_end,
}

// Each of these differs from `usual` in one choice.
pub const nest = Policy { ..usual, second_start: :nest }
pub const repeat = Policy { ..usual, second_start: :repeat }
pub const presume = Policy { ..usual, orphaned_stop: :from_period_start }
pub const allow = Policy { ..usual, orphaned_stop: :allowance(15s) }

pub fn at(seconds: Int) -> Moment { Moment.from_seconds(seconds) }

pub fn period(from: Int, to: Int) -> Period { Period { from: at(from), to: at(to) } }

// Reads a log such as "a start 10, a stop 20".
pub fn parse(log: Str) -> List<Line> {
  log.split(',').filter(entry => not entry.is_blank()).map(entry => {
    [machine, role, seconds] = entry.words().list() else panic("not three words")
    Line {
      machine,
      at: at(seconds.to_int() else panic("not a time")),
      role: Role.from_name(role) else panic("not a role"),
    }
  })
}

pub fn pair_lines(lines: [Line], observed: Period, policy: Policy = usual) -> Pairing<Text> {
  spans.pair(lines, line => line.machine, line => line.at, line => line.role, observed, policy)
}

// Pairs a log that covers the seconds from 0 to 100.
pub fn pair_log(log: Str, policy: Policy = usual) -> Pairing<Text> {
  pair_lines(parse(log), period(0, 100), policy)
}

// The figures of key a in the window from `from` to `to`.
pub fn figures(log: Str, policy: Policy = usual, from: Int = 0, to: Int = 100) -> Figures {
  window = period(from, to)
  spans.total(pair_log(log, policy), period(0, 100), [window]).figures("a", window)
}

// Gives a line for each span, with the indexes of its events, and then one for each anomaly.
pub fn outline(pairing: Pairing<Text>) -> List<Text> {
  pairing.spans.map(describe) + pairing.anomalies.map(odd => "{odd.event.index} {odd.reason.name}")
}

fn describe(span: Span<Text>) -> Text {
  "{span.key} {boundary(span.start)}..{boundary(span.end)} {span.events.map(event => event.index)}"
}

fn boundary(edge: Boundary) -> Text {
  if edge.is_observed() { "{edge.at.seconds()}" } else { "{edge.at.seconds()}({edge.basis.name})" }
}
