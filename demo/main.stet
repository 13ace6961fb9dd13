// A program that uses the package. It reads a morning's log from a workshop, and says how long each
// machine ran.
import spans { Boundary, Period, Policy, Role }
import time

data Line { at: Moment, machine: Text, role: Role }
data BadLine { text: Text }

const log = """
  2027-01-07T08:20:00Z kiln stop
  2027-01-07T08:30:00Z lathe start
  2027-01-07T08:45:00Z press start
  2027-01-07T09:15:00Z lathe pause
  2027-01-07T09:30:00Z lathe resume
  2027-01-07T10:00:00Z lathe stop
  2027-01-07T10:01:00Z lathe stop
  2027-01-07T11:00:00Z kiln start
  2027-01-07T11:10:00Z kiln start
  """

fn parse(text: Str) -> Line {
  [at, machine, role] = text.words().list() else fail BadLine { text }
  Line {
    at: time.parse(at) else fail BadLine { text },
    machine,
    role: Role.from_name(role) else fail BadLine { text },
  }
}

fn describe(boundary: Boundary) -> Text {
  clock = time.format(boundary.at)[11..16]
  if boundary.is_observed() { clock } else { "{clock} (inferred: {boundary.basis.name})" }
}

fn main() {
  lines = log.lines().map(parse)
  opening = time.parse("2027-01-07T08:00:00Z") else panic("not a time")
  pairing = spans.pair(
    lines,
    key: line => line.machine,
    time: line => line.at,
    role: line => line.role,
    period: Period { from: opening, to: opening + 4h },
    policy: Policy {
      second_start: :repeat,
      orphaned_stop: :from_period_start,
      still_open: :until_period_end,
      max_silence: 2h,
    },
  )

  for span in pairing.spans {
    times = "{span.active_time() / 1m} min active, {span.paused_time() / 1m} paused"
    Console.print("{span.key}: {describe(span.start)} to {describe(span.end)}, {times}")
  }

  for anomaly in pairing.anomalies {
    index = anomaly.event.index
    Console.print("line {index + 1} ({lines[index].machine}) fits nowhere: {anomaly.reason.name}")
  }
}
