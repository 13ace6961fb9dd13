// A slow, plain version of the rules, which watches a clock tick from second to second. It uses the
// package's types, and none of its code.

import spans { Basis, Figures, Policy, Reason, Row }
import ./helpers { Line }

pub data Run {
  machine: Text,
  start: (Int, Basis),
  end: (Int, Basis)? = none,
  depth: Int = 0,
  lines: List<Int> = [],
  active_seconds: List<Int> = [],
  paused_seconds: List<Int> = [],
}

pub data Outcome { runs: List<Run> = [], anomalies: List<(Int, Reason)> = [] }

type Running { run: Run, is_paused: Bool = false }

type Machine {
  name: Text,
  watched_from: Int,
  last_used: Int,
  running: List<Running> = [],
  outcome: Outcome = Outcome {},
  // For each run's first line, when the machine last used a line while that run was going.
  last_used_during: Map<Int, Int> = Map(),
}

pub fn pair(log: [Line], from: Int, to: Int, policy: Policy) -> Outcome {
  var all = Outcome {}
  for name in Set.of(log.map(line => line.machine)) {
    outcome = watch(name, log, from, to, policy).outcome
    all.runs += outcome.runs
    all.anomalies += outcome.anomalies
  }

  for index, line in log {
    if line.at.seconds() < from or line.at.seconds() > to {
      all.anomalies.push((index, :outside_period))
    }
  }

  all.runs.sort_by(run => {
    (began, basis) = run.start
    (began, basis == :assumed and began < log[run.lines[0]].at.seconds(), run.lines[0])
  })

  all.anomalies.sort_by(anomaly => anomaly.0)
  all
}

// The totals of each name in each window, even where they're all idle or unobserved.
pub fn total(
  log: [Line],
  from: Int,
  to: Int,
  policy: Policy,
  names: [Text],
  windows: [(Int, Int)],
) -> List<Row<Text>> {
  machines = names.map(name => watch(name, log, from, to, policy))
  var rows = List<Row<Text>>()
  for window, (opens, closes) in windows {
    for machine in machines {
      rows.push(Row {
        window,
        key: machine.name,
        figures: machine.total(log, from, to, opens, closes),
      })
    }
  }

  rows
}

fn Machine.total(self, log: [Line], from: Int, to: Int, opens: Int, closes: Int) -> Figures {
  var figures = Figures {}
  for now in opens..closes {
    going = @outcome.runs.filter(run => run.active_seconds.has(now) or run.paused_seconds.has(now))
    if now < from or now >= to {
      figures.unobserved += 1s
    } else if going.max_by(run => run.depth) is some(run) {
      is_inferred = (run.start.1 != :observed and now < log[run.lines[0]].at.seconds())
        or (run.end?.1 != :observed and now >= @last_used_during[run.lines[0]])
      if run.active_seconds.has(now) {
        figures.active += 1s
        if is_inferred { figures.inferred_active += 1s }
      } else {
        figures.paused += 1s
        if is_inferred { figures.inferred_paused += 1s }
      }
    } else {
      figures.idle += 1s
    }
  }

  for run in @outcome.runs {
    (end, basis) = run.end else panic("the run hasn't ended")
    is_inside = if end == from { opens <= end < closes } else { opens < end <= closes }
    if is_inside and basis == :observed { figures.observed_ends += 1 }
    if is_inside and basis != :observed { figures.inferred_ends += 1 }
  }

  figures
}

fn watch(name: Str, log: [Line], from: Int, to: Int, policy: Policy) -> Machine {
  var machine = Machine { name, watched_from: from, last_used: from }
  seen = log.filter(line => line.machine == name and from <= line.at.seconds() <= to)
  if policy.orphaned_stop == :from_period_start
      and seen.min_by(line => line.at) is some(first)
      and first.role != :start {
    run = Run { machine: name, start: (from, :period_edge) }
    machine.running.push(Running { run, is_paused: first.role == :resume })
  }

  for now in from..=to {
    for index, line in log {
      if line.machine == name and line.at.seconds() == now { machine.hear(index, line, policy) }
    }

    if machine.has_run_too_long(now, policy)
        or has_lasted(machine.last_used, now, policy.max_silence) {
      machine.end_all(now, :timeout)
    }

    if now == to { break }
    for edit open in machine.running {
      if open.is_paused {
        open.run.paused_seconds.push(now)
      } else {
        open.run.active_seconds.push(now)
      }
    }
  }

  match policy.still_open {
    :until_period_end => machine.end_all(to, :period_edge)
    :until_last_event => machine.end_all(machine.last_used, :last_event)
    :anomaly => for open in machine.running {
      for index in open.run.lines { machine.outcome.anomalies.push((index, :never_stopped)) }
    }
  }

  // A presumed run that timed out before it used any line never existed.
  machine.outcome.runs.retain(run => not run.lines.is_empty())
  machine
}

fn has_lasted(since: Int, now: Int, timeout: Duration?) -> Bool {
  timeout is some(limit) and now - since >= limit.seconds()
}

fn Machine.has_run_too_long(self, now: Int, policy: Policy) -> Bool {
  @running.any(open => has_lasted(open.run.start.0, now, policy.max_length))
}

fn Machine.hear(edit self, index: Int, line: Line, policy: Policy) {
  now = line.at.seconds()
  if line.role == :start {
    if policy.second_start == :restart { @end_all(now, :restart) }
    if @has_run_too_long(now, policy) { @end_all(now, :timeout) }
    if @running.is_empty() or policy.second_start == :nest {
      run = Run { machine: @name, start: (now, :observed), depth: @running.size }
      @running.push(Running { run })
    }
  }

  if @running.is_empty() and policy.orphaned_stop is :allowance(allowance) {
    @assume_run(line, allowance, policy)
  }

  edit open = @running.last() else return @outcome.anomalies.push((index, :not_started))
  if line.role == :pause {
    if open.is_paused { return @outcome.anomalies.push((index, :already_paused)) }
    open.is_paused = true
  }

  if line.role == :resume {
    if not open.is_paused { return @outcome.anomalies.push((index, :not_paused)) }
    open.is_paused = false
  }

  open.run.lines.push(index)
  @last_used = now
  for going in @running { @last_used_during[going.run.lines[0]] = now }
  if line.role == :stop { @end_innermost(now, :observed) }
}

// Turns the clock back a second at a time, until the allowance is spent or a rule is in the way.
fn Machine.assume_run(edit self, line: Line, allowance: Duration, policy: Policy) {
  now = line.at.seconds()
  var began = now, seconds = List<Int>()
  while began > @watched_from
      and not [allowance, policy.max_length, policy.max_silence].any(
        limit => has_lasted(began, now, limit)
      )
      and not @outcome.runs.any(run => run.end is some((end, _)) and end >= began) {
    began -= 1
    seconds.insert(0, began)
  }

  var run = Run { machine: @name, start: (began, :assumed) }
  is_paused = line.role == :resume
  if is_paused { run.paused_seconds = seconds } else { run.active_seconds = seconds }
  @running.push(Running { run, is_paused })
}

fn Machine.end_all(edit self, at: Int, basis: Basis) {
  while not @running.is_empty() { @end_innermost(at, basis) }
}

fn Machine.end_innermost(edit self, at: Int, basis: Basis) {
  var run = (@running.pop() else panic("nothing is running")).run
  run.end = (at, basis)
  run.active_seconds.retain(second => second < at)
  run.paused_seconds.retain(second => second < at)
  @outcome.runs.push(run)
}
