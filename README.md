# spans
Logs say when a machine started, paused, resumed and stopped. This package tells you how long it ran. It pairs events by key into spans, marks each start or end that it had to infer, and lists the events that fit nowhere. It can then total each key's time by shift or by day.

Add it to a program with `stet add PATH/TO/THIS/FOLDER local/spans`. Read the [limits](#limits) before you rely on a report.

## Pair a log
Give `spans.pair` your events in any order, three pure functions that read them, the period that the log covers, and a policy.

```stet
import local/spans { Period, Policy, Role }

data Line { machine: Text, at: Moment, role: Role }

fn main() {
  opening = Moment.from_seconds(1_800_000_000)
  log = [
    Line { machine: "lathe", at: opening, role: :start },
    Line { machine: "lathe", at: opening + 20m, role: :pause },
    Line { machine: "lathe", at: opening + 30m, role: :resume },
    Line { machine: "kiln", at: opening + 40m, role: :stop },
  ]

  pairing = spans.pair(
    log,
    key: line => line.machine,
    time: line => line.at,
    role: line => line.role,
    period: Period { from: opening, to: opening + 8h },
    policy: Policy {
      second_start: :restart,
      orphaned_stop: :anomaly,
      still_open: :until_period_end,
      max_length: 2h,
    },
  )

  for span in pairing.spans {
    ending = if span.end.is_observed() { "stopped" } else { "end inferred: {span.end.basis.name}" }
    Console.print("{span.key} ran for {span.active_time() / 1m} min ({ending})")
  }

  for anomaly in pairing.anomalies {
    Console.print("{log[anomaly.event.index].machine}: {anomaly.reason.name}")
  }
}
```
```text
lathe ran for 110 min (end inferred: timeout)
kiln: not_started
```

`pairing.spans` is in order of the spans' starts. A span has a `key`, a `depth` that counts the spans around it, its `active` and `paused` stretches as Periods in order, and the `events` that it used. You measure it with `length()`, `active_time()` and `paused_time()`. Its `start` and `end` each have a time `at` and a `basis`, which is `:observed` or says how the time was inferred.

`pairing.anomalies` lists the other events in the order of your list. Each has a `reason`, which is `:outside_period`, `:not_started`, `:already_paused`, `:not_paused` or `:never_stopped`. An event's `index` is its position in your list. demo/main.stet is a longer example.

The policy settles what the log leaves unclear. You have to choose its first three fields.

| Field | Choice | What happens |
|-|-|-|
| `second_start` | `:restart` | The open span ends with the basis `:restart`, and a new one begins. |
| | `:nest` | A new span begins inside the open one, and gets the key's events until it stops. |
| | `:repeat` | The open span uses the start, and is otherwise unchanged. |
| `orphaned_stop` | `:anomaly` | A stop, pause or resume with no open span is an anomaly. |
| | `:from_period_start` | If it's the key's first event in the period, its span is presumed to start at the `:period_edge`. Otherwise it's an anomaly. |
| | `:allowance(15m)` | Each such event gets a span whose start is `:assumed` to be that long before it. Give about the length of a usual run. |
| `still_open` | `:until_period_end` | A span that's still open ends at the `:period_edge`. |
| | `:until_last_event` | It ends at the `:last_event` that a span of its key used. |
| | `:anomaly` | It's dropped, and its events are anomalies. |
| `max_length` | a Duration, or none | A span ends with a `:timeout` this long after its start. |
| `max_silence` | a Duration, or none | It ends with a `:timeout` this long after the last event that a span of its key used. |

## Total it by shift
Pair the whole log, and then give `spans.total` the pairing, the same period, and your windows. Those can be any Periods in any order, and each is totalled on its own.

```stet
import local/spans { Period, Policy, Role }

data Line { machine: Text, at: Moment, role: Role }

fn main() {
  opening = Moment.from_seconds(1_800_000_000)
  log = [
    Line { machine: "lathe", at: opening + 6h, role: :start },
    Line { machine: "lathe", at: opening + 9h, role: :stop },
    Line { machine: "kiln", at: opening + 10h, role: :start },
  ]

  period = Period { from: opening, to: opening + 15h }
  policy = Policy { second_start: :restart, orphaned_stop: :anomaly, still_open: :until_period_end }
  pairing = spans.pair(log, it => it.machine, it => it.at, it => it.role, period, policy)

  names = ["early", "late"]
  shifts = [
    Period { from: opening, to: opening + 8h },
    Period { from: opening + 8h, to: opening + 16h },
  ]

  totals = spans.total(pairing, period, shifts)
  for row in totals.rows {
    ran = "{row.figures.active / 1h} h, {row.figures.inferred_active / 1h} h of it inferred"
    Console.print("{names[row.window]} shift: {row.key} ran for {ran}")
  }

  // The press has no row, since it never ran.
  press = totals.figures("press", shifts[1])
  (idle, unobserved) = (press.idle / 1h, press.unobserved / 1h)
  Console.print("late shift: press was idle for {idle} h, and unobserved for {unobserved} h")
}
```
```text
early shift: lathe ran for 2 h, 0 h of it inferred
late shift: lathe ran for 1 h, 0 h of it inferred
late shift: kiln ran for 5 h, 5 h of it inferred
late shift: press was idle for 7 h, and unobserved for 1 h
```

`totals.rows` has a row for each window and key that has any active time, paused time or end. The rows follow the order of your windows, and then of the keys' first spans. `totals.figures` answers for any key in any Period.

| Figure | What it counts |
|-|-|
| `active`, `paused` | A span of the key was open. Where spans nest, the innermost one decides. |
| `idle` | No span of the key was open. |
| `unobserved` | The time is outside the log's period. |
| `inferred_active`, `inferred_paused` | This much of `active` and `paused` is a guess. It runs from an inferred start to the span's first event, and to an inferred end from the last event that the span, or one nested in it, used. |
| `observed_ends`, `inferred_ends` | This many spans ended, at any depth. An end on a border counts for the window that ends there, but one at the period's start counts for the window that begins there. |

## Join two days
Pair each day with the same policy, and begin each period where the last one ended. Then `append` the pairings, `sort` them, and total them for the whole time. Each day keeps the active, paused and inferred time that it has alone.

```stet
import local/spans { Pairing, Period, Policy, Role }

data Line { machine: Text, at: Moment, role: Role }

fn pair_day(log: [Line], opening: Moment) -> Pairing<Text> {
  day = Period { from: opening, to: opening + 24h }
  policy = Policy { second_start: :restart, orphaned_stop: :anomaly, still_open: :until_period_end }
  spans.pair(log, it => it.machine, it => it.at, it => it.role, day, policy)
}

fn main() {
  monday = Moment.from_seconds(1_799_020_800)
  tuesday = monday + 24h
  monday_log = [
    Line { machine: "lathe", at: monday + 9h, role: :start },
    Line { machine: "lathe", at: monday + 12h, role: :stop },
    Line { machine: "kiln", at: monday + 15h, role: :stop },
  ]

  tuesday_log = [
    Line { machine: "press", at: tuesday + 8h, role: :stop },
    Line { machine: "lathe", at: tuesday + 9h, role: :start },
    Line { machine: "lathe", at: tuesday + 11h, role: :stop },
  ]

  var joined = pair_day(monday_log, monday)
  joined.append(pair_day(tuesday_log, tuesday))
  joined.sort()

  both = Period { from: monday, to: tuesday + 24h }
  for row in spans.total(joined, both, [both]).rows {
    Console.print("{row.key} ran for {row.figures.active / 1h} h")
  }

  for anomaly in joined.anomalies {
    Console.print("index {anomaly.event.index} at {anomaly.event.at}: {anomaly.reason.name}")
  }
}
```
```text
lathe ran for 5 h
index 0 at 2027-01-05T08:00:00.000Z: not_started
index 2 at 2027-01-04T15:00:00.000Z: not_started
```

An event's `index` still refers to its own day's list. `sort` orders anomalies by that index, so it mixes the days' anomalies, and here Tuesday's comes first.

## Limits
### Your log
- Events of one key at the same time are taken in the order given, so reverse a log that's newest first.
- The roles are `:start`, `:pause`, `:resume` and `:stop`, so filter out other events first.
- A key can be anything that a Map's can, if it owns its data. For a Str, write `line => copy line.machine`.
- The period includes both ends. Events outside it are anomalies and inform nothing, so pairing a single shift loses the runs that cross its edges.
- Building a backward Period panics, and so does a timeout or an allowance that isn't above 0. For times from outside, `Period.between` returns none instead.

### Lost events and nesting
- A doubled pause or resume may mean that an event was lost, yet it makes no time inferred.
- After a lost stop, `:nest` counts the gaps between later runs as observed, and `:repeat` merges two runs.
- A pause belongs to the innermost span alone, and an outer span's times include those of the spans inside it.

### Timeouts
- Both timeouts run during pauses, so make `max_silence` at least as long as any pause that a run should survive.
- A timeout ends a span and those nested in it at the deadline, so the time up to then is counted. Such a span isn't still open, and `still_open` doesn't apply to it.
- An event at the deadline is in time, except that a start just as `max_length` runs out begins a new span. A slightly earlier start still repeats or nests, and is cut off with the old span. If every start is a fresh run, choose `:restart`.

### Allowances
- An allowance may be cut short, even to nothing, and its start is still `:assumed`. It never reaches past the period's start or the end of the key's previous span, or further back than either timeout.
- A stop that was sent twice, or that comes after its run timed out, gets an allowance too, and counts as another run.
- `max_length` counts from the assumed start, so keep it well above the allowance, or the span has little or no time left.
- An allowance doesn't know that the key was last paused. Its time is active unless its first event is a resume.
- A stray pause or resume opens a span that may stay open.

### Totals
- Anomalies add nothing, so a dropped run shows as idle, though spans that stopped inside it still count.
- A pairing doesn't record its period. If you give `total` a longer one, the extra time shows as idle. A shorter one gives wrong figures too, such as an end in a window that's all unobserved.
- A window that takes no time counts no ends.

### Joined days
- Spans aren't merged across a border. A run that crosses one has a span on each side only if the policy gives it one, and a day with no events is idle.
- Only a day's own log can show that a run lasted until the border. A start there in the next day's log never does, even under `:nest`, so that time stays inferred.
- Nothing is promised for periods that overlap.

### Speed
- Pairing takes O(n log n) time. A million events took 0.1 to 0.3 seconds to pair, and up to about a second to total over a year of shifts.
- Totalling also grows with the number of rows, and a run that never stops or times out has one in every later window. Windows that take no time cost next to nothing.
- If your program has any claim, even an unrelated one, its release proves 40 or more of this package's claims again for your key. That takes about 15 seconds to a minute, and Stet caches the result.

## What's proved
These hold for every log, period and policy, up to [where the proofs stop](#where-the-proofs-stop). The main promises are in promises/. The claims in spans.stet and span.stet have the finer points, in the terms of rules.stet and moments.stet.

**Pairing**
- Every event is used by exactly one span or listed once as an anomaly, and nothing else appears. Both lists are in the order given above.
- A span lies within the period. Its events have its key, lie within it and are in order, and each went to the innermost open span or began a new one.
- A span's active and paused time add up to its length. It's paused from each pause to the next resume or its end, and before its first event if that's a resume. The rest is active.
- An end is observed exactly when the span's last event is a stop, and then has that stop's time. The same goes for a start and the first event.
- A start or an end is only inferred as your policy asks, and is where its basis says. An allowance is only cut short for the reasons above.
- A key's spans overlap only under `:nest`, with the inner one inside the outer. A span takes a second start only under `:repeat`.
- No span outlasts either timeout, or takes in a start just as its `max_length` runs out.
- An event is `:outside_period` exactly when it's outside, and `:not_started` or `:never_stopped` only if none of its key's spans was open. While one is open, a pause is only `:already_paused` if the innermost has a pause that it hasn't resumed from, and a resume is only `:not_paused` if it has none.
- Every start in the period is used, unless the policy drops open spans. With an allowance, every stop in the period is used.

**Totals**
- A key's active, paused, idle and unobserved time add up to the window's length, and none is negative.
- Cutting a window in two changes no total.
- Each moment and each end counts as the table of figures says, taking a span that starts inside another to be nested in it.
- Active or paused time is only observed between two of the key's events, and an end only where the log has a stop. All the time that an allowance adds is inferred.
- A window and a key have one row exactly if they have any active time, paused time or end. The rows follow your windows, and agree with `totals.figures`.
- A day keeps its own active, paused and inferred time when it's joined to others.

Pairing and totalling also end and don't panic, provided that your three functions do the same.

### Where the proofs stop
- Totals are proved for the result of one call of `pair`, given with the same period. Joining is proved for days that are appended in order and then sorted.
- The claims speak of the spans in the result, so they say little about one that was dropped.
- Pairing is proved for an Int key, for a record that holds a Text and a tuple, and for a Text only as the demo calls it. Totals are proved for an Int. Other keys run the same code.

## What's only tested
- Depths are exact. The proofs only show that they're 0 without nesting, and greater for an inner span.
- A doubled pause or resume is always listed, and one with no open span is `:not_started` or gets its allowance.
- A span is presumed only for its key's first event, and a resume that shows one is never `:not_paused`.
- A dropped span's doubled events and timeouts follow the same rules as any other's.
- Under `:nest` with an allowance, a run that did stop is never dropped while its stop gets an assumed span.
- Spans that start together are in the right order, and so are the keys among a window's rows.
- A pause and a resume at one moment divide a stretch, and a repeated start doesn't.
- Days can be joined in any order, and totalled without `sort`.
- The totals judge from times which spans were nested in another, and find just those that were.

tests/ has examples, and compares generated logs and every order of a few events with a separate model that ticks through each second. test/ runs a million events, and releases programs that import the package, including the three above. slow/keys.sh releases an importer for each of 23 kinds of key.
