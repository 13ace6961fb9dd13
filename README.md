# spans
Logs say when a machine started, paused, resumed and stopped. This package turns them into how long it ran. It pairs events by key into spans with active stretches, marks each end that it had to infer, and lists the events that fit nowhere. It can then total each key's time by shift or by day.

Add it to a program with `stet add PATH/TO/THIS/FOLDER local/spans`.

## Pair a log
```stet
import local/spans { Period, Policy, Role }

data Line { machine: Text, at: Moment, role: Role }

fn main() {
  opening = Moment.from_seconds(1_800_000_000)
  log = [
    Line { machine: "lathe", at: opening, role: :start },
    Line { machine: "lathe", at: opening + 20m, role: :pause },
    Line { machine: "lathe", at: opening + 30m, role: :resume },
    Line { machine: "kiln", at: opening + 40m, role: :stop },
  ]

  pairing = spans.pair(
    log,
    key: line => line.machine,
    time: line => line.at,
    role: line => line.role,
    period: Period { from: opening, to: opening + 8h },
    policy: Policy {
      second_start: :restart,
      orphaned_stop: :anomaly,
      still_open: :until_period_end,
      max_length: 2h,
    },
  )

  for span in pairing.spans {
    ending = if span.end.is_observed() { "stopped" } else { "end inferred: {span.end.basis.name}" }
    Console.print("{span.key} ran for {span.active_time() / 1m} min ({ending})")
  }

  for anomaly in pairing.anomalies {
    Console.print("{log[anomaly.event.index].machine}: {anomaly.reason.name}")
  }
}
```
```text
lathe ran for 110 min (end inferred: timeout)
kiln: not_started
```
demo/main.stet is a longer example, which reads a log from text.

## What you pass
- **Events** of any type, in any order. Those of one key that have the same time are taken in the order given, so reverse a log that's newest first. Otherwise, where one run stops just as the next starts, the two events are taken the wrong way around.
- **Three pure functions,** for an event's key, its time and its role, which is `:start`, `:pause`, `:resume` or `:stop`. The key can be anything that a Map's can, if it owns its data, so for a Str write `line => copy line.machine`. Filter out other kinds of event first.
- **The period,** which is the whole time that the log covers, including both ends. For times from outside your program, `Period.between(from, to)` returns none if they're backward.
  - Events outside it are anomalies, and inform nothing. So passing a part of that time, such as one shift, loses the runs that cross its edges. For the period 0 to 100, a run from -10 to 110 gets no span. For a shift's totals, pair the whole log, and then see [Total it by shift](#total-it-by-shift).
- **A policy.** Its first three fields have no defaults.

| Field | Choice | What happens |
|-|-|-|
| `second_start` | `:restart` | The open span ends there, and a new one begins. |
| | `:nest` | A new span begins inside the open one, and gets the key's events until it stops. A pause belongs to the innermost span alone, and doesn't pause those around it. |
| | `:repeat` | The open span uses the start, and is otherwise unchanged. |
| `orphaned_stop` | `:anomaly` | A stop, pause or resume with no open span is an anomaly. |
| | `:from_period_start` | If it's the key's first event in the period, its span has been open since the period began. Otherwise it's an anomaly. |
| | `:allowance(15m)` | It gets a span that's assumed to have begun that long before it, as often as that's needed. The length is any Duration above 0. |
| `still_open` | `:until_period_end` | A span that's open at the period's end ends there. |
| | `:until_last_event` | It ends at the last event that a span of its key used. |
| | `:anomaly` | There's no span, and its events are anomalies. |
| `max_length` | a Duration above 0, or none | A span ends this long after its start. |
| `max_silence` | a Duration above 0, or none | A span ends this long after the last event that a span of its key used. |

Both timeouts run during pauses, so `max_silence` must be at least as long as the longest pause that a run should survive. They end a span at the deadline, and not at its last event, so the time up to then is counted. A timeout also ends any spans nested in the one that timed out.

An event at the very moment of a timeout is in time, with one exception. Under `:repeat` and `:nest`, a start that comes just as `max_length` runs out begins a new span, and the old one times out first. A start even slightly earlier still repeats or nests, since the log can't say what it meant, and its run is then cut off with the old span. So if every start in your log is a fresh run, choose `:restart`.

An allowance is a marked guess for a run whose start was lost, so give about the length of a usual run. Its span is at depth 0, and its start has the basis `:assumed`. Until its first event it was active, or paused if that's a resume, and the totals count that time as inferred. From there on it's like any other span.
- **It may be cut short,** even to nothing. The span never begins before the period does, or before the key's previous span ended, or more than `max_length` or `max_silence` before its first event. Its start is still `:assumed`. With an allowance of 15, "start 10, stop 20, stop 25" gives 10 to 20 and 20 to 25.
- **It can't tell why no span was open.** A stop that was sent twice, or one that comes after its run timed out, gets a span too, and so counts as another run.
- **`max_length` counts from the assumed start,** so keep it well above the allowance. Otherwise a span that a pause or a resume shows has little or no time left.
- **It doesn't know that the key was last seen paused,** and a stray pause or resume opens a span that may stay open.

Three more limits can surprise you:
- **A doubled pause or resume** may mean that an event was lost, yet it makes no time inferred.
- **After a lost stop,** `:nest` counts the gaps between later runs as observed, and `:repeat` merges two runs.
- **A span that timed out isn't still open,** so your choice for `still_open` doesn't apply to it.

NOTES.md has the finer rules.

## What you get
`pairing.spans` is in order of the spans' starts. Each has:

| | |
|-|-|
| `key`, `depth` | Its key, and how many spans were open around it. |
| `start`, `end` | Each has a time `at`, a `basis` and `is_observed()`. The basis is `:observed`, or how it was inferred: `:restart`, `:timeout`, `:period_edge`, `:last_event` or `:assumed`. |
| `active`, `paused` | Its stretches, in order, as Periods. |
| `length()`, `active_time()`, `paused_time()` | Durations. An outer span's include the time of those nested in it. |
| `events` | The events that it used. Each has `at`, `role`, and the `index` of your event. |

`pairing.anomalies` is in the order of your list. Each has an `event` and a `reason`: `:outside_period`, `:not_started`, `:already_paused`, `:not_paused` or `:never_stopped`.

Pairing takes O(n log n) time. A million shuffled events took 0.1 to 0.3 seconds in test/large.stet.

## Total it by shift
Pair the whole log, and then pass `spans.total` the pairing, the same period, and your windows.

```stet
import local/spans { Period, Policy, Role }

data Line { machine: Text, at: Moment, role: Role }

fn main() {
  opening = Moment.from_seconds(1_800_000_000)
  log = [
    Line { machine: "lathe", at: opening + 6h, role: :start },
    Line { machine: "lathe", at: opening + 9h, role: :stop },
    Line { machine: "kiln", at: opening + 10h, role: :start },
  ]

  period = Period { from: opening, to: opening + 15h }
  policy = Policy { second_start: :restart, orphaned_stop: :anomaly, still_open: :until_period_end }
  pairing = spans.pair(log, it => it.machine, it => it.at, it => it.role, period, policy)

  names = ["early", "late"]
  shifts = [
    Period { from: opening, to: opening + 8h },
    Period { from: opening + 8h, to: opening + 16h },
  ]

  totals = spans.total(pairing, period, shifts)
  for row in totals.rows {
    ran = "{row.figures.active / 1h} h, {row.figures.inferred_active / 1h} h of it inferred"
    Console.print("{names[row.window]} shift: {row.key} ran for {ran}")
  }

  // The press has no row, since it never ran.
  press = totals.figures("press", shifts[1])
  (idle, unobserved) = (press.idle / 1h, press.unobserved / 1h)
  Console.print("late shift: press was idle for {idle} h, and unobserved for {unobserved} h")
}
```
```text
early shift: lathe ran for 2 h, 0 h of it inferred
late shift: lathe ran for 1 h, 0 h of it inferred
late shift: kiln ran for 5 h, 5 h of it inferred
late shift: press was idle for 7 h, and unobserved for 1 h
```

Windows are Periods that you choose. They may come in any order, overlap, repeat, leave gaps, take no time, or lie outside the log's period, and each is totalled on its own.

`totals.rows` has a row for each window and key that has any active time, paused time or end. Each has a `key`, its `figures`, and a `window`, which is a position in your list. They're in the order of your windows, and within a window in the order of the keys' first spans in the pairing. `totals.figures(key, window)` gives the figures for any key in any Period, even if it has no row or no span.

| Figure | |
|-|-|
| `active`, `paused` | A span of the key was open. Where spans nest, the innermost one decides, so no moment counts twice. |
| `idle` | None was open. |
| `unobserved` | It's outside the log's period. That's never idle, since nobody knows. |
| `inferred_active`, `inferred_paused` | How much of `active` and of `paused` is inferred. If the span that decides a moment has an inferred start, that's its time before its first event. If it has an inferred end, it's its time after the last event that it, or a span nested in it, used. A window's edge makes nothing inferred. |
| `observed_ends`, `inferred_ends` | How many of the key's spans ended, at any depth. An end on a border counts for the window that ends there, except that one at the very start of the period counts for a window that begins there. A window that takes no time counts none. |

You can also pair each day's log on its own with one policy, join the pairings with `append` and `sort`, and total them for the whole time. If each period begins where the last one ended, each day keeps the active, paused and inferred time that it has alone.
- **Spans aren't merged across a border,** so a run that crosses one has a span on each side, as far as the policy gives it one. Ends count by the rule for borders above.
- **Where events at the very border leave it unclear whether a run lasted until then, its time counts as inferred.** Only its own day's log can show that it did. A start at the border in the next day's log never does, even under `:nest`.
- **Nothing is promised for periods that overlap.**

Two things can make a machine look idle when it wasn't:
- **Anomalies add nothing.** So a run that `still_open: :anomaly` dropped shows as idle, though spans that stopped inside it still count.
- **A pairing doesn't record its period.** If you give `total` a longer one than you gave `pair`, the extra time shows as idle, and not as unobserved. A shorter one gives wrong figures too, such as an end in a window that's all unobserved.

A million events over a year of eight-hour shifts took from 0.1 to about 1 second to total in test/large_totals.stet, with a key for every run, very deep nesting or every start lost. The time also grows with the number of rows, and a run that never stops has one in every later window, unless a timeout ends it. Windows that take no time cost next to nothing.

## What's proved
These hold for every log, period and policy, within [the limits below](#where-the-proofs-stop).

**Events**
- Every event is used by exactly one span or listed once as an anomaly, and nothing else appears in the result.
- A span's events all have its key and lie within it. They're in order of time, and those that tie are in the order given.
- An event that's used goes to the innermost open span of its key, or begins a new innermost one.
- The spans are in order of their starts, and the anomalies in the order of your list.

**Active and paused time**
- A span's active and paused time add up to its length. Its stretches cover it exactly once, are in order, and each take some time.
- A span is paused from each of its pauses to its next resume, or to its end. If its first event is a resume, it's paused until then too. The rest is active.

**Starts and ends**
- An end is marked as observed exactly when the span's last event is a stop, and it then has that stop's time. The same goes for a start and the first event. So nothing that was inferred is presented as observed.
- A span lies within the period.
- A start is only inferred at depth 0, and as your policy asks: at the period's start, or by the allowance.
- An assumed start is the whole allowance before the span's first event, unless it's cut short. It's only cut short to the period's start, to the end of an earlier span of its key, or to the length of a timeout.
- An end is only inferred as your policy asks, and is where its basis says: at a later start of its key, at a timeout, at the period's end, or at the last event that a span of its key used.
- A key's spans overlap only under `:nest`. The inner one then lies within the outer, and starts no earlier than the outer's first event.
- A span uses a start after its first event only under `:repeat`.

**Timeouts**
- No span is longer than `max_length`, or goes on for more than `max_silence` without an event that a span of its key used.
- A `:timeout` end is exactly where one of those ran out. A nested span only times out together with the outermost.
- A span only ends as `:period_edge` or `:last_event` if neither had run out by the period's end.
- A start never joins a span, as a repeat or as a nested span, just as its `max_length` runs out. No start is used by a span that times out at that very moment.

**Anomalies**
- An event is `:outside_period` exactly when it's outside.
- A start within the period is always used by a span, unless the policy drops open spans.
- With an allowance, every stop within the period is used by a span, and no event is `:not_started`.
- An event is `:not_started` or `:never_stopped` only if none of its key's spans was open when it came.
- No event is `:not_started` if `:from_period_start` should have given it a span, or after a `:never_stopped` event of its key.
- A `:never_stopped` event is never a stop. It's less than `max_length` before the period's end, and its key has some event less than `max_silence` before that end.
- Unless spans nest, no span of a key uses an event that's later than a `:never_stopped` one. Under `:restart`, no later start is dropped either.
- While a span is open, a pause is only `:already_paused` if the innermost span has a pause that it hasn't resumed from, and a resume is only `:not_paused` if it has none.

**Totals,** for every key and window
- A key's active, paused, idle and unobserved time add up to the window's length. None is negative, and no more time is inferred than is active or paused.
- Cutting a window in two changes no total: every figure of the two parts adds up to that of the whole.
- The unobserved time is exactly the part of the window that's outside the period. A moment in the period is idle if no span of the key is open, and otherwise is active or paused as the innermost open span is.
- That span's time is inferred before its first event, if its start was inferred. If its end was, its time is inferred after its last event, unless another span of its key has yet to start inside it. No other time is inferred.
- So a guess is never reported as observed. Active or paused time is only observed between two of the key's events, and unless spans nest, between two of the same span's. An end is only observed where the log has a stop.
- All the time that an allowance adds is counted as active or paused, and as inferred, even if spans nest.
- When a day's pairing is joined to those of earlier and later days, each moment of that day is active, paused and inferred just as it is in the day's own totals.
- The two counts of ends are exactly those of the key's spans, by the rule for borders above.
- A window and a key have one row if they have any active time, paused time or end, and otherwise none. It has the figures that a lookup gives, and the rows are in the order of your windows.

Pairing and totalling also end and don't panic, provided that your three functions do the same. Building a Period that's backward does panic, and so does a timeout or an allowance that isn't above 0.

### Where the proofs stop
- **The rules for totals are about the result of one call of `pair`,** given with the same period, apart from the one about joining. That's proved for days that are appended in order and then sorted.
- **The rules speak of the spans in the result,** and so say little about one that `still_open: :anomaly` dropped.
- **They're checked for some kinds of key.** Pairing is proved for an Int, and for a record that holds a Text and a tuple. For a plain Text it's proved only as the demo calls it. Totals are proved for an Int. Other keys run the same code.

rules.stet and moments.stet define the terms, such as whether a span counts as open for an event at the very moment that it starts or ends. proved.stet states the main rules for one call, along with the harms that they rule out.

## What's only tested
- The exact depths. It's proved only that they're 0 without nesting, and greater for an inner span.
- That a doubled pause or resume is always listed, and not used by its span, and that one with no open span is called `:not_started` or given its allowance.
- That a span is presumed from the period's start only for its key's first event, and so that a resume which shows a presumed span is never called `:not_paused`.
- The finer points of a span that's dropped: which of its pauses and resumes were doubled, that it had no silence that was too long before its last event, and that its timeouts count from a presumed or an assumed start and only from events that were used.
- That under `:nest` with an allowance, a run that did stop is never dropped while its stop gets an assumed span.
- The order of spans that start together, and that a pause and a resume at one moment divide a stretch where a repeated start doesn't.
- The order of the keys among a window's rows.
- That days can be joined in any order, and totalled without `sort`.
- That the spans which start while another is open, as the totals judge that from times, are just those that were nested in it.

Examples cover these. The dividing of stretches is also checked against each span's own events, and the rest against a separate model that ticks through each second. For pairing, both checks run on every order of five events and on generated logs, which are also moved to other times and scaled down to a microsecond, or have hundreds of events at one moment. Totals are compared with the model's on generated logs and windows, and on every order of five nested events. Joined days are compared with the model of each day alone, on generated days and on every order of up to four events at a border. Tuple and record keys are compared with Text ones. Generated logs of a daily job check that each day keeps its own span at depth 0, whichever stops are lost.

test/importer.sh releases five programs that import the package, two of which are the examples above, and checks what they print. test/letter_key.sh does the same for the first example, with a Char for its key and a claim of its own.

## What a release has to prove
A program with no claims at all has none of the package's to prove. One that has any claim, even one that has nothing to do with spans, proves some 40 or more of the package's again for its own key. That takes from about 15 seconds to a minute, and later releases reuse the result from Stet's cache.

Both an unrelated claim and claims about spans are tried for 23 kinds of key in slow/keys.sh. The gate doesn't run that, so run it after changing a proof.
