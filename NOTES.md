# Notes

## Open questions
None.

## Rules that must always hold
1. No event is lost or counted twice: each is used by exactly one span, or listed once as an anomaly.
2. A span's active and paused time add up to its length, and no moment of it is both.
3. An end is called observed only if the log has a stop at that very time, and a start only if it has a start. What was inferred says so.
4. One key's events never end up in another key's span.
5. No span reaches outside the period that was observed.
6. A key's spans never overlap, unless nesting was asked for, and then the inner one lies within the outer.
7. The time from a span's pause to its next resume is never counted as active, and no time is counted as paused without a pause or a resume to show it.
8. A stop is never thrown away while its key has a span open.
9. No span outlasts `max_length` or `max_silence`, and none is said to have timed out unless one of them ran out at that very time.
10. A span never takes in a start, as a repeat or as a nested span, at the moment when its `max_length` runs out.
11. Each moment counts once: a key's active, paused, idle and unobserved time add up to the window's length.
12. Cutting a window in two changes no total: every figure of the two parts adds up to that of the whole.
13. In the totals, time or an end that was inferred is never reported as observed.
14. Time that's inferred in a day's own totals is never reported as observed once days are joined.

## Other rules
- The period is the whole time that the log covers. An event outside it is an anomaly, and informs nothing, not even whether a span is presumed.
- The period includes both ends.
- Events that tie stay in the order given, since a stop and a start at one moment may be two runs back to back, or one that took no time.
- A pause belongs to the innermost span alone. Those around it keep the state that they had.
- Both timeouts run during pauses, and end a span at the deadline, so the time up to then is counted.
- A stretch that takes no time is left out. A pause and a resume at the same moment still divide the active stretch in two.
- A repeated start doesn't resume a paused span.
- A nested span begins active, even inside a paused one.
- A span that's presumed from the period's start was paused until its first event if that's a resume, and otherwise active.
- At most one span of a key is presumed from the period's start, even with nesting, where a second unmatched stop might belong to an outer span. That stop is an anomaly.
- With an allowance, every stop, pause or resume in the period that finds no open span gets one, at depth 0. It's taken to have begun the allowance earlier, and was paused until then if the event is a resume, and otherwise active.
- An allowance is cut short so that its span begins no earlier than the period's start or the end of the key's previous span, and no more than `max_length` or `max_silence` before its first event. The start is `:assumed` even then, and even if no time is left.
- `max_length` counts from an assumed start. So if it cut the allowance short, a span that a pause or a resume shows times out at that very event.
- Spans that start together are in the order that their first events were given, except that those whose allowance reaches back to that moment come last. That keeps a key's spans in the order that they ran.
- If an open span is dropped by `still_open: :anomaly`, the spans that stopped inside it are kept, with the depths that they had.
- Under `:repeat` and `:nest`, a start at the very moment that an open span's `max_length` runs out begins a new span at depth 0. The old one times out first, with any nested in it, even if it was presumed or paused, or `max_silence` runs out too. Events at that moment that are listed after the start go to the new span. Under `:restart`, the old span's end is a `:restart`.
- Any other event at the very moment that a timeout runs out is in time. That includes a start when only `max_silence` runs out, since a heartbeat that comes on the dot must keep its span alive.
- A timeout that runs out exactly at the period's end counts as a timeout.
- A doubled pause or resume changes no span, and so doesn't put off `max_silence`. A repeated start does.
- No span is presumed from the period's start if it would have timed out before the key's first event.
- In the totals, the innermost open span decides each moment. So a key is active while a nested span runs, even inside a paused one. Rule 7 is about each span's own time, and the outer span still counts that as paused.
- A span's time is inferred before its first event if its start was, and after the last event that it or a span nested in it used if its end was. A span that starts just as another times out isn't nested in it, whatever its depth, and nor is one from a later day's pairing.
- An end on a border counts for the window that ends there. One at the very start of the period counts for a window that begins there instead, even if the period takes no time. A window that takes no time counts none.
- A key's first span sets its place among a window's rows, even if that span is outside the window or takes no time.
