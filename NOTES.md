# Notes

## Open questions
- **Should events outside the period inform the spans inside it?** Today they don't: each is an `outside_period` anomaly. So a key that started before the period and stopped after it gets no span. To get one, widen the period. And `:from_period_start` presumes an active span whatever came before: for the period 0 to 100, a stop at 90 gives 90 active seconds even if the key had stopped or paused at -10. The alternative is to carry each key's state into the period, and cut its spans at the edges.
- **Does the period include its end?** Today it includes both ends, so that a log's first and last times can be passed as they are. An event on the border of two adjacent periods is seen in both, but no time is counted twice.
- **Does a pause in a nested span pause the spans around it?** Today it doesn't. An event belongs to one span, the innermost, and the outer ones keep the state that they had.
- **What does a timeout count from, and where does it end a span?** The spec doesn't say, so there's one from the start and one from the last event. Both run during pauses, and both end the span when they run out, so the time up to then is counted. So a pause longer than `max_silence` loses the rest of its run. And with `:until_last_event` and a `max_silence` of 50, a lone start at 50 counts for 50 seconds in the period 0 to 100, and one at 51 for none. The alternative is to end a silent span at its last event.
- **Should a start at the very moment of a timeout begin a new span?** Today it's in time, like any event, so under `:repeat` or `:nest` it joins the span that's about to end. With a `max_length` of 20, "start 10, start 30, stop 35" loses the run from 30 to 35. A daily job that has a `max_length` of 24h meets this after each lost stop. The alternative is to time out first if the event is a start.
- **Should a stop go before a start that has the same time?** Today ties are taken in the order given. So where one run stops just as the next starts, a log that's newest first has them the wrong way around, and the second run takes no time. Such a log has to be reversed first. The alternative is to take the stop first whenever a span is open.

## Rules that must always hold
1. No event is lost or counted twice: each is used by exactly one span, or listed once as an anomaly.
2. A span's active and paused time add up to its length, and no moment of it is both.
3. An end is called observed only if the log has a stop at that very time, and a start only if it has a start. What was inferred says so.
4. One key's events never end up in another key's span.
5. No span reaches outside the period that was observed.
6. A key's spans never overlap, unless nesting was asked for, and then the inner one lies within the outer.
7. The time from a span's pause to its next resume is never counted as active, and no time is counted as paused without a pause or a resume to show it.
8. A stop is never thrown away while its key has a span open.
9. No span outlasts `max_length` or `max_silence`, and none is said to have timed out unless one of them ran out at that very time.

## Other rules
- A stretch that takes no time is left out. A pause and a resume at the same moment still divide the active stretch in two.
- A repeated start doesn't resume a paused span.
- A nested span begins active, even inside a paused one.
- A span that's presumed from the period's start was paused until its first event if that's a resume, and otherwise active.
- At most one span of a key is presumed, even with nesting, where a second unmatched stop might belong to an outer span. That stop is an anomaly.
- If an open span is dropped by `still_open: :anomaly`, the spans that stopped inside it are kept, with the depths that they had.
- An event at the very moment that a timeout runs out is in time. A timeout that runs out exactly at the period's end counts as a timeout.
- A doubled pause or resume changes no span, and so doesn't put off `max_silence`. A repeated start does.
- No span is presumed from the period's start if it would have timed out before the key's first event.
