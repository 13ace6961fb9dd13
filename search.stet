// Finds the keys that ran in each window.
//
// There may be a million keys, each in few of the windows, so trying every key in every window is
// too slow. This halves the windows again and again, and drops a key as soon as it has no run in
// the time that a half reaches over. It takes O(log windows) lookups for each span and each match.

import ./span { Period }
import ./timeline { Timeline }

// A window, and its position in the caller's list.
pub data Window { index: Size, period: Period }

// A key and its timeline. They're borrowed, since a position would need a guard at each use.
pub data Candidate<K: Owned> { key: read K, timeline: read Timeline }

// A window, and the candidates that show a run in it, in the order given.
pub data Match<K: Owned> { window: Window, candidates: List<Candidate<K>> }

// Windows that are still to be searched, and the candidates that may have run in them.
type Group<K: Owned> { windows: List<Window>, candidates: List<Candidate<K>> }

// Returns a match for each window, in order.
internal fn matches<K: Owned>(
  candidates: [Candidate<K>],
  windows: [Period],
  period: Period,
) -> List<Match<K>> {
  var numbered = List.filled_by(windows.size, index => Window { index, period: windows[index] })
  numbered.sort_by(window => window.period.from)

  var found = List<Match<K>>()
  var groups: List<Group<K>> = [Group { windows: numbered, candidates }]
  while groups.pop() is some(group) {
    whole = reach(group.windows) else continue
    remaining = group.candidates.filter(one => one.timeline.figures(whole, period).shows_run())
    if group.windows is [window] {
      found.push(Match { window, candidates: remaining })
    } else {
      half = group.windows.size / 2
      groups.push(Group { windows: group.windows[half..], candidates: remaining })
      groups.push(Group { windows: group.windows[..half], candidates: remaining })
    }
  }

  found.sort_by(one => one.window.index)
  found
}

// The shortest period that has all of the windows in it, or none if there are none.
fn reach(windows: [Window]) -> Period? {
  var whole = (try windows.first()).period
  for window in windows {
    whole = Period {
      from: min(whole.from, window.period.from),
      to: max(whole.to, window.period.to),
    }
  }

  whole
}
