// Finds the keys that ran in each window.
//
// There may be a million keys, each in few of the windows, so trying every key in every window is
// too slow. This halves the windows again and again, and drops a key as soon as it has no run in
// the time that a half reaches over. It takes about log(windows) lookups for each span and row.

part proofs/search

import ./period { Period }
import ./timeline { Timeline, wider_window_shows_run }

// A window, and its position in the caller's list. It takes some time, so a key that runs all
// through it has a row there, and the search never keeps such a key for nothing.
pub data Window { index: Size, period: Period } where period.from < period.to

// A key and its timeline. They're borrowed, since a position would need a guard at each use.
pub data Candidate<K: Owned> { key: read K, timeline: read Timeline }

// A window, and the candidates that show a run in it, in the order given.
pub data Match<K: Owned> { window: Window, candidates: List<Candidate<K>> }

// Windows that are still to be searched, and the candidates that may have run in them.
type Group<K: Owned> { windows: List<Window>, candidates: List<Candidate<K>> }

// Returns a match for each window that takes some time, in order. No key runs in any other.
internal fn matches<K: Owned>(
  candidates: [Candidate<K>],
  windows: [Period],
  period: Period,
) -> List<Match<K>> {
  claim every one in result { one.is_right(candidates, windows, period) }
  claim every index, window in windows {
    window.from == window.to or any one in result { one.window.index == index }
  }

  claim every j, one in result {
    every i in 0..j { result[i].window.index < one.window.index }
  }

  var numbered = worth_searching(windows)
  numbered.sort_by(window => window.period.from)

  var found = List<Match<K>>()
  var groups: List<Group<K>> = [Group { windows: numbered, candidates }]
  while groups.pop() is some(group) {
    decreases groups.sum(one => max(1, 2 * one.windows.size - 1))
    invariant every one in found { one.is_right(candidates, windows, period) }
    invariant every one in groups {
      every window in one.windows {
        window.is_in(windows) and keeps_all(one.candidates, candidates, window.period, period)
      }
    }

    invariant every index in 0..windows.size {
      found.count(one => one.window.index == index)
          + groups.sum(one => one.windows.count(window => window.index == index))
        == Int(windows[index].from < windows[index].to)
    }

    whole = reach(group.windows) else continue
    remaining = group.candidates.filter(one => one.timeline.shows_run(whole, period))
    prove identical(remaining, running_in(group.candidates, whole, period))
    proof narrowing_keeps_all(group.candidates, remaining, whole, period)
    if group.windows is [window] {
      prove whole == window.period
      prove identical(remaining, running_in(candidates, window.period, period))
      found.push(Match { window, candidates: remaining })
    } else {
      half = group.windows.size / 2
      groups.push(Group { windows: group.windows[half..], candidates: remaining })
      groups.push(Group { windows: group.windows[..half], candidates: remaining })
    }
  }

  found.sort_by(one => one.window.index)
  proof each_is_found_once(found, windows)
  found
}

fn worth_searching(windows: [Period]) -> List<Window> {
  claim every window in result { window.is_in(windows) }
  claim every index, period in windows {
    result.count(window => window.index == index) == Int(period.from < period.to)
  }

  var kept = List<Window>()
  for index, period in windows {
    invariant every window in kept { window.index < index and window.is_in(windows) }
    invariant every done in 0..index {
      kept.count(window => window.index == done) == Int(windows[done].from < windows[done].to)
    }

    if period.from < period.to { kept.push(Window { index, period }) }
  }

  kept
}

// The shortest period that has all of the windows in it, or none if there are none.
fn reach(windows: [Window]) -> Period? {
  claim (result is none) == windows.is_empty()
  claim if windows is [only] { result == only.period }
  claim if result is some(whole) {
    every window in windows {
      whole.from <= window.period.from and window.period.to <= whole.to
    }
  }

  var whole = (try windows.first()).period
  for window in windows {
    whole = Period {
      from: min(whole.from, window.period.from),
      to: max(whole.to, window.period.to),
    }
  }

  whole
}

pub spec fn Match.is_right(self, all: [Candidate<K>], windows: [Period], period: Period) -> Bool {
  @window.is_in(windows) and identical(@candidates, running_in(all, @window.period, period))
}

pub spec fn Window.is_in(self, windows: [Period]) -> Bool {
  @index < windows.size and windows[@index] == @period
}

pub spec fn running_in<K: Owned>(
  candidates: [Candidate<K>],
  window: Period,
  period: Period,
) -> [Candidate<K>] {
  candidates.filter(one => one.timeline.has_run(window, period))
}
