// Why halving the windows loses no window, and no key that ran in one.
part of search

// No candidate that ran in the window has been dropped.
spec fn keeps_all<K: Owned>(
  kept: [Candidate<K>],
  all: [Candidate<K>],
  window: Period,
  period: Period,
) -> Bool {
  identical(running_in(kept, window, period), running_in(all, window, period))
}

proof fn narrowing_keeps_all<K: Owned>(
  before: [Candidate<K>],
  after: [Candidate<K>],
  whole: Period,
  period: Period,
) {
  require identical(after, running_in(before, whole, period))
  claim every window: Period {
    if whole.from <= window.from and window.to <= whole.to {
      keeps_all(after, before, window, period)
    }
  } by {
    prove every one in before {
      not one.timeline.has_run(window, period) or one.timeline.has_run(whole, period)
    } by {
      wider_window_shows_run(one.timeline, window, whole, period)
    }

    filter_of_filter(before, window, whole, period)
  }
}

proof fn filter_of_filter<K: Owned>(
  all: [Candidate<K>],
  window: Period,
  whole: Period,
  period: Period,
) {
  require every one in all {
    not one.timeline.has_run(window, period) or one.timeline.has_run(whole, period)
  }

  claim keeps_all(running_in(all, whole, period), all, window, period)

  if not all.is_empty() { filter_of_filter(all[..all.size - 1], window, whole, period) }
}

proof fn each_is_found_once<K: Owned>(found: [Match<K>], windows: [Period]) {
  require every one in found { one.window.is_in(windows) }
  require every index, window in windows {
    found.count(one => one.window.index == index) == Int(window.from < window.to)
  }

  claim every index, window in windows {
    window.from == window.to or any one in found { one.window.index == index }
  }

  claim every j, later in found {
    every i in 0..j { found[i].window.index != later.window.index }
  }
}

pub spec fn have_distinct_keys<K: Key + Owned>(candidates: [Candidate<K>]) -> Bool {
  every j, one in candidates {
    every i in 0..j { candidates[i].key != one.key }
  }
}

pub proof fn filter_keeps_keys_distinct<K: Key + Owned>(
  all: [Candidate<K>],
  window: Period,
  period: Period,
) {
  require have_distinct_keys(all)
  claim have_distinct_keys(running_in(all, window, period))
}
