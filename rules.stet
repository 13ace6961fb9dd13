// The rules that relate a span to the policy and to the rest of the result. The claims on `pair`
// are written in these terms, and none of this is compiled.

import ./policy { Policy }
import ./span { Span }

// A key's spans overlap only if nesting was asked for, and then the deeper lies within the other.
pub spec fn overlap_only_by_nesting<K: Owned>(spans: [Span<K>], policy: Policy) -> Bool {
  every a in spans {
    every b in spans {
      // No event is used twice, so two spans that have the same events are one span.
      if identical(a.key, b.key) and a.events != b.events {
        a.end.at <= b.start.at
          or b.end.at <= a.start.at
          or (policy.second_start == :nest and (is_nested(a, b) or is_nested(b, a)))
      }
    }
  }
}

pub spec fn is_nested<K: Owned>(inner: Span<K>, outer: Span<K>) -> Bool {
  inner.depth > outer.depth and outer.start.at <= inner.start.at and inner.end.at <= outer.end.at
}
