#!/bin/sh
# For each kind of key, releases a program with a claim that has nothing to do with spans, and then
# one whose claims rest on the package's. Run it from the project's top after changing a proof. It
# takes about a minute for each key, so you can name some, as in `slow/keys.sh Char 'Bool?'`.
#
# Both prove the package's claims again for their own key, without proofs/found. So a step that's
# only just in reach for our keys can be out of reach for theirs. To leave room for the keys that
# aren't here, these have to pass with `stet prove`, which gives up sooner than a release does. It
# gets no cache, since a proof that was found for one key can guide the search for the next.
set -eu

# There's one of each kind that a key can be made of, and one of each way to put those together.
if [ $# -eq 0 ]; then
  set -- Bool Char u8 Int i128 Moment Duration Text Role Only \
    'Bool?' 'Char?' 'Int?' 'Text?' 'Job?' 'List<Bool>' 'List<Text>' '[u8; 4]' \
    '(Bool, Char)' '(Text, Int?)' Letter Job Source
fi

. test/support/app.sh

status=0
prove_and_release() {
  rm -rf proofs
  if { stet prove --fresh && stet release --no-tests; } > ../printed 2>&1; then
    echo "$1: released"
  else
    echo "$1: NOT RELEASED"
    cat ../printed
    status=1
  fi
}

for key in "$@"; do
  cat > ../claiming.stet <<END
import local/spans { Event, Figures, Pairing, Period, Policy, Role }

pub data Letter { letter: Char }
pub data Job { host: Text, user: Text? }
pub type Only = only
pub type Source = console | remote(Text)
data Line { key: $key, at: Moment, role: Role }

fn runs(log: [Line], period: Period, policy: Policy) -> Pairing<$key> {
  claim every span in result.spans { span.active_time() + span.paused_time() == span.length() }
  claim every index, line in log { result.uses(Event { index, at: line.at, role: line.role }) == 1 }

  spans.pair(log, line => line.key, line => line.at, line => line.role, period, policy)
}

fn first_row(pairing: Pairing<$key>, period: Period, shift: Period) -> Figures? {
  claim if result is some(got) { got.active + got.paused + got.idle + got.unobserved == shift.length() }

  spans.total(pairing, period, [shift]).rows.first()?.figures
}

fn main() {
  period = Period { from: Moment.epoch(), to: Moment.epoch() }
  policy = Policy { second_start: :nest, orphaned_stop: :anomaly, still_open: :anomaly }
  pairing = runs([], period, policy)
  Console.print("{pairing.spans.size} {first_row(pairing, period, period) is none}")
}
END

  grep -v '^  claim' ../claiming.stet > src/main.stet
  add_unrelated_claim
  prove_and_release "$key, with an unrelated claim"

  cp ../claiming.stet src/main.stet
  prove_and_release "$key, with claims about spans"
done

exit $status
