#!/bin/sh
# Releases README.md's first example, with its machines named by letter and a claim that has nothing
# to do with spans. That release has to prove some of the package's claims for a Char.
set -eu

package=$PWD
work=$(mktemp -d)
trap 'rm -rf "$work"' EXIT
cd "$work"

stet new app tool empty
cd app
stet add "$package" local/spans

awk '/^```/ { fences++; next } fences == 1' "$package/README.md" |
  sed "s/machine: Text/machine: Char/; s/\"lathe\"/'L'/; s/\"kiln\"/'K'/" > src/main.stet

cat >> src/main.stet <<'END'

fn percent(part: Int) -> Int {
  claim 0 <= result <= 100

  part.clamp(0, 100)
}
END

cat > ../expected <<'END'
L ran for 110 min (end inferred: timeout)
K: not_started
END

stet release --no-tests
out/main > ../printed
diff ../expected ../printed
