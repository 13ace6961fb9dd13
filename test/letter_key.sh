#!/bin/sh
# Releases README.md's first example, with its machines named by letter and a claim that has nothing
# to do with spans. That release has to prove some of the package's claims for a Char.
set -eu

. test/support/app.sh

readme_block "Pair a log" stet |
  sed "s/machine: Text/machine: Char/; s/\"lathe\"/'L'/; s/\"kiln\"/'K'/" > src/main.stet
add_unrelated_claim

cat > ../expected <<'END'
L ran for 110 min (end inferred: timeout)
K: not_started
END

release_and_run
