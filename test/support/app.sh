# What the scripts that import the package share. Source this from the project's top. It moves to a
# new program that has added the package, and removes that when the script ends.

package=$PWD
work=$(mktemp -d)
trap 'rm -rf "$work"' EXIT
cd "$work"

stet new app tool empty
cd app
stet add "$package" local/spans

# Prints the block in language $2 from README.md's section $1. It fails unless there's just one.
readme_block() {
  awk -v heading="## $1" -v opening='```'"$2" '
    /^```/ { is_wanted = section == heading && $0 == opening; found += is_wanted; next }
    is_wanted { print; next }
    /^## / { section = $0 }
    END { exit found != 1 }
  ' "$package/README.md" || {
    echo "README.md needs just one $2 block under \"$1\"" >&2
    return 1
  }
}

# Gives src/main.stet a claim that has nothing to do with spans.
add_unrelated_claim() {
  cat >> src/main.stet <<'END'

fn percent(part: Int) -> Int {
  claim 0 <= result <= 100

  part.clamp(0, 100)
}
END
}

# Releases the program in src/main.stet, and compares what it prints with ../expected.
release_and_run() {
  stet release --no-tests
  out/main > ../printed
  diff ../expected ../printed
}
