#!/bin/sh
# Adds the package to a new project, and runs and proves programs there. An importer has to prove
# the package's `proved require` lines again, and the prover assumes less for it, so a proof that
# passes here can still stop a user's release.
set -eu

package=$PWD
project=$(mktemp -d)
trap 'rm -rf "$project"' EXIT

stet new "$project" tool empty
cd "$project"
rm -f src/*.tests
stet add "$package" review/reviewmarks

# Runs the README's nth example.
run_example() {
  awk -v n="$1" '/^```$/ { is_code = 0 } is_code; /^```stet/ { is_code = ++seen == n }' \
    "$package/README.md" >src/main.stet
  stet run src/main.stet >printed.txt
}

run_example 1
diff printed.txt - <<'END'
The sly fox home{--!--}
The quick fox home!
The sly fox home
8
END
stet prove

run_example 2
diff printed.txt - <<'END'
quick
sly
END

run_example 3
diff printed.txt - <<'END'
{~~One~>A~~}{>>@ann<<}{>>@ann: shorter<<} {++sly ++}{>>@ann: Yes.<<}fox
[[0, 1], [3]]
2
END

# The large script, which makes the calls that the first example doesn't.
sed 's|^import reviewmarks|import review/reviewmarks|' "$package/test/large.stet" >src/main.stet
stet prove
