#!/bin/sh
# Adds the package to a new program, which should be told of no panic or endless loop, and proves
# that of the program. That's a second proof of the package, with fewer assumptions than our own.
# Run it from the project's top. It takes a few minutes.
set -eu

package=$PWD
program=$(mktemp -d)
trap 'rm -rf "$program"' EXIT
cd "$program"
stet new . tool empty >/dev/null
rm -f src/main.tests
cat >src/main.stet <<'END'
import local/mentions { Dictionary, Entry }

must terminate

fn main() {
  claim never panics except ["deep recursion"]

  dictionary = Dictionary([Entry { id: "bolt", name: "Hex bolt" }])
  _ = dictionary.unfindable_names()
  _ = dictionary.find(["hex", "bolt"])
}
END

stet add "$package" local/mentions >add.log 2>&1
if grep -E 'could panic|of `panic`|may not terminate' add.log; then exit 1; fi

# A user's first proof is a plain one, which gives up sooner.
stet prove
stet prove --thorough
