#!/bin/sh
# Adds the package to a separate project, as README.md shows, and proves there that each call
# returns. An importer doesn't get proofs/found/, so this can fail while the package's own proofs
# pass. If it does, a proof has started to need a long search: add a claim or a step that shortens it.
# Run it from the top of the package.
#
# By default it leaves out `summarize`, which takes over a minute by itself. slow/importer.sh passes
# --whole, to cover that too.
set -eu

work=$(mktemp -d)
trap 'rm -rf "$work"' EXIT

# An importer doesn't get this machine's cached proofs, either.
export STET_CACHE="$work/cache"

package=$(pwd)
if [ "${1-}" != --whole ]; then
  # `stet add` spends most of a minute on the code under `summarize`, even if nothing calls it.
  package="$work/shapes"
  mkdir "$package"
  cp -R package.stet src "$package"
  sed -e '/^pub fn summarize(/,/^}/d' -e '\|^import ./src/markers$|d' shapes.stet \
    > "$package/shapes.stet"
fi

mkdir "$work/project"
cd "$work/project"
stet new . tool empty
stet add "$package" local/shapes

cat > src/main.stet <<'END'
import local/shapes { Mask }

fn is_familiar(value: Str, known: [Mask], values: [Str]) -> Bool {
  claim never panics
  claim terminates

  shapes.apply(known, values).classify(value) is not none
}

fn fits(value: Str, text: Str) -> Bool {
  claim never panics
  claim terminates

  Mask.parse(text).fits(value)
}

fn rewritten(text: Str) -> Text {
  claim never panics
  claim terminates

  Mask.parse(text).text()
}

fn count_groups(known: [Mask], values: [Str]) -> Int {
  claim never panics
  claim terminates

  shapes.explain(known, values).size
}

fn why(known: [Mask], value: Str) -> Text {
  claim never panics
  claim terminates

  explanation = shapes.explain_value(known, value) else return "fits"
  explanation.text()
}

fn show_the_others() {
  Console.print("{is_familiar("2", [], ["1"])} {fits("3", "9")} {rewritten("9")}")
  Console.print("{count_groups([], ["4"])} {why([], "5")}")
}

END

if [ "${1-}" != --whole ]; then
  echo 'fn main() { show_the_others() }' >> src/main.stet
else
  cat >> src/main.stet <<'END'
fn count_formats(values: [Str]) -> Int {
  claim never panics
  claim terminates

  shapes.summarize(values).formats.size
}

fn is_usual(value: Str, values: [Str], options: shapes.Options) -> Bool {
  claim never panics
  claim terminates

  is_familiar(value, shapes.summarize(values, options).masks(), values)
}

fn main() {
  Console.print("{count_formats(["1"])} {is_usual("2", ["1"], shapes.Options { markers: ["-"] })}")
  show_the_others()
}
END
fi

stet prove --time-limit none
