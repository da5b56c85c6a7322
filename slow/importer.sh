#!/bin/sh
# Adds the package to a separate project, as README.md shows, and proves there that each call
# returns. An importer doesn't get proofs/found/, so this can fail while the package's own proofs
# pass. If it does, a proof has started to need a long search: add a claim or a step that shortens it.
# It takes about two minutes, so the gate leaves it out. Run it from the top of the package.
set -eu

package=$(pwd)
project=$(mktemp -d)
trap 'rm -rf "$project"' EXIT
cd "$project"

stet new . tool empty
stet add "$package" local/shapes

cat > src/main.stet <<'END'
import local/shapes { Mask, Options }

fn count_formats(values: [Str]) -> Int {
  claim never panics
  claim terminates

  shapes.summarize(values).formats.size
}

fn is_familiar(value: Str, values: [Str], options: Options) -> Bool {
  claim never panics
  claim terminates

  known = shapes.summarize(values, options).masks()
  shapes.apply(known, values).classify(value) is not none
}

fn fits(value: Str, text: Str) -> Bool {
  claim never panics
  claim terminates

  Mask.parse(text).fits(value)
}

fn rewritten(text: Str) -> Text {
  claim never panics
  claim terminates

  Mask.parse(text).text()
}

fn count_groups(known: [Mask], values: [Str]) -> Int {
  claim never panics
  claim terminates

  shapes.explain(known, values).size
}

fn why(known: [Mask], value: Str) -> Text {
  claim never panics
  claim terminates

  explanation = shapes.explain_value(known, value) else return "fits"
  explanation.text()
}

fn main() {
  Console.print("{count_formats(["1"])} {is_familiar("2", ["1"], Options {})}")
  Console.print("{fits("3", "9")} {rewritten("9")}")
  Console.print("{count_groups([], ["4"])} {why([], "5")}")
}
END

stet prove --time-limit none
