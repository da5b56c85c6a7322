#!/bin/sh
# Adds the package to a separate project, as README.md shows, and proves there that each call
# returns. An importer doesn't get proofs/found/, so this can fail while the package's own proofs
# pass. If it does, a proof has started to need a long search: add a claim or a step that shortens it.
set -eu

package=$(pwd)
project=$(mktemp -d)
trap 'rm -rf "$project"' EXIT
cd "$project"

stet new . tool empty
stet add "$package" local/shapes

cat > src/main.stet <<'END'
import local/shapes { Mask, Options }

fn count_formats(values: [Str]) -> Int {
  claim never panics
  claim terminates

  shapes.summarize(values).formats.size
}

fn is_familiar(value: Str, values: [Str], options: Options) -> Bool {
  claim never panics
  claim terminates

  known = shapes.summarize(values, options).masks()
  shapes.apply(known, values).classify(value) is not none
}

fn fits(value: Str, text: Str) -> Bool {
  claim never panics
  claim terminates

  Mask.parse(text).fits(value)
}

fn rewritten(text: Str) -> Text {
  claim never panics
  claim terminates

  Mask.parse(text).text()
}

fn count_groups(known: [Mask], values: [Str]) -> Int {
  claim never panics
  claim terminates

  shapes.explain(known, values).size
}

fn why(known: [Mask], value: Str) -> Text {
  claim never panics
  claim terminates

  explanation = shapes.explain_value(known, value) else return "fits"
  explanation.text()
}

fn main() {
  Console.print("{count_formats(["1"])} {is_familiar("2", ["1"], Options {})}")
  Console.print("{fits("3", "9")} {rewritten("9")}")
  Console.print("{count_groups([], ["4"])} {why([], "5")}")
}
END

stet prove --time-limit none

# Whether an importer repeats a long search is a matter of luck, which an unrelated edit can change.
# So a proof that's newly saved fails this test too. Importers do find the ones that are listed here,
# or have no need of them.
for file in "$package"/proofs/found/*.found; do
  name=$(basename "$file")
  case $name in
    add_groups-* | left_over-* | piles_of-* | summaries_agree-* | '*.found') ;;
    *) echo "proofs/found/$name is a new long search, which importers can't rely on." >&2; exit 1 ;;
  esac
done
