#!/bin/sh
# An importer doesn't get proofs/found/, and whether it repeats a long search is a matter of luck,
# which an unrelated edit can change. So a proof that's newly saved fails this test. Importers do find
# the ones that are listed here, or have no need of them, as slow/importer.sh shows.
set -eu

for file in proofs/found/*.found; do
  name=$(basename "$file")
  case $name in
    add_buckets-* | left_over-* | piles_of-* | '*.found') ;;
    summaries_agree-* | markers_shape_no_masks-*) ;;  # No call depends on the laws in proved.stet.
    *) echo "proofs/found/$name is a new long search, which importers can't rely on." >&2; exit 1 ;;
  esac
done
