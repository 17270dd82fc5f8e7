#!/bin/sh
# Consoles differ in their cores as well as their memory. Each has to agree with the model, which
# has no parallel code.
set -e
folder=$(mktemp -d)
trap 'rm -r "$folder"' EXIT

stet build tests/cores.stet -o "$folder/cores"
for cores in 1 2 3 4 8; do
  echo "on up to $cores cores"
  STET_CORES=$cores "$folder/cores"
done
