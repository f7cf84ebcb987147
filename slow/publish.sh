#!/bin/sh
# Checks that publishing finds nothing wrong with the package's claims. `stet publish` passes even
# if it does, so this reads its report. Run it from the package's top. It takes about two minutes.
set -eu

folder=$(mktemp -d)
trap 'rm -rf "$folder"' EXIT

# Publishing writes package.proved beside the sources, so it's given a copy of them.
cp -R . "$folder/sharpen"
cd "$folder/sharpen"
report=$(stet publish "$folder/release" sharpen 1.0.0)
echo "$report"
if echo "$report" | grep -q -e ': error: ' -e ': warning: '; then
  echo "FAILED: publishing lists problems"
  exit 1
fi
