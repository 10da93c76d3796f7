#!/bin/sh
# Times every job of the set with 200 samples. The gate runs the shorter half of this.
set -e
cd "$(dirname "$0")/.."
stet build
SITE=site/tmp/site node site/test/long_set.mjs --all
