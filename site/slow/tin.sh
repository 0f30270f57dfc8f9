#!/bin/sh
# Runs site/test/tin.js, which takes about a minute, and so is left out of `stet test --scripts`.
set -e
cd "$(dirname "$0")/../.."
stet build
SITE=site/tmp/site node site/test/listen.mjs /tin.js
