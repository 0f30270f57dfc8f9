#!/bin/sh
# Runs site/test/tin.js, which would take listen.mjs to over a minute in `stet test --scripts`.
set -e
cd "$(dirname "$0")/../.."
stet build
SITE=site/tmp/site node site/test/listen.mjs /tin.js
