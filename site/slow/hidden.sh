#!/bin/sh
# Runs hidden.mjs, which takes four minutes, since Chromium is slow to slow a hidden tab's clock.
set -e
cd "$(dirname "$0")/../.."
stet build
SITE=site/tmp/site node site/slow/hidden.mjs
