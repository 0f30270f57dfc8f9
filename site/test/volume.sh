#!/bin/sh
# Runs volume.js by itself, since with listen.mjs's other checks it would take about a minute.
exec node "$(dirname "$0")/listen.mjs" /volume.js
