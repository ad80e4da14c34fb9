#!/bin/sh
# Starts the built server, fills one account to its limits, and checks the totals and their speed.
exec node "$(dirname "$0")/largest_class/run.mjs" "$PROGRAM"
