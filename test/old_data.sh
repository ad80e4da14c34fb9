#!/bin/sh
# Starts the built server on data from before it had payments, and from before marks had names.
exec node "$(dirname "$0")/old_data/run.mjs" "$PROGRAM"
