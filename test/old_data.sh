#!/bin/sh
# Starts the built server on data from before it had a school code, or kept who marked a collection.
exec node "$(dirname "$0")/old_data/run.mjs" "$PROGRAM"
