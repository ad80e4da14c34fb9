#!/bin/sh
# Starts the built server, and taps and confirms a class of 400 walkers.
exec node "$(dirname "$0")/largest_class/run.mjs" "$PROGRAM"
