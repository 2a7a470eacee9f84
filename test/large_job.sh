#!/bin/sh
# Runs a large job through the built server. large_job.mjs says what it checks.
exec node "$(dirname "$0")/support/large_job.mjs" "$PROGRAM"
