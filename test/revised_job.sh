#!/bin/sh
# Runs a job with many revisions through the built server. revised_job.mjs says what it checks.
exec node "$(dirname "$0")/support/revised_job.mjs" "$PROGRAM"
