#!/bin/sh
# Runs a job with many charges through the built server. charged_job.mjs says what it checks.
exec node "$(dirname "$0")/support/charged_job.mjs" "$PROGRAM"
