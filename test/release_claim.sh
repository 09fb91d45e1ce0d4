#!/bin/sh
# Releases a caller whose own claim relies on the audit's, from a new project.
set -eu
. callers/project.sh

release callers/claims.stet <"$package/callers/claims.stet"
grep -E '^Proved +1 claim' "$work/log" || { cat "$work/log"; exit 1; }
echo 'binding 0 is hidden by binding 1: try A in context 0x0' | diff - "$work/released"
