#!/bin/sh
# Releases some callers that have no claims of their own, from a new project.
set -eu
. callers/project.sh

# If a release had to prove the package's claims again, whether it passed would depend on the
# caller's type of command, and on how long the prover searched.
release_without_proofs() {
  release "$1"
  if grep -E '^Proved +[0-9]+ claim' "$work/log"; then
    echo "a caller's release shouldn't have to prove any of the package's claims"
    exit 1
  fi
}

awk '/^```/ { fences += 1; next } fences == 1' "$package/README.md" |
  release_without_proofs "README.md's example"
printf 'run comment\nhand back LCtrl+K\nrun cut\n' | diff - "$work/released"

for caller in demo/main.stet callers/numbers.stet callers/records.stet; do
  release_without_proofs "$caller" <"$package/$caller"
done
