#!/bin/sh
# Releases some callers that have no claims of their own, from a new project.
set -eu
. callers/project.sh

# If a release had to prove the package's claims again, whether it passed would depend on the
# caller's type of command, and on how long the prover searched.
release_without_proofs() {
  release "$1"
  if grep -E '^Proved +[0-9]+ claim' "$work/log"; then
    echo "a caller's release shouldn't have to prove any of the package's claims"
    exit 1
  fi
}

# Prints the nth of README.md's blocks in a language.
readme_block() {
  awk -v opening="\`\`\`$1" -v n="$2" '
    /^```/ { is_inside = $0 == opening && ++seen == n; next }
    is_inside' "$package/README.md"
}

# Each example has to print just what's shown below it.
for n in $(seq "$(grep -c '^```stet' "$package/README.md")"); do
  readme_block stet "$n" | release_without_proofs "README.md's example $n"
  readme_block text "$n" | diff - "$work/released"
done

for caller in demo/main.stet callers/numbers.stet callers/records.stet; do
  release_without_proofs "$caller" <"$package/$caller"
done
