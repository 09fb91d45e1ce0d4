#!/bin/sh
# Adds the package to a new project, as README.md says, and releases some callers there.
set -eu

package=$PWD
work=$(mktemp -d)
trap 'rm -rf "$work"' EXIT

# A caller has none of the results that this machine has saved from proving the package.
export STET_CACHE="$work/cache"

# Runs stet, and shows what it said only if it fails. It gives way to the scripts that are timed.
quietly() {
  nice stet "$@" >"$work/log" 2>&1 || { cat "$work/log"; exit 1; }
}

cd "$work"
quietly new app tool
cd app
rm src/main.tests src/rules.stet test/run.sh
head -n 1 package.stet >"$work/first_line"
mv "$work/first_line" package.stet
quietly add "$package" my/shortcuts

# Releases the program on standard input, which then has to print what it does under `stet run`.
release() {
  echo "releasing $1"
  sed 's|^import shortcuts|import my/shortcuts|' >src/main.stet
  quietly check --fix
  quietly release

  # These callers have no claims. If a release had to prove the package's again, whether it passed
  # would depend on the caller's type of command, and on how long the prover searched.
  if grep -E '^Proved +[0-9]+ claim' "$work/log"; then
    echo "a caller's release shouldn't have to prove any of the package's claims"
    exit 1
  fi

  out/main >"$work/released"
  nice stet run >"$work/run"
  diff "$work/run" "$work/released"
}

awk '/^```/ { fences += 1; next } fences == 1' "$package/README.md" | release "README.md's example"
printf 'run comment\nhand back LCtrl+K\nrun cut\n' | diff - "$work/released"

for caller in "$package/demo/main.stet" "$package"/callers/*.stet; do
  release "${caller#"$package"/}" <"$caller"
done
