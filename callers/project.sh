# Adds the package to a new project, as README.md says, and goes there. The scripts in test/ that
# release a caller begin with this.

package=$PWD
work=$(mktemp -d)
trap 'rm -rf "$work"' EXIT

# A caller has none of the results that this machine has saved from proving the package.
export STET_CACHE="$work/cache"

# Runs stet, and shows what it said only if it fails. It gives way to the scripts that are timed.
quietly() {
  nice stet "$@" >"$work/log" 2>&1 || { cat "$work/log"; exit 1; }
}

cd "$work"
quietly new app tool
cd app
rm src/main.tests src/rules.stet test/run.sh
head -n 1 package.stet >"$work/first_line"
mv "$work/first_line" package.stet
quietly add "$package" my/shortcuts

# Releases the program on standard input, which then has to print what it does under `stet run`.
# It leaves that in $work/released, and the release's own report in $work/log.
release() {
  echo "releasing $1"
  sed 's|^import shortcuts|import my/shortcuts|' >src/main.stet
  quietly check --fix
  quietly release
  out/main >"$work/released"
  nice stet run >"$work/run"
  diff "$work/run" "$work/released"
}
