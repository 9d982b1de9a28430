# The shell scripts in this folder begin by sourcing this. They use tmp/main, so run `stet build` first.
top=$(cd "$(dirname "$0")/.." && pwd)
work=$(mktemp -d) && cd "$work" || exit 2
trap 'rm -rf "$work"' EXIT

unset DATABASE_URL
export PORT="${PORT:-18080}" PROGRAM="$top/tmp/main"

# run SCRIPT [NAME=VALUE...] runs a script on an empty database of its own, and exits if it fails.
run() {
  script=$1
  shift
  env "$@" DATA="$(mktemp -d "$work/data.XXXXXX")" "$top/kit/bin/with-database" "$top/$script" || exit
}
