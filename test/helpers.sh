# What the scripts share. Each script starts in an empty folder, with the built program in $PROGRAM.
set -e
set -u

mkdir bin
ln -s "$PROGRAM" bin/desync
PATH=$PWD/bin:$PATH

fail() {
  echo "$*"
  exit 1
}

# Runs a command, saves what it prints in the files out and err, and checks its exit code. For a
# command with redirections of its own, pass `sh -c`.
expect_exit() {
  expected_code=$1
  shift
  code=0
  "$@" > out 2> err || code=$?
  [ "$code" = "$expected_code" ] ||
    fail "$*: expected exit code $expected_code, but got $code: $(cat err)"
}

expect_text() {
  grep -qF -- "$2" "$1" || fail "expected '$2' in $1, but got: $(cat "$1")"
}

# Prints the full layout with some fields cut. 'clock 8' sets a width, and 'clock' leaves it out.
cut_layout() {
  edits=
  for entry; do
    case $entry in
      *' '*) edits="${edits}s/^${entry% *} .*/$entry/;" ;;
      *) edits="$edits/^$entry /d;" ;;
    esac
  done
  sed "$edits" full
}
