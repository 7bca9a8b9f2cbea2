# What the scripts share. Each script starts in an empty folder, with the built program in $PROGRAM.
set -e
set -u

top=$PWD
mkdir bin
ln -s "$PROGRAM" bin/desync
PATH=$top/bin:$PATH

# Prints a check's title, and moves to a new folder, so that no check depends on an earlier one's
# files. It has only the full layout, in the file full.
begin() {
  echo "checking: $1"
  cd "$(mktemp -d "$top/check.XXXXXX")"
  desync layout > full
}

fail() {
  echo "$*"
  exit 1
}

# Runs a command, saves what it prints in the files out and err, and checks its exit code. For a
# command with redirections of its own, pass `sh -c`.
expect_exit() {
  expected_code=$1
  shift
  code=0
  "$@" > out 2> err || code=$?
  [ "$code" = "$expected_code" ] ||
    fail "$*: expected exit code $expected_code, but got $code: $(cat err)"
}

expect_text() {
  grep -qF -- "$2" "$1" || fail "expected '$2' in $1, but got: $(cat "$1")"
}

# Prints the full layout with some fields cut. 'clock 8' sets a width, and 'clock' leaves it out.
cut_layout() {
  edits=
  for entry; do
    case $entry in
      *' '*) edits="${edits}s/^${entry% *} .*/$entry/;" ;;
      *) edits="$edits/^$entry /d;" ;;
    esac
  done
  sed "$edits" full
}

# Prints a layout with five mistakes, which has its own order and no last line end.
untidy_layout() {
  printf '%s\n' \
    '# mine' 'p4.held 1' 'p4.cooldown 4' 'p4.stun 3' 'p4.score 6' 'p4.load 4' 'p4.facing 2' \
    'p4.y 3' 'p4.x 3' 'p3.cooldown 4' 'p3.stun 3' 'p3.score 12' 'p3.load 4' 'p3.facing 2' \
    'p3.y 3' 'p3.x 3' 'p2.held 1' 'p2.cooldown 4' 'p2.stun 3' 'p2.score 3' 'p2.load 4' \
    'p2.facing 2' 'p2.y 3' 'p2.x 3' 'p1.held 1' 'p1.cooldown 4' 'p1.stun 3' 'p1.score 10' \
    'p1.load 3' 'p1.facing 2' 'p1.y 3' 'p1.x 3' 'has_coin 1' 'coin_square 6' 'calm 7' 'wind 2' \
    'clock 8' 'rng 32' 'dust 64'
  printf '# the end'
}
