# The checks that the scripts here share. This has no #! line, so it isn't run as a test.

fail() {
  echo "$1"
  exit 1
}

# Takes an exit code and a command line that should end with it. Its messages go to the file errors.
expect_exit() {
  code=0
  eval "$2" 2> errors || code=$?
  [ "$code" -eq "$1" ] || fail "expected exit code $1, but got $code from: $2: $(cat errors)"
}

# Takes a file's name, and some text that it should have.
expect_text() {
  grep -qF -- "$2" "$1" || fail "expected '$2' in $1, but got: $(cat "$1")"
}

# Takes a PPM file's name, width and height. It should have its header and its pixels, and no more.
expect_picture() {
  printf 'P6\n%s %s\n255\n' "$2" "$3" > header
  head -n 3 "$1" | cmp - header
  body=$(($(wc -c < "$1") - $(wc -c < header)))
  [ "$body" -eq $(($2 * $3 * 3)) ] || fail "$1 has a body of $body bytes, for $2 x $3 pixels"
}
