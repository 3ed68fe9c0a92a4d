# What the scripts share. Each function runs $PROGRAM with the arguments that it's given, and leaves
# its messages in the file `err`.

# The first argument is the exit code to expect.
expect_exit() {
  expected_code=$1
  shift
  code=0
  "$PROGRAM" "$@" 2> err || code=$?
  test "$code" -eq "$expected_code"
}

expect_refusal() {
  expect_exit 2 "$@" > out
  test ! -s out
}

# Sends the output to a full disk.
expect_lost_output() {
  expect_exit 3 "$@" > /dev/full
}
