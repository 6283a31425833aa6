# What the scripts share. It doesn't begin with #!, so it isn't run as a test.

# Runs the program, saves what it prints in stdout and stderr, and checks its exit code.
expect_exit() {
  expected_code=$1
  shift
  code=0
  "$PROGRAM" "$@" > stdout 2> stderr || code=$?
  if [ "$code" != "$expected_code" ]; then
    echo "$*: expected exit code $expected_code, but got $code: $(cat stderr)"
    exit 1
  fi
}
