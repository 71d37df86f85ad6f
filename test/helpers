# Shared by the scripts in this folder. Each runs in an empty folder, with the built tool in $PROGRAM.

# Runs a command, saves what it prints in the files out and err, and checks its exit code.
expect_exit() {
  expected_code=$1
  shift
  code=0
  "$@" > out 2> err || code=$?
  if [ "$code" != "$expected_code" ]; then
    echo "$*: expected exit code $expected_code, but got $code: $(cat err)"
    exit 1
  fi
}

expect_text() {
  grep -qF -- "$2" "$1" || { echo "expected '$2' in $1, but got: $(cat "$1")"; exit 1; }
}

# Prints readings FIRST to LAST, a minute apart. Each one's wind speed comes from its number.
readings() {
  python3 -c '
import sys, time
for n in range(int(sys.argv[1]), int(sys.argv[2]) + 1):
    when = time.strftime("%Y-%m-%dT%H:%M:%SZ", time.gmtime(1798761600 + 60 * n))
    print(when, -5, 80, 742, n % 150)
' "$1" "$2"
}
