# A script sources this to run the built server, and to talk to it. The test runner sets PROGRAM,
# PORT and SKIP_FILE.
set -e
trap 'kill -9 $tracer $pid 2> /dev/null || true' EXIT

project=$(dirname "${BASH_SOURCE[0]}")/../..

# Starts it on the plan in the file $1, or else the example plan.
start_server() {
  local name tokens
  for name in director cooling timing alignment instruments; do
    tokens+="${tokens:+,}$name:$name-0123456789abcdef"
  done

  cp "${1:-$project/example-plan.json}" plan.json
  TOKENS=$tokens "$PROGRAM" --listen "127.0.0.1:$PORT" --plan plan.json --data data &
  pid=$!
  for _ in $(seq 300); do
    (exec 3<> "/dev/tcp/127.0.0.1/$PORT") 2> /dev/null && break
    sleep 0.1
  done
}

stop_server() {
  kill "$pid"
  wait "$pid" || { echo "the server didn't exit cleanly on SIGTERM"; exit 1; }
}

# The next line on the connection $1 has to match $2, and come within $3 seconds, or else 20.
expect_line() {
  read -r -t "${3:-20}" line <&"$1" || line='nothing'
  [[ $line == $2 ]] || { echo "expected $2, but got $line"; exit 1; }
}

# Sends the request $2 on the connection $1, and expects the reply $3 within $4 seconds.
ask() {
  echo "$2" >&"$1"
  expect_line "$1" "$3" "$4"
}

# Opens the connection $1, and signs in as $2 within $3 seconds.
sign_in() {
  eval "exec $1<> /dev/tcp/127.0.0.1/$PORT"
  ask "$1" "AUTH $2-0123456789abcdef" "OK name=$2" "$3"
}

# Signs in as $1 on a new connection 3, sends the request $2, and expects the reply $3.
sign_in_and_ask() {
  sign_in 3 "$1"
  ask 3 "$2" "$3"
}

open_every_phase() {
  sign_in_and_ask director 'SET energy 5J' 'OK *'
  sign_in_and_ask director 'SET target foil' 'OK *'
  sign_in_and_ask director 'SET coolant 18C' 'OK *'
  sign_in_and_ask director 'START' 'OK *'
  sign_in_and_ask cooling 'READY 1 cool 600000 coolant@1' 'OK id=1.1 *'
  sign_in_and_ask timing 'READY 1 align 600000 energy@1' 'OK id=1.2 *'
  sign_in_and_ask alignment 'READY 1 align 600000 target@1' 'OK id=1.3 *'
  sign_in_and_ask instruments 'READY 1 arm 600000 1.3' 'OK id=1.4 *'
  sign_in_and_ask timing 'READY 1 arm 600000 1.2' 'OK id=1.5 *'
}

# Has strace tamper with the server's system calls, as its arguments say.
inject_faults() {
  strace -f -p "$pid" -o /dev/null "$@" 2> traced &
  tracer=$!
  until grep -qs attached traced; do
    if ! kill -0 "$tracer" 2> /dev/null; then
      echo "strace can't trace the server" > "$SKIP_FILE"
      exit 0
    fi
    sleep 0.1
  done
}
