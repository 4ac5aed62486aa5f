#!/bin/bash
# Stops a run on the built server while its disk hangs in a write. A scene can't stall the store, so
# strace holds the write back. The test runner sets PROGRAM, PORT and SKIP_FILE.
set -e
trap 'kill "$tracer" "$pid" 2> /dev/null || true' EXIT

cat > plan.json << 'END'
{
  "operators": ["director"],
  "settings": [{ "name": "energy" }],
  "phases": [{ "name": "cool", "required": ["director"] }]
}
END

token=director-0123456789abcdef
TOKENS=director:$token "$PROGRAM" --listen "127.0.0.1:$PORT" --plan plan.json --data data &
pid=$!
for _ in $(seq 300); do
  (exec 3<> "/dev/tcp/127.0.0.1/$PORT") 2> /dev/null && break
  sleep 0.1
done

# The next line on the connection $1 has to be $2.
expect_line() {
  read -r -t 20 line <&"$1" || line='nothing'
  [ "$line" = "$2" ] || { echo "expected $2, but got $line"; exit 1; }
}

# Sends the request $2 on the connection $1. Its reply has to be $3.
ask() {
  echo "$2" >&"$1"
  expect_line "$1" "$3"
}

exec 3<> "/dev/tcp/127.0.0.1/$PORT"
ask 3 "AUTH $token" 'OK name=director'
ask 3 'START' 'OK run=1 state=running phase=cool holding=director open=-'
ask 3 'READY 1 cool 600000' 'OK id=1.1 run=1 state=running phase=cool holding=- open=cool'

strace -f -p "$pid" -o /dev/null -e trace=pwrite64 -e inject=pwrite64:delay_enter=600s 2> traced &
tracer=$!
until grep -qs attached traced; do
  kill -0 "$tracer" 2> /dev/null || { echo "strace can't trace the server" > "$SKIP_FILE"; exit 0; }
  sleep 0.1
done

echo 'SET energy 5J' >&3
if read -r -t 1 line <&3; then echo "expected the SET to hang, but got $line"; exit 1; fi

closed='run=1 state=running phase=cool holding=director open=-'
exec 4<> "/dev/tcp/127.0.0.1/$PORT"
ask 4 "AUTH $token" 'OK name=director'
ask 4 'WITHDRAW 1.1' "OK withdrawn=1.1 back=1 $closed"
ask 4 'GET energy' 'ERR unset energy'
ask 4 'WATCH' 'OK'
expect_line 4 "NEWS $closed withdrawals=1"
ask 4 'ABORT 1' 'OK run=1 state=aborted'

kill "$tracer"
expect_line 3 'OK revision=1 withdrawn=- back=0 run=1 state=aborted'

kill "$pid"
wait "$pid" || { echo "the server didn't exit cleanly on SIGTERM"; exit 1; }
