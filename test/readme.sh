#!/bin/bash
# Runs README.md's rehearsal on the built server. Then it checks that a lease ends on the real
# clock, and that a kill ends the run but keeps the settings, even a cleared one. The test runner
# sets PROGRAM and PORT.
set -e
trap 'kill "$pid" 2> /dev/null || true' EXIT

cat > plan.json << 'END'
{
  "operators": ["director"],
  "settings": [{ "name": "energy" }],
  "phases": [
    { "name": "cool", "required": ["cooling"] },
    { "name": "align", "required": ["timing", "alignment"] },
    { "name": "arm", "required": ["timing", "instruments"] }
  ]
}
END

for name in director cooling timing alignment instruments; do
  tokens+="${tokens:+,}$name:$name-0123456789abcdef"
done

start_server() {
  TOKENS=$tokens "$PROGRAM" --listen "127.0.0.1:$PORT" --plan plan.json --data data &
  pid=$!
  for _ in $(seq 300); do
    (exec 3<> "/dev/tcp/127.0.0.1/$PORT") 2> /dev/null && break
    sleep 0.1
  done
}

kill_and_restart() {
  kill -9 "$pid"
  wait "$pid" 2> /dev/null || true
  start_server
}

expect_line() {
  read -r -t 20 line <&3 || line='nothing'
  [ "$line" = "$1" ] || { echo "expected $1, but got $line"; exit 1; }
}

# Signs in as $1 and sends the request $2, whose reply has to be $3.
ask() {
  exec 3<> "/dev/tcp/127.0.0.1/$PORT"
  printf 'AUTH %s-0123456789abcdef\n%s\n' "$1" "$2" >&3
  expect_line "OK name=$1"
  expect_line "$3"
}

start_server
ask director 'SET energy 5J' 'OK revision=1 withdrawn=- back=0 run=0 state=idle'
ask director 'START' 'OK run=1 state=running phase=cool holding=cooling open=-'
ask cooling 'READY 1 cool 60000' \
  'OK id=1.1 run=1 state=running phase=align holding=timing,alignment open=cool'
ask timing 'READY 1 align 60000 energy@1' \
  'OK id=1.2 run=1 state=running phase=align holding=alignment open=cool'
ask alignment 'READY 1 align 60000 1.1' \
  'OK id=1.3 run=1 state=running phase=arm holding=timing,instruments open=cool,align'
ask instruments 'READY 1 arm 60000 1.2' \
  'OK id=1.4 run=1 state=running phase=arm holding=timing open=cool,align'
ask director 'SET energy 7J' \
  'OK revision=2 withdrawn=1.2,1.4 back=1 run=1 state=running phase=align holding=timing open=cool'
ask timing 'READY 1 align 60000 energy@1' 'ERR stale energy'

ask timing 'READY 1 align 200 energy@2' \
  'OK id=1.5 run=1 state=running phase=arm holding=timing,instruments open=cool,align'
sleep 0.3
ask cooling 'WATCH' 'OK'
expect_line 'NEWS run=1 state=running phase=align holding=timing open=cool withdrawals=3'

kill_and_restart
ask timing 'GET energy' 'OK revision=2 value=7J'
ask director 'START' 'OK run=2 state=running phase=cool holding=cooling open=-'
ask cooling 'READY 1 cool 60000' 'ERR wrong_run'

ask director 'UNSET energy' \
  'OK withdrawn=- back=0 run=2 state=running phase=cool holding=cooling open=-'
kill_and_restart
ask timing 'GET energy' 'ERR unset energy'
ask director 'SET energy 7J' 'OK revision=4 withdrawn=- back=0 run=2 state=idle'

kill "$pid"
wait "$pid" || { echo "the server didn't exit cleanly on SIGTERM"; exit 1; }
