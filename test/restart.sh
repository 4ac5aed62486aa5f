#!/bin/bash
# On the built server, a lease ends by the real clock, and a kill ends the run but keeps the
# settings, even a cleared one.
source "$(dirname "$0")/common/server.sh"

kill_and_restart() {
  kill -9 "$pid"
  wait "$pid" 2> /dev/null || true
  start_server
}

start_server
sign_in_and_ask director 'SET energy 5J' 'OK revision=1 withdrawn=- back=0 run=0 state=idle'
sign_in_and_ask director 'SET energy 7J' 'OK revision=2 withdrawn=- back=0 run=0 state=idle'
sign_in_and_ask director 'START' 'OK run=1 state=running phase=cool holding=cooling open=-'
sign_in_and_ask cooling 'READY 1 cool 60000' \
  'OK id=1.1 run=1 state=running phase=align holding=timing,alignment open=cool'
sign_in_and_ask alignment 'READY 1 align 60000' \
  'OK id=1.2 run=1 state=running phase=align holding=timing open=cool'
sign_in_and_ask timing 'READY 1 align 200 energy@2' \
  'OK id=1.3 run=1 state=running phase=arm holding=timing,instruments open=cool,align'
sleep 0.3
sign_in_and_ask cooling 'WATCH' 'OK'
expect_line 3 'NEWS run=1 state=running phase=align holding=timing open=cool withdrawals=1'

kill_and_restart
sign_in_and_ask timing 'GET energy' 'OK revision=2 value=7J'
sign_in_and_ask director 'START' 'OK run=2 state=running phase=cool holding=cooling open=-'
sign_in_and_ask cooling 'READY 1 cool 60000' 'ERR wrong_run'

sign_in_and_ask director 'UNSET energy' \
  'OK withdrawn=- back=0 run=2 state=running phase=cool holding=cooling open=-'
kill_and_restart
sign_in_and_ask timing 'GET energy' 'ERR unset energy'
sign_in_and_ask director 'SET energy 7J' 'OK revision=4 withdrawn=- back=0 run=2 state=idle'

stop_server
