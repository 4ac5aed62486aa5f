#!/bin/bash
# Stops a run on the built server while its disk hangs in a write. A scene can't stall the store, so
# strace holds the write back.
source "$(dirname "$0")/common/server.sh"

closed='run=1 state=running phase=cool holding=cooling open=-'

start_server
sign_in_and_ask director 'START' "OK $closed"
sign_in_and_ask cooling 'READY 1 cool 600000' \
  'OK id=1.1 run=1 state=running phase=align holding=timing,alignment open=cool'

sign_in 3 director
inject_faults -e trace=pwrite64 -e inject=pwrite64:delay_enter=600s
echo 'SET energy 5J' >&3
if read -r -t 1 line <&3; then echo "expected the SET to hang, but got $line"; exit 1; fi

sign_in 4 director
ask 4 'WITHDRAW 1.1' "OK withdrawn=1.1 back=1 $closed"
ask 4 'GET energy' 'ERR unset energy'
ask 4 'WATCH' 'OK'
expect_line 4 "NEWS $closed withdrawals=1"
ask 4 'ABORT 1' 'OK run=1 state=aborted'

kill "$tracer"
expect_line 3 'OK revision=1 withdrawn=- back=0 run=1 state=aborted'

stop_server
