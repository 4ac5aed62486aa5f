#!/bin/bash
# Runs the built server with its log in a file on a failing disk, where each write takes 8 seconds.
source "$(dirname "$0")/common/server.sh"

start_server 2> log
open_every_phase

paths=(-P "$PWD/log")
for file in "$PWD"/data/*; do paths+=(-P "$file"); done
inject_faults "${paths[@]}" -e inject=pwrite64:error=EIO -e inject=write,writev:delay_enter=8s

sign_in 3 director
ask 3 'UNSET target' 'ERR down' 3
sleep 3
sign_in 4 director 3
ask 4 'ABORT 1' 'OK run=1 state=aborted' 3

# The log catches up once its disk has recovered.
kill "$tracer"
for _ in $(seq 200); do
  grep -q "can't save a change" log && exit 0
  sleep 0.1
done

echo "the failed save wasn't logged"
exit 1
