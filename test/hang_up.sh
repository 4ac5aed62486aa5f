#!/bin/bash
# A script sends an abort to the built server, and hangs up without reading. The system then resets
# the connection at the first reply, which comes before the abort has been read.
source "$(dirname "$0")/common/server.sh"

start_server 2> log
open_every_phase

{
  printf 'AUTH director-0123456789abcdef\nWITHDRAW 1.5\nWITHDRAW 1.4\n'
  yes GET | head -12000
  echo 'ABORT 1'
} > requests

kill -STOP "$pid"
cat requests > "/dev/tcp/127.0.0.1/$PORT"
kill -CONT "$pid"

sign_in 3 director
ask 3 'WATCH' 'OK'
for _ in 1 2 3 4 5; do
  expect_line 3 'NEWS *'
  [ "$line" = 'NEWS run=1 state=aborted' ] && exit 0
done

echo "the run went on: $line"
exit 1
