#!/bin/bash
# An abort that came in two pieces is carried out behind a save that takes 65 seconds to fail. That's
# too long for `stet test --scripts`, so run `stet build` and then this.
project=$(realpath "$(dirname "$0")/..")
PROGRAM=${PROGRAM:-$project/tmp/main} PORT=${PORT:-7400} SKIP_FILE=/dev/stderr
cd "$(mktemp -d)"
source "$project/test/common/server.sh"

start_server 2> log
open_every_phase

sign_in 3 director
inject_faults -e trace=pwrite64 -e inject=pwrite64:delay_enter=65s:error=EIO:when=1
cat <(printf 'UNSET target\nABO') >&3  # printf alone would write each line by itself.
sleep 0.3
echo 'RT 1' >&3
expect_line 3 'ERR down' 90

sign_in 4 director
ask 4 'STATUS' 'OK run=1 state=aborted'
echo passed
