#!/bin/bash
# Runs README.md's examples on the built server, as they're written there.
source "$(dirname "$0")/common/server.sh"

# Prints the code in the language $2 from the section whose title is $1.
code_in() {
  sed -n "/^## $1\$/,/^## /p" "$project/README.md" | sed -n '/^```'"$2"'$/,/^```$/p' | grep -v '^```'
}

# The commands in the section $1 have to print what its comments show.
run_section() {
  code_in "$1" bash > section
  source <(sed "s|/7400|/$PORT|" section) > printed
  sed -n 's/^# //p' section | diff - printed
}

start_server
run_section 'A rehearsal'
run_section 'Clearing a setting'
stop_server

rm -r data
code_in 'Terms' json > terms-plan.json
start_server terms-plan.json
run_section 'Terms'
stop_server
