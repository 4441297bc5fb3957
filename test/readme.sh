#!/bin/sh
# Runs the curl commands of README.md's example on an empty database, and expects the total it gives.
. "$(dirname "$0")/helpers.sh"
readme="$(dirname "$0")/../README.md"
start_server

mkdir tmp
grep '^    curl ' "$readme" | sed 's/choose-a-long-secret/admin-password-1/' > example.sh
total=$(site=$URL sh -e example.sh)
[ "$total" = '$325.00' ] || give_up "the example printed $total"
has "$readme" "prints **$total**"
