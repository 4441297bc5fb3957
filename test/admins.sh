#!/bin/sh
# Starts four copies of the built server at once on one database, each with an admin of its own.
# No two of those admins may tie, so they can remove 0, 1, 2 and 3 others.
set -e
servers=
trap 'kill $servers' EXIT

get() { curl --silent --show-error --fail "$@"; }

for n in 0 1 2 3; do
  ADMIN_NAME=admin$n ADMIN_PASSWORD=admin-password-1 PORT=$((PORT + n)) "$PROGRAM" > "$n.log" 2>&1 &
  servers="$servers $!"
done

for n in 0 1 2 3; do
  get --retry 60 --retry-delay 1 --retry-connrefused "http://127.0.0.1:$((PORT + n))/healthz" > /dev/null 2>&1
done

for n in 0 1 2 3; do
  get --cookie-jar jar "$URL/sign-in" -d name=admin$n -d password=admin-password-1
  get --cookie jar "$URL/clerks" > page.html
  grep -o '>Remove</button>' page.html | wc -l >> counts
done

[ "$(sort counts | xargs)" = "0 1 2 3" ] || { cat counts; tail ./*.log; exit 1; }
