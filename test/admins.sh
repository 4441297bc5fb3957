#!/bin/sh
# Starts four copies of the built server at once on one database, each with an admin of its own.
# No two of those admins may tie, so they can remove 0, 1, 2 and 3 others.
. "$(dirname "$0")/helpers.sh"

for n in 0 1 2 3; do start_copy $((PORT + n)) admin$n; done
for n in 0 1 2 3; do wait_for_port $((PORT + n)); done

for n in 0 1 2 3; do
  sign_in admin$n
  as_clerk "$URL/clerks" > page.html
  grep -o '>Remove</button>' page.html | wc -l >> counts
done

[ "$(sort counts | xargs)" = "0 1 2 3" ] || give_up "they can remove $(xargs < counts) others"
