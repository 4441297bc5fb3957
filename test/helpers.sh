# What the scripts share. It doesn't begin with #!, so it isn't run as one of them.
set -e
servers=
trap '[ -z "$servers" ] || kill $servers' EXIT

get() { curl --silent --show-error --fail "$@"; }
as_clerk() { get --cookie jar --cookie-jar jar "$@"; }
sign_in() { as_clerk "$URL/sign-in" -d "name=$1" -d password=admin-password-1; }

# Runs the statements on its standard input.
sql() { psql --quiet --no-align --tuples-only --set ON_ERROR_STOP=1 "$DATABASE_URL"; }

skip_without_psql() {
  command -v psql > /dev/null || { echo "psql isn't on the PATH" > "$SKIP_FILE"; exit 0; }
}

give_up() { echo "$1"; tail ./*.log; exit 1; }
has() { grep -qF "$2" "$1" || give_up "$1 doesn't have $2"; }

# start_copy PORT ADMIN starts the built server, which is stopped when the script ends.
start_copy() {
  PORT=$1 ADMIN_NAME=$2 ADMIN_PASSWORD=admin-password-1 "$PROGRAM" > "$1.log" 2>&1 &
  servers="$servers $!"
}

wait_for_port() {
  get --retry 60 --retry-delay 1 --retry-connrefused "http://127.0.0.1:$1/healthz" > /dev/null 2>&1
}

start_server() {
  start_copy "$PORT" admin
  wait_for_port "$PORT"
}

# follow_citation PAGE EDITION opens that page's link to cite, which has to name the edition.
follow_citation() {
  get "$URL$(grep -o "/ordinances/1?edition=$2&amp;days=[^\"]*" "$1" | sed 's/&amp;/\&/')"
}

# Prints two days in each year from 2001 to 3000, as the form sends them. That's about as many as
# an address has room for.
two_days_a_year() {
  for year in $(seq 2001 3000); do printf '%s-03-01%%0D%%0A%s-09-01%%0D%%0A' "$year" "$year"; done
}
