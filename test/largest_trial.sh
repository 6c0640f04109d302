#!/bin/sh
# Lays out the largest field on the built server: 2,000 plots, each with a variety of its own whose
# name is as long as it can be. Then it reads every list back.
set -eu

ADMIN_EMAIL=admin@example.com ADMIN_PASSWORD=a-password "$PROGRAM" > server.log 2>&1 &
server=$!
trap 'kill "$server"; wait "$server" || true' EXIT
curl --silent --fail --retry 30 --retry-delay 1 --retry-connrefused "$URL/healthz" > /dev/null

call() {
  curl --silent --show-error --fail-with-body --max-time 30 --cookie cookies --cookie-jar cookies \
    --header "origin: $URL" --header "content-type: application/json" \
    --header "idempotency-key: $(basename "$1")" --data-binary "$2" "$URL/_calls/$1"
}

expect_every_plot() {
  count=$(call "$1" "$2" | grep -o '"number":' | wc -l)
  [ "$count" -eq 2000 ] || { echo "$1 gave $count plots, and not 2000"; exit 1; }
}

call account/sign_in '{"email":"admin@example.com","password":"a-password"}' > /dev/null
trial=$(call trials/add '{"details":{"name":"Large","limit":3,"starts_on":"2020-01-01","zone":"UTC"}}')
plan=$(awk 'BEGIN { for (i = 1; i <= 2000; i++) printf "%040d%s", i, i % 40 ? "," : "\\n" }')
call plots/lay_out "{\"trial_id\":$trial,\"plan\":\"$plan\",\"first_row\":1}" > /dev/null

expect_every_plot plots/list "{\"trial_id\":$trial}"
expect_every_plot varieties/list "{\"trial_id\":$trial}"
expect_every_plot walk/board "{\"trial_id\":$trial,\"days_to_next_walk\":1}"
