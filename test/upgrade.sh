#!/bin/sh
# Starts the built server on data from commit 2032901, which didn't save the judges' names with a
# result. Mair, Huw and Non have judged one competition, and Huw became Huw Prys between signing and
# its announcement. He also has a seat in another, which isn't announced.
set -eu
announced='{"id":"0664968a67a058685c1088ee8802a87b"}'
unannounced='{"id":"0664968a6adc782aca442f7fef106eeb"}'

old_data="$(cd "$(dirname "$0")" && pwd)/old_data/announced.tar.gz"
folder=$(mktemp -d)
server=
trap '[ -z "$server" ] || stop; rm -rf "$folder"' EXIT
mkdir "$folder/data"
tar -xzf "$old_data" -C "$folder/data"

start() {
  DATA="$folder/data" DATA_THERE=1 timeout 120 "$PROGRAM" &
  server=$!
  curl -fs --retry 30 --retry-delay 1 --retry-connrefused -o /dev/null "$URL/healthz"
}

stop() {
  kill "$server"
  wait "$server"
  server=
}

# Takes who is calling, the export and its arguments.
call() {
  curl -fsS -b "$folder/$1.cookies" -c "$folder/$1.cookies" -H "Origin: $URL" \
    -H "Idempotency-Key: $(echo "$*" | cksum | tr ' ' -)" -H 'Content-Type: application/json' \
    -d "$3" "$URL/_calls/$2"
}

# Makes a call, and checks the values that a field has in its reply.
expect() {
  found=$(call "$1" "$2" "$3" | grep -o "\"$4\":\"[^\"]*\"" | cut -d '"' -f 4 | paste -sd , -)
  [ "$found" = "$5" ] || { echo "$2 gave $found, and not $5"; exit 1; }
}

expect_names() {
  expect visitor competitions/one "$announced" name 'Mair,Huw Prys,Non'
  expect visitor results/outcome "$announced" judge 'Mair,Huw Prys,Non'
  expect ann results/my_comments "$announced" judge 'Mair,Huw Prys,Non'
  expect admin panel/places "$announced" name 'Mair,Huw Prys,Non'
  expect visitor competitions/one "$unannounced" name 'Someone Else'
}

start
for person in admin ann huw; do
  login="{\"email\":\"$person@example.com\",\"password\":\"a-password\"}"
  call "$person" account/sign_in "$login" > /dev/null
done

call huw account/set_name '{"change":{"was":"Huw Prys","now":"Someone Else"}}' > /dev/null
expect_names

# Only the first start takes the names from the accounts.
stop
start
expect_names
