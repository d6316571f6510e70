#!/bin/sh
# Starts the built server on data that earlier releases saved.
set -eu

old_data="$(cd "$(dirname "$0")" && pwd)/old_data"
folder=$(mktemp -d)
server=
trap '[ -z "$server" ] || stop; rm -rf "$folder"' EXIT

unpack() {
  rm -rf "$folder/data" "$folder"/*.cookies
  mkdir "$folder/data"
  tar -xzf "$old_data/$1.tar.gz" -C "$folder/data"
}

start() {
  DATA="$folder/data" DATA_THERE=1 timeout 120 "$PROGRAM" &
  server=$!
  curl -fs --retry 30 --retry-delay 1 --retry-connrefused -o /dev/null "$URL/healthz"
}

stop() {
  kill "$server"
  wait "$server"
  server=
}

# Takes who is calling, the export and its arguments.
call() {
  curl -fsS -b "$folder/$1.cookies" -c "$folder/$1.cookies" -H "Origin: $URL" \
    -H "Idempotency-Key: $(echo "$*" | cksum | tr ' ' -)" -H 'Content-Type: application/json' \
    -d "$3" "$URL/_calls/$2"
}

# Makes a call, and checks the values that a field has in its reply.
expect() {
  found=$(call "$1" "$2" "$3" | grep -o "\"$4\":\"[^\"]*\"" | cut -d '"' -f 4 | paste -sd , -)
  [ "$found" = "$5" ] || { echo "$2 gave $found, and not $5"; exit 1; }
}

sign_in() {
  for person in "$@"; do
    login="{\"email\":\"$person@example.com\",\"password\":\"a-password\"}"
    call "$person" account/sign_in "$login" > /dev/null
  done
}

# Commit 2032901 didn't save the judges' names with a result. Mair, Huw and Non have judged one
# competition, and Huw became Huw Prys between signing and its announcement. He also has a seat in
# another, which isn't announced.
announced='{"id":"0664968a67a058685c1088ee8802a87b"}'
unannounced='{"id":"0664968a6adc782aca442f7fef106eeb"}'

expect_names() {
  expect visitor competitions/one "$announced" name 'Mair,Huw Prys,Non'
  expect visitor results/outcome "$announced" judge 'Mair,Huw Prys,Non'
  expect ann results/my_comments "$announced" judge 'Mair,Huw Prys,Non'
  expect admin panel/places "$announced" name 'Mair,Huw Prys,Non'
  expect visitor competitions/one "$unannounced" name 'Someone Else'
}

unpack announced
start
sign_in admin ann huw
call huw account/set_name '{"change":{"was":"Huw Prys","now":"Someone Else"}}' > /dev/null
expect_names

# Only the first start takes the names from the accounts.
stop
start
expect_names
stop

# At commit 9dde54b no poem could go out. Ann Jones has won one competition as Eos. In another, Mair
# has signed "Alaw Cadno Bran |", and Huw and Non "Bran Alaw | Cadno".
announced='{"id":"066498cd268038735b41e6ccd2b05123"}'
judging_id='"id":"066498cd26ddf8f40e93028e8691956e"'

unpack judging
start
sign_in admin cy
expect admin results/preview "{$judging_id}" pen_name 'Alaw,Bran,Cadno'
cadno='{"pen_name":"Cadno","title":"Cerdd","verse":"Llanw"}'
call cy entries/withdraw_late "{$judging_id,\"seen\":$cadno}" > /dev/null
stop

start
expect admin results/preview "{$judging_id}" pen_name 'Bran,Alaw'
expect visitor results/outcome "$announced" name 'Ann Jones'
expect visitor results/outcome "$announced" verdict 'chaired,worthy,not_worthy'
expect cy results/my_comments "$announced" judge 'Mair,Huw,Non'
stop

# At commit 9af881a a disqualification was final. Non's objection to Cadno has been upheld, and no
# judge has begun.
id='"id":"066499468de8588876082793de9dab60"'
cadno='{"poem_id":"4a689dbbeec03f9168d4b321b370efe7","pen_name":"Cadno","times_put_back":0}'

unpack disqualified
start
sign_in admin cy non
expect cy entries/mine "{$id}" exit disqualified
expect cy entries/mine "{$id}" exit_reason 'Published before.'
expect admin objections/disqualified "{$id}" pen_name Cadno
call admin objections/put_back "{$id,\"seen\":$cadno}" > /dev/null
stop

start
expect cy entries/mine "{$id}" pen_name Cadno
expect cy entries/mine "{$id}" exit ''
expect cy entries/mine "{$id}" exit_reason ''
expect non desk/overview "{$id}" fate overturned
stop

# At commit 4e0b9f3 a move didn't unrank a poem that was out, and a judge's work had a field for
# such poems. This is the competition that was being judged above. Cadno has been disqualified, and
# Huw has since moved his line up and signed "Bran | Alaw".
cadno='{"poem_id":"2e87caf2d377b5486e9c9feccac81307","pen_name":"Cadno","times_put_back":0}'

unpack moved
start
sign_in admin huw
expect admin results/preview "{$judging_id}" pen_name 'Bran,Alaw'
call admin objections/put_back "{$judging_id,\"seen\":$cadno}" > /dev/null
expect admin results/preview "{$judging_id}" pen_name 'Alaw,Bran,Cadno'
call huw desk/overview "{$judging_id}" | grep -q '"worthy_count":1},"remarks":"","is_signed":true'
