#!/bin/sh
# Takes the built program from an empty database to a spreadsheet, with eight crews recording at once.
set -e

SUPERVISOR_EMAIL=sue@example.com SUPERVISOR_PASSWORD='a long password' \
  SMTP=log MAIL_FROM=survey@example.com "$PROGRAM" > server.log 2>&1 &
server=$!
trap 'kill $server; wait $server || true' EXIT

# Runs a command until it succeeds, for up to 30 seconds.
eventually() {
  for _ in $(seq 300); do
    if "$@"; then return; fi
    sleep 0.1
  done
  cat server.log
  return 1
}

call() {
  path=$1
  shift
  curl -sS --fail-with-body "$URL$path" -H "Authorization: Bearer $token" "$@"
}

log_in() {
  curl -sS --fail-with-body "$URL/login" --json "{\"email\": \"$1\", \"password\": \"$2\"}" \
    | sed 's/.*"token":"\([^"]*\)".*/\1/'
}

eventually curl -sf -o /dev/null "$URL/healthz"
supervisor=$(log_in sue@example.com 'a long password')
token=$supervisor
call /people --json '{"email": "ann@example.com", "role": "surveyor"}' | grep -q '"invited"'

eventually grep -q 'Code: ' server.log
code=$(sed -n 's/.*Code: \([A-Za-z0-9_-]*\).*/\1/p' server.log)
curl -sS --fail-with-body "$URL/password" --json "{\"code\": \"$code\", \"password\": \"her own password\"}"
token=$(log_in ann@example.com 'her own password')

# Each crew walks up a branch of 25 manholes from the outfall. Its first pipe runs backwards.
record_branch() {
  below=OUT
  for n in $(seq 25); do
    call /manholes -o /dev/null --json \
      "{\"code\": \"M$1-$n\", \"rim_mm\": 20000, \"invert_mm\": $((n * 500)), \"area_m2\": 10}"
    call /pipes -o /dev/null --json \
      "{\"code\": \"P$1-$n\", \"upstream\": \"M$1-$n\", \"downstream\": \"$below\", \"length_mm\": 50000}"
    below=M$1-$n
  done
}

call /manholes -o /dev/null --json '{"code": "OUT", "rim_mm": 3000, "invert_mm": 501, "area_m2": 7}'
crews=
for crew in $(seq 8); do
  record_branch "$crew" &
  crews="$crews $!"
done
for crew in $crews; do wait "$crew"; done

call /catchments/OUT | grep -q '"accumulated_area_m2":2007,'
token=$supervisor
call /flagged.csv > flagged.csv
test "$(wc -l < flagged.csv)" -eq 9
test "$(grep -c 'reverse.*-0\.0200' flagged.csv)" -eq 8

# A pipe that's removed is recorded again from the log, as README.md says.
before=$(call /pipes/P1-1 -X PATCH --json '{"street": "O'\''Neill \"Old\" Straße"}')
call /pipes/P1-1 -X DELETE
eventually grep -q '"msg":"removed"' server.log
pipe=$(grep '"msg":"removed".*"pipe":{"code":"P1-1"' server.log | tail -1 | sed 's/.*"pipe"://; s/}$//')
test "$(call /pipes --json "$pipe")" = "$before"
