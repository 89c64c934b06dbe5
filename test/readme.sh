#!/usr/bin/env bash
# Runs README.md's own lines for sending logs, on its example and then on whole villages.
set -euo pipefail
project=$(cd "$(dirname "$0")/.." && pwd)
source "$project/test/support/server.sh"
start_server

# The indented block of README.md that begins with this pattern.
readme_block() { sed -n "/^    $1/,/^\$/s/^    //p" "$project/README.md"; }

# Sends the logs in examples/, and prints the replies.
send_logs() { bash -c "$(readme_block 'exec 3<>' | sed "s|/7070\$|/$PORT|")"; }

# The dates of this many days from the start of 2027.
dates() { seq -f '2027-01-01 + %g days' 0 $(($1 - 1)) | date -u -f - +%F; }

# A reading every five minutes on each of those days.
good_days() {
  dates "$1" | awk '{
    for (minute = 0; minute < 1440; minute += 5) {
      hour = int(minute / 60)
      reading = hour < 8 ? "12.4,0,0" : hour < 12 ? "13.0,2,0" : hour < 14 ? "14.4,0.5,0" : \
        hour < 17 ? "13.6,0.1,0" : hour < 18 ? "12.8,0,0" : hour < 21 ? "12.5,0,2" : "12.5,0,0"
      printf "%sT%02d:%02d:00+06:00,%s\n", $1, hour, minute % 60, reading
    }
  }'
}

# Sends this many kits, each with this many good days. Every reply has to come, in order.
check_village() {
  local name=$1 kit_count=$2 day_count=$3
  local reading_count=$((day_count * 288))
  good_days "$day_count" >log
  {
    printf 'OK\nOK added=%d\nOK %d\n' "$reading_count" "$day_count"
    dates "$day_count" | sed 's/$/ readings=288/'
    printf 'OK 5\nverdict none\nevenings lit=30\npanel enough=30\nbattery unknown\nload normal=29\n'
  } >one_kit

  rm -r examples wanted
  mkdir examples
  for number in $(seq "$kit_count"); do
    ln -s ../log "examples/$name$number.csv"
    cat one_kit >>wanted
  done
  echo OK >>wanted

  send_logs | cut -d ' ' -f 1,2 | cmp wanted -
  test "$(ask KITS | grep -c "^$name.* readings=$reading_count\$")" = "$kit_count"
}

cp -r "$project/examples" examples
readme_block 'OK$' >wanted
send_logs | diff wanted -

check_village char 10 365
check_village haor 500 30

# However much a machine's sockets hold, it's less than these 100 MB of replies, or the 100 MB of
# readings that are still to be sent. So only a way that reads while it sends can pass.
rm -r examples
mkdir examples
printf '2000-01-01T00:00:00Z,12,0,0\n2099-12-31T00:00:00Z,12,0,0\n' >century
good_days 365 >year
for number in $(seq 25); do
  ln -s ../century "examples/century$number.csv"
  ln -s ../year "examples/year$number.csv"
done

test "$(send_logs | grep -c '^verdict ')" = 50
