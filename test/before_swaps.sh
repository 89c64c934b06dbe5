#!/usr/bin/env bash
# Opens a data folder that was written before there were swaps, and gives one of its two kits a swap.
# The space that the store sets aside in advance was left out of the copy.
set -eu
cp -r "$(dirname "$0")/before_swaps" data
chmod -R go-rwx data

coproc "$PROGRAM" --port "$PORT"
server=$COPROC_PID
trap 'kill "$server"; wait "$server"' EXIT
read -r -u "${COPROC[0]}" _listening

exec 3<>"/dev/tcp/127.0.0.1/$PORT"
printf 'KITS\nSURVEY char\nSWAP rahima 2027-01-02T00:00:00+06:00\nKITS\nQUIT\n' >&3
cat <&3 >replies

diff - replies <<'END'
OK 2
karim usable_ah=12.000 panel_a=2.800 daily_ah=9.000 cutoff_v=11.600 reconnect_v=12.600 float_v=13.400 full_v=14.100 gap_min=15 idle_a=0.030 readings=0
rahima usable_ah=30.000 panel_a=2.800 daily_ah=9.000 cutoff_v=11.600 reconnect_v=12.600 float_v=13.400 full_v=14.100 gap_min=30 idle_a=0.040 village=char readings=2
OK 1
rahima verdict=unknown dark=0 lit=0 full=0 unchecked=0 from=2027-01-01 to=2027-01-02
OK
OK 2
karim usable_ah=12.000 panel_a=2.800 daily_ah=9.000 cutoff_v=11.600 reconnect_v=12.600 float_v=13.400 full_v=14.100 gap_min=15 idle_a=0.030 readings=0
rahima usable_ah=30.000 panel_a=2.800 daily_ah=9.000 cutoff_v=11.600 reconnect_v=12.600 float_v=13.400 full_v=14.100 gap_min=30 idle_a=0.040 village=char swapped=2027-01-02T00:00:00+06:00 readings=2
OK
END
