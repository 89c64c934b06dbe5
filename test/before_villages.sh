#!/usr/bin/env bash
# Opens a data folder that was written before there were villages, and puts its one kit in one. The
# space that the store sets aside in advance was left out of the copy.
set -eu
cp -r "$(dirname "$0")/before_villages" data
chmod -R go-rwx data

coproc "$PROGRAM" --port "$PORT"
server=$COPROC_PID
trap 'kill "$server"; wait "$server"' EXIT
read -r -u "${COPROC[0]}" _listening

exec 3<>"/dev/tcp/127.0.0.1/$PORT"
printf 'KITS\nJOIN rahima char\nKITS\nDAYS rahima 2027-01-01 2027-01-01\nQUIT\n' >&3
cat <&3 >replies

diff - replies <<'END'
OK 1
rahima usable_ah=30.000 panel_a=2.800 daily_ah=9.000 cutoff_v=11.600 reconnect_v=12.600 float_v=13.400 full_v=14.100 gap_min=30 idle_a=0.040 readings=3
OK kits=1
OK 1
rahima usable_ah=30.000 panel_a=2.800 daily_ah=9.000 cutoff_v=11.600 reconnect_v=12.600 float_v=13.400 full_v=14.100 gap_min=30 idle_a=0.040 village=char readings=3
OK 1
2027-01-01 readings=1 missing_min=1430 open_ah=15.000 in_ah=0.000 out_ah=0.200 correction_ah=0.000 close_ah=14.800 estimate=guess charging=unknown use=unknown evening=unknown
OK
END
