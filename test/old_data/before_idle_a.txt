# Written before there was an idle_a. It has one kit and three readings, of which one is at 5 V.
> KITS
OK 1
rahima usable_ah=30.000 panel_a=2.800 daily_ah=9.000 cutoff_v=11.600 reconnect_v=12.600 float_v=13.400 full_v=14.100 gap_min=30 idle_a=0.030 readings=3
> DAYS rahima
OK 2
2027-01-01 readings=1 missing_min=1430 open_ah=15.000 in_ah=0.000 out_ah=0.200 correction_ah=0.000 close_ah=14.800 estimate=guess charging=unknown use=unknown evening=unknown
2027-01-02 readings=1 missing_min=1435 open_ah=14.800 in_ah=0.000 out_ah=0.100 correction_ah=0.000 close_ah=14.700 estimate=guess charging=unknown use=unknown evening=unknown
> CHECK rahima
OK 6
verdict unknown from=2027-01-01 to=2027-01-02
evenings lit=0 dark=0 unknown=2
panel enough=0 weak=0 unknown=2 dark_after_weak=0
battery unknown
load normal=0 heavy=0 unknown=2 dark_after_heavy=0
doubted readings=1 last=2027-01-01T23:55:00+06:00
> QUIT
OK
