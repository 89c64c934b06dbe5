# Written before there were villages. Its one kit is put in one.
> KITS
OK 1
rahima usable_ah=30.000 panel_a=2.800 daily_ah=9.000 cutoff_v=11.600 reconnect_v=12.600 float_v=13.400 full_v=14.100 gap_min=30 idle_a=0.040 readings=3
> JOIN rahima char
OK kits=1
> KITS
OK 1
rahima usable_ah=30.000 panel_a=2.800 daily_ah=9.000 cutoff_v=11.600 reconnect_v=12.600 float_v=13.400 full_v=14.100 gap_min=30 idle_a=0.040 village=char readings=3
> DAYS rahima 2027-01-01 2027-01-01
OK 1
2027-01-01 readings=1 missing_min=1430 open_ah=15.000 in_ah=0.000 out_ah=0.200 correction_ah=0.000 close_ah=14.800 estimate=guess charging=unknown use=unknown evening=unknown
> QUIT
OK
