# Written before there were swaps. One of its two kits is given a swap.
> KITS
OK 2
karim usable_ah=12.000 panel_a=2.800 daily_ah=9.000 cutoff_v=11.600 reconnect_v=12.600 float_v=13.400 full_v=14.100 gap_min=15 idle_a=0.030 readings=0
rahima usable_ah=30.000 panel_a=2.800 daily_ah=9.000 cutoff_v=11.600 reconnect_v=12.600 float_v=13.400 full_v=14.100 gap_min=30 idle_a=0.040 village=char readings=2
> SURVEY char
OK 1
rahima verdict=unknown dark=0 lit=0 full=0 unchecked=0 from=2027-01-01 to=2027-01-02
> SWAP rahima 2027-01-02T00:00:00+06:00
OK
> KITS
OK 2
karim usable_ah=12.000 panel_a=2.800 daily_ah=9.000 cutoff_v=11.600 reconnect_v=12.600 float_v=13.400 full_v=14.100 gap_min=15 idle_a=0.030 readings=0
rahima usable_ah=30.000 panel_a=2.800 daily_ah=9.000 cutoff_v=11.600 reconnect_v=12.600 float_v=13.400 full_v=14.100 gap_min=30 idle_a=0.040 village=char swapped=2027-01-02T00:00:00+06:00 readings=2
> QUIT
OK
