# The bits of the farm that farm_log.stet simulates.
# bit  name              priority  consequences
0      generating        -
1      yawing            -
2      pitching          -
3      oil_pump          -
4      nacelle_fan       -
5      converter_fan     -
6      heater            -
7      curtailed         -
8      door_open         -
9      ice_sensor        -
10     vane_mismatch     -
11     filter_warning    -
16     grid_loss         1         converter_trip pitch_battery
17     overspeed         1         pitch_feathered
18     gearbox_hot       2         generator_off
19     generator_hot     2         generator_off
20     tower_vibration   1         pitch_feathered
21     hydraulics_low    3         brake_applied
22     yaw_fault         4         pitch_feathered
23     cable_twist       4         yaw_fault
24     icing             5         pitch_feathered
25     high_wind         5         pitch_feathered
26     emergency_stop    0         safety_chain
27     service_key       6         safety_chain
40     safety_chain      2         converter_trip pitch_feathered
41     converter_trip    3         generator_off
42     pitch_battery     4         pitch_feathered
43     generator_off     6         breaker_open pitch_feathered
44     breaker_open      7
45     pitch_feathered   7         rotor_idle
46     rotor_idle        8         brake_applied
63     brake_applied     9
