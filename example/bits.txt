# bit  name            priority  consequences
0      generating      -
1      yawing          -
4      grid_loss       1         converter_trip pitch_battery
5      converter_trip  3         brake_applied
6      pitch_battery   4
7      gearbox_hot     2         brake_applied
8      overspeed       1         0x240   # bits 6 and 9
9      brake_applied   9
