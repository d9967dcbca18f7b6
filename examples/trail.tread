# A trail shoe's right sole, seen from below, drawn 280 mm long. The big toe is on the right.
pixel 0.1
base 5
minimum 2
thin 3
smallest-lug 25

outline slope 6 smooth
  2,0  22,6  33,24  34,52  28,84  24,116  31,150  46,182  51,210  47,242  35,268  15,280
  -8,274  -29,254  -45,224  -52,192  -49,158  -42,124  -37,88  -35,52  -32,24  -19,6

size 36 length 240 width 92
size 38 length 253 width 96
size 40 length 267 width 100
size 42 length 280
size 44 length 293 width 107
size 46 length 307 width 110

# The forefoot's chevrons point forward to climb, and the heel's point back to brake.
raised climber depth 4 slope 14
  polygon -54,148 -45,155 -36,148 -36,156 -45,163 -54,156
  repeat 5 by 22,0  repeat 7 by 0,17
sunken dimple depth 1.5 on climber slope 20
  circle 2 at -45,158.8
  repeat 5 by 22,0  repeat 7 by 0,17
raised brake depth 4.5 slope 14
  polygon -33,43 -24,36 -15,43 -15,51 -24,44 -33,51
  repeat 3 by 23,0  repeat 3 by 0,16
raised heel depth 4.5 slope 14 polygon -40,-5 40,-5 40,27 12,31 0,23 -12,31 -40,27
raised bumper depth 4 slope 14 polygon -30,268 -1,270 50,268 50,290 -30,290
sunken sipe depth 2 on heel slope 10 line 1.2 smooth -40,14 0,6 40,14 repeat 2 by 0,8

# This groove asks for more than the minimum allows.
sunken hinge depth 3.5 slope 20 line 2.5 smooth -55,137 -10,143 45,139

sunken plate depth 1.2 slope 35 polygon -31,104 16,104 15,128 -34,128
raised brand depth 1 on plate slope 20 text "RIDGE" height 9 at -8.5,116
sunken size-mark depth 0.8 slope 15 text "EU {size}" height 6 at -6,94
