# A work boot's right sole, with pads cut into blocks and a zone of studs between them.
pixel 0.1
base 5
minimum 2
thin 3
smallest-lug 25
narrowest-lug 4

outline slope 6 smooth
  2,0  22,6  33,24  34,52  28,84  24,116  31,150  46,182  51,210  47,242  35,268  15,280
  -8,274  -29,254  -45,224  -52,192  -49,158  -42,124  -37,88  -35,52  -32,24  -19,6

size 38 length 253 width 96
size 42 length 280
size 46 length 307 width 110

# Each pad is drawn past the outline, and its channels cut it into blocks.
raised forefoot depth 4 slope 12 polygon -60,150 60,150 60,290 -60,290
  less line 2.5 -45,140 -45,290 repeat 6 by 18,0
  less line 2.5 smooth -60,161 0,169 60,161 repeat 7 by 0,18
raised heel depth 4.5 slope 12 polygon -40,-5 40,-5 40,62 -40,62
  less line 3 -11,-5 -11,70 repeat 2 by 23,0
  less line 3 -40,20 40,20 repeat 2 by 0,22

# The studs' grid covers the whole sole, and their zone keeps them to the arch.
raised stud depth 2.5 slope 15 circle 7 at -55,3 repeat 11 by 11,0 repeat 26 by 0,11
  within polygon smooth -33,88 -5,82 21,88 18,114 23,140 -8,144 -41,138 -36,112

sunken size-mark depth 0.8 slope 15 text "EU {size}" height 6 at -3,73
