pixel 0.1         # each pixel is 0.1 mm square
base 5            # the sole is 5 mm thick before anything is drawn on it
minimum 2         # no groove may leave less than 2 mm
thin 3            # report any place that's under 3 mm thick
smallest-lug 25   # remove a lug that's cut down to under 25 square mm

outline slope 6 smooth 0,0 35,30 30,120 50,210 10,280 -50,200 -35,30

size 38 length 253
size 42 length 280

raised stud depth 4 slope 12 circle 14 at -30,175 repeat 3 by 28,0 repeat 4 by 0,28
raised heel depth 4 slope 12 polygon -50,-10 50,-10 50,55 -50,55
sunken hinge depth 3.5 slope 20 line 3 -60,150 60,150
sunken mark depth 1 slope 15 text "EU {size}" height 8 at -5,95
