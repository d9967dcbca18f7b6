# Shoe Tread Relief

Draws raised lugs, grooves and lettering into a sixteen-bit height image, with sloping walls so that
the sole can leave its mold. One design gives a right and a left sole in every size.

    stet build -o tmp/tread
    tmp/tread examples/trail.tread tmp/soles
    tmp/tread examples/trail.tread tmp/soles --size 42
    tmp/tread examples/blocks.tread tmp/boots    # pads cut into blocks, and a zone of studs

It prints a line for each size, and writes these files. Soles are seen from below, toe up.

| File | What it holds |
|-|-|
| `size-42-right-height.png` | The height image. Each pixel is a thickness in micrometers, and 0 is outside the sole |
| `size-42-right-relief.png` | A shaded view of it |
| `size-42-right-thin.png` | The map of thin spots, which are amber, or red where they're down to the minimum |
| `size-42-left-….png` | The same three for the left sole |
| `size-42-report.txt` | The volumes, the thin spots, the grooves held at the minimum, the lugs removed and any spoiled lettering |

It exits with 1 for a mistake in the job, 2 for a wrong option or a job it can't read, and 3 if it can't
write. Thin spots, removed lugs and spoiled lettering are findings, and not failures.

## A job
Lengths are in millimeters. The design is a right sole seen from below, with y running toward the toe.
Its parts come in this order. Line breaks count as spaces, and `#` begins a comment.

    pixel 0.1         # the side of a pixel
    base 5            # the plain sole's thickness
    minimum 2         # grooves stop here
    thin 3            # anything thinner is a thin spot
    smallest-lug 25   # a trimmed lug needs this many square millimeters of top
    narrowest-lug 2   # and room on that top for a disc this wide; leave it out to judge only area

    outline slope 6 smooth 0,0 35,30 30,120 50,210 10,280 -50,200 -35,30

    size 28 length 180 width 72 thickness 70
    size 38 length 253 width 96
    size 42 length 280             # with no width, it keeps the design's proportions

    raised stud depth 4 slope 12 circle 12 at -45,150 repeat 6 by 18,0 repeat 7 by 0,18
    raised heel depth 4 slope 12 polygon -50,-10 50,-10 50,50 -50,50
    sunken sipe depth 2 on heel slope 10 line 1.5 smooth -50,30 0,20 50,30
    sunken mark depth 1 slope 15 text "EU {size}" height 8 at -5,95 turn 90

Each size stretches the outline and the shapes together, and keeps their slopes. It keeps the base and the
depths too, unless it ends with `thickness PERCENT`, a whole number from 25 to 200. Then the base and every
depth, lettering's too, are that percent of the job's. Each is rounded by itself to the nearest micrometer,
with halves going up, and is at least one. So at 70, a base of 5 is 3.5 mm, and a lug of depth 4 stands at
6.3. Walls are set back and lugs are judged at those depths, and the first line of the size's report ends
with `, thickness 70%`. No other number is scaled, so a thinner size may have more thin spots, and more
grooves held at the minimum. A size that would be over 65.535 mm thick, or whose plain sole would be under
the minimum, is a mistake in the job, and no files are written for any size.

Shapes are drawn in order, and each is written as:

    raised|sunken NAME depth MM [on NAME] slope DEGREES FIGURE [repeat COUNT by X,Y]...
      [within FIGURE [repeat COUNT by X,Y]...] [less FIGURE [repeat COUNT by X,Y]...]...

- **The figure** is the shape's flat face, and its walls spread outward from there. It's one of
  `polygon [smooth] POINTS`, `line WIDTH [smooth] POINTS`, `circle DIAMETER at X,Y` and
  `text "TEXT" height MM at X,Y [turn DEGREES]`. `smooth` draws a curve through the points.
- **The depth** is from the plain sole, or `on` the face of an earlier shape that isn't text.
- **The slope** is the wall's lean from the vertical, from 0.1 to 89 degrees. A wall comes out up to 3.1%
  gentler than that. The outline's slope is for the lugs that it cuts through.
- **Text** is centered on its point, and may have capitals, digits, spaces, `. - + /` and `{size}`.
- **A lug** is any raised figure but text. The report numbers its copies from 1, as in `stud[2,5]`.
- **A zone,** after `within`, keeps the shape to one part of the sole, and **a channel,** after `less`, is
  left out of it. Each is a polygon, a line or a circle with repeats of its own, and holds back only that
  shape. Lettering can't have one, or be one.

The sole outside a shape's zone, or in its channels, is its *clear ground*. The face is set back so that
its walls have covered their whole depth by there, and so a channel's drawn width is its floor. A copy that
covers none of the sole inside its zone is left out, and isn't listed.

A lug may be trimmed by the outline, by its clear ground or by a shape that it's `on`. It's also trimmed
wherever earlier grooves, by floor or wall, have cut that shape's face below its level. A groove that the
face was raised over doesn't count, and lettering neither trims nor is trimmed this way.

Each piece is then judged by itself, and one that's too small or too narrow is removed from both feet and
listed. `narrowest-lug` is from 0.001 to 65.535, is the same in every size, and is rounded up to whole
pixels. A piece's line in the report gives its area, which is rounded down but shows as at least 0.001. Then
comes `, too narrow` if it has the area but not the width, and `, part of it stays` if another piece of the
same copy is kept. A lug that nothing trims is always kept. The judging has two limits:
- Pieces are judged whole, so a thin tail on a sound block stays.
- Later grooves don't divide a lug, so the slivers between them aren't judged. Cut blocks with channels.

A lug that's drawn within the shape it's `on` isn't trimmed by that shape in any size, even if they share an
edge. **To allow for rounding, a lug's very edge may be up to 2.25 pixels off the face,** and it's then drawn
whole. Its very edge is its corners, and those of its pixels whose centers are within a quarter of a pixel
of its sides. The 2.25 is to the center of one of the face's pixels, both across and along the sole. So an
overhang of under four pixels may go untrimmed, and one of four or more never does.

Two things may surprise you:
- A repeated point in a `smooth` curve makes a corner. Many exports end an outline with its first point
  again, so leave that one out if the outline should close smoothly.
- Two texts side by side swap places on the left sole, since each goes to the mirror of its own place.
  "EU" beside "42" becomes "42" beside "EU", so write words that belong together as one text.

The design and each size can be 65.535 mm thick, an image 40,000 pixels a side, and a shape, a zone or a
channel repeated to 100,000 copies.

On four cores, the trail example's six sizes take 0.3 s. One size at 0.01 mm, which is 290 megapixels a
foot, takes 4 s and 1.6 GB, and the largest image takes 21 s and 7 GB. Each different depth costs one
more pass over the image, so 3,000 of them at 0.02 mm take about 25 s. So does each shape with a zone:
1,000 of those at 0.1 mm take 2.5 s. Judging width can double the time of the largest image, if it's all
slanting strips that are just too narrow for the widest disc.

At 0.02 mm, 26,112 separate tips on a repeated stud take 2 s, and so do 8,385 separate dimples of slope 80.
A wall runs on into any taller lug or deeper groove that it can reach, and costs more where it might. So
those dimples take 11 s if they start 6 mm from a tall heel.

## What's proved
These are about the height images in memory, in any run that gets as far as making them. The steps
before and after that are only tested:
- reading the job, which includes turning the design's depths into levels;
- finding the pixels that the outline and each figure cover, and how far each slope climbs in a pixel;
- writing the pictures, and the wording and counts in the report.

A shape's *face* is a lug's top or a groove's floor, and its *level* is the sole's thickness there.
- **Thickness.** Scaling a job gives its base and every depth that percent, rounded as above. Each face is
  then its depth from the scaled plain sole, or from the scaled face that it's `on`, unless it's a groove
  that stops at the minimum. Neither the plain sole nor any face is under the minimum, and nothing else in
  the job changes. That each size is drawn at its own percent, and that no size is refused needlessly, is
  only tested.
- **The minimum.** On both soles, with or without lettering, there's no rubber outside the outline, and
  at least the minimum everywhere inside it.
- **The mirror.** With no lettering, the left sole is the exact mirror of the right. With lettering, it's
  the mirror at every pixel that the lettering's walls can't reach on either foot, even if they ran all the
  way down to the minimum, or up to the job's highest level. That reach is counted in rows or columns.
  Where the lettering goes, and that it reads correctly, is only tested.
- **Walls.** Along rows and columns, drawing a shape makes nothing steeper than that shape's own slope,
  rounded up to a micrometer a pixel. So no wall is steeper than the steepest slope in the job. Other
  directions are only tested. The sole's own side isn't one of these walls: it's upright, with no slope,
  up to the plain sole's thickness.
- **Faces.** Every face, lettering's too, stays where the outline's slope leaves room for it. All of a face
  reaches its level when it's drawn, though a later shape may change it.
- **Shapes on others.** Lettering that's raised on a shape stays on that one's face, and on what's kept of
  every lug under that. A lug stays within two rows and columns of each of those. No pixel of its top is on a
  part of the face that a groove had cut below its level. Those shapes take no pixel from its top that's on
  all of their faces and isn't cut. The allowance for rounding is only tested, and so it's only tested that a
  lug which shares an edge with a face is kept.
- **Clear ground.** It's just the pixels of the sole that are outside every copy of a shape's zone, or in
  a copy of one of its channels. There, a raised shape lifts nothing above the level that its depth is
  measured from, and a sunken one cuts nothing below it. Other shapes still may. A face is set back from
  its clear ground no further than its wall needs.
- **Lugs.** A lug that nothing trims is kept. Each piece of a trimmed one is kept if it has the area, and
  room for the disc of any `narrowest-lug`, and is removed if not. A removed piece isn't drawn, and nor are
  its walls. The report has a line for each removed piece, and for each lug with nothing left, unless that
  copy covers none of the sole inside its zone. Finding which pixels connect into a piece, measuring its
  area and turning `smallest-lug` into pixels are only tested. So is that nothing else is listed.
- **The volume,** before it's rounded for the report, is the sum of the image's pixels times a pixel's area.
- **Thin spots** cover just the pixels of the sole that are under `thin`, and those are just the
  thicknesses that the map marks. Listing the spots and painting the map is only tested.

## What's only tested
- On generated jobs, both height images, the thin maps and the report's findings agree with a plain
  version that works a pixel at a time (src/plain.tests). The jobs are small, and have polygons,
  straight lines, circles, lettering, repeats, `on`, zones, channels, a narrowest lug and a thickness,
  but no smooth curves or uneven stretching.
- On those jobs, a size with a thickness has the files of a job with its base and depths retyped, apart
  from the percent in its report. Another size's thickness changes none of its files, and nor does 100.
- On those jobs, no shape adds a wall that's steeper than its own in degrees, between any pixels up to two
  rows and columns apart, except where the outline's slope cuts it.
- Each glyph matches a picture of its character. On generated jobs with any characters, angle and
  stretch, lettering that isn't listed as spoiled is whole and clear, and reads correctly on both soles.
- Any one polygon, line or circle, however narrow, smooth or stretched, comes out in one piece. It
  strays less than a pixel from the figure, and a narrow tip ends less than three pixels short.
- A polygon, line or circle that touches the edge of the shapes under it from within is kept whole, at any
  angle and stretch. If it's moved four pixels outward, it's trimmed.
- Scan conversion, and the distances that walls are made from, agree with plain versions.
- Reading the job, curves, grading, the relief picture, the PNG files and the order in which files are
  written. test/example.py decodes the examples' files with Python's zlib, and checks the rules on them.
- Two runs into one folder don't mix their files, and 100,000 separate shapes take time in proportion.
  So do textures of shapes that are `on` others, with or without grooves. Short, gentle walls that are clear
  of taller ones take about as long as steep ones.

## What's checked as it runs
That each face lies within the image, that no shape's level is under the minimum, and that a wall's
longer steps cost enough more than its straight one. So are the indexes and sums that aren't proved
safe. If any of those failed, the program would stop before it wrote that size's files.
