# Shoe Tread Relief

This command fits one tread pattern to every size of a shoe, for making the soles' molds. You give it a
*job*, which is a text file with the sole's outline, its sizes and a list of shapes. A shape is a raised
block called a *lug*, a sunken *groove*, or lettering. Every shape gets sloping walls, so that the sole can
leave its mold.

For each size, the command draws a right and a left sole as sixteen-bit *height images*, in which each pixel
is the rubber's thickness. It also reports how much rubber the soles take, and where they're thin.

## A first job
This is examples/first.tread. Its lengths are in millimeters, and its slopes are in degrees from upright.

    pixel 0.1         # each pixel is 0.1 mm square
    base 5            # the sole is 5 mm thick before anything is drawn on it
    minimum 2         # no groove may leave less than 2 mm
    thin 3            # report any place that's under 3 mm thick
    smallest-lug 25   # remove a lug that's cut down to under 25 square mm

    outline slope 6 smooth 0,0 35,30 30,120 50,210 10,280 -50,200 -35,30

    size 38 length 253
    size 42 length 280

    raised stud depth 4 slope 12 circle 14 at -30,175 repeat 3 by 28,0 repeat 4 by 0,28
    raised heel depth 4 slope 12 polygon -50,-10 50,-10 50,55 -50,55
    sunken hinge depth 3.5 slope 20 line 3 -60,150 60,150
    sunken mark depth 1 slope 15 text "EU {size}" height 8 at -5,95

It asks for twelve round studs, a raised heel, a groove for the sole to bend at, and the size in sunken
letters. From the top of the project, build the program and run the job:

    stet build -o tmp/tread
    tmp/tread examples/first.tread tmp/soles

It prints a line for each size. The two counts of thin spots are the right sole's and the left's.

    size 38: right 105.920 cm3, left 105.919 cm3, lugs removed 1, thin spots 1 and 1
    size 42: right 129.683 cm3, left 129.682 cm3, lugs removed 1, thin spots 1 and 1

Open tmp/soles/size-42-right-relief.png to see the sole. Its report is tmp/soles/size-42-report.txt:

    size 42: 280.0 x 104.3 mm
    images: 1045 x 2802 pixels of 0.100 mm
    right volume: 129.683 cm3
    left volume: 129.682 cm3

    right thin spots: 1
      327.200 mm2 at pixel 455,1302, down to 2.000 mm

    left thin spots: 1
      327.200 mm2 at pixel 589,1302, down to 2.000 mm

    held at the minimum thickness: 1
      hinge

    lugs removed: 1
      stud[1,4]: 14.990 mm2 at pixel 289,241

    lettering spoiled: 0

The hinge asked to cut 3.5 mm from a sole of 5, so it was held at the minimum of 2, which makes a thin spot.
The outline cut one stud at the toe down to under 25 square millimeters, so that stud was removed.

There are two fuller jobs to try. examples/trail.tread has shapes on other shapes, and examples/blocks.tread
has pads that are cut into blocks.

## Running it
    tmp/tread JOB OUT [--size NAME]...

This draws the job's sizes into the folder OUT, in the job's order. With `--size`, it draws only the sizes
that you name. Each size gets these files, in which the soles are seen from below with the toe up.

| File | What it holds |
|-|-|
| `size-42-right-height.png` | The height image. Each pixel is a thickness in micrometers, and 0 is outside the sole |
| `size-42-right-relief.png` | A shaded view of it |
| `size-42-right-thin.png` | The map of thin spots, which are amber, or red where they're down to the minimum |
| `size-42-left-….png` | The same three for the left sole |
| `size-42-report.txt` | The report |

After the volumes, a report lists four kinds of finding:
- A *thin spot* is a connected area where the rubber is thinner than the job's `thin`.
- A sunken shape is *held* if the minimum stopped it short of its depth.
- A lug is *removed*, from both soles, if too little of it fits. The section on trimming says more.
- Lettering is *spoiled* if it's cut off, covered, level with something that it touches, or too fine for
  the pixels. It's still drawn.

A pixel in a report is counted from the top left of that foot's images. For a removed lug, it's the right
foot's.

Findings aren't failures, so the command still exits with 0. It exits with 1 for a mistake in the job, with 2
for a wrong option or a job that it can't read, and with 3 if it can't write.

## Writing a job
A job describes the *design*, which is one right sole seen from below. A point is written `X,Y`, with y
running toward the toe. Line breaks count as spaces, and `#` begins a comment. The settings come first, then
the outline, the sizes and the shapes.

### Settings
They come in this order, and only the last may be left out.

| Setting | What it gives |
|-|-|
| `pixel MM` | The side of a pixel |
| `base MM` | The thickness of the *plain sole*, which is the sole before any shape is drawn |
| `minimum MM` | The thickness that sunken shapes stop at |
| `thin MM` | The thickness under which rubber is a thin spot |
| `smallest-lug AREA` | The square millimeters of top that a lug needs, once part of it has been cut off |
| `narrowest-lug MM` | The width of a disc that has to fit on that top too, from 0.001 to 65.535 |

### The outline
    outline slope DEGREES [smooth] POINTS

The points are joined by straight lines, or with `smooth`, by a curve. The sole's side is upright as far as
the plain sole's thickness. The slope is for the lugs above that, where the outline cuts through them.

### Sizes
    size NAME length MM [width MM] [thickness PERCENT]

A size stretches the outline and all the shapes together, and keeps their slopes. With no width, it keeps
the design's proportions. With one, circles and lettering are stretched unevenly along with the rest.

A size keeps the base and the depths too, unless it has a `thickness`, which is a whole number from 25 to
200. Then the base and every depth, lettering's too, are that percent of the design's. So at 70, a base of 5
is 3.5 mm, and a lug of depth 4 stands at 6.3. The size is drawn as if you had retyped those numbers, and
the first line of its report ends with `, thickness 70%`. No other setting is scaled, so a thinner size may
have more thin spots, and more grooves that are held.

A size that would be over 65.535 mm thick, or whose plain sole would be under the minimum, is a mistake in
the job. No files are then written for any size.

### Shapes
    raised|sunken NAME depth MM [on NAME] slope DEGREES FIGURE [repeat COUNT by X,Y]...
      [within FIGURE [repeat COUNT by X,Y]...] [less FIGURE [repeat COUNT by X,Y]...]...

A shape has a flat *face*, such as a lug's top or a groove's floor, and its walls spread outward from there.
Its *level* is the sole's thickness at that face. Shapes are drawn in order, so a later one can cut or cover
an earlier one. Where they overlap, their depths don't add up.

- **The depth** is measured from the plain sole, or `on` the face of an earlier shape that isn't lettering.
- **The slope** is the wall's lean from upright, from 0.1 to 89 degrees. A larger number is a gentler wall.
- **The figure** is the form of the face. It's one of `polygon [smooth] POINTS`, `line WIDTH [smooth] POINTS`,
  `circle DIAMETER at X,Y` and `text "TEXT" height MM at X,Y [turn DEGREES]`. Text makes lettering, and any
  other figure makes a lug if it's raised, or a groove if it's sunken.
- **Text** is centered on its point, and may have capitals, digits, spaces, `. - + /` and `{size}`, which
  stands for the size's name. The left sole is the mirror of the right, but its lettering still reads correctly.
- **A repeat** makes copies, each one step further on, and two repeats make a grid. The report numbers the
  copies from 1, as in `stud[2,5]`.
- **A zone,** after `within`, keeps the shape to one part of the sole, and **a channel,** after `less`, is
  left out of the shape. Each is a polygon, a line or a circle, with repeats of its own. Lettering can't have
  one, or be one.

## Trimming
A face is *trimmed* when it loses a part that has no room. Three things trim it, in this order:
1. **The outline.** A face has to be inside it, and far enough in for the outline's slope to reach its level.
2. **Its clear ground,** which is the sole outside the shape's zone or in its channels. The face is set back
   so that its walls have covered their whole depth by there. So a channel's drawn width is that of its floor.
3. **What it stands on.** A shape that's raised `on` another has to be on that one's face, and on every lug
   that `on` leads down to from there. So it goes if the lug under it is removed. A lug is also trimmed wherever
   earlier grooves, by floor or wall, have cut the face that it's `on`. A groove that the face was raised over
   doesn't count, and lettering neither trims nor is trimmed this way.

A lug that nothing trims is always kept. A trimmed one may be left in several pieces, and each is judged by
itself. A piece is removed unless its top has the area of `smallest-lug`, and room for the disc of any
`narrowest-lug`. Grooves and lettering aren't judged.

A removed piece's line in the report gives its area. It goes on with `, too narrow` if the piece has the area
but not the width, and with `, part of it stays` if another piece of the same copy is kept. A lug with no room
at all is listed as `nothing left`. But if its shape has a zone, a copy that covers none of the sole inside
that zone isn't listed.

## Limits to know about
Some of these can spoil a mold with no warning in the report, so look at the relief pictures.

### Walls and lugs
- A gentle wall goes on past the level that its depth is measured from, into any taller lug or deeper groove
  that it can reach. So a shallow dish can shave a heel that's 5 mm away. Listing the dish first avoids that.
- A lug's wall can jump a slit in the outline, such as a split toe, and leave a ridge on the other side.
- A zone or a channel holds back only its own shape. So a shape that's `on` a pad can fill the pad's channels.
- A lug's pieces are judged whole, so a thin tail on a sound block stays.
- Later grooves don't divide a lug, so the slivers between them aren't judged. Cut blocks with channels.

### Grooves
- A groove that's `on` a lug is cut even if the lug is removed. So a dimple that's deeper than its lug is high
  outlives the lug, as a pit in the plain sole.
- A groove that has no room for its walls in its zone vanishes, and isn't listed as removed. So does a bevel
  along the rim, if its floor doesn't reach in past the outline's slope.
- A groove that misses the sole cuts nothing, but is still listed as held if it asks to go under the minimum.
- A closed groove that's just under a pixel wide can have a break in it.

### Lettering
- In a thin size, a sunken plate may be held at the minimum. Lettering that's raised on it can then stand above
  the plain sole.
- Two texts side by side swap places on the left sole, since each goes to the mirror of its own place.
  "EU" beside "42" becomes "42" beside "EU", so write words that belong together as one text.

### The job
- A shape's name has to begin with an unaccented letter, so `côté` will do and `Éperon` won't.
- A repeated point in a `smooth` curve makes a corner. Many drawing programs end an outline with its first
  point again, so leave that one out if the outline should close smoothly.
- The design and each size can be at most 65.535 mm thick, and an image at most 40,000 pixels a side. A shape,
  a zone or a channel can have at most 100,000 copies.

## Rounding and tolerances
- A wall comes out up to 3.1% gentler than its slope.
- With a `thickness`, the base and each depth are rounded separately to the nearest micrometer. Halves go up,
  and each is at least one micrometer.
- `narrowest-lug` is rounded up to whole pixels.
- A removed piece's area is rounded down, but shows as at least 0.001.

A lug that's drawn within the shapes under it isn't trimmed by them in any size, even if they share an edge.
To allow for rounding, its very edge may be up to 2.25 pixels off each of those faces, and it's then drawn
whole. Its *very edge* is its corners, and those of its pixels whose centers are within a quarter of a pixel
of its sides. The 2.25 is to the center of one of the face's pixels, both across and along the sole. So an
overhang of under four pixels may go untrimmed, and one of four or more never does. Each copy of a lug has
this allowance by itself, and lettering has none.

## How long it takes
These times are on four cores.

| Job | Time |
|-|-|
| The trail example's six sizes | 0.3 s |
| One size with a pixel of 0.01 mm, which is 290 megapixels for each foot | 4 s, in 1.6 GB |
| The largest image | 21 s, in 7 GB |
| 26,112 separate tips `on` a repeated stud, with a pixel of 0.02 mm | 2 s |
| 8,385 separate dimples of slope 80, with a pixel of 0.02 mm | 2 s |

Some things cost more:
- Each different depth takes one more pass over the image, so 3,000 of them at 0.02 mm take about 25 s.
- Each shape with a zone takes a pass too, so 1,000 of them at 0.1 mm take 2.5 s.
- A wall is slower where it might reach a taller lug or a deeper groove. The dimples above take 11 s if they
  start 6 mm from a tall heel.
- `narrowest-lug` can double the time of the largest image, if that's all slanting strips which are just too
  narrow for the widest disc.

## What's proved
`stet prove` shows that these rules hold for every job. They're about the height images in memory, in any
run that gets as far as making them. The steps before and after that are only tested:
- reading the job, which includes turning the design's depths into levels;
- finding the pixels that the outline and each figure cover, and how far each slope climbs in a pixel;
- writing the pictures, and the wording and counts in the report.

Each rule says which of its parts, if any, is only tested.
- **Thickness.** Scaling a job gives its base and every depth that percent, rounded as above. Each face is
  then its depth from the scaled plain sole, or from the scaled face that it's `on`, unless it's a groove
  that stops at the minimum. Neither the plain sole nor any face is under the minimum, and nothing else in
  the job changes. That each size is drawn at its own percent, and that no size is refused needlessly, is
  only tested.
- **The minimum.** On both soles, with or without lettering, there's no rubber outside the outline, and
  at least the minimum everywhere inside it.
- **The mirror.** With no lettering, the left sole is the exact mirror of the right. With lettering, it's
  the mirror at every pixel that the lettering's walls can't reach on either foot, even if they ran all the
  way down to the minimum, or up to the job's highest level. That reach is counted in rows or columns.
  Where the lettering goes, and that it reads correctly, is only tested.
- **Walls.** Along rows and columns, drawing a shape makes nothing steeper than that shape's own slope,
  rounded up to a micrometer a pixel. So no wall is steeper than the steepest slope in the job. Other
  directions are only tested. The sole's own side isn't one of these walls: it's upright, with no slope,
  up to the plain sole's thickness.
- **Faces.** Every face, lettering's too, stays where the outline's slope leaves room for it. All of a face
  reaches its level when it's drawn, though a later shape may change it.
- **Shapes on others.** Lettering that's raised on a shape stays on that one's face, and on what's kept of
  every lug under that. Those shapes take none of its pixels that are on all of their faces. A lug stays within
  two rows and columns of each of those faces, and no pixel of its top is on a part of the face it's `on` that a
  groove had cut. Those shapes take no pixel from its top that's on all of their faces and isn't cut. The
  allowance for rounding is only tested, and so is keeping a lug that shares an edge with a face.
- **Clear ground.** It's just the pixels of the sole that are outside every copy of a shape's zone, or in
  a copy of one of its channels. There, a raised shape lifts nothing above the level that its depth is
  measured from, and a sunken one cuts nothing below it. Other shapes still may. A face is set back from
  its clear ground no further than its wall needs.
- **Lugs.** A lug that nothing trims is kept. Each piece of a trimmed one is kept if it has the area, and
  room for the disc of any `narrowest-lug`, and is removed if not, with its true reason. A removed piece
  isn't drawn, and nor are its walls. The report has a line for each removed piece, and for each lug with
  nothing left, unless that copy covers none of the sole inside its zone. Finding which pixels connect into a
  piece, measuring its area and turning `smallest-lug` into pixels are only tested. It's also only tested that
  nothing else is listed.
- **The volume,** before it's rounded for the report, is the sum of the image's pixels times a pixel's area.
- **Thin spots** cover just the pixels of the sole that are under `thin`, and those are just the
  thicknesses that the map marks. Listing the spots and painting the map is only tested.

## What's only tested
`stet test --scripts` checks these on many jobs, but not on all.
- On generated jobs, both height images, the thin maps and the report's findings agree with a slow, simple
  version that works a pixel at a time (src/plain.tests). The jobs are small, and have polygons,
  straight lines, circles, lettering, repeats, `on`, zones, channels, a narrowest lug and a thickness,
  but no smooth curves or uneven stretching.
- On those jobs, a size with a thickness has the files of a job with its base and depths retyped, apart
  from the percent in its report. Another size's thickness changes none of its files, and nor does 100.
- On those jobs, no shape adds a wall that's steeper than its own in degrees, between any pixels up to two
  rows and columns apart, except where the outline's slope cuts it.
- Each glyph matches a picture of its character. On generated jobs with any characters, angle and
  stretch, lettering that isn't listed as spoiled is whole and clear, and reads correctly on both soles.
- Any one polygon, line or circle, however narrow, smooth or stretched, comes out in one piece. It
  strays less than a pixel from the figure, and a narrow tip ends less than three pixels short.
- A polygon, line or circle that touches the edge of the shapes under it from within is kept whole, at any
  angle and stretch. If it's moved four pixels outward, it's trimmed.
- The pixels that a polygon covers, and the distances that walls are made from, agree with simple versions.
- There are tests of reading the job, curves, stretching to a size, the relief picture, the PNG files and the
  order in which files are written. test/example.py decodes the examples' files with Python's zlib, and checks
  the rules on them. It also checks that the first job above runs as shown.
- Two runs into one folder don't mix their files, and 100,000 separate shapes take time in proportion.
  So do textures of shapes that are `on` others, with or without grooves. Short, gentle walls that are clear
  of taller ones take about as long as steep ones.

## What's checked as it runs
The program checks that each face lies within the image, that no shape's level is under the minimum, and that
a wall climbs enough more over a slanting step between pixels than over a straight one. It also checks the
indexes and sums that aren't proved safe. If any of those failed, it would stop before it wrote that size's
files.
