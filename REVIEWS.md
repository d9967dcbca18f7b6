# Reviews

## 2027-01-07, at f180a18
Two bugs and a slip in a message. None gave a wrong height image or volume, a panic or lost data.

**Tried,** with the built program:
- 7,667 random jobs with smooth curves, uneven stretching, `on`, zones, channels, lettering and a thickness.
  Their files were decoded separately, and checked for the minimum, the slopes, the volume, the thin spots
  and, where there was no lettering, the mirror. Each matched a job with its depths retyped.
- The edges of `thickness`, of 65.535 mm and of the image's size, and the largest image at 200% (17 s).
- Odd numbers, names and encodings, figures with no area, and a job cut short at every third byte.
- A job from a pipe, a job in the output folder, a linked folder, a failed write and two runs at once.
- Jobs of many shapes, many curved grooves and 100,000 copies of a text.

The jobs below begin with these lines, unless they give their own:

    pixel 0.1 base 5 minimum 2 thin 3 smallest-lug 25
    outline slope 6 0,0 40,0 40,40 0,40
    size 5 length 40

### Bugs
**1. Separate shapes that are `on` a repeated one take minutes, where seconds would do.** This is a fine
texture of studs, with each stud's tip listed by itself, as it has to be if the tips are to differ:

    python3 - > job.tread <<'END'
    rows = 272
    print("pixel 0.02 base 5 minimum 2 thin 3 smallest-lug 0.1")
    print("outline slope 6 0,0 100,0 100,280 0,280 size 42 length 280")
    print(f"raised stud depth 1 slope 10 circle 0.7 at 2,2 repeat 96 by 1,0 repeat {rows} by 0,1")
    for i in range(96):
        for k in range(rows):
            print(f"raised tip{i}-{k} depth 0.3 on stud slope 10 circle 0.4 at {2+i},{2+k}")
    END

It should take a second or two. README.md says that 100,000 separate shapes take time in proportion, and
with `depth 1.3` in place of `depth 0.3 on stud`, the same height image takes 1.5 s. It took 116 s for
this one size, and twice the studs take four times as long:

| `rows` | Tips | With `on stud` | With `depth 1.3` |
|-|-|-|-|
| 68 | 6,528 | 7.4 s | 0.5 s |
| 136 | 13,056 | 29 s | 0.7 s |
| 272 | 26,112 | 116 s | 1.5 s |

**2. A groove that misses the sole is reported as held at the minimum.** This is minor.

    sunken g depth 4 slope 10 circle 4 at 43,20

The report should say `held at the minimum thickness: 0`. NOTES.md says that a groove just outside the
outline "cuts nothing, and isn't listed", and this sole is a plain 5 mm all over. It says
`held at the minimum thickness: 1` and lists `g`, though it finds no thin spot.

**3. The message for `thickness 70 %`, with a space, lacks the word "thickness".** This is very minor. The
ticket asks for that word for anything but a whole number from 25 to 200, and `70%` gets it. With
`size 5 length 40 thickness 70 %`, the job is rightly refused and the line is right, but the message is
``expected `raised` or `sunken`, but found `%` ``.

### For the owner to decide
Each of these follows the written rules, but could spoil a mold. The report gives no warning of the first five.
- **A shape `on` a lug still stands where an earlier groove has cut that lug away.** This leaves a pin that's
  2 mm wide and 5 mm tall in the groove, where a pip of 1 mm was asked for. Over a channel, it would be removed.

      raised pad depth 4 slope 5 polygon 5,5 35,5 35,35 5,35
      sunken g depth 4 on pad slope 5 line 4 20,0 20,40
      raised pip depth 1 on pad slope 5 circle 2 at 20,20
- **A groove that has no room in its zone vanishes,** where a lug would be listed as having nothing left.
  `sunken g depth 2.5 slope 30 line 1 5,20 35,20 within line 2 5,20 35,20` leaves a plain sole.
- **A shape that's `on` a pad can fill the pad's channels.** This channel's floor is at 6.594 mm, and not 5:

      raised pad depth 2 slope 5 polygon 5,5 35,5 35,35 5,35 less line 1.5 20,0 20,40
      raised cap depth 2 on pad slope 20 polygon 5,5 35,5 35,35 5,35
- **Slivers between grooves aren't judged,** as README.md says. On the 4 mm pad above,
  `sunken g depth 4 on pad slope 5 line 2 18,0 18,40 repeat 2 by 3,0` leaves a fin whose top is 0.4 mm wide.
- **A channel that's one pixel wide doesn't divide a lug at a slant,** as NOTES.md says. With
  `narrowest-lug 2`, `raised p depth 2 slope 10 polygon 5,5 35,5 35,35 5,35 less line 0.5 0,28 12,40` has its
  small corner removed at `pixel 0.1`, and kept at `pixel 0.5`.
- **In a thin size, recessed lettering can stand above the plain sole,** where it would wear off. At
  `thickness 44`, a plate of depth 1.2 is held at 2 mm, so lettering of depth 1 that's raised on it reaches
  2.44 mm, on a sole of 2.2. The report lists the plate as held, and says nothing of the lettering.
- **A dimple outlives its lug,** as NOTES.md says. The lug here is removed and listed, but a pit of 1 mm stays:

      raised p depth 2 slope 5 polygon -5,18 3,18 3,22 -5,22
      sunken g depth 3 on p slope 5 circle 2 at 1.8,20

Also, a shape may be named `côté` but not `Éperon`, which is refused as not beginning with a letter.

## 2027-01-07, at 70bcf43
Three more bugs. The first leaves a lug off some sizes. No panic and no lost data. The code hasn't changed
since the review above, so its bugs are still open.

**Tried,** with the built program, where that review didn't look:
- One design through eleven sizes, with shapes that share an edge with the shape that they're `on`.
- Closed grooves that are narrower than a pixel, bevels along the rim, and an outline with a slit.
- Lettering of exactly 7 and 14 pixels at 15 pixel sizes, and numbers near the limits of floating point.
- Options in any order, odd output folders, a limit on file size, and 21 runs that were sent a signal partway.
- Times for gentle slopes, lines of 5,000 points, fine hatching, pads full of holes, a chain of 1,000 `on`s,
  separate shapes with a channel each, 98,800 thin spots and 100,000 shapes on one line.

The jobs below begin with these lines, and `size 5 length 40`, unless they give their own:

    pixel 0.1 base 5 minimum 2 thin 3 smallest-lug 25
    outline slope 6 0,0 40,0 40,40 0,40

### Bugs
**1. A lug that's flush with a slanting edge of the lug under it is removed in some sizes, and kept in others.**
This cap is the last fifth of the pad's point, so it's wholly on the pad, and far from the outline:

    size 38 length 38  size 40 length 40  size 42 length 42
    raised pad depth 3 slope 10 polygon 5,15 35,20 5,25
    raised cap depth 1 on pad slope 10 polygon 29,19 35,20 29,21

The cap should stand at 9 mm in every size, since nothing overhangs, and README.md says that "a lug that
nothing trims is always kept". Size 40 has it. Sizes 38 and 42 have nothing above 8 mm, and list it as
removed, as in `cap: 6.660 mm2 at pixel 336,211`. So the report does say so, but the sizes' treads differ.
- With such a cap on a corner of 300 random triangles, in eleven sizes each, it was removed 600 times
  in 3,300, and 175 of the designs lost it in at least one size.
- It can take single copies out of a pattern. In examples/trail.tread, put this in place of `dimple`. Size 36
  then loses `cap[3,1]`, in the middle of the sole, and the other five sizes keep it.

      raised cap depth 1 on climber slope 14 polygon -47.7,160.9 -45,158 -42.3,160.9 -45,163
        repeat 5 by 22,0 repeat 7 by 0,17

**2. Separate shallow shapes with gentle walls take minutes, where seconds would do.** These are 8,385
dimples, each 1.4 mm across, and the heel is at least 35 mm from them. Nothing is `on` anything.

    python3 - > job.tread <<'END'
    print("pixel 0.01 base 5 minimum 2 thin 3 smallest-lug 25")
    print("outline slope 6 0,0 100,0 100,280 0,280 size 42 length 280")
    print("raised heel depth 6 slope 10 polygon -5,-5 105,-5 105,50 -5,50")
    for i in range(65):
        for k in range(129):
            print(f"sunken d{i}-{k} depth 0.1 slope 80 circle 0.3 at {2+1.5*i},{86+1.5*k}")
    END

It should take a few seconds. Written as one dimple with `repeat 65 by 1.5,0 repeat 129 by 0,1.5`, the same
height image takes 3.2 s. It took 156 s for this one size. At `pixel 0.02` it takes 38 s, against 4.2 s with
dimples of `slope 60` and 0.5 s with `slope 10`. README.md doesn't say that a slope costs time.

**3. A closed groove that's just under a pixel wide can have a break in it.** This is minor.

    pixel 0.5 base 5 minimum 2 thin 3 smallest-lug 25
    outline slope 6 0,0 40,0 40,40 0,40 size 5 length 40
    sunken g depth 1 slope 10 line 0.45 15.4,11.3 26.9,12.9 28.8,24.3 18.6,29.7 10.3,21.7 15.4,11.3

The ring should be whole. NOTES.md says that a figure gets more pixels where it would otherwise break, and
the narrower `line 0.4` does get them there. The right sole's floor stops at pixel 33,58 and starts again at
35,57, with a dam of the full 5 mm between them. Of 400 random rings under a pixel wide, 18 were open.

### For the owner to decide
Each of these follows the written rules, but could spoil a mold. The report gives no warning of any.
- **A shallow groove with gentle walls shaves lugs that are well away from it.** This dish meets the plain
  sole 5 mm short of the heel, yet none of the heel's 9 mm top is left. It slopes from 7.1 mm down to about
  5.9. NOTES.md says that a wall goes on past its level, but README.md doesn't.

      raised heel depth 4 slope 5 polygon 5,5 35,5 35,12 5,12
      sunken dish depth 0.3 slope 80 line 2 5,20 35,20
- **A bevel on a lug's rim can be cut in a thin size, and vanish in a thicker one.** NOTES.md asks only that
  its floor overlap the sole, but it has to reach past the outline's slope too. Here size 5 is beveled,
  and size 6 has the same height image as with no bevel:

      outline slope 20 0,0 40,0 40,40 0,40  size 5 length 40 thickness 60  size 6 length 40
      raised heel depth 4 slope 20 polygon -5,-5 45,-5 45,30 -5,30
      sunken bevel depth 2 on heel slope 70 polygon -5,-5 45,-5 45,0.6 -5,0.6
- **A lug's wall jumps a slit in the outline,** as in a split toe. This lug is all on one toe, and leaves a
  sharp ridge that's 1.5 mm high on the other:

      outline slope 6 0,0 40,0 40,40 21,40 21,15 19,15 19,40 0,40  size 5 length 40
      raised p depth 4 slope 45 polygon 8,22 19,22 19,34 8,34
