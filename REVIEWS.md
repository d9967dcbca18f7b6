# Reviews

## 2027-01-07, at f180a18
Two bugs and a slip in a message. None gave a wrong height image or volume, a panic or lost data.

**Tried,** with the built program:
- 7,667 random jobs with smooth curves, uneven stretching, `on`, zones, channels, lettering and a thickness.
  Their files were decoded separately, and checked for the minimum, the slopes, the volume, the thin spots
  and, where there was no lettering, the mirror. Each matched a job with its depths retyped.
- The edges of `thickness`, of 65.535 mm and of the image's size, and the largest image at 200% (17 s).
- Odd numbers, names and encodings, figures with no area, and a job cut short at every third byte.
- A job from a pipe, a job in the output folder, a linked folder, a failed write and two runs at once.
- Jobs of many shapes, many curved grooves and 100,000 copies of a text.

The jobs below begin with these lines, unless they give their own:

    pixel 0.1 base 5 minimum 2 thin 3 smallest-lug 25
    outline slope 6 0,0 40,0 40,40 0,40
    size 5 length 40

### Bugs
**1. Separate shapes that are `on` a repeated one take minutes, where seconds would do.** This is a fine
texture of studs, with each stud's tip listed by itself, as it has to be if the tips are to differ:

    python3 - > job.tread <<'END'
    rows = 272
    print("pixel 0.02 base 5 minimum 2 thin 3 smallest-lug 0.1")
    print("outline slope 6 0,0 100,0 100,280 0,280 size 42 length 280")
    print(f"raised stud depth 1 slope 10 circle 0.7 at 2,2 repeat 96 by 1,0 repeat {rows} by 0,1")
    for i in range(96):
        for k in range(rows):
            print(f"raised tip{i}-{k} depth 0.3 on stud slope 10 circle 0.4 at {2+i},{2+k}")
    END

It should take a second or two. README.md says that 100,000 separate shapes take time in proportion, and
with `depth 1.3` in place of `depth 0.3 on stud`, the same height image takes 1.5 s. It took 116 s for
this one size, and twice the studs take four times as long:

| `rows` | Tips | With `on stud` | With `depth 1.3` |
|-|-|-|-|
| 68 | 6,528 | 7.4 s | 0.5 s |
| 136 | 13,056 | 29 s | 0.7 s |
| 272 | 26,112 | 116 s | 1.5 s |

**2. A groove that misses the sole is reported as held at the minimum.** This is minor.

    sunken g depth 4 slope 10 circle 4 at 43,20

The report should say `held at the minimum thickness: 0`. NOTES.md says that a groove just outside the
outline "cuts nothing, and isn't listed", and this sole is a plain 5 mm all over. It says
`held at the minimum thickness: 1` and lists `g`, though it finds no thin spot.

**3. The message for `thickness 70 %`, with a space, lacks the word "thickness".** This is very minor. The
ticket asks for that word for anything but a whole number from 25 to 200, and `70%` gets it. With
`size 5 length 40 thickness 70 %`, the job is rightly refused and the line is right, but the message is
``expected `raised` or `sunken`, but found `%` ``.

### For the owner to decide
Each of these follows the written rules, but could spoil a mold. The report gives no warning of the first five.
- **A shape `on` a lug still stands where an earlier groove has cut that lug away.** This leaves a pin that's
  2 mm wide and 5 mm tall in the groove, where a pip of 1 mm was asked for. Over a channel, it would be removed.

      raised pad depth 4 slope 5 polygon 5,5 35,5 35,35 5,35
      sunken g depth 4 on pad slope 5 line 4 20,0 20,40
      raised pip depth 1 on pad slope 5 circle 2 at 20,20
- **A groove that has no room in its zone vanishes,** where a lug would be listed as having nothing left.
  `sunken g depth 2.5 slope 30 line 1 5,20 35,20 within line 2 5,20 35,20` leaves a plain sole.
- **A shape that's `on` a pad can fill the pad's channels.** This channel's floor is at 6.594 mm, and not 5:

      raised pad depth 2 slope 5 polygon 5,5 35,5 35,35 5,35 less line 1.5 20,0 20,40
      raised cap depth 2 on pad slope 20 polygon 5,5 35,5 35,35 5,35
- **Slivers between grooves aren't judged,** as README.md says. On the 4 mm pad above,
  `sunken g depth 4 on pad slope 5 line 2 18,0 18,40 repeat 2 by 3,0` leaves a fin whose top is 0.4 mm wide.
- **A channel that's one pixel wide doesn't divide a lug at a slant,** as NOTES.md says. With
  `narrowest-lug 2`, `raised p depth 2 slope 10 polygon 5,5 35,5 35,35 5,35 less line 0.5 0,28 12,40` has its
  small corner removed at `pixel 0.1`, and kept at `pixel 0.5`.
- **In a thin size, recessed lettering can stand above the plain sole,** where it would wear off. At
  `thickness 44`, a plate of depth 1.2 is held at 2 mm, so lettering of depth 1 that's raised on it reaches
  2.44 mm, on a sole of 2.2. The report lists the plate as held, and says nothing of the lettering.
- **A dimple outlives its lug,** as NOTES.md says. The lug here is removed and listed, but a pit of 1 mm stays:

      raised p depth 2 slope 5 polygon -5,18 3,18 3,22 -5,22
      sunken g depth 3 on p slope 5 circle 2 at 1.8,20

Also, a shape may be named `côté` but not `Éperon`, which is refused as not beginning with a letter.
