# Notes
README.md explains the terms, and gives the rules that aren't here.

## Rules that must always hold
1. No groove, however deep and however many cross, leaves less rubber than the minimum thickness.
2. No wall is steeper than the job allows, even where shapes cross or the outline cuts a lug.
3. No trimmed piece of a lug that's too small or too narrow stays on the sole, and none goes unlisted.
4. The left sole is the exact mirror of the right, apart from its lettering, which reads correctly on both.
5. The volume and the thin spots are those of the height image that was written.
6. On its clear ground, a raised shape lifts nothing above the level that its depth is measured from,
   and a sunken one cuts nothing below that level.
7. One size's thickness changes nothing in any other size.
8. A small lug that's wholly on an uncut face, and that nothing else trims, is kept in every size.
9. No lug's top stands where a groove had already cut away the face that it's `on`.
10. Separate shapes take time in proportion to their number, whether or not they're `on` another.

## Other rules

### Figures and walls
- A figure covers the pixels whose centers are in it. If that would lose it, split it into pieces or cut it
  short, as with a V-groove's floor, it also covers the pixels nearest to its narrow parts. A ring with one
  break is still one piece, so it may not be mended. Lettering and the outline get no added pixels.
- A lug's cut side has the steeper of its own slope and the outline's. So a lug with slope 1 keeps that
  at the rim, set back, even if the outline's is 20.
- Walls spread only from the part of a face that trimming leaves.

### Trimming
- Exactly enough room for a wall before clear ground will do. A groove that's held needs room for just the
  depth that it really gets. With no depth left, its floor still stops at clear ground, or it would cut the
  lugs there.
- A groove cuts a face wherever it goes below that face's level, whatever the groove is `on`. Only cuts in the
  face that a lug is directly `on` trim it. A sunken face is cut even by a deeper groove that came before it,
  unless a lug between the two had filled that groove to the face's level.
- A cut that's filled again after the face was drawn still trims, since the filling is another shape. To stand
  on the filling, a lug can be `on` it.
- Pixels that share a corner are one piece. So a channel one pixel wide doesn't divide a lug where it runs
  at a slant, if the wall is over within that pixel.
- For a `narrowest-lug` of N pixels, the disc is those of an N by N square whose centers are within N/2 of the
  square's.

### Lettering
- Lettering sits in the mirror of its box on the left, so text that's turned one way on the right is
  turned the other way on the left.
- It's spoiled if even one of its pixels isn't at its own level, or shares a side or a corner with other
  rubber that is.
- It's too fine if it's under 7 pixels high, or under 14 with a `.` or a `0` in it, since a stroke or a dot
  could then fall between pixels. A size that stretches it unevenly is judged by the smaller stretch.

### A size's thickness
- It scales the depth that a groove asks for, and not what the design's minimum leaves of it.
- The relief is shaded up to that size's highest level, and the thin map's grays go by that size's plain sole.
- A size that's too thick or too thin stops the job even if `--size` leaves it out, and the message names it.
  A plain sole of exactly the minimum will do. In a size as in the design, a lug counts toward 65.535 mm even
  if it would be removed.

### Files
- A job's lines may end with LF, CR LF or CR.
- SPEC.md's "fine relief picture" is both the sixteen-bit height image and the shaded view of it.
- A thin spot's area is just rounded down, so it can show as 0.000.
- A size's old report is removed before its pictures are written, and the new one is written last.
  So pictures with no report are from a run that didn't finish. Sizes before the one that failed are
  whole. Runs that share a folder take turns, a size at a time, and the last to write a size wins.
