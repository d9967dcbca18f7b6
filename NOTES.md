# Notes

## Rules that must always hold
1. No groove, however deep and however many cross, leaves less rubber than the minimum thickness.
2. No wall is steeper than the job allows, even where shapes cross or the outline cuts a lug.
3. No trimmed piece of a lug that's too small or too narrow stays on the sole, and none goes unlisted.
4. The left sole is the exact mirror of the right, apart from its lettering.
5. Lettering reads correctly on both soles.
6. The volume and the thin spots are those of the height image that was written.
7. On its clear ground, a raised shape lifts nothing above the level that its depth is measured from,
   and a sunken one cuts nothing below that level. Clear ground is every pixel of the sole that's outside
   all copies of the shape's zone, or in any of its channels.
8. One size's thickness changes nothing in any other size.
9. A size with no thickness, or with 100, is drawn just as the design gives it, with no extra work.
10. A small lug that's wholly on an uncut face, and that nothing else trims, is kept in every size.
11. No lug's top stands where a groove had already cut away the face that it's `on`.
12. Separate shapes take time in proportion to their number, whether or not they're `on` another.

## Other rules
- A shape's drawn edge is that of its flat face: a lug's top, or a groove's floor. The walls spread
  outward from there, so a narrow shape still gets its full depth.
- A depth is measured from the plain sole, unless the shape names an earlier one. Shapes that overlap
  don't add up, because two walls added together would be steeper than either.
- A lug's cut side has the steeper of its own slope and the outline's. So a lug with slope 1 keeps that
  at the rim, set back, even if the outline's is 20.
- A groove just outside the outline cuts nothing, though it's still listed as held if it asks to go under
  the minimum. Only the part of its floor that has room inside the outline's slope has walls.
- A groove `on` a lug doesn't go with that lug. It cuts whatever is above its floor, so if it's deeper
  than the lug is high, it leaves a pit where the lug was removed.
- A repeated point in a `smooth` curve is a corner, even where an outline ends with its first point.
- Each piece of lettering goes to the mirror of its own place, so two side by side swap on the left.
- The sole's own side slopes only above the plain sole's thickness, where it cuts through lugs. Below
  that it's straight, so that the outline is exact and the rim isn't a thin spot.
- The "fine relief picture" is both the sixteen-bit height image and a shaded view of it.
- A figure covers the pixels whose centers are in it. If that would lose it, break it or cut it short,
  as with a V-groove's floor, it also covers the pixels nearest to its narrow parts. That doesn't go for
  lettering or the outline. A closed groove that's just under a pixel wide can still have a break, since
  that leaves it in one piece.
- A lug's top is trimmed to where the outline's slope leaves room for its full height, and is
  measured after that.
- A face keeps just the pixels from which its own wall covers its whole depth by the time it reaches
  clear ground. Exactly enough room will do. A groove that's held at the minimum counts the depth that
  it really gets. A lug that loses any top this way is trimmed, as if by the outline.
- A groove with no depth left, because it's measured from the minimum, needs no room for a wall. Its floor
  still stops at clear ground, or it would cut the lugs there.
- Pixels that share a corner are one piece. So a channel one pixel wide doesn't divide a lug where it runs
  at a slant, if the wall is over within that pixel.
- A zone or a channel holds back only its own shape. Another shape, even one that's `on` it, may cut or
  fill that ground. A wall also goes on past the level that its depth is measured from, so on clear
  ground a lug's can still run into a deeper groove, and a groove's into a higher lug.
- Each piece that's left of a lug after all trimming is judged by itself. It's kept if its top has the
  area of `smallest-lug`, and a disc as wide as any `narrowest-lug` fits on it. That width is rounded up
  to N pixels, and the disc is those of an N by N square whose centers are within N/2 of the square's.
  A lug that nothing trims is kept however small or narrow it is.
- Only a piece that has the area is listed as `too narrow`. A lug with nothing left never is.
- A thin spot's area is just rounded down, so unlike a removed piece's, it can show as 0.000.
- Lettering sits in the mirror of its box on the left, so text that's turned one way on the right is
  turned the other way on the left. It's never removed as a lug is. If any of it doesn't come out at
  its own level, or is flush with a pixel that it touches at a side or a corner, it's listed as spoiled.
- Lettering is listed as spoiled too if it's under 7 pixels high, or under 14 with a `.` or a `0` in
  it, since a stroke or a dot could then fall between pixels. A size that stretches it unevenly is
  judged by the smaller stretch. It's still drawn.
- A raised shape that's `on` another is trimmed to that one's face, and to the top of any lug that's
  under that, as when it stands in a sipe. It's judged as if the outline had trimmed it, so it goes when
  the lug under it goes. README.md's allowance for rounding goes for each of those faces and each copy of
  a lug, but not for lettering.
- A groove cuts a face wherever its floor or its wall is below that face's level, whatever the groove is
  `on`. Only the face that a lug is directly `on` counts. A sunken face is cut even by a deeper groove that
  came before it, unless a lug between the two had filled that groove to the face's level. A groove that's
  filled again after the face was drawn still trims. To stand on the filling, a lug can be `on` it.
- A lug that's wholly outside the outline, or in a channel, is listed too, as having nothing left. But if
  its shape has a zone, a copy that covers no pixel of the sole inside that zone isn't listed.
- A size stretches lines, circles and lettering with the rest, by different amounts each way if its
  width is given.
- A size's thickness scales the depth that a groove asks for, and not what the design's minimum leaves of
  it. So each size has its own list of grooves held at the minimum.
- A size's pictures are those of a job with its base and depths retyped. So the relief is shaded up to that
  size's highest level, and the thin map's grays go by that size's plain sole.
- A size whose thickness takes the plain sole under the minimum is a mistake in the job, since the minimum
  isn't scaled. The message names the size, and no files are written. Exactly the minimum will do.
- A size that's too thick or too thin stops the whole job, even if `--size` leaves it out. As in the
  design, a lug counts toward 65.535 mm even if it would be removed.
- A size's old report is removed before its pictures are written, and the new one is written last.
  So pictures with no report are from a run that didn't finish. Sizes before the one that failed are
  whole. Runs that share a folder take turns, a size at a time, and the last to write a size wins.
- A job's lines may end with LF, CR LF or CR.
- A pixel in a report is counted from the top left of that foot's images. For a removed lug it's the
  right foot's, and the lug is removed from both.
