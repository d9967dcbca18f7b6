# Notes

## Open questions
SPEC.md is a brief, so these were decided here. The owner may want them otherwise.

- **What is a shape's drawn edge?** It's the edge of its flat face: a lug's top, or a groove's
  floor. The walls spread outward from there, so a narrow shape still gets its full depth.
- **What is a depth measured from?** The plain sole, unless the shape names an earlier one. Shapes
  that overlap don't add up, because two walls added together would be steeper than either.
- **What is "too small"?** Less flat top than an area that the job gives. Width isn't judged, so
  a lug that's trimmed to a fin with a top 0.5 mm wide and 56 mm long passes a limit of 25 mm2.
- **Which slope has a lug's cut side?** The steeper of its own and the outline's. So a lug with slope 1
  keeps that at the rim, set back, even if the outline's is 20. It could take the outline's instead.
- **Does a groove just outside the outline cut the sole?** No, and it isn't listed. Only the part of its
  floor that's on the sole has walls, so a bevel along the rim needs its floor to overlap the sole.
- **Does a groove `on` a lug go with that lug?** No, it cuts whatever is above its floor. If it's deeper
  than the lug is high, it leaves a pit where the lug was removed.
- **What does a repeated point mean in a `smooth` curve?** A corner. So an outline that ends with its
  first point again, as many exports do, has a corner there. It could be closed smoothly instead.
- **Do two pieces of lettering keep their order on the left?** No, each goes to the mirror of its own
  place, so "EU" beside "42" becomes "42" beside "EU". Words that belong together need to be one text.
- **Does the sole's own side slope?** Only above the plain sole's thickness, where it cuts through
  lugs. Below that it's straight, so that the outline is exact and the rim isn't a thin spot.
- **Which picture is the "fine relief picture"?** Both the sixteen-bit height image and a shaded
  view of it are written.

## Rules that must always hold
1. No groove, however deep and however many cross, leaves less rubber than the minimum thickness.
2. No wall is steeper than the job allows, even where shapes cross or the outline cuts a lug.
3. No lug that the outline trims too small stays on the sole, and none is removed without being listed.
4. The left sole is the exact mirror of the right, apart from its lettering.
5. Lettering reads correctly on both soles.
6. The volume and the thin spots are those of the height image that was written.

## Other rules
- A figure covers the pixels whose centers are in it. If that would lose it, break it or cut it short,
  as with a V-groove's floor, it also covers the pixels nearest to its narrow parts. That doesn't go for
  lettering or the outline.
- A lug's top is trimmed to where the outline's slope leaves room for its full height, and is
  measured after that.
- A lug that the outline cuts into pieces has each piece judged by itself. One that the outline
  doesn't touch is kept however small it is.
- Lettering sits in the mirror of its box on the left, so text that's turned one way on the right is
  turned the other way on the left. It's never removed as a lug is. If any of it doesn't come out at
  its own level, or is flush with a pixel that it touches at a side or a corner, it's listed as spoiled.
- Lettering is listed as spoiled too if it's under 7 pixels high, or under 14 with a `.` or a `0` in
  it, since a stroke or a dot could then fall between pixels. A size that stretches it unevenly is
  judged by the smaller stretch. It's still drawn.
- A raised shape that's `on` another is trimmed to that one's face, and to the top of any lug that's
  under that, as when it stands in a sipe. It's judged as if the outline had trimmed it, so it goes when
  the lug under it goes.
- A lug that's wholly outside the outline is listed too, as having nothing left.
- A size stretches lines, circles and lettering with the rest, by different amounts each way if its
  width is given.
- A size's old report is removed before its pictures are written, and the new one is written last.
  So pictures with no report are from a run that didn't finish. Sizes before the one that failed are
  whole. Runs that share a folder take turns, a size at a time, and the last to write a size wins.
- A job's lines may end with LF, CR LF or CR.
- A pixel in a report is counted from the top left of that foot's images. For a removed lug it's the
  right foot's, and the lug is removed from both.
