# Notes

## Open questions
None.

## Rules that must always hold
1. Every pixel outside my mask stays bit for bit the same, and so does every pixel of my subject.
2. Every source, even one that I name, is within the radius that I gave, and qualifies. It qualifies if,
   with its border, it lies wholly inside the image and includes no pixel of my subject and no masked
   pixel, even of another flaw that the same call would heal.
3. If no source qualifies, the solver doesn't settle or the call is refused, my picture is unchanged.
   Otherwise every flaw is healed. It's never just some of them.
4. I'm only told that there's no source when there really is none.
5. The repair has the detail of the source that was reported, and meets the light around it with no
   seam.
6. Nothing of a flaw or of my subject gets into a repair: whatever their samples are, I get the same
   sources and the same repairs.
7. Widening the search beyond the default never gets me a worse source than leaving it alone.
8. No source within 16 pixels of the search's choice, both across and down, matches better, if it
   qualifies and is within my radius, or with none the default reach.
9. If I name a source, no other is ever used.
10. If I name the source that was reported for a single flaw, on the same picture with the same masks
    and options, I get the same report and the same samples.

## Other rules
### Flaws and their borders
- In `heal`, the whole mask is one flaw, so the borders of its pieces are matched as one. Pieces that
  are many or far apart may have no source, or only a distant one.
- In `heal_each`, pixels that are at most two apart, both across and down, are one flaw even if a strand
  of the subject is between them. Each flaw is treated by itself, so sources may overlap each other.
- A border stops at the picture's edge and leaves out the subject, and the light follows its other
  sides. An unmasked pixel beyond a thin strand is still border, if it's within two of the flaw.

### The best match
- Every channel is matched and blended alike, alpha included, on the numbers as they're stored.
- A source's mismatch is the variance of the difference between its border and the flaw's, added up
  over the channels. So one that's only lighter or of another tint matches perfectly, and if a flaw has
  no border, all its sources match equally.
- A blank source's mismatch counts three times. A source is blank if the pixels of its border are all
  one color, and no pixel of the flaw's border has that color. A color is all of a pixel's channels.
- A border of over 8,192 pixels is matched on that many, and only those decide what's blank.
- The least mismatch is the best. A tie goes to the nearer, then the higher, then the one further left.

### The search
- With no radius given, the reach grows with the flaw. It's 32 pixels across and down, doubled until
  it's at least twice as far as the nearest source that qualifies.
- Every source is compared if the reach is up to 32 pixels, or if at most 256 qualify within it.
  Otherwise the search may go from a coarse grid to a fine one, and so can miss the very best. It then
  moves on to better sources until rule 8 holds.
- A radius of at least the default reach takes the better of two sources: the one that a search of
  the whole radius finds, and the one with no radius. Rule 8 may lead on from there. A smaller radius
  only makes the first search, and never looks beyond itself.

### The repair
- A part of a flaw is walled in if no steps up, down, left or right through masked pixels lead from it
  to a border pixel. It takes its source's samples plus, in each channel, the mean by which the flaw's
  whole border exceeds the source's, however long that border is, or plus nothing if there's no border.
  It needs no iterations, so it's never `unsettled`.
- A repaired sample is rounded to the nearest level. One that would then pass 0 or 65,535 is cut off
  there, and counted in `clipped_samples`.
- The solver gives up after 200 iterations on any channel, or on the rough solution that it works out
  first, unless the caller sets another limit. A flaw whose middle is some 50,000 pixels or more from
  any unmasked pixel may not settle.
- The same input gives the same repair, on any number of threads.

### Refusals
- A subject mask that's given with the wrong size, even an empty one, is `wrong_mask_size`. A mask that
  lies wholly on the subject is `empty_mask`.
