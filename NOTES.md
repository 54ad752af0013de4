# Notes

## Open questions
None.

## Rules that must always hold
1. Every pixel outside my mask stays bit for bit the same.
2. The source, even one that I name, is within the radius that I gave, lies wholly inside the image, and
   includes no masked pixel of any flaw, and no pixel of my subject.
3. If no source qualifies, the solver doesn't settle or the call is refused, my picture is unchanged.
   Otherwise every flaw is healed. It's never just some of them.
4. I'm only told that there's no source when there really is none.
5. The repair has the detail of the source that was reported, and meets the light around it with no
   seam.
6. Nothing of the flaw shows in the repair.
7. Widening the search beyond the default never gets me a worse source than leaving it alone.
8. My subject stays bit for bit the same, and nothing of it gets into a repair: whatever its samples
   are, I get the same sources and the same repairs.
9. If I name a source, no other is ever used.
10. If I name the source that was reported for a single flaw, on the same picture with the same masks
    and options, I get the same report and the same samples.
11. No source within 16 pixels of the search's choice, both across and down, matches better, if it
    qualifies and is within my radius, or with none the default reach.

## Other rules
- A mask is all or nothing, and so is a subject mask: a byte of 1 counts as much as one of 255.
- In `heal`, one source serves the whole mask, however many pieces that has, and their borders are
  matched as one. So pieces that are many or far apart may have no source, or only a distant one.
- The border counts as part of the source, so it too has to be inside the image and clear of the mask.
- A source is judged by its border alone, and not by what's inside it.
- Every channel is matched and blended alike, alpha included, on the numbers as they're stored.
- The best match is the source whose border differs from the flaw's by the most even amount in each
  channel, so one that's only lighter or of another tint matches perfectly. A tie goes to the nearer,
  then the higher, then the one further left.
- A source's mismatch is the variance of that difference, added up over the channels, and a blank
  source's counts three times. A source is blank if the pixels of its border are all one color, and no
  pixel of the flaw's border has that color. A color is all of a pixel's channels.
- With no radius given, the reach grows with the flaw. It's 32 pixels across and down, doubled until
  it's at least twice as far as the nearest source that qualifies.
- A radius of at least that default reach takes the better of two sources: the one that a search of
  the whole radius finds, and the one with no radius. Rule 11 may lead on from there. A smaller radius
  only makes the first search, and never looks beyond itself.
- Every source is compared if the reach is up to 32 pixels, or if at most 256 qualify within it.
  Otherwise the search may go from a coarse grid to a fine one, and so can miss the very best. It then
  moves on to better sources until rule 11 holds.
- A border of over 8,192 pixels is matched on that many, and only those decide what's blank.
- Where the mask or its border reaches the picture's edge, the border stops there, and the light
  follows the other sides.
- A repaired sample is rounded to the nearest level. One that would pass 0 or 65,535 is cut off there,
  and counted in `clipped_samples`.
- The solver gives up after 200 iterations on any channel, or on the rough solution that it works out
  first, unless the caller sets another limit. A flaw whose middle is some 50,000 pixels or more from
  any unmasked pixel may not settle.
- The same input gives the same repair, on any number of threads.

## Other rules of `heal_each`
- A pixel in both masks is subject, and isn't masked.
- Masked pixels that are at most two apart, both across and down, are one flaw, and so is any chain of
  them, even across a strand of the subject. The rules above apply to each flaw by itself. Sources may
  overlap each other.
- The subject is no part of a border, and the light follows the other sides, as at the picture's edge.
  An unmasked pixel beyond a thin strand is still border, if it's within two of the flaw.
- A part of a flaw is walled in if no steps up, down, left or right through masked pixels lead from it
  to a border pixel. It takes its source's samples plus, in each channel, the mean by which the flaw's
  whole border exceeds the source's, however long that border is. It needs no iterations, so it's never
  `unsettled`.
- A flaw with no border adds nothing to its source's samples, and all its sources match equally.
- Flaws are listed in reading order of their first pixels. `no_source` lists every flaw that has none,
  and only if there's no such flaw does `unsettled` list every one that didn't settle.
- A subject mask that's given with the wrong size, even an empty one, is `wrong_mask_size`. A mask that
  lies wholly on the subject is `empty_mask`.

## Other rules of a named source
- It has to qualify as any source does, border included. The default reach doesn't limit it, and how
  well its border matches doesn't count.
- One that doesn't qualify, or is beyond my radius, is `bad_source`, whether or not another would do.
  That takes the place of `no_source`, so it comes after `empty_mask` and before `unsettled`.
- In `heal_each` it has to qualify for every flaw, and `bad_source` lists each one for which it doesn't.
  It can't lie on another flaw, even one that the same call would heal.
