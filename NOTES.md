# Notes

## Open questions
- **Should a mask over several separate flaws get a source for each?** SPEC.md speaks of one flaw and
  one source. So a call uses one offset for the whole mask, however many pieces that has.
- **Does the border count as part of the source?** It's read to match and to blend, so here it does:
  it too has to be inside the image and free of masked pixels.
- **How near is "nearby"?** SPEC.md doesn't say. The caller may give a radius, and otherwise it grows
  with the flaw.

## Rules that must always hold
1. Every pixel outside my mask stays bit for bit the same.
2. The source lies wholly inside the image, and includes no masked pixel.
3. If no source qualifies, the solver doesn't settle or the call is refused, my picture is unchanged.
4. I'm only told that there's no source when there really is none.
5. The repair has the detail of the source that was reported, and meets the light around it with no
   seam.
6. Nothing of the flaw shows in the repair.
