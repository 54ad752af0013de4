# Reviews

## 2027-01-08, at 1f423b4
I found one bug, which is slowness. I found no answer that breaks a rule, no panic and no damaged
picture. All calls were from C++, to a release build on four cores. Ranges include both ends.

### Bug: `heal_each` takes minutes on one broad stain and a few specks
**The input** is an RGB picture whose samples are all 30,000, with no subject and no options. The mask
is a stain at x 200 to 2,199 and y 200 to 2,199, and n single pixels, at (6039i mod width,
3419i mod height) for i from 1 to n.

| Picture | n | The right answer | What it did |
|-|-|-|-|
| 8,000 by 6,000 | 0 | healed | healed in 9 s |
| 8,000 by 6,000 | 19 | healed | healed in 64 s |
| 8,000 by 6,000 | 20 | `no_source` | `no_source` after 109 s, and 116 s in another run |
| 11,648 by 8,736 | 0 | healed | healed in 6 s |
| 11,648 by 8,736 | 50 | healed: the stain has 303,096 sources | no answer yet when I stopped it at 240 s |
| 11,648 by 8,736 | 60 | `no_source` | `no_source` after 255 s |

**It should take seconds.** README.md gives 0.4 s for a thousand specks, as long as in `heal` for one
large flaw, and 1 to 7 s in `heal` for a mask with few sources or none. These specks alone take under
0.2 s, and a plain count of all the stain's sources, on one core, takes 0.2 to 0.6 s. A light stand's
shadow and some dust on a medium-format frame make such a mask.

It isn't only this pattern. On a noisy 8,000 by 6,000 picture with specks placed at random, a stain of
1,000 by 1,000 took 2 s alone and 27 s among 300 specks. One of 2,000 by 2,000 among 40 took 55 s.

### For the owner to decide
README.md or NOTES.md allows each of these, but they could hurt a user.
1. **A broad stain on fine cloth can be healed out of step, with no warning.** The picture is 8,000 by
   6,000, with one channel. A sample is 26,000 + 80 × ((37a + 59b + 11ab) mod 101) + x + y, with
   a = x mod 12 and b = y mod 8. The mask is x 3,000 to 3,699 and y 2,000 to 2,699. The search gives
   (-201, 711), and samples are up to 8,432 levels off. The nearer (708, 0) restores them exactly. Of 21
   squares at that corner, 500 to 1,000 wide, 7 weren't restored. Is that within "may miss the very best"?
2. **A knot in the source is copied into the repair.** On that weave at 120 by 80, with 20x + 30y in
   place of x + y, mask x 50 to 57 and y 30 to 39. A 60,000 at (41, 34) turns up as 60,240 at (53, 34).
   The report doesn't say how good a match was, so here and in 1 only looking will tell.
3. **A flaw with no border isn't relit, and the report doesn't say so.** On 10,000 + 200x + 200y, mask
   x 58 to 61 and y 38 to 41, with the rest of x 40 to 79 and y 20 to 59 as subject. (58, 38) goes from
   29,200 to 24,800. A gap in a model's hair could be left darker than the backdrop.
4. **A named source is refused if only its border is in the way, or if it's past `search_radius`.** With
   the mask in 2, (9, 0) and (-49, 0) are `bad_source`, though every pixel that they'd copy is clean. So
   is (12, 0) with a radius of 11. These are the open questions in NOTES.md.

One more departs a little from the last ticket, which asks that old C++ callers still compile. A `switch`
over the five old problems with no `default` fails under `-Wall -Werror`, and `auto [a, b, c] = options`
fails always. Its author reported both.

### What else I tried, and found right
- 60,000 random calls against a model of my own, with an exhaustive search and Gaussian elimination.
  They had both calls, subjects, walled-in parts, named sources, radii, ties, padding, one to five
  channels and pictures one pixel wide. Sources, refusals, lists and clipped counts all agreed, and no
  sample was more than 0.55 of a level from the exact one.
- The largest and smallest 64-bit numbers in offsets and layouts, and empty spans.
- 488 memory limits. Each call gave the same repair, or `std::bad_alloc` and an unchanged picture.
- Twelve threads at once, a forked child, floating-point traps, another rounding mode, and keeping
  3,000 reports, which hold about 30 KB each.
- At 48 megapixels: 50,000 specks, the largest radius, a thin ring, scan lines, dithered masks, and
  subjects that are dithered, stranded or full of pinholes. None was `unsettled`, and nor was a pocket
  of two million pixels behind a gap one pixel wide. The slowest took 24 to 28 s to say `no_source`, for
  100 or 200 marks among dense dust or a speckled subject.

### What's called proved
In a scratch copy I made four slips together, and all 129 claims were still proved:
- `heal` tries again with 9,999 iterations once the caller's are spent.
- `heal_each` gives the solver no iterations.
- `heal_each` takes every flaw to be walled in, and so never solves Poisson's equation.
- `heal_each` takes each row of a stain to be a flaw of its own.

The program has none of these faults. README.md called it proved that the first can't happen, and didn't
make plain how much the others leave to the tests. It now does.
