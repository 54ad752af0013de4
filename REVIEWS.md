# Reviews

## 2027-01-08, at 1f423b4
I found one bug, which is slowness. I found no answer that breaks a rule, no panic and no damaged
picture. All calls were from C++, to a release build on four cores. Ranges include both ends.

### Bug: `heal_each` takes minutes on one broad stain and a few specks
**The input** is an RGB picture whose samples are all 30,000, with no subject and no options. The mask
is a stain at x 200 to 2,199 and y 200 to 2,199, and n single pixels, at (6039i mod width,
3419i mod height) for i from 1 to n.

| Picture | n | The right answer | What it did |
|-|-|-|-|
| 8,000 by 6,000 | 0 | healed | healed in 9 s |
| 8,000 by 6,000 | 19 | healed | healed in 64 s |
| 8,000 by 6,000 | 20 | `no_source` | `no_source` after 109 s, and 116 s in another run |
| 11,648 by 8,736 | 0 | healed | healed in 6 s |
| 11,648 by 8,736 | 50 | healed: the stain has 303,096 sources | no answer yet when I stopped it at 240 s |
| 11,648 by 8,736 | 60 | `no_source` | `no_source` after 255 s |

**It should take seconds.** README.md gives 0.4 s for a thousand specks, as long as in `heal` for one
large flaw, and 1 to 7 s in `heal` for a mask with few sources or none. These specks alone take under
0.2 s, and a plain count of all the stain's sources, on one core, takes 0.2 to 0.6 s. A light stand's
shadow and some dust on a medium-format frame make such a mask.

It isn't only this pattern. On a noisy 8,000 by 6,000 picture with specks placed at random, a stain of
1,000 by 1,000 took 2 s alone and 27 s among 300 specks. One of 2,000 by 2,000 among 40 took 55 s.

### For the owner to decide
README.md or NOTES.md allows each of these, but they could hurt a user.
1. **A broad stain on fine cloth can be healed out of step, with no warning.** The picture is 8,000 by
   6,000, with one channel. A sample is 26,000 + 80 × ((37a + 59b + 11ab) mod 101) + x + y, with
   a = x mod 12 and b = y mod 8. The mask is x 3,000 to 3,699 and y 2,000 to 2,699. The search gives
   (-201, 711), and samples are up to 8,432 levels off. The nearer (708, 0) restores them exactly. Of 21
   squares at that corner, 500 to 1,000 wide, 7 weren't restored. Is that within "may miss the very best"?
2. **A knot in the source is copied into the repair.** On that weave at 120 by 80, with 20x + 30y in
   place of x + y, mask x 50 to 57 and y 30 to 39. A 60,000 at (41, 34) turns up as 60,240 at (53, 34).
   The report doesn't say how good a match was, so here and in 1 only looking will tell.
3. **A flaw with no border isn't relit, and the report doesn't say so.** On 10,000 + 200x + 200y, mask
   x 58 to 61 and y 38 to 41, with the rest of x 40 to 79 and y 20 to 59 as subject. (58, 38) goes from
   29,200 to 24,800. A gap in a model's hair could be left darker than the backdrop.
4. **A named source is refused if only its border is in the way, or if it's past `search_radius`.** With
   the mask in 2, (9, 0) and (-49, 0) are `bad_source`, though every pixel that they'd copy is clean. So
   is (12, 0) with a radius of 11. These are the open questions in NOTES.md.

One more departs a little from the last ticket, which asks that old C++ callers still compile. A `switch`
over the five old problems with no `default` fails under `-Wall -Werror`, and `auto [a, b, c] = options`
fails always. Its author reported both.

### What else I tried, and found right
- 60,000 random calls against a model of my own, with an exhaustive search and Gaussian elimination.
  They had both calls, subjects, walled-in parts, named sources, radii, ties, padding, one to five
  channels and pictures one pixel wide. Sources, refusals, lists and clipped counts all agreed, and no
  sample was more than 0.55 of a level from the exact one.
- The largest and smallest 64-bit numbers in offsets and layouts, and empty spans.
- 488 memory limits. Each call gave the same repair, or `std::bad_alloc` and an unchanged picture.
- Twelve threads at once, a forked child, floating-point traps, another rounding mode, and keeping
  3,000 reports, which hold about 30 KB each.
- At 48 megapixels: 50,000 specks, the largest radius, a thin ring, scan lines, dithered masks, and
  subjects that are dithered, stranded or full of pinholes. None was `unsettled`, and nor was a pocket
  of two million pixels behind a gap one pixel wide. The slowest took 24 to 28 s to say `no_source`, for
  100 or 200 marks among dense dust or a speckled subject.

### What's called proved
In a scratch copy I made four slips together, and all 129 claims were still proved:
- `heal` tries again with 9,999 iterations once the caller's are spent.
- `heal_each` gives the solver no iterations.
- `heal_each` takes every flaw to be walled in, and so never solves Poisson's equation.
- `heal_each` takes each row of a stain to be a flaw of its own.

The program has none of these faults. README.md called it proved that the first can't happen, and didn't
make plain how much the others leave to the tests. It now does.

## 2027-01-08, a second review, at e237818
I looked where the first didn't, and found one more bug, which is slowness too. I found no answer that
breaks a rule, no panic and no damaged picture. The code hasn't changed since the first review, and I
didn't run its bug again. All calls were from C++, to a release build on four cores, and most times are
from one run. Ranges include both ends. A "draw" is the next number from a default `std::mt19937`, with
one for each pixel in reading order. "The weave" is 26,000 + 80 × ((37a + 59b + 11ab) mod 101), with
a = x mod 12 and b = y mod 8.

### Bug: `heal` takes minutes on one broad mask with a speckled edge
**The input** is an RGB picture whose samples are all 30,000, with no options. A pixel at distance d
from the center is masked if its draw / 2³² is less than p.

| Picture | Center | p | Masked pixels | What it did | With that source named |
|-|-|-|-|-|-|
| 11,648 by 8,736 | (2,900, 2,900) | exp(-d² / (2 × 550²)) | 1,900,300 | healed from (4,053, 849) in 371 s | 2.2 s |
| 8,000 by 6,000 | (1,600, 1,600) | 0.1 if d < 1,500, or else 0 | 706,732 | healed from (1,428, 2,639) in 37 s | 0.4 s |

**It should heal them in seconds.** README.md gives 2 s for a stain of a million pixels, and 1 to 7 s for
a mask of many pieces with few sources or none. A solid disc of seven million pixels at the same center
takes 26 s in the first picture and 15 s in the second. A plain program of mine, on one core, finds the
default reach and the first 256 sources in 10 s for the first mask, and in under a second for the second.
Selecting a soft shadow by its tone, on a grainy medium-format frame, makes a mask like the first.

Another mask of that size and shape, from other random numbers, took 365 s. Ten others of that kind,
with one to two million pixels, took 13 to 42 s. Unlike the first review's bug, this one is in `heal`,
with no other flaw to keep clear of.

### For the owner to decide
README.md or NOTES.md allows each of these, but they could hurt a user.
1. **Beside a blown-out or black area, a repair loses all its grain, with no warning.** The picture is
   400 by 300, with one channel. A sample is 29,000 + (its draw mod 2,001), and then x 0 to 99 is set to
   65,535. The mask is x 140 to 179 and y 100 to 139. Both calls choose (-82, 0), in the white, and the
   repair's middle 20 by 20 only runs from 30,034 to 30,197. Without the white it runs from 29,097 to
   31,126. That happened in all 60 tries with flaws 10 to 100 wide, beside white or black. By the rule
   for the best match, a blank patch beats one with the same kind of grain. Should it?
2. **A scuff only 80 pixels wide can be healed out of step.** The first review saw this from 650 up. On
   the weave plus 20x + 30y, at 600 by 400, mask x 23 to 102 and y 20 to 99. The search gives (87, -17),
   and samples are up to 8,883 levels off. The nearer (84, 0) restores them exactly. Of 48 such squares
   near that corner, 28 weren't restored, and the same at 100 wide. At 20, 40 and 60 wide, all were.
3. **A cable that crosses the picture can have no source, however much clean backdrop there is.** At 900
   by 600, mask the pixels with |y - 2x/3| < 3. That's `no_source`, since it can't move and stay inside.
   So is a cable from the left edge to the right with an upright stretch of 220 pixels, at 600 by 400. In
   `heal_each` it would hold back every other flaw. README.md doesn't say what to do about such a cable.
4. **`heal_each` takes minutes on a speckled mask, since each speck is a flaw.** The table's second mask
   had no answer when I stopped it at 250 s. With d < 750 it has 37,381 flaws, and takes 75 s. The first
   mask has 117,397, and takes 112 s. That's within README.md's times for each speck, but a caller can't
   see progress or cancel.
5. **A broad flaw behind a dithered subject, such as a veil, can be `unsettled` by default.** On the weave
   plus xy / 1,000 rounded down, at 4,400 by 2,200, mask x and y 20 to 1,519. Of x and y 10 to 1,529, a
   pixel is subject if its draw mod 100 is under 40, with draws for that square only. It's `unsettled`
   after 22 s, and healed with `max_iterations` 400. Flaws 1,000 wide settled at each density I tried.

### What else I tried, and found right
- 6,000 random calls with unreadable pages around each row and each mask, read-only masks, up to 13
  channels, and samples of only 0 and 65,535. Each gave just what it does on a packed picture.
- A picture of 70,000 by 70,000, which has over 2³² pixels. A flaw in its far corner was restored by both
  calls, and from a source named at the opposite corner.
- `malloc` failing at each of a call's first 1,500 allocations, and threads that can't be started. Each
  call gave the same repair, or `std::bad_alloc` and an unchanged picture.
- 8,000 calls on eight threads with random memory limits, with the reports freed on another thread. The
  answers were right, and memory in use stayed level. In calls of a million pixels, real memory stayed
  under `memory_limit`.
- Calls before and after `main`, and on small stacks. 128 KiB was enough. 64 KiB gave `std::logic_error`
  and an unchanged picture.
- The samples were the same on one core, with flush-to-zero on, and under valgrind, which found no errors.
- Curled and straight hair and torn netting, as subjects, over a flaw 500 wide. None took over 128
  iterations.
- At 48 megapixels: a halo and a shadow around the model, cables and coils among dust, 300 scuffs, 1,000
  hairs, scratches from top to bottom, and dust and a stroke over lace. Each took under 9 s.
