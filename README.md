# seamless
A library that heals a masked flaw in a sixteen-bit picture, for a retouching program in C++20. It
searches nearby for a patch whose border matches, and solves Poisson's equation so that the patch
keeps its detail and meets the light around it. It writes the repair in place, and reports the source.
`heal` uses one source for the whole mask. `heal_each` gives every flaw its own, and keeps clear of the
subject. In either, you can name the source yourself.

## Build it, and run the demo
```sh
stet release seamless.stet --lib c -o dist
cd dist
cc -O2 -c seamless_rt.c seamless_try.c
ar rs libseamless.a seamless_rt.o seamless_try.o
c++ -std=c++20 -O2 -I. ../hosts/cpp/demo.cpp libseamless.a -pthread -o demo
./demo
```
The demo paints a canvas backdrop with a cable, a tape mark and two scuffs, heals them, and writes
before.ppm and after.ppm. Then it cleans a cover around a model in one call, and writes
cover_before.ppm and cover_after.ppm. test/hosts.sh builds and runs the C++ tests.

## Call it
Put dist/ and hosts/cpp/ on your include path, and link with dist/libseamless.a and `-pthread`.
```cpp
#include <iostream>
#include <vector>

#include "seamless.hpp"

int main() {
  const int width = 640, height = 480;
  std::vector<uint16_t> rgb(width * height * 3, 30000);
  std::vector<uint8_t> mask(width * height);  // Any byte but zero is masked.
  rgb[(100 * width + 200) * 3] = 65535;       // A hot pixel,
  mask[100 * width + 200] = 255;              // and the mask over it.

  try {
    seamless::Layout layout{.width = width, .height = height, .channels = 3, .stride = width * 3};
    seamless::Repair repair = seamless::heal(rgb, layout, mask);
    std::cout << "Healed from " << repair.source.dx << ", " << repair.source.dy << "\n";
  } catch (const seamless::NotHealed &refusal) {
    std::cout << "Unchanged: " << refusal.what() << "\n";
  }
}
```
- **The picture** has any number of interleaved channels. `stride` counts samples and not bytes, so you
  can pass a crop of a layer. The mask has no padding.
- **The source** is the masked pixels and a border two pixels wide, moved by `repair.source`. The pixel
  at (x, y) takes its detail from (x + dx, y + dy).
- **The mask** should cover all of the flaw and its shadow, since the repair meets whatever is just
  outside. Sources are judged by their borders, so one may enclose a smaller flaw that isn't masked.
  Heal the small ones first, mask close neighbors together, or name a better source. Flaws that are far
  apart heal better with `heal_each`.
- **A blown-out or black area** would leave a smooth patch in a grainy backdrop, so a blank source's
  mismatch counts three times. It's blank if its border is all one color that the flaw's border lacks.
  An area that's only nearly flat, or whose color is in the flaw's border, may still win, and so may a
  blank one if the flaw's border is very smooth. Then name a source, or give that area as the subject.
- **A fourth argument** sets `search_radius`, `max_iterations`, `memory_limit` and `source`. See
  [seamless.hpp](hosts/cpp/seamless.hpp).
- **`search_radius`** is a hard limit. One that's at least the default reach, which
  [NOTES.md](NOTES.md) gives, gets the source that no radius does, or a better one. It searches both
  areas, so it can take as long as two calls. A wide search may still miss the very best source,
  though never one within 16 pixels of its choice. Of two wide radii, the larger may give the worse one.
- **`refusal.problem`** is `no_source`, `bad_source`, `unsettled`, `empty_mask`, `wrong_mask_size` or
  `bad_layout`. Running out of memory throws `std::bad_alloc`.
- **Threads** may heal different pictures at once. A call uses several cores, unless its thread has
  called `seamless_limit_threads(1)`. Leave it just over 1 MiB of stack.

On a 48-megapixel RGB picture with four cores, a scuff takes about 0.05 s, a tape mark or a cable 0.2 s,
and a stain of a million pixels 2 s. A mask of many pieces that has few sources or none takes 1 to 7 s.
A soft shadow of two million speckled pixels, on 100 megapixels, takes 3 to 5 s.
With the default reach, a large RGB repair needs about 300 bytes for each masked pixel, and a scuff 3 MB.

## Clean a whole backdrop
```cpp
try {
  for (const seamless::HealedFlaw &flaw : seamless::heal_each(rgb, layout, mask, subject)) {
    std::cout << flaw.place.first_pixel.x << " from " << flaw.source.dx << "\n";
  }
} catch (const seamless::NotHealed &refusal) {
  for (const seamless::Place &flaw : refusal.flaws) std::cout << "Redraw " << flaw.bounds.left << "\n";
}
```
- **The subject** is a second mask of the same form. Leave it out, or pass `std::nullopt`, if there's
  none. A pixel in both masks is subject, so you can brush straight across it.
- **A flaw** is any chain of masked pixels that are at most two apart. [NOTES.md](NOTES.md) has the
  rules, also for a part that the subject walls in.
- **The report** lists the flaws in reading order of their first pixels. Each has a `place`, a `source`
  and `clipped_samples`. A place has `first_pixel` and `bounds`, whose `right` and `bottom` are just
  outside the flaw.
- **It heals all of them or none.** For `no_source`, `bad_source` and `unsettled`, `refusal.flaws` has
  the place of every flaw with that problem.
- **A fifth argument** sets the same options as for `heal`. `memory_limit` is for the whole call, and
  the others apply to each flaw.

On the same picture, a thousand specks take about 0.4 s, with or without a subject, and one large flaw
as long as in `heal`, even if specks leave it few sources or none. A speck whose nearest source is
hundreds of pixels away takes some 15 times as long as another. So give a speckled mask to `heal`, since
here each speck is a flaw. A subject needs about 30 bytes for each unbroken stretch of it in a row.

## Heal a cable from corner to corner
Both calls refuse it as `no_source`, since a source has the cable's shape, and that can't move and stay
inside the picture. Heal it in halves:
```cpp
std::vector<uint8_t> right_half = cable;
for (int y = 0; y < height; y++) std::fill_n(&right_half[size_t(y) * width], width / 2, 0);

seamless::heal_each(rgb, layout, cable, right_half);  // This heals the left half,
seamless::heal_each(rgb, layout, right_half);         // and this the right.
```
The first call takes the right half as its subject, which keeps it out of the left half's border and
source. If you only left it out of the mask, its color would bleed into the repair.

## Name the source
```cpp
// The pixel at (x, y) takes its detail from (x + 12, y - 8), in every flaw.
seamless::heal_each(rgb, layout, mask, subject, {.source = seamless::Offset{12, -8}});

// Repeat a repair on another layer, from the same place.
seamless::Repair repair = seamless::heal(rgb, layout, mask);
seamless::heal(other_layer, layout, mask, {.source = repair.source});
```
- **There's no search.** Your source is used however badly its border matches, and may lie beyond the
  default reach. It's blended and reported as any other is.
- **It still has to qualify.** With its border, it must be inside the picture, and clear of all of the
  mask and the subject. If you give a `search_radius`, the offset must be within that too.
- **Otherwise the call is refused as `bad_source`,** and the picture is unchanged. No other source is
  tried.

## What's proved
These hold for every picture, mask, subject and option, whenever a call returns or is refused with one
of the six problems. A pixel of the subject never counts as masked.

For both calls:
- Every sample outside the mask stays bit for bit the same. So do the subject, and the padding between
  rows.
- A call that's refused leaves the picture unchanged.
- Each source that's reported, with its border, is wholly inside the picture, and has no masked pixel
  and none of the subject.
- That source is the one that you named, if you did, and it's within `search_radius` if you gave one.
  With neither, it's within the default reach that [NOTES.md](NOTES.md) gives.
- If you name none, no source within 16 pixels of the reported one, both across and down, has a smaller
  mismatch, of those that qualify and are within `search_radius`, or with none the default reach.
- A `search_radius` of at least the default reach never gives a worse source than no radius does.
- In those two, a mismatch is as NOTES.md defines it, with a blank source's counted three times. That
  it's worked out on the right pixels, those of the flaw's border, is only tested.
- Every masked sample is written. It's the reported source's sample plus a correction for the light,
  rounded and cut off at black and white.
- `bad_layout`, `wrong_mask_size`, `empty_mask`, and `no_source` or `bad_source` are given exactly when
  they apply. If several do, you get the first in that order. Any other call is healed, or is `unsettled`.
- `no_source` means that you named none and there really is none: within `search_radius` if you gave
  one, and otherwise anywhere in the picture. `bad_source` means that the one you named doesn't qualify,
  or is beyond `search_radius`.
- The step that writes to the picture can't panic and doesn't allocate, so no repair is left half done.
- Naming the source that was reported for a single flaw gives the same report and the same samples, on
  the same picture with the same masks and options. In `heal`, the whole mask counts as one flaw.

For `heal` alone:
- The repair meets the light around it. That is, its corrections solve Poisson's equation for that
  source and the pixels around the mask, to within the limit that's checked on every call (see below).
- A call is only `unsettled` after the solver has spent all of `max_iterations` on one set of equations.

For `heal_each` alone:
- Every masked pixel is in just one reported flaw, and inside its `bounds`. Which pixels go together as
  one flaw is only tested, and all that's proved of a flaw takes that grouping as given.
- Each pixel of a flaw is either blended by Poisson's equation, with the subject left out, or treated as
  walled in, and given one flat correction for each channel. That the right pixels are treated as walled
  in, and get the border's mean, is only tested. So here it's tested, and not proved, that a repair has
  no seam.

## What's checked on every call
The solver's steps aren't proved. Before anything is written, it works out afresh how far the corrections
are from meeting their equations, and refuses unless that residual is within its limit. It's proved that
no solution skips that check, and that the limit is worked out as healing/solver.stet says.

Indexes and sums outside the write are checked as they run, and a bug there would throw `std::logic_error`.

## What's only tested
- The limit on the residual puts every value within 1/8 of a level of the exact solution, before
  rounding. That's tested on the error that's hardest to see, and repairs are compared with Gaussian
  elimination on generated masks.
- Ordinary flaws settle, up to a million pixels, and so does a broad stroke across hair. A solver that
  never settled would meet every claim.
- A call keeps to your `max_iterations`, and `heal_each` spends them all before it says `unsettled`. The
  solver is proved to keep to the limit that it's given, but not that it's always given yours.
- Nothing of the flaw shows in the repair, and `clipped_samples` is the right count.
- The source is the best match, and ties go as NOTES.md says. That's compared with a plain search out
  to 32 pixels, also beside flat areas. Beyond that, matches are planted at the edges of the reach,
  between the coarse grid's offsets, and among the few sources that dust leaves. Wide searches are
  compared with the default one on generated cloth.
- In `heal_each`, which pixels make one flaw, the order of the flaws, their first pixels, that `bounds`
  is the smallest, and which flaws `no_source` and `bad_source` list. Those are compared with a slow
  model on generated masks and subjects. Which flaws `unsettled` lists is tested on examples.
- The subject's samples have no effect on any source or repair.
- One flaw with no subject gets just what `heal` gives.
- A call ends, and the search stays quick. test/search_work.sh limits its work on a thin loop, masks of
  many pieces, and six kinds of broad stain, alone and among specks, and with a small radius and a wide one.
- The C++ header, calls from several threads, and that running out of memory changes nothing.

## Where things are
| File | What it has |
|-|-|
| seamless.stet | `heal`, `heal_each` and their claims |
| proved.stet | The claims that naming a reported source repeats its repair |
| healing/mask, scene, pieces | The mask, the subject, and how they divide into flaws |
| healing/shape, source | Pixels as spans in rows, and which sources qualify |
| healing/rating, search | How well a source matches, and which is best |
| healing/mend, blend, grid | One flaw's repair, and Poisson's equation |
| healing/solver, multigrid, maze | How that's solved |
| healing/paste | The one write to the picture |
| hosts/cpp/ | The C++ header, the demo and the tests |
| test/ | The scripts that run the C++ tests, and limit the search's work |
