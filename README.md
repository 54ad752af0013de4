# seamless
Seamless removes scuffs, tape marks and cables from the backdrop of a sixteen-bit picture. It's a
library for a retouching program in C++20, and is written in Stet. You give it a picture and a mask over
the flaws. It searches near each flaw for a clean patch whose border matches, which is called the
*source*. Then it solves Poisson's equation, so that the repair keeps the source's detail and meets the
light around it. It writes the repair in place, and reports the source.

| To do this | Call this |
|-|-|
| Clean a backdrop of several flaws, or keep clear of a subject such as a model | `heal_each`, which gives every flaw its own source |
| Heal one flaw, or one speckled patch such as a soft shadow | `heal`, which uses one source for the whole mask |
| Choose the source yourself, or repeat a repair on another layer | Either one, with [a named source](#name-the-source) |

## Build the library
Run these commands in the project's top folder. They make dist/libseamless.a.
```sh
stet release seamless.stet --lib c -o dist
cc -O2 -c dist/seamless_rt.c -o dist/seamless_rt.o
cc -O2 -c dist/seamless_try.c -o dist/seamless_try.o
ar rs dist/libseamless.a dist/seamless_rt.o dist/seamless_try.o
```

## Clean a backdrop
This program paints a gray backdrop with a scuff, a tape mark and a cable that passes behind a model,
and cleans it in one call. Save it as dist/clean.cpp.
```cpp
#include <iostream>
#include <vector>

#include "seamless.hpp"

int main() {
  const int width = 120, height = 80;
  const seamless::Layout layout{.width = width, .height = height, .channels = 1, .stride = width};
  std::vector<uint16_t> flawless, samples;
  std::vector<uint8_t> mask, subject;
  for (int y = 0; y < height; y++) {
    for (int x = 0; x < width; x++) {
      const bool is_model = 50 <= x && x < 70 && y >= 10;
      const bool is_scuff = 15 <= x && x < 21 && 20 <= y && y < 24;
      const bool is_tape = 70 <= x && x < 78 && 30 <= y && y < 40;
      const bool is_cable = 60 <= y && y < 63;
      const bool is_flaw = is_scuff || is_tape || is_cable;
      const int cloth = 26000 + 900 * (x % 6) + 700 * (y % 4) + 20 * x + 30 * y;

      flawless.push_back(is_model ? 3000 : cloth);
      samples.push_back(is_model ? 3000 : is_flaw ? 5000 : cloth);
      mask.push_back(is_flaw);
      subject.push_back(is_model);
    }
  }

  try {
    for (const seamless::HealedFlaw &flaw : seamless::heal_each(samples, layout, mask, subject)) {
      const auto [x, y] = flaw.place.first_pixel;
      std::cout << "The flaw at (" << x << ", " << y << ") was healed from the offset ("
                << flaw.source.dx << ", " << flaw.source.dy << ").\n";
    }
  } catch (const seamless::NotHealed &refusal) {
    std::cout << "The picture is unchanged, because " << refusal.what() << ".\n";
    for (const seamless::Place &flaw : refusal.flaws) {
      std::cout << "Redraw the flaw at (" << flaw.first_pixel.x << ", " << flaw.first_pixel.y << ").\n";
    }
    return 1;
  }

  if (samples == flawless) std::cout << "The backdrop is restored, and the model is untouched.\n";
}
```
Build it and run it:
```sh
c++ -std=c++20 -O2 -Idist -Ihosts/cpp dist/clean.cpp dist/libseamless.a -pthread -o dist/clean
dist/clean
```
It prints four flaws, since the model cuts the cable in two:
```text
The flaw at (15, 20) was healed from the offset (0, -8).
The flaw at (70, 30) was healed from the offset (0, -12).
The flaw at (0, 60) was healed from the offset (0, -8).
The flaw at (70, 60) was healed from the offset (0, -8).
The backdrop is restored, and the model is untouched.
```

### What you pass
- **The picture** has any number of interleaved channels, such as 3 for RGB. `stride` counts samples and
  not bytes, so you can pass a crop of a layer.
- **The mask** has a byte for each pixel, with no padding. Any byte but zero is masked, and 1 counts as
  much as 255. Cover all of a flaw and its shadow, since the repair meets whatever is just outside. A
  flaw is any chain of masked pixels that are at most two apart.
- **The subject** is a second mask of the same form. Leave it out, or pass `std::nullopt`, if there's
  none. A pixel in both masks is subject, so you can brush straight across it. [NOTES.md](NOTES.md) has
  the rules for a part of a flaw that the subject walls in.
- **An optional last argument** sets `search_radius`, `max_iterations`, `memory_limit` and `source`, which
  [seamless.hpp](hosts/cpp/seamless.hpp) describes. `memory_limit` is for the whole call, and the others
  apply to each flaw.

Threads may heal different pictures at once. A call uses several cores, unless its thread has called
`seamless_limit_threads(1)`. Leave it just over 1 MiB of stack.

### What you get back
- **The report** lists the flaws in reading order of their first pixels. Each has a `place`, a `source`
  and a count of `clipped_samples`. A place has `first_pixel` and `bounds`, whose `right` and `bottom`
  are just outside the flaw.
- **A source** is the flaw and a border two pixels wide, moved by an offset. The pixel at (x, y) takes its
  detail from (x + dx, y + dy).
- **A call heals every flaw or none.** If it's refused, it throws `seamless::NotHealed`, whose `problem` is
  `bad_layout`, `wrong_mask_size`, `empty_mask`, `no_source`, `bad_source` or `unsettled`. For the last
  three, `flaws` has the place of every flaw with that problem. Running out of memory throws
  `std::bad_alloc`.

### See it in pictures
```sh
c++ -std=c++20 -O2 -Idist hosts/cpp/demo.cpp dist/libseamless.a -pthread -o dist/demo
(cd dist && ./demo)
```
The demo paints a canvas backdrop with a cable, a tape mark and two scuffs, heals them one at a time,
and writes before.ppm and after.ppm. Then it cleans a cover around a model in one call, and writes
cover_before.ppm and cover_after.ppm.

## Other jobs
### Heal a whole mask from one source
```cpp
seamless::Repair repair = seamless::heal(samples, layout, mask);
```
`heal` treats the whole mask as one flaw, and returns its `source` and `clipped_samples`. It takes no
subject, so the options are its fourth argument. It's refused for the same problems, but lists no flaws.
Flaws that are far apart heal better with `heal_each`.

### Name the source
```cpp
// The pixel at (x, y) takes its detail from (x + 12, y - 8), in every flaw.
seamless::heal_each(samples, layout, mask, subject, {.source = seamless::Offset{12, -8}});

// Repeat a repair on another layer, from the same place.
seamless::Repair repair = seamless::heal(samples, layout, mask);
seamless::heal(other_layer, layout, mask, {.source = repair.source});
```
- **There's no search.** Your source is used however badly its border matches, and may lie beyond the
  default reach. It's blended and reported as any other is.
- **It still has to qualify, for every flaw.** With its border, it must be inside the picture, and clear
  of all of the mask and the subject. If you give a `search_radius`, the offset must be within that too.
- **Otherwise the call is refused as `bad_source`,** and the picture is unchanged. No other source is
  tried.

### Get a better source
- **Sources are judged by their borders alone,** so one may enclose a smaller flaw that isn't masked. Heal
  the small ones first, mask close neighbors together, or name a better source.
- **A blown-out or black area** would leave a smooth patch in a grainy backdrop, so a blank source's
  mismatch counts three times. It's blank if its border is all one color that the flaw's border lacks.
  An area that's only nearly flat, or whose color is in the flaw's border, may still win, and so may a
  blank one if the flaw's border is very smooth. Then name a source, or give that area as the subject.
- **`search_radius`** is a hard limit. One that's at least the default reach, which
  [NOTES.md](NOTES.md) gives, gets the source that no radius does, or a better one. A wide search may
  still miss the very best source, though never one within 16 pixels of its choice. Of two wide radii,
  the larger may give the worse one.

### Heal a cable from corner to corner
Both calls refuse it as `no_source`, since a source has the cable's shape, and that can't move and stay
inside the picture. If the subject cuts it into two flaws, one call of `heal_each` can heal both.
Otherwise, heal it in halves:
```cpp
std::vector<uint8_t> right_half = cable;
for (int y = 0; y < height; y++) std::fill_n(&right_half[size_t(y) * width], width / 2, 0);

seamless::heal_each(samples, layout, cable, right_half);  // This heals the left half,
seamless::heal_each(samples, layout, right_half);         // and this the right.
```
The first call takes the right half as its subject, which keeps it out of the left half's border and
source. If you only left it out of the mask, its color would bleed into the repair.

## Time and memory
These times were measured on four cores. Those in the table are for an RGB picture of 48 megapixels.

| Job | Call | About how long |
|-|-|-|
| A scuff | Either | 0.05 s |
| A tape mark or a cable | Either | 0.2 s |
| A stain of a million pixels | Either | 2 s |
| A mask of many pieces that has few sources or none | `heal` | 1 to 7 s |
| A thousand specks, with or without a subject | `heal_each` | 0.4 s |
| A thousand specks, with a `search_radius` of 500 | `heal_each` | 9 s |
| A speckled mask of 37,000 flaws | `heal_each` | A minute |

- Give a speckled mask to `heal`, since in `heal_each` every speck is a flaw. `heal` takes 3 to 5 s for a
  soft shadow of two million speckled pixels, on 100 megapixels.
- A flaw 1,500 pixels wide, behind a subject that's dithered at 40%, is `unsettled` after about 16 s. It
  heals with `max_iterations` set to 400.
- One large flaw takes as long in `heal_each` as in `heal`, even if specks leave it few sources or none.
  A speck whose nearest source is hundreds of pixels away takes some 15 times as long as another.
- A radius of at least the default reach searches both areas, so it can take as long as two calls.

With the default reach, a large RGB repair needs about 300 bytes for each masked pixel, and a scuff needs
3 MB. A subject needs about 30 bytes for each unbroken stretch of it in a row.

## What's proved
Everything in this section is proved for every picture, mask, subject and option, whenever a call
returns or is refused with one of the six problems. A pixel of the subject never counts as masked.
[What's only tested](#whats-only-tested) says where these proofs stop.

For both calls:
- Every sample outside the mask stays bit for bit the same. So do the subject, and the padding between
  rows.
- A call that's refused leaves the picture unchanged.
- Each source that's reported, with its border, is wholly inside the picture, and has no masked pixel
  and none of the subject.
- That source is the one that you named, if you did, and it's within `search_radius` if you gave one.
  With neither, it's within the default reach that [NOTES.md](NOTES.md) gives.
- If you name none, no source within 16 pixels of the reported one, both across and down, has a smaller
  mismatch, of those that qualify and are within `search_radius`, or with none the default reach. A
  mismatch here is NOTES.md's formula, with a blank source's counted three times, on the pixels that the
  search picks to match.
- By that same mismatch, a `search_radius` of at least the default reach never gives a worse source than
  no radius does.
- Every masked sample is written. It's the reported source's sample plus a correction for the light,
  rounded and cut off at black and white.
- `bad_layout`, `wrong_mask_size`, `empty_mask`, and `no_source` or `bad_source` are given exactly when
  they apply. If several do, you get the first in that order. Any other call is healed, or is `unsettled`.
- `no_source` means that you named none and there really is none: within `search_radius` if you gave
  one, and otherwise anywhere in the picture. `bad_source` means that the one you named doesn't qualify,
  or is beyond `search_radius`.
- The step that writes to the picture can't panic and doesn't allocate, so no repair is left half done.
- Naming the source that was reported for a single flaw gives the same report and the same samples, on
  the same picture with the same masks and options. In `heal`, the whole mask counts as one flaw.

For `heal` alone:
- The repair meets the light around it. That is, its corrections solve Poisson's equation for that
  source and the pixels around the mask, to within the limit that's checked on every call.
- A call is only `unsettled` after the solver has spent all of `max_iterations` on one set of equations.

For `heal_each` alone:
- Every masked pixel is in just one reported flaw, and inside its `bounds`.
- Each pixel of a flaw is either blended by Poisson's equation, with the subject left out, or treated as
  walled in, and given one flat correction for each channel.

## What's checked on every call
The solver's steps aren't proved. Before anything is written, it works out afresh how far the corrections
are from meeting their equations, and refuses unless that residual is within its limit. It's proved that
no solution skips that check, and that the limit is worked out as healing/solver.stet says.

Indexes and sums outside the write are checked as they run, and a bug there would throw `std::logic_error`.

## What's only tested
Nothing in this section is proved.

The choice of a source:
- The pixels that the search picks to match are those of the flaw's border. Both proofs about a mismatch
  take those pixels as given.
- The source is the best match, and ties go as NOTES.md says. That's compared with a plain search out
  to 32 pixels, also beside flat areas. Beyond that, matches are planted at the edges of the reach,
  between the coarse grid's offsets, and among the few sources that dust leaves. Wide searches are
  compared with the default one on generated cloth.

The repair:
- The limit on the residual puts every value within 1/8 of a level of the exact solution, before
  rounding. That's tested on the error that's hardest to see, and repairs are compared with Gaussian
  elimination on generated masks.
- Ordinary flaws settle, up to a million pixels, and so does a broad stroke across hair. A solver that
  never settled would meet every claim.
- A call keeps to your `max_iterations`, and `heal_each` spends them all before it says `unsettled`. The
  proof only shows that the solver keeps to the limit that it's given, and not that it's always given yours.
- Nothing of the flaw shows in the repair, and `clipped_samples` is the right count.

In `heal_each`:
- The right pixels go together as one flaw. All that's proved of a flaw takes that grouping as given.
  It's compared with a slow model on generated masks and subjects.
- The flaws are in order, their first pixels are right, `bounds` is the smallest, and `no_source` and
  `bad_source` list the right flaws. Those are compared with the same model. Which flaws `unsettled`
  lists is tested on examples.
- The right pixels are treated as walled in, and get the border's mean. So in this call it's tested, and
  not proved, that a repair has no seam.
- The subject's samples have no effect on any source or repair.
- One flaw with no subject gets just what `heal` gives.

The built library:
- A call ends, and the search stays quick. test/search_work.sh limits its work on a thin loop, masks of
  many pieces, and six kinds of broad stain, alone and among specks, and with a small radius and a wide one.
- The C++ header works, several threads can call at once, and running out of memory changes nothing.
  test/hosts.sh runs those tests, the demo and the first example on this page.

## Where things are
To check a change, run `stet prove --thorough` and `stet test --thorough --scripts`.

| File | What it has |
|-|-|
| seamless.stet | `heal`, `heal_each` and their claims |
| calls/ | How those check their arguments, choose sources and report |
| proved.stet | The claims that naming a reported source repeats its repair |
| healing/mask, scene, shape | One mask, both masks together, and pixels as spans in rows |
| healing/region, pieces | Flawed pixels with their border, and how they divide into flaws |
| healing/source, reach | Which sources qualify, and how far away they may be |
| healing/matched_border, rating, search | Which pixels are matched, how well a source matches, and which is best |
| healing/mend, blend, grid | One flaw's repair, and Poisson's equation |
| healing/solver, multigrid, maze | How that's solved |
| healing/paste | The one write to the picture |
| seamless.tests, tests/ | Generated tests of both calls, and examples by topic |
| tests/support/ | The slow model, and the helpers that tests share |
| hosts/cpp/ | The C++ header, the demo, the quick tests and the large ones |
| test/ | The scripts that run the C++ tests, and limit the search's work |
