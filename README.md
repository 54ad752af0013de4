# seamless
A library that heals a masked flaw in a sixteen-bit picture, for a retouching program in C++20. It
searches nearby for a patch whose border matches, and solves Poisson's equation so that the patch
keeps its detail and meets the light around it. It writes the repair in place, and reports the source.

## Build it, and run the demo
```sh
stet release seamless.stet --lib c -o dist
cd dist
cc -O2 -c seamless_rt.c seamless_try.c
ar rs libseamless.a seamless_rt.o seamless_try.o
c++ -std=c++20 -O2 -I. ../hosts/cpp/demo.cpp libseamless.a -pthread -o demo
./demo
```
The demo paints a canvas backdrop with a cable, a tape mark and two scuffs, heals them, and writes
before.ppm and after.ppm. test/hosts.sh builds and runs the C++ tests.

## Call it
Put dist/ and hosts/cpp/ on your include path, and link with dist/libseamless.a and `-pthread`.
```cpp
#include <iostream>
#include <vector>

#include "seamless.hpp"

int main() {
  const int width = 640, height = 480;
  std::vector<uint16_t> rgb(width * height * 3, 30000);
  std::vector<uint8_t> mask(width * height);  // Any byte but zero is masked.
  rgb[(100 * width + 200) * 3] = 65535;       // A hot pixel,
  mask[100 * width + 200] = 255;              // and the mask over it.

  try {
    seamless::Layout layout{.width = width, .height = height, .channels = 3, .stride = width * 3};
    seamless::Repair repair = seamless::heal(rgb, layout, mask);
    std::cout << "Healed from " << repair.source.dx << ", " << repair.source.dy << "\n";
  } catch (const seamless::NotHealed &refusal) {
    std::cout << "Unchanged: " << refusal.what() << "\n";
  }
}
```
- **The picture** has any number of interleaved channels. `stride` counts samples and not bytes, so you
  can pass a crop of a layer. The mask has no padding.
- **The source** is the masked pixels and a border two pixels wide, moved by `repair.source`. The pixel
  at (x, y) takes its detail from (x + dx, y + dy).
- **The mask** should cover all of the flaw and its shadow, since the repair meets whatever is just
  outside. Sources are judged by their borders, so one may enclose a smaller flaw that isn't masked.
  Heal the small ones first, or mask close neighbors together.
- **A fourth argument** sets `search_radius`, `max_iterations` and `memory_limit`. See
  [seamless.hpp](hosts/cpp/seamless.hpp).
- **`refusal.problem`** is `no_source`, `unsettled`, `empty_mask`, `wrong_mask_size` or `bad_layout`.
  Running out of memory throws `std::bad_alloc`.
- **Threads** may heal different pictures at once. A call uses several cores, unless its thread has
  called `seamless_limit_threads(1)`.

On a 48-megapixel RGB picture with four cores, a scuff takes about 0.05 s, a tape mark or a cable 0.2 s,
and a stain of a million pixels 2 s. A large repair needs about 250 bytes for each masked pixel.

## What's proved
For every picture, mask and option:
- Every sample outside the mask stays bit for bit the same, and so does the padding between rows.
- The source that's reported, with its border, is wholly inside the picture, includes no masked pixel,
  and is within `search_radius` if you gave one.
- `no_source` means that there really is none: within `search_radius` if you gave one, and otherwise
  anywhere in the picture.
- A call that's refused, with any of the five problems, leaves the picture unchanged.
- The step that writes the repair can't panic, and doesn't allocate.

## What's checked on every call
Before it writes, the solver works out a fresh residual, and refuses unless that puts every value within
1/8 of a level of the exact solution, before rounding. The bound behind that is tested, and not proved.
Indexes and sums elsewhere are checked as they run, and a bug there would throw `std::logic_error`.

## What's only tested
- The repair solves Poisson's equation for the source that was reported, compared with Gaussian
  elimination on generated masks, and nothing of the flaw shows in it.
- The source is the best match, compared with a plain search on small pictures.
- Ordinary flaws settle, up to a million pixels, and the other three refusals are given when they should be.
- The C++ header, calls from several threads, and that running out of memory changes nothing.

## Where things are
| File | What it has |
|-|-|
| seamless.stet | `heal`, its claims, and the one write to the picture |
| healing/mask, source, search | The flaw's shape, which sources qualify, and which is best |
| healing/blend, grid, solver, multigrid | Poisson's equation, and how it's solved |
| hosts/cpp/ | The C++ header, the demo and the tests |
