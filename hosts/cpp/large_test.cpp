// Tests of the built library on pictures of 48 and 100 megapixels. Most of them are timed.
#include <algorithm>
#include <cstdio>
#include <ctime>

#include "checks.hpp"

static double cpu_seconds(auto call) {
  const std::clock_t start = std::clock();
  call();
  return double(std::clock() - start) / CLOCKS_PER_SEC;
}

static double cpu_seconds_to_find_no_source(Image &image, const Mask &mask) {
  return cpu_seconds([&] {
    const auto refusal = thrown_by([&] { seamless::heal(image.rgb, image.layout(), mask); });
    EXPECT(refusal && refusal->problem == Problem::no_source);
  });
}

static int weave(int x, int y) {
  const int a = x % 12, b = y % 8;
  return 26000 + 80 * ((37 * a + 59 * b + 11 * a * b) % 101);
}

static Image spoiled_gray(Image image, const Mask &mask) {
  for (size_t i = 0; i < image.rgb.size(); i++) image.rgb[i] = mask[i / 3] ? 5000 : 30000;
  return image;
}

static bool is_all_gray(const Image &image) {
  return std::ranges::all_of(image.rgb, [](uint16_t sample) { return sample == 30000; });
}

static double cpu_seconds_for_stain(int width, int height, int specks, bool has_source = true) {
  Image image{width, height};
  Mask mask = studio::mask_of(image, [](int x, int y) { return 200 <= x && x <= 2199 && 200 <= y && y <= 2199; });
  for (int i = 1; i <= specks; i++) mask[size_t(3419 * i % height) * width + 6039 * i % width] = 255;
  image = spoiled_gray(std::move(image), mask);

  const double taken = cpu_seconds([&] {
    if (const auto refusal = thrown_by([&] { seamless::heal_each(image.rgb, image.layout(), mask); })) {
      EXPECT(!has_source && refusal->problem == Problem::no_source && refusal->flaws.size() == 1);
      EXPECT(refusal->flaws[0].bounds.left == 200 && refusal->flaws[0].bounds.right == 2200);
    }
  });
  std::printf("%-24s %9d specks in %.3f s of CPU time\n", "a broad stain", specks, taken);
  EXPECT(has_source ? is_all_gray(image) : image.rgb == spoiled_gray(image, mask).rgb);
  return taken;
}

static void a_cover_shot_of_48_megapixels_is_healed() {
  Image clean = studio::backdrop(6000, 8000);
  expect_healed("a cover's scuff", clean, studio::scuff(clean, 2000, 3000, 50));
  expect_healed("a cover's tape mark", clean, studio::tape(clean, 4000, 2000, 600));
  expect_healed("a cover's cable", clean, studio::cable(clean, 30));
  expect_healed("a cover's coiled cable", clean, studio::coil(clean, 1000, 10));
  expect_healed("a cover's broad stain", clean, studio::scuff(clean, 3000, 4000, 750));
}

// Millions of offsets have to be ruled out, which takes a second or two. test/search_work.sh has
// tighter limits.
static void a_loop_or_dust_across_a_cover_shot_is_refused_in_seconds() {
  Image image{6000, 8000};
  EXPECT(cpu_seconds_to_find_no_source(image, studio::coil(image, 2000, 10)) < 20);
  EXPECT(cpu_seconds_to_find_no_source(image, studio::dust(image, 2200, 4000)) < 20);
}

static void a_thousand_specks_on_a_cover_shot_are_restored_in_one_call() {
  Image clean{6000, 8000};
  for (int y = 0; y < clean.height; y++) {
    for (int x = 0; x < clean.width; x++) std::fill_n(&clean.at(x, y, 0), 3, weave(x, y));
  }
  const Mask mask = studio::mask_of(clean, [](int x, int y) {
    return 100 <= x && x < 100 + 230 * 25 && (x - 100) % 230 < 10 &&
           100 <= y && y < 100 + 190 * 40 && (y - 100) % 190 < 10;
  });

  auto restored = [&](const char *name, const std::optional<Mask> &subject) {
    Image image = clean;
    studio::spoil(image, mask, 5000);
    if (subject) studio::spoil(image, *subject, 3000);
    std::optional<seamless::Report> report;
    const double taken = cpu_seconds([&] { report = seamless::heal_each(image.rgb, image.layout(), mask, subject); });
    std::printf("%-24s %9zu flaws in %.3f s of CPU time\n", name, report->size(), taken);
    EXPECT(taken < 10);  // It takes under two, on all cores together.
    EXPECT(image.rgb == clean.rgb);
    return *report;
  };

  const seamless::Report report = restored("a cover's specks", std::nullopt);
  EXPECT(report.size() == 1000);
  for (int i = 0; i < 1000; i++) {
    const int x = 100 + 230 * (i % 25), y = 100 + 190 * (i / 25);
    const auto [first_pixel, bounds] = report[i].place;
    EXPECT(first_pixel.x == x && first_pixel.y == y);
    EXPECT(bounds.left == x && bounds.top == y && bounds.right == x + 10 && bounds.bottom == y + 10);
    EXPECT(report[i].source.dx == -12 && report[i].source.dy == 0 && report[i].clipped_samples == 0);
  }

  // This covers eight columns of specks, and half of the column on each side.
  const Mask subject = studio::mask_of(clean, [](int x, int) { return 1945 <= x && x < 4015; });
  studio::spoil(clean, subject, 3000);
  EXPECT(restored("specks around a subject", subject).size() == 680);
}

static void a_large_flaw_is_as_quick_as_in_heal_and_dust_does_not_stall_it() {
  const Image before = studio::backdrop(6000, 8000);
  const Mask coil = studio::coil(before, 1000, 10), dust = studio::dust(before, 1000, 5900);

  Image expected = before, image = before;
  const double usual = cpu_seconds([&] { seamless::heal(expected.rgb, before.layout(), coil); });
  EXPECT(cpu_seconds([&] { seamless::heal_each(image.rgb, before.layout(), coil); }) < 2 * usual + 1);
  EXPECT(image.rgb == expected.rgb);

  // Few of the coil's sources miss every speck, whether those are flaws or bits of the subject.
  const Mask both = studio::either(coil, dust);
  EXPECT(cpu_seconds([&] { seamless::heal_each(image.rgb, before.layout(), both); }) < 20);
  EXPECT(cpu_seconds([&] { seamless::heal_each(image.rgb, before.layout(), coil, dust); }) < 20);
}

static void a_distant_source_that_matches_badly_serves_a_whole_cover_shot() {
  Image before = studio::backdrop(6000, 8000);
  const Mask mask = studio::either(studio::scuff(before, 3000, 4000, 750), studio::dust(before, 1000, 2500));
  studio::spoil(before, mask, 5000);
  const seamless::Offset source{1503, -2700};  // The weave is out of step there, and the light differs.

  Image image = before;
  seamless::heal(image.rgb, image.layout(), mask, {.source = source});
  expect_sound(before, image, mask, source);

  image = before;
  seamless::heal_each(image.rgb, image.layout(), mask, std::nullopt, {.source = source});
  expect_sound(before, image, mask, source);
}

static void a_broad_stain_on_cloth_is_restored_by_both_calls() {
  const seamless::Layout layout{.width = 8000, .height = 6000, .channels = 1, .stride = 8000};
  std::vector<uint16_t> clean, spoiled;
  Mask mask;
  for (int y = 0; y < layout.height; y++) {
    for (int x = 0; x < layout.width; x++) {
      mask.push_back(3000 <= x && x <= 3699 && 2000 <= y && y <= 2699);
      clean.push_back(weave(x, y) + x + y);
      spoiled.push_back(mask.back() ? 5000 : clean.back());
    }
  }

  std::vector<uint16_t> samples = spoiled;
  seamless::heal(samples, layout, mask);
  EXPECT(samples == clean);

  samples = spoiled;
  seamless::heal_each(samples, layout, mask);
  EXPECT(samples == clean);
}

static void a_few_specks_do_not_slow_a_broad_stain() {
  const double alone = cpu_seconds_for_stain(8000, 6000, 0);
  EXPECT(cpu_seconds_for_stain(8000, 6000, 19) < 2 * alone + 1);
  EXPECT(cpu_seconds_for_stain(8000, 6000, 20, false) < 2 * alone + 1);
  EXPECT(cpu_seconds_for_stain(11648, 8736, 50) < 2 * cpu_seconds_for_stain(11648, 8736, 0) + 1);
}

static void a_soft_shadow_on_100_megapixels_is_restored_in_seconds() {
  Image image{11648, 8736};
  std::mt19937 random;
  const Mask mask = studio::mask_of(image, [&](double x, double y) {
    const double distance_squared = (x - 2900) * (x - 2900) + (y - 2900) * (y - 2900);
    return random() / 4294967296.0 < std::exp(-distance_squared / (2 * 550 * 550));
  });
  EXPECT(std::ranges::count(mask, 255) == 1900300);
  image = spoiled_gray(std::move(image), mask);

  const double taken = cpu_seconds([&] { seamless::heal(image.rgb, image.layout(), mask); });
  std::printf("%-24s %9d pixels in %.3f s of CPU time\n", "a soft shadow", 1900300, taken);
  EXPECT(taken < 30 && is_all_gray(image));
}

int main() {
  a_cover_shot_of_48_megapixels_is_healed();
  a_loop_or_dust_across_a_cover_shot_is_refused_in_seconds();
  a_thousand_specks_on_a_cover_shot_are_restored_in_one_call();
  a_large_flaw_is_as_quick_as_in_heal_and_dust_does_not_stall_it();
  a_distant_source_that_matches_badly_serves_a_whole_cover_shot();
  a_broad_stain_on_cloth_is_restored_by_both_calls();
  a_few_specks_do_not_slow_a_broad_stain();
  a_soft_shadow_on_100_megapixels_is_restored_in_seconds();
  std::puts("The large C++ tests passed.");
}
