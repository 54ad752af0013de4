// Tests of the built library, as a C++ program calls it.
#include <algorithm>
#include <chrono>
#include <cstdio>
#include <cstdlib>
#include <ctime>
#include <future>

#include "studio.hpp"

using seamless::Problem;
using studio::Image;
using studio::Mask;

#define EXPECT(condition) expect(bool(condition), #condition, __FILE__, __LINE__)

static void expect(bool is_true, const char *condition, const char *file, int line) {
  if (is_true) return;
  std::printf("FAILED at %s:%d: %s\n", file, line, condition);
  std::exit(1);
}

// Returns what a call throws, or nothing if it returns. An error of another type passes through.
template <class Error = seamless::NotHealed>
std::optional<Error> thrown_by(auto call) {
  try {
    call();
    return std::nullopt;
  } catch (const Error &error) {
    return error;
  }
}

// Checks a repair against the rules, with none of the library's code.
static void expect_sound(Image &before, Image &after, const Mask &mask, seamless::Offset source) {
  auto is_inside = [&](int x, int y) { return 0 <= x && x < before.width && 0 <= y && y < before.height; };
  auto is_masked = [&](int x, int y) { return mask[size_t(y) * before.width + x] != 0; };
  const int dx = int(source.dx), dy = int(source.dy), steps[4][2] = {{1, 0}, {-1, 0}, {0, 1}, {0, -1}};

  for (int y = 0; y < before.height; y++) {
    for (int x = 0; x < before.width; x++) {
      if (!is_masked(x, y)) {
        for (int c = 0; c < 3; c++) EXPECT(after.at(x, y, c) == before.at(x, y, c));
        continue;
      }

      EXPECT(is_inside(x + dx, y + dy) && !is_masked(x + dx, y + dy));
      for (int c = 0; c < 3; c++) {
        int imbalance = 0;
        for (auto [across, down] : steps) {
          if (!is_inside(x + across, y + down)) continue;
          imbalance += after.at(x, y, c) - after.at(x + across, y + down, c);
          imbalance -= before.at(x + dx, y + dy, c) - before.at(x + dx + across, y + dy + down, c);
        }
        // Poisson's equation holds, but for eight terms that may each be off by 0.625.
        EXPECT(std::abs(imbalance) <= 5);
      }
    }
  }
}

// Spoils the backdrop, heals it, and expects to see nothing but another grain. The grain is within
// 2%, and a weave that was out of step would be off by 7%.
static void expect_healed(const char *name, Image &clean, const Mask &mask) {
  Image spoiled = clean;
  studio::spoil(spoiled, mask, 5000);
  Image healed = spoiled;
  auto start = std::chrono::steady_clock::now();
  seamless::Repair repair = seamless::heal(healed.rgb, healed.layout(), mask);
  std::chrono::duration<double> taken = std::chrono::steady_clock::now() - start;
  std::printf("%-24s %9td pixels in %.3f s\n", name, std::ranges::count(mask, 255), taken.count());

  expect_sound(spoiled, healed, mask, repair.source);
  EXPECT(repair.clipped_samples == 0);

  double error = 0, total = 0;
  for (size_t i = 0; i < clean.rgb.size(); i++) {
    if (!mask[i / 3]) continue;
    error += std::abs(healed.rgb[i] - clean.rgb[i]);
    total += clean.rgb[i];
  }
  EXPECT(error < 0.02 * total);
}

static void each_kind_of_flaw_is_healed() {
  Image clean = studio::backdrop(400, 300);
  expect_healed("a scuff", clean, studio::scuff(clean, 200, 100, 20));
  expect_healed("a scuff in the corner", clean, studio::scuff(clean, 0, 0, 15));
  expect_healed("a tape mark", clean, studio::tape(clean, 300, 120, 80));
  expect_healed("a cable", clean, studio::cable(clean, 5));
}

static void a_cover_shot_of_48_megapixels_is_healed() {
  Image clean = studio::backdrop(6000, 8000);
  expect_healed("a cover's scuff", clean, studio::scuff(clean, 2000, 3000, 50));
  expect_healed("a cover's tape mark", clean, studio::tape(clean, 4000, 2000, 600));
  expect_healed("a cover's cable", clean, studio::cable(clean, 30));
  expect_healed("a cover's coiled cable", clean, studio::coil(clean, 1000, 10));
  expect_healed("a cover's broad stain", clean, studio::scuff(clean, 3000, 4000, 750));
}

static double cpu_seconds(auto call) {
  const std::clock_t start = std::clock();
  call();
  return double(std::clock() - start) / CLOCKS_PER_SEC;
}

static double cpu_seconds_to_find_no_source(Image &image, const Mask &mask) {
  return cpu_seconds([&] {
    const auto refusal = thrown_by([&] { seamless::heal(image.rgb, image.layout(), mask); });
    EXPECT(refusal && refusal->problem == Problem::no_source);
  });
}

// Millions of offsets have to be ruled out, which takes a second or two. test/search_work.sh has
// tighter limits.
static void a_loop_or_dust_across_a_cover_shot_is_refused_in_seconds() {
  Image image{6000, 8000};
  EXPECT(cpu_seconds_to_find_no_source(image, studio::coil(image, 2000, 10)) < 20);
  EXPECT(cpu_seconds_to_find_no_source(image, studio::dust(image, 2200, 4000)) < 20);
}

static void a_crop_is_healed_inside_its_layer() {
  Image layer = studio::backdrop(200, 100), crop{60, 50};
  Mask mask = studio::scuff(crop, 58, 20, 8);
  Image expected = layer;
  auto each_sample = [&](auto visit) {
    for (int y = 0; y < 50; y++) {
      for (int i = 0; i < 60 * 3; i++) visit(crop.at(0, y, i), expected.at(100, 50 + y, i));
    }
  };
  each_sample([](uint16_t &in_crop, uint16_t &in_layer) { in_crop = in_layer; });
  seamless::heal(crop.rgb, crop.layout(), mask);
  each_sample([](uint16_t &in_crop, uint16_t &in_layer) { in_layer = in_crop; });
  EXPECT(layer.rgb != expected.rgb);

  std::span<uint16_t> from_corner = std::span(layer.rgb).subspan((50 * 200 + 100) * 3);
  seamless::heal(from_corner, {.width = 60, .height = 50, .channels = 3, .stride = 200 * 3}, mask);
  EXPECT(layer.rgb == expected.rgb);
}

static void the_defaults_are_the_documented_ones() {
  const seamless::Options options;
  EXPECT(!options.search_radius && options.max_iterations == 200 && options.memory_limit == 0 && !options.source);
}

static void options_that_are_given_by_position_keep_their_meaning() {
  constexpr seamless::Options options{40, 100, 4096};
  EXPECT(options.search_radius == 40u && options.max_iterations == 100 && options.memory_limit == 4096);
  EXPECT(!options.source);
}

static void a_refusal_says_why_and_changes_nothing() {
  const Image before = studio::backdrop(100, 80);
  const Mask mask = studio::scuff(before, 50, 40, 15);
  auto is_refused = [&](Problem problem, seamless::Layout layout, const Mask &over, seamless::Options options = {}) {
    Image image = before;
    const auto refusal = thrown_by([&] { seamless::heal(image.rgb, layout, over, options); });
    return refusal && refusal->problem == problem && *refusal->what() && image.rgb == before.rgb;
  };

  EXPECT(is_refused(Problem::bad_layout, {.width = 100, .height = 81, .channels = 3, .stride = 300}, mask));
  EXPECT(is_refused(Problem::bad_layout, {.width = -1, .height = 80, .channels = 3, .stride = 300}, mask));
  EXPECT(is_refused(Problem::wrong_mask_size, before.layout(), {}));
  EXPECT(is_refused(Problem::empty_mask, before.layout(), Mask(mask.size(), 0)));
  EXPECT(is_refused(Problem::no_source, before.layout(), Mask(mask.size(), 1)));
  EXPECT(is_refused(Problem::no_source, before.layout(), mask, {.search_radius = 5}));
  EXPECT(is_refused(Problem::no_source, before.layout(), mask, {.search_radius = 0}));
  EXPECT(is_refused(Problem::unsettled, before.layout(), mask, {.max_iterations = 0}));
  EXPECT(is_refused(Problem::unsettled, before.layout(), mask, {.max_iterations = 1}));
  for (seamless::Offset source : {seamless::Offset{0, 0}, {3, 0}, {0, 40}, {INT64_MIN, INT64_MAX}}) {
    EXPECT(is_refused(Problem::bad_source, before.layout(), mask, {.source = source}));
  }
}

static void each_problem_has_its_own_message() {
  const std::pair<Problem, std::string> messages[] = {
      {Problem::bad_layout, "the layout doesn't describe a picture within the samples"},
      {Problem::wrong_mask_size, "the mask doesn't have one byte for each pixel"},
      {Problem::empty_mask, "no pixel is masked"},
      {Problem::no_source, "no source within reach is inside the picture and clear of the mask"},
      {Problem::unsettled, "the solver didn't settle within its limit on iterations"},
      {Problem::bad_source, "the named source is off the picture, on the mask or subject, or past the radius"},
  };
  for (const auto &[problem, message] : messages) {
    EXPECT(seamless::NotHealed(seamless_Problem(problem)).what() == message);
  }
}

static void a_mask_that_overlaps_the_samples_is_refused() {
  const Image before = studio::backdrop(20, 20);
  Image image = before;
  const std::span mask(reinterpret_cast<uint8_t *>(image.rgb.data()), 400);
  EXPECT(thrown_by<std::logic_error>([&] { seamless::heal(image.rgb, image.layout(), mask); }));
  EXPECT(image.rgb == before.rgb);
}

// Raises the limit on memory until `heal` has enough, and expects no change before then.
static void expect_all_or_nothing(const Image &before, auto heal) {
  Image image = before;
  size_t limit = 1;
  while (thrown_by<std::bad_alloc>([&] { heal(image, seamless::Options{.memory_limit = limit}); })) {
    EXPECT(image.rgb == before.rgb);
    limit += 4096;
  }
  EXPECT(limit > 1 && image.rgb != before.rgb);
}

static void running_out_of_memory_at_any_point_changes_nothing() {
  const Image before = studio::backdrop(200, 150);
  const Mask mask = studio::scuff(before, 100, 75, 25);
  expect_all_or_nothing(before, [&](Image &image, seamless::Options options) {
    seamless::heal(image.rgb, image.layout(), mask, options);
  });
}

static void running_out_of_memory_heals_none_of_many_flaws() {
  const Image before = studio::backdrop(200, 150);
  const Mask mask = studio::either(studio::cable(before, 3), studio::dust(before, 8, 140));
  const Mask subject = studio::model(before);
  expect_all_or_nothing(before, [&](Image &image, seamless::Options options) {
    seamless::heal_each(image.rgb, image.layout(), mask, subject, options);
  });
}

// Has eight threads each `heal` a copy at once, and expects them all to get what one core does.
static void expect_threads_to_agree(const Image &before, auto heal) {
  auto healed = [&] {
    Image image = before;
    heal(image);
    return image.rgb;
  };

  std::vector<std::future<std::vector<uint16_t>>> results;
  for (int i = 0; i < 8; i++) results.push_back(std::async(std::launch::async, healed));
  seamless_limit_threads(1);
  const auto alone = healed();
  seamless_limit_threads(0);
  for (auto &result : results) EXPECT(result.get() == alone);
}

static void threads_can_heal_their_own_layers_at_once() {
  const Image before = studio::backdrop(300, 200);
  const Mask mask = studio::scuff(before, 150, 100, 25);
  expect_threads_to_agree(before, [&](Image &image) { seamless::heal(image.rgb, image.layout(), mask); });
}

static void threads_can_share_a_mask_and_a_subject() {
  const Image before = studio::backdrop(300, 200);
  const Mask mask = studio::either(studio::cable(before, 3), studio::dust(before, 20, 190));
  const Mask subject = studio::model(before);
  expect_threads_to_agree(before, [&](Image &image) { seamless::heal_each(image.rgb, image.layout(), mask, subject); });
}

static int weave(int x, int y) {
  const int a = x % 12, b = y % 8;
  return 26000 + 80 * ((37 * a + 59 * b + 11 * a * b) % 101);
}

static void a_thousand_specks_on_a_cover_shot_are_restored_in_one_call() {
  Image clean{6000, 8000};
  for (int y = 0; y < clean.height; y++) {
    for (int x = 0; x < clean.width; x++) std::fill_n(&clean.at(x, y, 0), 3, weave(x, y));
  }
  const Mask mask = studio::mask_of(clean, [](int x, int y) {
    return 100 <= x && x < 100 + 230 * 25 && (x - 100) % 230 < 10 &&
           100 <= y && y < 100 + 190 * 40 && (y - 100) % 190 < 10;
  });

  auto restored = [&](const char *name, const std::optional<Mask> &subject) {
    Image image = clean;
    studio::spoil(image, mask, 5000);
    if (subject) studio::spoil(image, *subject, 3000);
    std::optional<seamless::Report> report;
    const double taken = cpu_seconds([&] { report = seamless::heal_each(image.rgb, image.layout(), mask, subject); });
    std::printf("%-24s %9zu flaws in %.3f s of CPU time\n", name, report->size(), taken);
    EXPECT(taken < 10);  // It takes under two, on all cores together.
    EXPECT(image.rgb == clean.rgb);
    return *report;
  };

  const seamless::Report report = restored("a cover's specks", std::nullopt);
  EXPECT(report.size() == 1000);
  for (int i = 0; i < 1000; i++) {
    const int x = 100 + 230 * (i % 25), y = 100 + 190 * (i / 25);
    const auto [first_pixel, bounds] = report[i].place;
    EXPECT(first_pixel.x == x && first_pixel.y == y);
    EXPECT(bounds.left == x && bounds.top == y && bounds.right == x + 10 && bounds.bottom == y + 10);
    EXPECT(report[i].source.dx == -12 && report[i].source.dy == 0 && report[i].clipped_samples == 0);
  }

  // This covers eight columns of specks, and half of the column on each side.
  const Mask subject = studio::mask_of(clean, [](int x, int) { return 1945 <= x && x < 4015; });
  studio::spoil(clean, subject, 3000);
  EXPECT(restored("specks around a subject", subject).size() == 680);
}

static void a_large_flaw_is_as_quick_as_in_heal_and_dust_does_not_stall_it() {
  const Image before = studio::backdrop(6000, 8000);
  const Mask coil = studio::coil(before, 1000, 10), dust = studio::dust(before, 1000, 5900);

  Image expected = before, image = before;
  const double usual = cpu_seconds([&] { seamless::heal(expected.rgb, before.layout(), coil); });
  EXPECT(cpu_seconds([&] { seamless::heal_each(image.rgb, before.layout(), coil); }) < 2 * usual + 1);
  EXPECT(image.rgb == expected.rgb);

  // Few of the coil's sources miss every speck, whether those are flaws or bits of the subject.
  const Mask both = studio::either(coil, dust);
  EXPECT(cpu_seconds([&] { seamless::heal_each(image.rgb, before.layout(), both); }) < 20);
  EXPECT(cpu_seconds([&] { seamless::heal_each(image.rgb, before.layout(), coil, dust); }) < 20);
}

static void a_refusal_of_many_flaws_lists_them_and_changes_nothing() {
  const Image before = studio::backdrop(120, 80);
  const Mask mask = studio::mask_of(before, [](int x, int y) {
    return (x == 10 && y == 10) || (x / 10 == 3 && y / 10 == 3) || (x / 10 == 8 && y / 10 == 2);
  });
  Image image = before;
  auto is_refused = [&](Problem problem, std::vector<int64_t> lefts, std::optional<std::span<const uint8_t>> subject,
                        seamless::Options options = {}) {
    const auto refusal = thrown_by([&] { seamless::heal_each(image.rgb, image.layout(), mask, subject, options); });
    auto left = [](const seamless::Place &flaw) { return flaw.bounds.left; };
    return refusal && refusal->problem == problem && std::ranges::equal(refusal->flaws, lefts, {}, left);
  };

  EXPECT(is_refused(Problem::wrong_mask_size, {}, Mask(9599)));
  EXPECT(is_refused(Problem::wrong_mask_size, {}, Mask()));
  EXPECT(is_refused(Problem::empty_mask, {}, mask));
  EXPECT(is_refused(Problem::no_source, {80, 30}, std::nullopt, {.search_radius = 8}));
  EXPECT(is_refused(Problem::unsettled, {10, 80, 30}, std::nullopt, {.max_iterations = 0}));
  EXPECT(is_refused(Problem::bad_source, {80}, std::nullopt, {.source = seamless::Offset{36, 0}}));

  const std::span overlapping(reinterpret_cast<uint8_t *>(image.rgb.data()), 9600);
  EXPECT(thrown_by<std::logic_error>([&] { seamless::heal_each(image.rgb, image.layout(), mask, overlapping); }));
  EXPECT(image.rgb == before.rgb);
}

static void a_repair_is_repeated_from_its_source_on_the_same_layer_and_on_another() {
  const Image before = studio::backdrop(400, 300);
  const Mask mask = studio::scuff(before, 200, 100, 20);
  Image first = before, again = before;
  const seamless::Offset source = seamless::heal(first.rgb, first.layout(), mask).source;
  const seamless::Repair repair = seamless::heal(again.rgb, again.layout(), mask, {.source = source});
  EXPECT(repair.source.dx == source.dx && repair.source.dy == source.dy && again.rgb == first.rgb);

  Image layer = before;
  std::ranges::reverse(layer.rgb);
  Image healed = layer;
  seamless::heal(healed.rgb, healed.layout(), mask, {.source = source});
  expect_sound(layer, healed, mask, source);
}

static void a_distant_source_that_matches_badly_serves_a_whole_cover_shot() {
  Image before = studio::backdrop(6000, 8000);
  const Mask mask = studio::either(studio::scuff(before, 3000, 4000, 750), studio::dust(before, 1000, 2500));
  studio::spoil(before, mask, 5000);
  const seamless::Offset source{1503, -2700};  // The weave is out of step there, and the light differs.

  Image image = before;
  seamless::heal(image.rgb, image.layout(), mask, {.source = source});
  expect_sound(before, image, mask, source);

  image = before;
  seamless::heal_each(image.rgb, image.layout(), mask, std::nullopt, {.source = source});
  expect_sound(before, image, mask, source);
}

static void a_broad_stain_on_cloth_is_restored_by_both_calls() {
  const seamless::Layout layout{.width = 8000, .height = 6000, .channels = 1, .stride = 8000};
  std::vector<uint16_t> clean, spoiled;
  Mask mask;
  for (int y = 0; y < layout.height; y++) {
    for (int x = 0; x < layout.width; x++) {
      mask.push_back(3000 <= x && x <= 3699 && 2000 <= y && y <= 2699);
      clean.push_back(weave(x, y) + x + y);
      spoiled.push_back(mask.back() ? 5000 : clean.back());
    }
  }

  std::vector<uint16_t> samples = spoiled;
  seamless::heal(samples, layout, mask);
  EXPECT(samples == clean);

  samples = spoiled;
  seamless::heal_each(samples, layout, mask);
  EXPECT(samples == clean);
}

static Image spoiled_gray(Image image, const Mask &mask) {
  for (size_t i = 0; i < image.rgb.size(); i++) image.rgb[i] = mask[i / 3] ? 5000 : 30000;
  return image;
}

static bool is_all_gray(const Image &image) {
  return std::ranges::all_of(image.rgb, [](uint16_t sample) { return sample == 30000; });
}

static double cpu_seconds_for_stain(int width, int height, int specks, bool has_source = true) {
  Image image{width, height};
  Mask mask = studio::mask_of(image, [](int x, int y) { return 200 <= x && x <= 2199 && 200 <= y && y <= 2199; });
  for (int i = 1; i <= specks; i++) mask[size_t(3419 * i % height) * width + 6039 * i % width] = 255;
  image = spoiled_gray(std::move(image), mask);

  const double taken = cpu_seconds([&] {
    if (const auto refusal = thrown_by([&] { seamless::heal_each(image.rgb, image.layout(), mask); })) {
      EXPECT(!has_source && refusal->problem == Problem::no_source && refusal->flaws.size() == 1);
      EXPECT(refusal->flaws[0].bounds.left == 200 && refusal->flaws[0].bounds.right == 2200);
    }
  });
  std::printf("%-24s %9d specks in %.3f s of CPU time\n", "a broad stain", specks, taken);
  EXPECT(has_source ? is_all_gray(image) : image.rgb == spoiled_gray(image, mask).rgb);
  return taken;
}

static void a_few_specks_do_not_slow_a_broad_stain() {
  const double alone = cpu_seconds_for_stain(8000, 6000, 0);
  EXPECT(cpu_seconds_for_stain(8000, 6000, 19) < 2 * alone + 1);
  EXPECT(cpu_seconds_for_stain(8000, 6000, 20, false) < 2 * alone + 1);
  EXPECT(cpu_seconds_for_stain(11648, 8736, 50) < 2 * cpu_seconds_for_stain(11648, 8736, 0) + 1);
}

static void a_soft_shadow_on_100_megapixels_is_restored_in_seconds() {
  Image image{11648, 8736};
  std::mt19937 random;
  const Mask mask = studio::mask_of(image, [&](double x, double y) {
    const double distance_squared = (x - 2900) * (x - 2900) + (y - 2900) * (y - 2900);
    return random() / 4294967296.0 < std::exp(-distance_squared / (2 * 550 * 550));
  });
  EXPECT(std::ranges::count(mask, 255) == 1900300);
  image = spoiled_gray(std::move(image), mask);

  const double taken = cpu_seconds([&] { seamless::heal(image.rgb, image.layout(), mask); });
  std::printf("%-24s %9d pixels in %.3f s of CPU time\n", "a soft shadow", 1900300, taken);
  EXPECT(taken < 30 && is_all_gray(image));
}

static void a_speck_with_a_named_source_needs_little_memory_in_a_tall_picture() {
  Image image{20, 8000};
  const Mask mask = studio::scuff(image, 10, 4000, 3);
  seamless::heal(image.rgb, image.layout(), mask, {.memory_limit = 20000, .source = seamless::Offset{0, 20}});
}

int main() {
  each_kind_of_flaw_is_healed();
  a_cover_shot_of_48_megapixels_is_healed();
  a_loop_or_dust_across_a_cover_shot_is_refused_in_seconds();
  a_crop_is_healed_inside_its_layer();
  the_defaults_are_the_documented_ones();
  options_that_are_given_by_position_keep_their_meaning();
  a_refusal_says_why_and_changes_nothing();
  each_problem_has_its_own_message();
  a_mask_that_overlaps_the_samples_is_refused();
  running_out_of_memory_at_any_point_changes_nothing();
  threads_can_heal_their_own_layers_at_once();
  a_thousand_specks_on_a_cover_shot_are_restored_in_one_call();
  a_large_flaw_is_as_quick_as_in_heal_and_dust_does_not_stall_it();
  a_refusal_of_many_flaws_lists_them_and_changes_nothing();
  running_out_of_memory_heals_none_of_many_flaws();
  threads_can_share_a_mask_and_a_subject();
  a_repair_is_repeated_from_its_source_on_the_same_layer_and_on_another();
  a_distant_source_that_matches_badly_serves_a_whole_cover_shot();
  a_broad_stain_on_cloth_is_restored_by_both_calls();
  a_few_specks_do_not_slow_a_broad_stain();
  a_soft_shadow_on_100_megapixels_is_restored_in_seconds();
  a_speck_with_a_named_source_needs_little_memory_in_a_tall_picture();
  std::puts("The C++ tests passed.");
}
