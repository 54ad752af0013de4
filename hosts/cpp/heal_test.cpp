// Quick tests of seamless.hpp and the built library, as a C++ program calls them.
#include <algorithm>
#include <cstdio>
#include <future>

#include "checks.hpp"

static void each_kind_of_flaw_is_healed() {
  Image clean = studio::backdrop(400, 300);
  expect_healed("a scuff", clean, studio::scuff(clean, 200, 100, 20));
  expect_healed("a scuff in the corner", clean, studio::scuff(clean, 0, 0, 15));
  expect_healed("a tape mark", clean, studio::tape(clean, 300, 120, 80));
  expect_healed("a cable", clean, studio::cable(clean, 5));
}

static void a_crop_is_healed_inside_its_layer() {
  Image layer = studio::backdrop(200, 100), crop{60, 50};
  Mask mask = studio::scuff(crop, 58, 20, 8);
  Image expected = layer;
  auto each_sample = [&](auto visit) {
    for (int y = 0; y < 50; y++) {
      for (int i = 0; i < 60 * 3; i++) visit(crop.at(0, y, i), expected.at(100, 50 + y, i));
    }
  };
  each_sample([](uint16_t &in_crop, uint16_t &in_layer) { in_crop = in_layer; });
  seamless::heal(crop.rgb, crop.layout(), mask);
  each_sample([](uint16_t &in_crop, uint16_t &in_layer) { in_layer = in_crop; });
  EXPECT(layer.rgb != expected.rgb);

  std::span<uint16_t> from_corner = std::span(layer.rgb).subspan((50 * 200 + 100) * 3);
  seamless::heal(from_corner, {.width = 60, .height = 50, .channels = 3, .stride = 200 * 3}, mask);
  EXPECT(layer.rgb == expected.rgb);
}

static void the_defaults_are_the_documented_ones() {
  const seamless::Options options;
  EXPECT(!options.search_radius && options.max_iterations == 200 && options.memory_limit == 0 && !options.source);
}

static void options_that_are_given_by_position_keep_their_meaning() {
  constexpr seamless::Options options{40, 100, 4096};
  EXPECT(options.search_radius == 40u && options.max_iterations == 100 && options.memory_limit == 4096);
  EXPECT(!options.source);
}

static void a_refusal_says_why_and_changes_nothing() {
  const Image before = studio::backdrop(100, 80);
  const Mask mask = studio::scuff(before, 50, 40, 15);
  auto is_refused = [&](Problem problem, seamless::Layout layout, const Mask &over, seamless::Options options = {}) {
    Image image = before;
    const auto refusal = thrown_by([&] { seamless::heal(image.rgb, layout, over, options); });
    return refusal && refusal->problem == problem && *refusal->what() && image.rgb == before.rgb;
  };

  EXPECT(is_refused(Problem::bad_layout, {.width = 100, .height = 81, .channels = 3, .stride = 300}, mask));
  EXPECT(is_refused(Problem::bad_layout, {.width = -1, .height = 80, .channels = 3, .stride = 300}, mask));
  EXPECT(is_refused(Problem::wrong_mask_size, before.layout(), {}));
  EXPECT(is_refused(Problem::empty_mask, before.layout(), Mask(mask.size(), 0)));
  EXPECT(is_refused(Problem::no_source, before.layout(), Mask(mask.size(), 1)));
  EXPECT(is_refused(Problem::no_source, before.layout(), mask, {.search_radius = 5}));
  EXPECT(is_refused(Problem::no_source, before.layout(), mask, {.search_radius = 0}));
  EXPECT(is_refused(Problem::unsettled, before.layout(), mask, {.max_iterations = 0}));
  EXPECT(is_refused(Problem::unsettled, before.layout(), mask, {.max_iterations = 1}));
  for (seamless::Offset source : {seamless::Offset{0, 0}, {3, 0}, {0, 40}, {INT64_MIN, INT64_MAX}}) {
    EXPECT(is_refused(Problem::bad_source, before.layout(), mask, {.source = source}));
  }
}

static void each_problem_has_its_own_message() {
  const std::pair<Problem, std::string> messages[] = {
      {Problem::bad_layout, "the layout doesn't describe a picture within the samples"},
      {Problem::wrong_mask_size, "the mask doesn't have one byte for each pixel"},
      {Problem::empty_mask, "no pixel is masked"},
      {Problem::no_source, "no source within reach is inside the picture and clear of the mask"},
      {Problem::unsettled, "the solver didn't settle within its limit on iterations"},
      {Problem::bad_source, "the named source is off the picture, on the mask or subject, or past the radius"},
  };
  for (const auto &[problem, message] : messages) {
    EXPECT(seamless::NotHealed(seamless_Problem(problem)).what() == message);
  }
}

static void a_mask_that_overlaps_the_samples_is_refused() {
  const Image before = studio::backdrop(20, 20);
  Image image = before;
  const std::span mask(reinterpret_cast<uint8_t *>(image.rgb.data()), 400);
  EXPECT(thrown_by<std::logic_error>([&] { seamless::heal(image.rgb, image.layout(), mask); }));
  EXPECT(image.rgb == before.rgb);
}

// Raises the limit on memory until `heal` has enough, and expects no change before then.
static void expect_all_or_nothing(const Image &before, auto heal) {
  Image image = before;
  size_t limit = 1;
  while (thrown_by<std::bad_alloc>([&] { heal(image, seamless::Options{.memory_limit = limit}); })) {
    EXPECT(image.rgb == before.rgb);
    limit += 4096;
  }
  EXPECT(limit > 1 && image.rgb != before.rgb);
}

static void running_out_of_memory_at_any_point_changes_nothing() {
  const Image before = studio::backdrop(200, 150);
  const Mask mask = studio::scuff(before, 100, 75, 25);
  expect_all_or_nothing(before, [&](Image &image, seamless::Options options) {
    seamless::heal(image.rgb, image.layout(), mask, options);
  });
}

static void running_out_of_memory_heals_none_of_many_flaws() {
  const Image before = studio::backdrop(200, 150);
  const Mask mask = studio::either(studio::cable(before, 3), studio::dust(before, 8, 140));
  const Mask subject = studio::model(before);
  expect_all_or_nothing(before, [&](Image &image, seamless::Options options) {
    seamless::heal_each(image.rgb, image.layout(), mask, subject, options);
  });
}

// Has eight threads each `heal` a copy at once, and expects them all to get what one core does.
static void expect_threads_to_agree(const Image &before, auto heal) {
  auto healed = [&] {
    Image image = before;
    heal(image);
    return image.rgb;
  };

  std::vector<std::future<std::vector<uint16_t>>> results;
  for (int i = 0; i < 8; i++) results.push_back(std::async(std::launch::async, healed));
  seamless_limit_threads(1);
  const auto alone = healed();
  seamless_limit_threads(0);
  for (auto &result : results) EXPECT(result.get() == alone);
}

static void threads_can_heal_their_own_layers_at_once() {
  const Image before = studio::backdrop(300, 200);
  const Mask mask = studio::scuff(before, 150, 100, 25);
  expect_threads_to_agree(before, [&](Image &image) { seamless::heal(image.rgb, image.layout(), mask); });
}

static void threads_can_share_a_mask_and_a_subject() {
  const Image before = studio::backdrop(300, 200);
  const Mask mask = studio::either(studio::cable(before, 3), studio::dust(before, 20, 190));
  const Mask subject = studio::model(before);
  expect_threads_to_agree(before, [&](Image &image) { seamless::heal_each(image.rgb, image.layout(), mask, subject); });
}

static void a_refusal_of_many_flaws_lists_them_and_changes_nothing() {
  const Image before = studio::backdrop(120, 80);
  const Mask mask = studio::mask_of(before, [](int x, int y) {
    return (x == 10 && y == 10) || (x / 10 == 3 && y / 10 == 3) || (x / 10 == 8 && y / 10 == 2);
  });
  Image image = before;
  auto is_refused = [&](Problem problem, std::vector<int64_t> lefts, std::optional<std::span<const uint8_t>> subject,
                        seamless::Options options = {}) {
    const auto refusal = thrown_by([&] { seamless::heal_each(image.rgb, image.layout(), mask, subject, options); });
    auto left = [](const seamless::Place &flaw) { return flaw.bounds.left; };
    return refusal && refusal->problem == problem && std::ranges::equal(refusal->flaws, lefts, {}, left);
  };

  EXPECT(is_refused(Problem::wrong_mask_size, {}, Mask(9599)));
  EXPECT(is_refused(Problem::wrong_mask_size, {}, Mask()));
  EXPECT(is_refused(Problem::empty_mask, {}, mask));
  EXPECT(is_refused(Problem::no_source, {80, 30}, std::nullopt, {.search_radius = 8}));
  EXPECT(is_refused(Problem::unsettled, {10, 80, 30}, std::nullopt, {.max_iterations = 0}));
  EXPECT(is_refused(Problem::bad_source, {80}, std::nullopt, {.source = seamless::Offset{36, 0}}));

  const std::span overlapping(reinterpret_cast<uint8_t *>(image.rgb.data()), 9600);
  EXPECT(thrown_by<std::logic_error>([&] { seamless::heal_each(image.rgb, image.layout(), mask, overlapping); }));
  EXPECT(image.rgb == before.rgb);
}

static void a_repair_is_repeated_from_its_source_on_the_same_layer_and_on_another() {
  const Image before = studio::backdrop(400, 300);
  const Mask mask = studio::scuff(before, 200, 100, 20);
  Image first = before, again = before;
  const seamless::Offset source = seamless::heal(first.rgb, first.layout(), mask).source;
  const seamless::Repair repair = seamless::heal(again.rgb, again.layout(), mask, {.source = source});
  EXPECT(repair.source.dx == source.dx && repair.source.dy == source.dy && again.rgb == first.rgb);

  Image layer = before;
  std::ranges::reverse(layer.rgb);
  Image healed = layer;
  seamless::heal(healed.rgb, healed.layout(), mask, {.source = source});
  expect_sound(layer, healed, mask, source);
}

static void a_speck_with_a_named_source_needs_little_memory_in_a_tall_picture() {
  Image image{20, 8000};
  const Mask mask = studio::scuff(image, 10, 4000, 3);
  seamless::heal(image.rgb, image.layout(), mask, {.memory_limit = 20000, .source = seamless::Offset{0, 20}});
}

int main() {
  each_kind_of_flaw_is_healed();
  a_crop_is_healed_inside_its_layer();
  the_defaults_are_the_documented_ones();
  options_that_are_given_by_position_keep_their_meaning();
  a_refusal_says_why_and_changes_nothing();
  each_problem_has_its_own_message();
  a_mask_that_overlaps_the_samples_is_refused();
  running_out_of_memory_at_any_point_changes_nothing();
  running_out_of_memory_heals_none_of_many_flaws();
  threads_can_heal_their_own_layers_at_once();
  threads_can_share_a_mask_and_a_subject();
  a_refusal_of_many_flaws_lists_them_and_changes_nothing();
  a_repair_is_repeated_from_its_source_on_the_same_layer_and_on_another();
  a_speck_with_a_named_source_needs_little_memory_in_a_tall_picture();
  std::puts("The quick C++ tests passed.");
}
