// The checks that heal_test.cpp and large_test.cpp share.
#pragma once

#include <algorithm>
#include <chrono>
#include <cstdio>
#include <cstdlib>
#include <optional>

#include "studio.hpp"

using seamless::Problem;
using studio::Image;
using studio::Mask;

#define EXPECT(condition) expect(bool(condition), #condition, __FILE__, __LINE__)

inline void expect(bool is_true, const char *condition, const char *file, int line) {
  if (is_true) return;
  std::printf("FAILED at %s:%d: %s\n", file, line, condition);
  std::exit(1);
}

// Returns what a call throws, or nothing if it returns. An error of another type passes through.
template <class Error = seamless::NotHealed>
std::optional<Error> thrown_by(auto call) {
  try {
    call();
    return std::nullopt;
  } catch (const Error &error) {
    return error;
  }
}

// Checks a repair against the rules, with none of the library's code.
inline void expect_sound(Image &before, Image &after, const Mask &mask, seamless::Offset source) {
  auto is_inside = [&](int x, int y) { return 0 <= x && x < before.width && 0 <= y && y < before.height; };
  auto is_masked = [&](int x, int y) { return mask[size_t(y) * before.width + x] != 0; };
  const int dx = int(source.dx), dy = int(source.dy), steps[4][2] = {{1, 0}, {-1, 0}, {0, 1}, {0, -1}};

  for (int y = 0; y < before.height; y++) {
    for (int x = 0; x < before.width; x++) {
      if (!is_masked(x, y)) {
        for (int c = 0; c < 3; c++) EXPECT(after.at(x, y, c) == before.at(x, y, c));
        continue;
      }

      EXPECT(is_inside(x + dx, y + dy) && !is_masked(x + dx, y + dy));
      for (int c = 0; c < 3; c++) {
        int imbalance = 0;
        for (auto [across, down] : steps) {
          if (!is_inside(x + across, y + down)) continue;
          imbalance += after.at(x, y, c) - after.at(x + across, y + down, c);
          imbalance -= before.at(x + dx, y + dy, c) - before.at(x + dx + across, y + dy + down, c);
        }
        // Poisson's equation holds, but for eight terms that may each be off by 0.625.
        EXPECT(std::abs(imbalance) <= 5);
      }
    }
  }
}

// Spoils the backdrop, heals it, and expects to see nothing but another grain. The grain is within
// 2%, and a weave that was out of step would be off by 7%.
inline void expect_healed(const char *name, Image &clean, const Mask &mask) {
  Image spoiled = clean;
  studio::spoil(spoiled, mask, 5000);
  Image healed = spoiled;
  auto start = std::chrono::steady_clock::now();
  seamless::Repair repair = seamless::heal(healed.rgb, healed.layout(), mask);
  std::chrono::duration<double> taken = std::chrono::steady_clock::now() - start;
  std::printf("%-24s %9td pixels in %.3f s\n", name, std::ranges::count(mask, 255), taken.count());

  expect_sound(spoiled, healed, mask, repair.source);
  EXPECT(repair.clipped_samples == 0);

  double error = 0, total = 0;
  for (size_t i = 0; i < clean.rgb.size(); i++) {
    if (!mask[i / 3]) continue;
    error += std::abs(healed.rgb[i] - clean.rgb[i]);
    total += clean.rgb[i];
  }
  EXPECT(error < 0.02 * total);
}
