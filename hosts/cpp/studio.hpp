// A made-up studio backdrop and some flaws to put on it, for the demo and the tests.
#pragma once

#include <algorithm>
#include <cmath>
#include <cstdint>
#include <random>
#include <vector>

#include "seamless.hpp"

namespace studio {

using Mask = std::vector<uint8_t>;

struct Image {
  int width, height;
  std::vector<uint16_t> rgb = std::vector<uint16_t>(size_t(width) * height * 3);

  seamless::Layout layout() const { return {.width = width, .height = height, .channels = 3, .stride = width * 3}; }
  uint16_t &at(int x, int y, int channel) { return rgb[(size_t(y) * width + x) * 3 + channel]; }
};

// A number from -1 to 1 that looks random, and depends only on the arguments.
inline double noise(int x, int y) {
  uint32_t bits = uint32_t(x) * 0x9e3779b1u + uint32_t(y) * 0x85ebca77u;
  bits = (bits ^ bits >> 15) * 0x2c1b3c6du;
  bits = (bits ^ bits >> 12) * 0x297a2d39u;
  return bits / 2147483648.0 - 1;
}

// Rose canvas with some film grain, lit from the upper left.
inline Image backdrop(int width, int height) {
  const double tint[] = {46000, 31000, 29000};
  Image image{width, height};
  for (int y = 0; y < height; y++) {
    for (int x = 0; x < width; x++) {
      double across = double(x) / width - 0.3, down = double(y) / height - 0.25;
      double light = 0.4 + 0.8 / (1 + 4 * (across * across + down * down));
      double weave = (x / 3 + y / 3) % 2 ? 0.035 : -0.035;
      double level = light * (1 + weave + 0.02 * noise(x, y));
      for (int channel = 0; channel < 3; channel++) image.at(x, y, channel) = uint16_t(tint[channel] * level);
    }
  }
  return image;
}

template <class Shape>
Mask mask_of(const Image &image, Shape covers) {
  Mask mask(size_t(image.width) * image.height);
  for (int y = 0; y < image.height; y++) {
    for (int x = 0; x < image.width; x++) mask[size_t(y) * image.width + x] = covers(x, y) ? 255 : 0;
  }
  return mask;
}

// An oval with a ragged edge.
inline Mask scuff(const Image &image, int center_x, int center_y, int radius) {
  return mask_of(image, [=](double x, double y) {
    double across = x - center_x, down = 1.5 * (y - center_y);
    double reach = radius * (0.9 + 0.1 * noise(int(x) / 4, int(y) / 2));
    return across * across + down * down < reach * reach;
  });
}

// A slanting strip.
inline Mask tape(const Image &image, int center_x, int center_y, int length) {
  return mask_of(image, [=](double x, double y) {
    double along = 0.8 * (x - center_x) + 0.6 * (y - center_y);
    double across = 0.6 * (x - center_x) - 0.8 * (y - center_y);
    return std::abs(along) < length / 2 && std::abs(across) < length / 8;
  });
}

// A line that sags from the left edge to the right.
inline Mask cable(const Image &image, int thickness) {
  return mask_of(image, [&](double x, double y) {
    double across = x / image.width - 0.6;
    return std::abs(y - image.height * (0.85 - 0.7 * across * across)) < thickness / 2.0;
  });
}

// A cable that lies in a closed loop. Nearly every source crosses it, but only in two places.
inline Mask coil(const Image &image, int radius, int thickness) {
  return mask_of(image, [&](double x, double y) {
    double across = x - image.width / 2, down = y - image.height / 2;
    return std::abs(std::sqrt(across * across + down * down) - radius) < thickness / 2.0;
  });
}

// Specks four pixels across, strewn over a square of `spread` pixels in the middle.
inline Mask dust(const Image &image, int count, int spread) {
  Mask mask(size_t(image.width) * image.height);
  std::mt19937 random;
  for (int i = 0; i < count; i++) {
    int left = (image.width - spread) / 2 + int(random() % spread);
    int top = (image.height - spread) / 2 + int(random() % spread);
    for (int y = top; y < top + 4; y++) std::fill_n(&mask[size_t(y) * image.width + left], 4, 255);
  }
  return mask;
}

// A model who stands in the middle, with a head, a flared coat and two legs.
inline Mask model(const Image &image) {
  return mask_of(image, [&](double x, double y) {
    double across = std::abs(x - image.width / 2) / image.height, down = y / image.height;
    return std::hypot(across, down - 0.17) < 0.07 || (0.23 < down && down < 0.65 && across < 0.04 + down / 5) ||
           (0.6 < down && 0.04 < across && across < 0.09);
  });
}

inline Mask either(Mask mask, const Mask &other) {
  for (size_t i = 0; i < mask.size(); i++) mask[i] |= other[i];
  return mask;
}

// Paints the masked pixels a blotchy gray.
inline void spoil(Image &image, const Mask &mask, int gray) {
  for (size_t i = 0; i < mask.size(); i++) {
    if (!mask[i]) continue;
    int x = int(i % image.width), y = int(i / image.width);
    for (int channel = 0; channel < 3; channel++) image.at(x, y, channel) = uint16_t(gray * (1 + 0.1 * noise(x / 5, y)));
  }
}

}  // namespace studio
