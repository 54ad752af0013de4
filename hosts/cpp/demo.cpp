// Heals the flaws on two made-up pictures, and saves each as it was before and after.
#include <cstdio>
#include <fstream>

#include "studio.hpp"

static void save(const studio::Image &image, const char *name) {
  std::ofstream file;
  file.exceptions(std::ios::failbit | std::ios::badbit);
  file.open(name, std::ios::binary);
  file << "P6\n" << image.width << ' ' << image.height << "\n65535\n";
  for (uint16_t sample : image.rgb) file.put(char(sample >> 8)).put(char(sample));
  file.close();
}

static void heal_one_flaw_at_a_time() {
  studio::Image image = studio::backdrop(900, 600);
  const struct {
    const char *name;
    studio::Mask mask;
    int gray;
  } flaws[] = {
      {"cable", studio::cable(image, 9), 4000},
      {"tape mark", studio::tape(image, 660, 170, 170), 52000},
      {"scuff", studio::scuff(image, 220, 160, 50), 20000},
      {"scuff at the edge", studio::scuff(image, 890, 330, 30), 12000},
  };
  for (const auto &flaw : flaws) studio::spoil(image, flaw.mask, flaw.gray);
  save(image, "before.ppm");

  for (const auto &flaw : flaws) {
    try {
      seamless::Repair repair = seamless::heal(image.rgb, image.layout(), flaw.mask);
      std::printf("The %s was healed from (%+d, %+d).\n", flaw.name, int(repair.source.dx), int(repair.source.dy));
    } catch (const seamless::NotHealed &refusal) {
      std::printf("The %s was left as it was: %s.\n", flaw.name, refusal.what());
    }
  }
  save(image, "after.ppm");
}

static void clean_a_cover_in_one_call() {
  studio::Image image = studio::backdrop(900, 600);
  const studio::Mask model = studio::model(image);

  // The cable is brushed straight across the model's legs, and the tape mark runs under the coat.
  studio::Mask mask = studio::either(studio::cable(image, 9), studio::tape(image, 560, 290, 120));
  mask = studio::either(mask, studio::dust(image, 60, 590));
  studio::spoil(image, mask, 12000);
  studio::spoil(image, model, 3000);
  save(image, "cover_before.ppm");

  try {
    const seamless::Report report = seamless::heal_each(image.rgb, image.layout(), mask, model);
    std::printf("One call healed %zu flaws around the model.\n", report.size());
    for (const seamless::HealedFlaw &flaw : report) {
      const auto [x, y] = flaw.place.first_pixel;
      std::printf("  (%d, %d) from (%+d, %+d)\n", int(x), int(y), int(flaw.source.dx), int(flaw.source.dy));
    }
  } catch (const seamless::NotHealed &refusal) {
    std::printf("The cover was left as it was: %s.\n", refusal.what());
    for (const seamless::Place &flaw : refusal.flaws) {
      std::printf("  Redraw the flaw at (%d, %d).\n", int(flaw.first_pixel.x), int(flaw.first_pixel.y));
    }
  }
  save(image, "cover_after.ppm");
}

int main() try {
  heal_one_flaw_at_a_time();
  clean_a_cover_in_one_call();
} catch (const std::exception &error) {
  std::fprintf(stderr, "demo: %s\n", error.what());
  return 1;
}
