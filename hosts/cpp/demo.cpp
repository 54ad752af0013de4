// Heals the flaws on a made-up backdrop, and saves it as before.ppm and after.ppm.
#include <cstdio>
#include <fstream>

#include "studio.hpp"

static void save(const studio::Image &image, const char *name) {
  std::ofstream file;
  file.exceptions(std::ios::failbit | std::ios::badbit);
  file.open(name, std::ios::binary);
  file << "P6\n" << image.width << ' ' << image.height << "\n65535\n";
  for (uint16_t sample : image.rgb) file.put(char(sample >> 8)).put(char(sample));
  file.close();
}

int main() try {
  studio::Image image = studio::backdrop(900, 600);
  const struct {
    const char *name;
    studio::Mask mask;
    int gray;
  } flaws[] = {
      {"cable", studio::cable(image, 9), 4000},
      {"tape mark", studio::tape(image, 660, 170, 170), 52000},
      {"scuff", studio::scuff(image, 220, 160, 50), 20000},
      {"scuff at the edge", studio::scuff(image, 890, 330, 30), 12000},
  };
  for (const auto &flaw : flaws) studio::spoil(image, flaw.mask, flaw.gray);
  save(image, "before.ppm");

  for (const auto &flaw : flaws) {
    try {
      seamless::Repair repair = seamless::heal(image.rgb, image.layout(), flaw.mask);
      std::printf("The %s was healed from (%+d, %+d).\n", flaw.name, int(repair.source.dx), int(repair.source.dy));
    } catch (const seamless::NotHealed &refusal) {
      std::printf("The %s was left as it was: %s.\n", flaw.name, refusal.what());
    }
  }
  save(image, "after.ppm");
} catch (const std::exception &error) {
  std::fprintf(stderr, "demo: %s\n", error.what());
  return 1;
}
