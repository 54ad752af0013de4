// The library as C++20 sees it: spans in, and a result or an exception out.
#pragma once

#include <cstdint>
#include <new>
#include <optional>
#include <span>
#include <stdexcept>
#include <string>

#include "seamless.h"

namespace seamless {

using Layout = seamless_Layout;
using Offset = seamless_Offset;
using Repair = seamless_Repair;

struct Options {
  // The source is at most this many pixels away, both across and down. With none, the search
  // reaches as far as the flaw needs. A radius of at least that never gives a worse source.
  std::optional<uint32_t> search_radius = std::nullopt;
  // How long the solver may work on each channel before it gives up.
  uint32_t max_iterations = seamless_default_max_iterations;
  // The most bytes of working memory that the call may use, or 0 for no limit.
  size_t memory_limit = 0;
};

enum class Problem : seamless_Problem {
  bad_layout = seamless_Problem_bad_layout,
  wrong_mask_size = seamless_Problem_wrong_mask_size,
  empty_mask = seamless_Problem_empty_mask,
  no_source = seamless_Problem_no_source,
  unsettled = seamless_Problem_unsettled,
};

class NotHealed : public std::runtime_error {
 public:
  explicit NotHealed(seamless_Problem code) : runtime_error(message(code)), problem(Problem{code}) {}

  Problem problem;

 private:
  static std::string message(seamless_Problem code) {
    seamless_Str text = seamless_Problem_message(code);
    return {text.data, text.size};
  }
};

// Heals the masked pixels in place, and says where their detail came from. `mask` has a byte for
// each pixel, row by row with no padding, and any but zero is masked.
//
// It throws NotHealed, std::bad_alloc, or std::logic_error if the mask overlaps the samples or the
// library has a bug. The picture is then unchanged.
inline Repair heal(std::span<uint16_t> samples, const Layout &layout, std::span<const uint8_t> mask,
                   const Options &options = {}) {
  const seamless_Options settings{
      .search_radius = {.is_some = options.search_radius.has_value(), .value = options.search_radius.value_or(0)},
      .max_iterations = options.max_iterations,
  };

  // Without a heap and the `try` form, a call that ran out of memory would abort the whole program.
  seamless_Heap heap{};
  heap.limit = options.memory_limit;
  seamless_RepairOrProblem result;
  const seamless_TryStatus status = seamless_try_heal(&heap, {samples.data(), samples.size()}, &layout,
                                                      {mask.data(), mask.size()}, &settings, &result);
  seamless_free_heap(&heap);

  if (status == seamless_OUT_OF_MEMORY) throw std::bad_alloc();
  if (status != seamless_RETURNED) throw std::logic_error(seamless_stopped());
  if (result.kind == seamless_RepairOrProblem_failed) throw NotHealed(result.failed);
  return result.ok;
}

}  // namespace seamless
