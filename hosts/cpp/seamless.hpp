// The library as C++20 sees it: spans in, and a result or an exception out.
#pragma once

#include <cstdint>
#include <memory>
#include <new>
#include <optional>
#include <span>
#include <stdexcept>
#include <string>
#include <utility>
#include <vector>

#include "seamless.h"

// seamless.h hides its types from other shared objects, and gcc warns of each class that holds one.
#pragma GCC diagnostic push
#pragma GCC diagnostic ignored "-Wattributes"

namespace seamless {

using HealedFlaw = seamless_HealedFlaw;
using Layout = seamless_Layout;
using Offset = seamless_Offset;
using Place = seamless_Place;
using Point = seamless_Point;
using Rect = seamless_Rect;  // `right` and `bottom` are just outside it.
using Repair = seamless_Repair;

struct Options {
  // The source is at most this many pixels away, both across and down. With none, the search
  // reaches as far as the flaw needs. A radius of at least that never gives a worse source.
  std::optional<uint32_t> search_radius = std::nullopt;
  // How long the solver may work on each channel before it gives up.
  uint32_t max_iterations = seamless_default_max_iterations;
  // The most bytes of working memory that the call may use, or 0 for no limit.
  size_t memory_limit = 0;
  // Takes the detail from here, with no search. It may be beyond the default reach, but it has to
  // qualify as any source does, and be within `search_radius` if that's given.
  std::optional<Offset> source = std::nullopt;
};

enum class Problem : seamless_Problem {
  bad_layout = seamless_Problem_bad_layout,
  wrong_mask_size = seamless_Problem_wrong_mask_size,
  empty_mask = seamless_Problem_empty_mask,
  no_source = seamless_Problem_no_source,
  unsettled = seamless_Problem_unsettled,
  bad_source = seamless_Problem_bad_source,
};

class NotHealed : public std::runtime_error {
 public:
  explicit NotHealed(seamless_Problem code, std::span<const Place> places = {})
      : runtime_error(message(code)), problem(Problem{code}), flaws(places.begin(), places.end()) {}

  Problem problem;
  // From heal_each, every flaw with the problem, if that's no_source, bad_source or unsettled.
  std::vector<Place> flaws;

 private:
  static std::string message(seamless_Problem code) {
    seamless_Str text = seamless_Problem_message(code);
    return {text.data, text.size};
  }
};

// The flaws that heal_each healed. It keeps the library's own list, since copying that to a vector
// could throw after the picture had changed.
class Report {
 public:
  Report(std::shared_ptr<seamless_Heap> heap, std::span<const HealedFlaw> flaws)
      : heap_(std::move(heap)), flaws_(flaws) {}

  size_t size() const { return flaws_.size(); }
  const HealedFlaw &operator[](size_t index) const { return flaws_[index]; }
  auto begin() const { return flaws_.begin(); }
  auto end() const { return flaws_.end(); }

 private:
  std::shared_ptr<seamless_Heap> heap_;
  std::span<const HealedFlaw> flaws_;
};

namespace detail {

// Without a heap and the `try` form, a call that ran out of memory would abort the whole program.
struct Heap : seamless_Heap {
  explicit Heap(size_t most_bytes) : seamless_Heap{} { limit = most_bytes; }
  Heap(const Heap &) = delete;
  ~Heap() { seamless_free_heap(this); }
};

inline seamless_Options settings_of(const Options &options) {
  return {
      .search_radius = {.is_some = options.search_radius.has_value(), .value = options.search_radius.value_or(0)},
      .max_iterations = options.max_iterations,
      .source = {.is_some = options.source.has_value(), .value = options.source.value_or(Offset{})},
  };
}

inline void throw_if_stopped(seamless_TryStatus status) {
  if (status == seamless_OUT_OF_MEMORY) throw std::bad_alloc();
  if (status != seamless_RETURNED) throw std::logic_error(seamless_stopped());
}

}  // namespace detail

// Heals the masked pixels in place, and says where their detail came from. `mask` has a byte for
// each pixel, row by row with no padding, and any but zero is masked.
//
// It throws NotHealed, std::bad_alloc, or std::logic_error if the mask overlaps the samples or the
// library has a bug. The picture is then unchanged.
inline Repair heal(std::span<uint16_t> samples, const Layout &layout, std::span<const uint8_t> mask,
                   const Options &options = {}) {
  const seamless_Options settings = detail::settings_of(options);
  detail::Heap heap(options.memory_limit);
  seamless_RepairOrProblem result;
  detail::throw_if_stopped(seamless_try_heal(&heap, {samples.data(), samples.size()}, &layout,
                                             {mask.data(), mask.size()}, &settings, &result));
  if (result.kind == seamless_RepairOrProblem_failed) throw NotHealed(result.failed);
  return result.ok;
}

// Heals each flaw in the mask from its own source, and keeps clear of the subject. `subject` has the
// same form as `mask`, and a pixel that's in both is subject. Flaws are listed in reading order of
// their first pixels.
//
// It throws as heal does, and the picture is then unchanged. Neither mask may overlap the samples.
inline Report heal_each(std::span<uint16_t> samples, const Layout &layout, std::span<const uint8_t> mask,
                        std::optional<std::span<const uint8_t>> subject = std::nullopt, const Options &options = {}) {
  const seamless_Options settings = detail::settings_of(options);
  seamless_BytesOrNone subject_bytes{};
  if (subject) subject_bytes = {.is_some = true, .value = {subject->data(), subject->size()}};

  auto heap = std::make_shared<detail::Heap>(options.memory_limit);
  seamless_HealedFlawListOrRefusal result;
  detail::throw_if_stopped(seamless_try_heal_each(heap.get(), {samples.data(), samples.size()}, &layout,
                                                  {mask.data(), mask.size()}, subject_bytes, &settings, &result));
  if (result.kind == seamless_HealedFlawListOrRefusal_failed) {
    throw NotHealed(result.failed.problem, {result.failed.flaws.data, result.failed.flaws.size});
  }
  return {std::move(heap), {result.ok.data, result.ok.size}};
}

}  // namespace seamless

#pragma GCC diagnostic pop
