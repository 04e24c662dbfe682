// The C++20 interface of the latency library. It wraps the generated latency.h, so that values free
// themselves and a refusal is an exception. A program built without exceptions can use latency.h,
// which has none of the checks that are made here. README.md says what that allows.
//
// Every delay is in microseconds. A span, a string view or a list of names has to have its true
// size. One of 2^63 or more, which is what a negative size becomes, is refused.
#pragma once

#include <algorithm>
#include <array>
#include <cstdint>
#include <initializer_list>
#include <limits>
#include <ranges>
#include <span>
#include <stdexcept>
#include <string>
#include <string_view>
#include <type_traits>
#include <utility>
#include <vector>

// Otherwise the C types have hidden visibility, and GCC warns about each class that holds one.
#ifndef STET_HIDES_NOTHING
#define STET_HIDES_NOTHING
#endif
#include "latency.h"

namespace latency {

using DelayRange = latency_DelayRange;
using BucketCount = latency_BucketCount;

// A count for each of the finest buckets. To count a packet, write `++counts[slot_of(delay)]`.
using Counts = std::array<uint64_t, latency_slot_count>;

namespace detail {

// Unlike std::integral, this includes the 128-bit types under -std=c++20.
template <class T>
concept Integer = !std::is_class_v<T> && requires(T number) { number % 2; };

// Unary plus gives the number that a plain enum or a class stands for, without rounding it.
template <class T>
concept Whole = std::is_convertible_v<T, int64_t> && Integer<decltype(+std::declval<T>())>;

}  // namespace detail

// The type of every number that's passed in. Pass any integer or plain enum, or a class that
// converts to one, such as std::atomic<int>. A floating-point value doesn't compile, even if it's
// whole, since C++ would silently cut 99.9 to 99.
class WholeNumber {
 public:
  WholeNumber() = default;

  // A bit-field has to be passed by value, and an atomic by reference.
  template <detail::Whole T>
    requires(!std::is_class_v<T>)
  WholeNumber(T number) : value_(static_cast<__int128_t>(number)) {
    // Only an unsigned 128-bit number can wrap here, and it's beyond any parameter's type.
    if (+number > 0 && value_ < 0) value_ = UINT64_MAX;
  }

  template <detail::Whole T>
    requires std::is_class_v<std::remove_reference_t<T>>
  WholeNumber(T &&number) : WholeNumber(+std::forward<T>(number)) {}

  bool is_negative() const { return value_ < 0; }

  // The closest number that a C parameter's type has. That loses nothing, since the library gives
  // a number beyond either end the answer that it gives that end. But the low end of an unsigned
  // type is 0, so test is_negative first.
  template <class T>
  T closest() const {
    using Limits = std::numeric_limits<T>;
    return static_cast<T>(std::clamp<__int128_t>(value_, Limits::min(), Limits::max()));
  }

 private:
  __int128_t value_ = 0;
};

// The library refused a call, and changed nothing.
class Error : public std::runtime_error {
 public:
  explicit Error(WholeNumber code)
      : std::runtime_error(explain(problem_of(code))), problem(problem_of(code)) {}

  // One of the latency_Problem_ constants.
  latency_Problem problem;

 private:
  // A number that can't be a code becomes 255, which no problem has.
  static latency_Problem problem_of(WholeNumber code) {
    return code.is_negative() ? UINT8_MAX : code.closest<latency_Problem>();
  }

  static std::string explain(latency_Problem reason) {
    latency_Str text = latency_explain(reason);
    return std::string(text.data, text.size);
  }
};

namespace detail {

// Returns a range's size. One of 2^63 or more was negative, such as the -1 of a failed read, and
// is refused before any item is read.
size_t size_not_negative(auto &range, latency_Problem otherwise) {
  auto size = static_cast<size_t>(std::ranges::size(range));
  if (size > INT64_MAX) throw Error(otherwise);
  return size;
}

}  // namespace detail

// The type of every name or prefix that's passed in. Pass a literal, a std::string, a
// std::string_view, a char array or a C string. A good name is 1 to 32 bytes, each a printable
// ASCII character other than a space, and a call that's given any other refuses it.
//
// A std::string_view parameter would read past the end of an array that has no zero, and take
// position 0 as a null pointer.
class Name {
 public:
  template <class T>
    requires std::is_class_v<T> && std::is_convertible_v<const T &, std::string_view>
  Name(const T &text) {
    std::string_view view(text);
    text_.assign(view.data(), detail::size_not_negative(view, latency_Problem_bad_name));
  }

  // An array ends at its first zero, if it has one, and may have anything after that.
  template <size_t size>
  Name(const char (&text)[size]) : text_(text, std::find(text, text + size, '\0')) {}

  template <class T>
    requires(!std::is_bounded_array_v<T> && std::is_same_v<std::decay_t<const T>, const char *>) ||
            std::is_same_v<T, char *>
  Name(const T &text) {
    const char *start = text;
    if (start == nullptr) throw Error(latency_Problem_bad_name);
    text_ = start;
  }

  latency_Bytes bytes() const {
    return {reinterpret_cast<const uint8_t *>(text_.data()), text_.size()};
  }

 private:
  std::string text_;
};

namespace detail {

// Returns the result of a call that succeeded. Every result's `kind` has the same two values.
template <class Result>
Result throw_if_failed(Result result) {
  if (result.kind == latency_NothingOrProblem_failed) throw Error(result.failed);
  return result;
}

// Returns a number for a C parameter that's unsigned, where a negative one has no place.
inline uint64_t not_negative(WholeNumber number, latency_Problem otherwise) {
  if (number.is_negative()) throw Error(otherwise);
  return number.closest<uint64_t>();
}

// Copies a list that the library returned, and frees it even if the copy throws.
template <class List>
auto to_vector(List list, void (*drop)(List *)) {
  struct Owner {
    List *list;
    void (*drop)(List *);
    ~Owner() { drop(list); }
  } owner{&list, drop};
  return std::vector(list.data, list.data + list.size);
}

}  // namespace detail

// Returns which of the finest buckets counts a delay. A negative one, which clocks that disagree
// can give, is refused.
inline size_t slot_of(WholeNumber delay) {
  uint64_t micros = detail::not_negative(delay, latency_Problem_negative_delay);
  return static_cast<size_t>(latency_slot_of(micros));
}

// The histograms of one message, which are known by their positions. Either none has a name or all
// do, and then they're in the byte order of their names. Adding or combining the other kind is
// refused, but a report with no histograms can become either.
//
// As with a standard container, several threads may call const methods at once, but any other call
// needs the report to itself. One that was moved from has no histograms, and can be used again.
class Report {
 public:
  Report() { latency_Report_new(&handle_); }
  Report(Report &&other) noexcept : Report() { std::swap(handle_, other.handle_); }
  Report &operator=(Report &&other) noexcept {
    Report taken(std::move(other));
    std::swap(handle_, taken.handle_);
    return *this;
  }
  ~Report() { latency_drop_Report(&handle_); }

  // Appends an unnamed histogram. At level n, a delay is counted in `counts[slot_of(delay) >> n]`.
  void add(std::span<const uint64_t> counts, WholeNumber level = 0) {
    size_t size = detail::size_not_negative(counts, latency_Problem_too_many_buckets);
    detail::throw_if_failed(
        latency_Report_add(&handle_, {counts.data(), size}, level.closest<int64_t>()));
  }

  // Adds samples to the histogram of this name, which is made if it's new.
  void add(const Name &name, std::span<const uint64_t> counts, WholeNumber level = 0) {
    size_t size = detail::size_not_negative(counts, latency_Problem_too_many_buckets);
    detail::throw_if_failed(latency_Report_add_named(&handle_, name.bytes(), {counts.data(), size},
                                                     level.closest<int64_t>()));
  }

  // Returns a message of at most `allowance` bytes, merging buckets if that's needed. Those that can
  // hold a delay above `slow_threshold` are merged last. Each name takes its length and one more
  // byte. Besides those, 8 bytes, and 13 for each histogram, are always enough, and a negative
  // allowance never is. A negative threshold is refused.
  std::vector<uint8_t> encode(WholeNumber allowance, WholeNumber slow_threshold) const {
    return encode_by(latency_Report_encode, allowance, slow_threshold);
  }

  // The same, but favors the histograms whose names begin with the prefix. Their fast buckets are
  // merged after the others' fast ones, and their slow buckets last of all. If that would put any
  // of their samples in a wider bucket than no prefix does, the message is the one with no prefix.
  // A prefix is empty or a good name, and one that matches every name, or none, changes nothing.
  std::vector<uint8_t> encode(WholeNumber allowance, WholeNumber slow_threshold,
                              const Name &favored_prefix) const {
    return encode_by(latency_Report_encode_favoring, allowance, slow_threshold,
                     favored_prefix.bytes());
  }

  // Reads a message, and refuses any bytes that `encode` couldn't have returned.
  static Report decode(std::span<const uint8_t> message) {
    size_t size = detail::size_not_negative(message, latency_Problem_malformed);
    return Report(detail::throw_if_failed(latency_Report_decode({message.data(), size})).ok);
  }

  // Adds the samples of each of another report's histograms to the one with the same name here, and
  // keeps every name that either has. Unnamed ones are matched by position. A report with no
  // histograms combines with any other, so a running total can start as one.
  void combine(const Report &other) {
    if (&other == this) {
      // A handle can't be read by the call that edits it.
      Report copy;
      copy.combine(other);
      return combine(copy);
    }
    detail::throw_if_failed(latency_Report_combine(&handle_, &other.handle_));
  }

  // Names an unnamed report's histograms, given one name for each position, in braces or in any
  // range. Positions that get the same name have their samples added.
  template <class Names = std::initializer_list<Name>>
  void assign_names(Names &&names) {
    if constexpr (std::ranges::sized_range<Names>) {
      detail::size_not_negative(names, latency_Problem_different_sizes);
    }
    std::vector<Name> owned;
    for (auto &&name : names) owned.push_back(name);
    std::vector<latency_Bytes> given;
    for (const Name &name : owned) given.push_back(name.bytes());
    detail::throw_if_failed(latency_Report_assign_names(&handle_, {given.data(), given.size()}));
  }

  // A new report with one unnamed histogram, which has the samples of every histogram whose name
  // begins with the prefix. An empty prefix takes every name, and any other has to be a good name.
  // It's refused if no name matches.
  Report pool(const Name &prefix) const {
    return Report(detail::throw_if_failed(latency_Report_pool(&handle_, prefix.bytes())).ok);
  }

  // How many histograms there are.
  int64_t size() const { return latency_Report_size(&handle_); }

  // The name of the histogram at a position.
  std::string name_at(WholeNumber position) const {
    int64_t at = position.closest<int64_t>();
    auto name = detail::throw_if_failed(latency_Report_name_at(&handle_, at));
    std::vector<uint8_t> bytes = detail::to_vector(name.ok, latency_drop_U8List);
    return std::string(bytes.begin(), bytes.end());
  }

  // The position of the histogram with this name, which holds until an earlier name is added.
  int64_t position_of(const Name &name) const {
    return detail::throw_if_failed(latency_Report_position_of(&handle_, name.bytes())).ok;
  }

  // How many samples a histogram has.
  int64_t total(WholeNumber position) const {
    return detail::throw_if_failed(latency_Report_total(&handle_, position.closest<int64_t>())).ok;
  }

  // A range that has a percentile of a histogram's original samples. The percentile is in parts per
  // million, so the median is 500'000, and 99.9% is 999'000.
  DelayRange percentile(WholeNumber position, WholeNumber per_million) const {
    int64_t at = position.closest<int64_t>(), share = per_million.closest<int64_t>();
    return detail::throw_if_failed(latency_Report_percentile(&handle_, at, share)).ok;
  }

  // A histogram's buckets that have samples, ordered by their low ends. After combining, one may
  // be inside another, but each sample is counted in just one.
  std::vector<BucketCount> buckets(WholeNumber position) const {
    int64_t at = position.closest<int64_t>();
    auto found = detail::throw_if_failed(latency_Report_buckets(&handle_, at));
    return detail::to_vector(found.ok, latency_drop_BucketCountList);
  }

  // The same three, by name.
  int64_t total(const Name &name) const { return total(position_of(name)); }
  DelayRange percentile(const Name &name, WholeNumber per_million) const {
    return percentile(position_of(name), per_million);
  }
  std::vector<BucketCount> buckets(const Name &name) const { return buckets(position_of(name)); }

 private:
  explicit Report(latency_Report owned) : handle_(owned) {}

  // Checks the numbers for either form of `encode`, and makes its C call, with the prefix if any.
  std::vector<uint8_t> encode_by(auto c_call, WholeNumber allowance, WholeNumber slow_threshold,
                                 auto... prefix) const {
    uint64_t room = detail::not_negative(allowance, latency_Problem_allowance_too_small);
    uint64_t threshold = detail::not_negative(slow_threshold, latency_Problem_negative_delay);
    auto message = detail::throw_if_failed(c_call(&handle_, room, threshold, prefix...));
    return detail::to_vector(message.ok, latency_drop_U8List);
  }

  latency_Report handle_;
};

}  // namespace latency
