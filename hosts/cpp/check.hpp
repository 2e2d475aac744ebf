// What the test programs share.
#pragma once

#include <cstdio>
#include <cstdlib>
#include <optional>

#include "savemerge.hpp"

// Ends a test program at the first condition that's false.
#define CHECK(...)                                                                   \
  do {                                                                               \
    if (!(__VA_ARGS__)) {                                                            \
      std::fprintf(stderr, "%s:%d: failed: %s\n", __FILE__, __LINE__, #__VA_ARGS__); \
      std::exit(1);                                                                  \
    }                                                                                \
  } while (false)

namespace savemerge {

// Like CHECK, but shows both texts.
inline void check_text(const std::string& text, const std::string& expected) {
  if (text != expected) {
    std::fprintf(stderr, "expected: %s\n     got: %s\n", expected.c_str(), text.c_str());
  }
  CHECK(text == expected);
}

// Returns the error that a merge throws, or nothing if it succeeds. Other errors pass up.
template <class Error>
std::optional<Error> thrown(const Save& shared, const History& first, const History& second,
                            const Rules& rules) {
  try {
    merge(shared, first, second, rules);
  } catch (const Error& error) {
    return error;
  }
  return std::nullopt;
}

// Lists `size` different boosters, each with this count. Up to 9,000 are in order of id.
inline std::vector<BoosterCount> booster_list(int size, Count count = 1) {
  std::vector<BoosterCount> list;
  for (int i = 0; i < size; i++) list.push_back({std::to_string(1'000 + i), count});
  return list;
}

}  // namespace savemerge
