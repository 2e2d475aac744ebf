// Tests that the message for a bad value says where it is, and which rule it breaks.
#include "check.hpp"
#include "savemerge.hpp"

using namespace savemerge;

namespace {

struct Input {
  Save save{};
  History first{};
  History second{};
  Rules rules{.calendar = {1, 1}};
};

void check_message(const Input& input, const std::string& expected) {
  std::string message = "no bad value";
  try {
    merge(input.save, input.first, input.second, input.rules);
  } catch (const std::invalid_argument& error) {
    message = error.what();
  }

  if (message != expected) {
    std::fprintf(stderr, "expected: %s\n     got: %s\n", expected.c_str(), message.c_str());
  }
  CHECK(message == expected);
}

void a_message_names_the_input_the_field_and_the_rule() {
  check_message({.second = {.spends = {{"s1", "hint", 5}, {"s2", "hint", -5}}}},
                "in the second history, spends[1].price can't be negative");
  check_message({.rules = {.calendar = {1, 1}, .finish_bonus = -1}},
                "in the rules, finish_bonus can't be negative");
  check_message({.first = {.claims = {"\xff"}}}, "in the first history, claims[0] isn't UTF-8");
}

}  // namespace

int main() {
  a_message_names_the_input_the_field_and_the_rule();
}
