// Tests what crosses between C++ and the library. The rules themselves are tested in Stet.
#include <cstdio>
#include <cstdlib>
#include <limits>
#include <optional>
#include <thread>
#include <tuple>

#include "savemerge.hpp"

using namespace savemerge;
using Kind = Adjustment::Kind;

#define CHECK(...)                                                                   \
  do {                                                                               \
    if (!(__VA_ARGS__)) {                                                            \
      std::fprintf(stderr, "%s:%d: failed: %s\n", __FILE__, __LINE__, #__VA_ARGS__); \
      std::exit(1);                                                                  \
    }                                                                                \
  } while (false)

namespace {

const Rules rules{
    .calendar = {.earliest = 1, .today = 10},
    .daily_bonus = 5,
    .rewards = {{"gift", Gift{}, 1},
                {"level", LevelGoal{"b", 2}, 2},
                {"stars", TotalStarsGoal{5}, 3},
                {"streak", StreakGoal{3}, 4},
                {"harder-level", LevelGoal{"b", 3}, 100},
                {"longer-streak", StreakGoal{4}, 100},
                {"more-stars", TotalStarsGoal{6}, 100}},
};

const Save shared{
    .coins = 20,
    .levels = {{"a", 1, 900}},
    .purchases = {{"t1", "no-ads", 0}},
    .days = {1, 2, 3},
    .streak = {.current = 0, .longest = 3},
    .rewards = {"old"},
    .spends = {{"p1", "hint", 10}},
    .unlocks = {"sea"},
};

const History phone{
    .finishes = {{"a", 3, 100}},
    .verified_purchases = {{"t2", "pack", 30}},
    .check_ins = {10},
    .claims = {"gift", "more-stars"},
    .spends = {{"p1", "hint", 10}, {"p2", "undo", 40}},
    .unlocks = {{"夜", 50}},
};

const History tablet{
    .finishes = {{"b", 2, 200}},
    .verified_purchases = {{"t2", "pack", 30}},
    .check_ins = {10, 11},
    .claims = {"gift", "jackpot"},
    .unlocks = {{"夜", 45}},
};

// Returns the error that a merge throws, if it's of this type.
template <class Error>
std::optional<Error> thrown(const Save& save, const History& history, const Rules& rules) {
  try {
    merge(save, history, {}, rules);
  } catch (const Error& error) {
    return error;
  }
  return std::nullopt;
}

void every_field_of_the_save_comes_back() {
  CHECK(merge(shared, phone, tablet, rules).save ==
        Save{.coins = 0,
             .levels = {{"a", 3, 900}, {"b", 2, 200}},
             .purchases = {{"t1", "no-ads", 0}, {"t2", "pack", 30}},
             .days = {1, 2, 3, 10},
             .streak = {.current = 1, .longest = 3},
             .rewards = {"gift", "level", "old", "stars", "streak"},
             .spends = {{"p1", "hint", 10}, {"p2", "undo", 40}},
             .unlocks = {"sea", "夜"}});
}

void every_kind_of_adjustment_comes_back() {
  using Lines = std::vector<std::tuple<Kind, std::string, std::int64_t>>;
  Lines lines;
  for (const Adjustment& line : merge(shared, phone, tablet, rules).adjustments) {
    lines.emplace_back(line.kind, line.subject, line.coins);
  }

  CHECK(lines == Lines{{Kind::level_improved, "a", 0},
                       {Kind::level_finished, "b", 0},
                       {Kind::purchase_credited, "t2", 30},
                       {Kind::purchase_repeated, "t2", 0},
                       {Kind::check_in_paid, "1970-01-11", 5},
                       {Kind::check_in_repeated, "1970-01-11", 0},
                       {Kind::check_in_refused, "1970-01-12", 0},
                       {Kind::streak_rebuilt, "", 0},
                       {Kind::reward_granted, "gift", 1},
                       {Kind::reward_granted, "level", 2},
                       {Kind::reward_granted, "stars", 3},
                       {Kind::reward_granted, "streak", 4},
                       {Kind::reward_repeated, "gift", 0},
                       {Kind::reward_unknown, "jackpot", 0},
                       {Kind::reward_unearned, "more-stars", 0},
                       {Kind::spend_charged, "p2", -40},
                       {Kind::spend_repeated, "p1", 0},
                       {Kind::unlock_charged, "夜", -45},
                       {Kind::unlock_repeated, "夜", 0},
                       {Kind::overspending_forgiven, "", 20}});
}

void swapping_or_resending_changes_nothing() {
  const Merged merged = merge(shared, phone, tablet, rules);
  CHECK(merge(shared, tablet, phone, rules) == merged);
  CHECK(merge(merged.save, phone, tablet, rules).save == merged.save);
}

void a_new_player_has_nothing() { CHECK(merge({}, {}, {}, rules) == Merged{}); }

void a_refused_merge_says_why() {
  auto error = thrown<MergeError>(shared, {.verified_purchases = {{"t1", "pack", 30}}}, rules);
  CHECK(error && error->kind == MergeError::Kind::conflicting_purchase);
  CHECK(error->what() == std::string("transaction t1 is given with different products or coins"));

  Rules repeating = rules;
  repeating.rewards.push_back({"gift", Gift{}, 9});
  error = thrown<MergeError>({}, {}, repeating);
  CHECK(error && error->kind == MergeError::Kind::repeated_reward);
  CHECK(error->what() == std::string("the rules list the reward gift more than once"));

  error = thrown<MergeError>({.coins = std::numeric_limits<Coins>::max()}, {.check_ins = {1}}, rules);
  CHECK(error && error->kind == MergeError::Kind::too_many_coins);
  CHECK(error->what() == std::string("the balance doesn't fit in 64 bits"));
}

void a_bad_value_throws_and_later_merges_work() {
  const Merged before = merge(shared, phone, tablet, rules);
  using Invalid = std::invalid_argument;
  CHECK(thrown<Invalid>({.coins = -1}, {}, rules));
  CHECK(thrown<Invalid>({.streak = {.current = -1}}, {}, rules));
  CHECK(thrown<Invalid>({}, {.spends = {{"p1", "hint", -10}}}, rules));
  CHECK(thrown<Invalid>({}, {.unlocks = {{"sea", -10}}}, rules));
  CHECK(thrown<Invalid>({}, {.verified_purchases = {{"", "pack", 30}}}, rules));
  CHECK(thrown<Invalid>({}, {.claims = {"not UTF-8: \xff"}}, rules));
  CHECK(thrown<Invalid>({}, {}, {.calendar = {.earliest = 2, .today = 1}}));
  CHECK(thrown<Invalid>({}, {}, {.calendar = {1, 2}, .rewards = {{"r", StreakGoal{-1}, 1}}}));
  CHECK(merge(shared, phone, tablet, rules) == before);
}

void threads_can_merge_and_fail_at_once() {
  const Merged expected = merge(shared, phone, tablet, rules);
  std::vector<std::jthread> threads;
  for (int i = 0; i < 8; i++) {
    threads.emplace_back([&] {
      for (int round = 0; round < 200; round++) {
        CHECK(merge(shared, phone, tablet, rules) == expected);
        CHECK(thrown<std::invalid_argument>({.coins = -1}, phone, rules));
      }
    });
  }
}

}  // namespace

int main() {
  every_field_of_the_save_comes_back();
  every_kind_of_adjustment_comes_back();
  swapping_or_resending_changes_nothing();
  a_new_player_has_nothing();
  a_refused_merge_says_why();
  a_bad_value_throws_and_later_merges_work();
  threads_can_merge_and_fail_at_once();
}
