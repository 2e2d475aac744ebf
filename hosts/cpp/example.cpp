// Merges a few days of play on a phone and an offline tablet, and prints the explanation.
#include <cinttypes>
#include <cstdio>

#include "savemerge.hpp"

using namespace savemerge;

int main() {
  const Day monday = 20822;  // 2027-01-04

  const Rules rules{
      .calendar = {.earliest = monday - 30, .today = monday + 3},
      .daily_bonus = 5,
      .rewards = {{"forest-cleared", LevelGoal{"forest-2", 1}, 50},
                  {"four-day-streak", StreakGoal{4}, 20, {{"undo", 1}}}},
      .booster_prices = {{"undo", 15}},
      .finish_bonus = 10,
  };

  const Save shared{
      .coins = 200,
      .levels = {{"forest-1", 2, 800}},
      .days = {monday},
      .streak = {.current = 1, .longest = 1},
      .stock = {{"hint", 1}},
  };

  const History phone{
      .verified_purchases = {{"store-7041", "small-pack", 100, {{"hint", 2}}}},
      .check_ins = {monday + 1, monday + 3},
      .claims = {"forest-cleared"},
      .spends = {{"phone-1", "hint-bundle", 280, {{"hint", 10}}}},
      .unlocks = {{"night-theme", 60}},
      .uses = {{"phone-2", "hint"}, {"phone-3", "undo"}},
      .identified_finishes = {{"phone-4", {"forest-1", 3, 950}}, {"phone-5", {"forest-2", 1, 400}}},
  };

  const History tablet{
      .check_ins = {monday + 2, monday + 3},
      .claims = {"forest-cleared"},
      .spends = {{"tablet-1", "extra-moves", 90}},
      .unlocks = {{"night-theme", 60}},
      .uses = {{"tablet-2", "hint"}, {"tablet-3", "undo"}},
      // The replay of forest-1 doesn't beat the best, and still earns the bonus.
      .identified_finishes = {{"tablet-4", {"forest-2", 2, 350}},
                              {"tablet-5", {"forest-1", 1, 500}}},
  };

  try {
    const Merged merged = merge(shared, phone, tablet, rules);
    std::printf("%5" PRId64 "  Shared save\n", shared.coins);
    for (const Adjustment& line : merged.adjustments) {
      std::printf("%+5" PRId64 "  %s\n", line.coins, line.text.c_str());
    }
    std::printf("%5" PRId64 "  Merged save\n", merged.save.coins);
    for (const BoosterCount& held : merged.save.stock) {
      std::printf("       with %" PRId64 " x %s\n", held.count, held.booster.c_str());
    }
  } catch (const std::exception& error) {
    std::fprintf(stderr, "couldn't merge: %s\n", error.what());
    return 1;
  }
}
