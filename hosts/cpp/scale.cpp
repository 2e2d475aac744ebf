// Merges histories with COUNT entries of every kind, checks the totals, and prints the time taken.
#include <chrono>
#include <cstdio>
#include <cstdlib>

#include "savemerge.hpp"

using namespace savemerge;

namespace {

// Plays the entries from `first` up to `end`, newest first, so that they have to be sorted.
History play(int first, int end) {
  History history;
  for (int i = end - 1; i >= first; i--) {
    const Id id = std::to_string(i);
    history.finishes.push_back({id, 3, i});
    history.identified_finishes.push_back({id, {id, 3, i}});
    history.verified_purchases.push_back({id, "pack", 10, {{id, 2}}});
    history.check_ins.push_back(i);
    history.claims.push_back(id);
    history.spends.push_back({id, "hint", 20, {{"hint", 1}}});
    history.unlocks.push_back({id, 4});
    history.uses.insert(history.uses.end(), {{id, id}, {id, "hint"}, {id, "undo"}});
  }
  return history;
}

}  // namespace

int main(int argc, char** argv) {
  const int count = argc == 2 ? std::atoi(argv[1]) : 0;
  if (count <= 0 || count > 100'000'000) {
    std::fputs("usage: scale COUNT\n", stderr);
    return 2;
  }

  // Half of each device's play is also on the other.
  const int total = count + count / 2;
  const History phone = play(0, count), tablet = play(count / 2, total);
  Rules rules{.calendar = {.earliest = 0, .today = total - 1},
              .daily_bonus = 1,
              .daily_boosters = {{"hint", 1}},
              .booster_prices = {{"undo", 3}},
              .finish_bonus = 5};
  for (int i = 0; i < total; i++) {
    rules.rewards.push_back({std::to_string(i), LevelGoal{std::to_string(i), 3}, 2});
  }

  const auto start = std::chrono::steady_clock::now();
  const Merged merged = merge({}, phone, tablet, rules);
  const std::chrono::duration<double, std::milli> time = std::chrono::steady_clock::now() - start;
  std::printf("%zu adjustments in %.2f ms\n", merged.adjustments.size(), time.count());

  const Adjustment& last = merged.adjustments.back();
  const bool is_right = std::ssize(merged.save.levels) == total &&
                        std::ssize(merged.save.paid_finishes) == total &&
                        std::ssize(merged.save.paid_plays) == total &&
                        std::ssize(merged.save.purchases) == total &&
                        std::ssize(merged.save.rewards) == total &&
                        std::ssize(merged.save.stock) == total + 1 &&
                        merged.save.stock.back() == BoosterCount{"hint", total} &&
                        merged.save.streak == Streak{total, total} && merged.save.coins == 0 &&
                        last.kind == Adjustment::Kind::overspending_forgiven &&
                        last.coins == Coins{total} * (20 + 4 + 3 - 10 - 2 - 1 - 5 - 5) &&
                        merge(merged.save, tablet, phone, rules).save == merged.save;
  if (!is_right) std::fputs("the merged save is wrong\n", stderr);
  return is_right ? 0 : 1;
}
