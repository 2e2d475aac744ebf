// Says where a bad value is, and which rule it breaks. Only savemerge.cpp includes this.
#pragma once

#include <initializer_list>
#include <utility>

#include "savemerge.hpp"

namespace savemerge::detail {

// Finds a value that the library won't take. A fault is the rest of a sentence about the value that
// was searched, such as "[1].price can't be negative", and is empty if there's none. Naming every
// field of a struct stops this from compiling if one is added.
class Inspector {
 public:
  using Fault = std::string;

  static Fault inspect(const Save& shared, const History& first, const History& second,
                       const Rules& rules) {
    return name_first_fault({{"in the save, ", fault_in(shared)},
                             {"in the first history, ", fault_in(first)},
                             {"in the second history, ", fault_in(second)},
                             {"in the rules, ", fault_in(rules)}});
  }

 private:
  static Fault fault_in(const Save& save) {
    const auto& [coins, levels, purchases, any_days, streak, rewards, spends, unlocks, stock, uses,
                 paid_finishes, paid_plays] = save;
    return name_first_fault({{"coins", fault_in_coins(coins)},
                             {"levels", fault_in(levels)},
                             {"purchases", fault_in(purchases)},
                             {"streak", fault_in(streak)},
                             {"rewards", fault_in(rewards)},
                             {"spends", fault_in(spends)},
                             {"unlocks", fault_in(unlocks)},
                             {"stock", fault_in(stock)},
                             {"uses", fault_in(uses)},
                             {"paid_finishes", fault_in(paid_finishes)},
                             {"paid_plays", fault_in(paid_plays)}});
  }

  static Fault fault_in(const History& history) {
    const auto& [finishes, verified_purchases, any_check_ins, claims, spends, unlocks, uses,
                 identified_finishes] = history;
    const auto fault_in_carrier = [](const auto& carrier) {
      const Fault length = to_fault(savemerge_booster_list_fault(std::ssize(carrier.boosters)));
      return name_first_fault({{".boosters", length}, {"", fault_in(carrier)}});
    };

    return name_first_fault({{"finishes", fault_in(finishes)},
                             {"verified_purchases",
                              fault_in_list(verified_purchases, fault_in_carrier)},
                             {"claims", fault_in(claims)},
                             {"spends", fault_in_list(spends, fault_in_carrier)},
                             {"unlocks", fault_in(unlocks)},
                             {"uses", fault_in(uses)},
                             {"identified_finishes", fault_in(identified_finishes)}});
  }

  static Fault fault_in(const Rules& rules) {
    const auto& [calendar, daily_bonus, rewards, daily_boosters, booster_prices, finish_bonus] =
        rules;
    return name_first_fault({{"calendar", fault_in(calendar)},
                             {"daily_bonus", fault_in_coins(daily_bonus)},
                             {"rewards", fault_in(rewards)},
                             {"daily_boosters", fault_in(daily_boosters)},
                             {"booster_prices", fault_in(booster_prices)},
                             {"finish_bonus", fault_in_coins(finish_bonus)}});
  }

  static Fault fault_in(const BoosterCount& entry) {
    const auto& [booster, count] = entry;
    return name_first_fault({{".booster", fault_in(booster)},
                             {".count", to_fault(savemerge_count_fault(count))}});
  }

  static Fault fault_in(const BoosterUse& use) {
    const auto& [id, booster] = use;
    return name_first_fault({{".id", fault_in(id)}, {".booster", fault_in(booster)}});
  }

  static Fault fault_in(const BoosterPrice& entry) {
    const auto& [booster, price] = entry;
    return name_first_fault({{".booster", fault_in(booster)}, {".price", fault_in_coins(price)}});
  }

  static Fault fault_in(const Level& level) {
    const auto& [id, any_stars, any_score] = level;
    return name_first_fault({{".id", fault_in(id)}});
  }

  static Fault fault_in(const IdentifiedFinish& finish) {
    const auto& [id, level] = finish;
    return name_first_fault({{".id", fault_in(id)}, {".level", fault_in(level)}});
  }

  static Fault fault_in(const PlayKey& play) {
    const auto& [id, level] = play;
    return name_first_fault({{".id", fault_in(id)}, {".level", fault_in(level)}});
  }

  static Fault fault_in(const Purchase& purchase) {
    const auto& [transaction, product, coins, boosters] = purchase;
    return name_first_fault({{".transaction", fault_in(transaction)},
                             {".product", fault_in(product)},
                             {".coins", fault_in_coins(coins)},
                             {".boosters", fault_in(boosters)}});
  }

  static Fault fault_in(const Spend& spend) {
    const auto& [id, item, price, boosters] = spend;
    return name_first_fault({{".id", fault_in(id)},
                             {".item", fault_in(item)},
                             {".price", fault_in_coins(price)},
                             {".boosters", fault_in(boosters)}});
  }

  static Fault fault_in(const Unlock& unlock) {
    const auto& [item, price] = unlock;
    return name_first_fault({{".item", fault_in(item)}, {".price", fault_in_coins(price)}});
  }

  static Fault fault_in(const Streak& streak) {
    const auto& [current, longest] = streak;
    return name_first_fault({{".current", fault_in_size(current)},
                             {".longest", fault_in_size(longest)}});
  }

  static Fault fault_in(const Calendar& calendar) {
    const auto& [earliest, today] = calendar;
    return name_first_fault({{".earliest", to_fault(savemerge_earliest_fault(earliest, today))}});
  }

  static Fault fault_in_goal(const Gift&) { return {}; }

  static Fault fault_in_goal(const LevelGoal& goal) {
    const auto& [id, any_stars] = goal;
    return name_first_fault({{".id", fault_in(id)}});
  }

  static Fault fault_in_goal(const TotalStarsGoal& goal) {
    const auto& [stars] = goal;
    return name_first_fault({{".stars", fault_in_size(stars)}});
  }

  static Fault fault_in_goal(const StreakGoal& goal) {
    const auto& [days] = goal;
    return name_first_fault({{".days", fault_in_size(days)}});
  }

  static Fault fault_in(const Goal& goal) {
    return std::visit([](const auto& kind) { return fault_in_goal(kind); }, goal);
  }

  static Fault fault_in(const Reward& reward) {
    const auto& [id, goal, coins, boosters] = reward;
    return name_first_fault({{".id", fault_in(id)},
                             {".goal", fault_in(goal)},
                             {".coins", fault_in_coins(coins)},
                             {".boosters", fault_in(boosters)}});
  }

  static Fault fault_in(const Id& id) {
    const auto* bytes = reinterpret_cast<const std::uint8_t*>(id.data());
    return to_fault(savemerge_id_fault({bytes, id.size()}));
  }

  static Fault fault_in_coins(Coins coins) { return to_fault(savemerge_coins_fault(coins)); }
  static Fault fault_in_size(std::int64_t size) { return to_fault(savemerge_size_fault(size)); }

  template <class Item>
  static Fault fault_in(const std::vector<Item>& items) {
    return fault_in_list(items, [](const Item& item) { return fault_in(item); });
  }

  // Returns the fault of the first item that has one, with its position in front.
  template <class Item, class Search>
  static Fault fault_in_list(const std::vector<Item>& items, Search search) {
    for (std::size_t i = 0; i < items.size(); i++) {
      const Fault fault = search(items[i]);
      if (!fault.empty()) return '[' + std::to_string(i) + ']' + fault;
    }
    return {};
  }

  // Returns the fault of the first field that has one, with that field's name in front.
  static Fault name_first_fault(std::initializer_list<std::pair<const char*, Fault>> fields) {
    for (const auto& [name, fault] : fields) {
      if (!fault.empty()) return name + fault;
    }
    return {};
  }

  // Takes an answer from parts/faults.stet, which is the rule that a value breaks, if any.
  static Fault to_fault(const savemerge_StrOrNone& rule) {
    return rule.is_some ? ' ' + std::string(rule.value.data, rule.value.size) : Fault{};
  }
};

}  // namespace savemerge::detail
