// Converts between the C++ types and the generated C interface, and says where a bad value is. All
// the rules are in the library.
#include "savemerge.hpp"

#include <initializer_list>
#include <memory>
#include <new>
#include <utility>

namespace savemerge {
namespace {

// Makes C views of C++ values, which last as long as both it and those values do. A capacity of 0
// tells the library that it's only borrowing the memory.
class Lender {
 public:
  savemerge_Save lend(const Save& save) {
    return {.coins = save.coins,
            .levels = list<savemerge_LevelList>(save.levels),
            .purchases = list<savemerge_PurchaseList>(save.purchases),
            .days = list<savemerge_I32List>(save.days),
            .streak = {.current = save.streak.current, .longest = save.streak.longest},
            .rewards = list<savemerge_TextList>(save.rewards),
            .spends = list<savemerge_SpendList>(save.spends),
            .unlocks = list<savemerge_TextList>(save.unlocks),
            .stock = list<savemerge_BoosterCountList>(save.stock),
            .uses = list<savemerge_BoosterUseList>(save.uses),
            .paid_finishes = list<savemerge_LevelList>(save.paid_finishes),
            .paid_plays = list<savemerge_PlayKeyList>(save.paid_plays)};
  }

  savemerge_History lend(const History& history) {
    return {.finishes = list<savemerge_LevelList>(history.finishes),
            .verified_purchases = list<savemerge_PurchaseList>(history.verified_purchases),
            .check_ins = list<savemerge_I32List>(history.check_ins),
            .claims = list<savemerge_TextList>(history.claims),
            .spends = list<savemerge_SpendList>(history.spends),
            .unlocks = list<savemerge_UnlockList>(history.unlocks),
            .uses = list<savemerge_BoosterUseList>(history.uses),
            .identified_finishes =
                list<savemerge_IdentifiedFinishList>(history.identified_finishes)};
  }

  savemerge_Rules lend(const Rules& rules) {
    return {.calendar = {.earliest = rules.calendar.earliest, .today = rules.calendar.today},
            .daily_bonus = rules.daily_bonus,
            .rewards = list<savemerge_RewardList>(rules.rewards),
            .daily_boosters = list<savemerge_BoosterCountList>(rules.daily_boosters),
            .booster_prices = list<savemerge_BoosterPriceList>(rules.booster_prices),
            .finish_bonus = rules.finish_bonus};
  }

 private:
  static Day lend(Day day) { return day; }
  static savemerge_Text lend(const Id& id) { return {id.data(), id.size(), 0}; }

  static savemerge_BoosterCount lend(const BoosterCount& entry) {
    return {.booster = lend(entry.booster), .count = entry.count};
  }

  static savemerge_BoosterUse lend(const BoosterUse& use) {
    return {.id = lend(use.id), .booster = lend(use.booster)};
  }

  static savemerge_BoosterPrice lend(const BoosterPrice& entry) {
    return {.booster = lend(entry.booster), .price = entry.price};
  }

  static savemerge_Level lend(const Level& level) {
    return {.id = lend(level.id), .stars = level.stars, .score = level.score};
  }

  static savemerge_IdentifiedFinish lend(const IdentifiedFinish& finish) {
    return {.id = lend(finish.id), .level = lend(finish.level)};
  }

  static savemerge_PlayKey lend(const PlayKey& play) {
    return {.id = lend(play.id), .level = lend(play.level)};
  }

  savemerge_Purchase lend(const Purchase& purchase) {
    return {.transaction = lend(purchase.transaction),
            .product = lend(purchase.product),
            .coins = purchase.coins,
            .boosters = list<savemerge_BoosterCountList>(purchase.boosters)};
  }

  savemerge_Spend lend(const Spend& spend) {
    return {.id = lend(spend.id),
            .item = lend(spend.item),
            .price = spend.price,
            .boosters = list<savemerge_BoosterCountList>(spend.boosters)};
  }

  static savemerge_Unlock lend(const Unlock& unlock) {
    return {.item = lend(unlock.item), .price = unlock.price};
  }

  static savemerge_Goal lend(const Gift&) {
    return {.kind = savemerge_Goal_gift, .level = {}};
  }

  static savemerge_Goal lend(const LevelGoal& goal) {
    return {.kind = savemerge_Goal_level, .level = {.id = lend(goal.id), .stars = goal.stars}};
  }

  static savemerge_Goal lend(const TotalStarsGoal& goal) {
    return {.kind = savemerge_Goal_total_stars, .total_stars = goal.stars};
  }

  static savemerge_Goal lend(const StreakGoal& goal) {
    return {.kind = savemerge_Goal_streak, .streak = goal.days};
  }

  savemerge_Reward lend(const Reward& reward) {
    return {.id = lend(reward.id),
            .goal = std::visit([](const auto& goal) { return lend(goal); }, reward.goal),
            .coins = reward.coins,
            .boosters = list<savemerge_BoosterCountList>(reward.boosters)};
  }

  template <class List, class Item>
  List list(const std::vector<Item>& items) {
    if (items.empty()) return {};  // Most entries carry no boosters, and that needs no memory.
    auto views = std::make_shared<std::vector<decltype(lend(items[0]))>>();
    views->reserve(items.size());
    for (const Item& item : items) views->push_back(lend(item));
    arrays_.push_back(views);
    return {views->data(), views->size(), 0};
  }

  std::vector<std::shared_ptr<void>> arrays_;
};

// Owns all that the library allocates for one merge.
class Heap {
 public:
  Heap() = default;
  Heap(const Heap&) = delete;
  Heap& operator=(const Heap&) = delete;
  ~Heap() { savemerge_free_heap(&heap_); }

  // Calls one of the savemerge_try_ functions, and throws if the call is stopped.
  template <class Result, class Function, class... Arguments>
  Result call(Function function, const Arguments&... arguments) {
    Result result;
    switch (function(&heap_, &arguments..., &result)) {
      case savemerge_RETURNED: return result;
      case savemerge_OUT_OF_MEMORY: throw std::bad_alloc();
      // The library tests its arguments as a call begins, and panics if one breaks its type's rule.
      case savemerge_PANICKED: throw std::invalid_argument(savemerge_stopped());
      default: throw std::runtime_error(savemerge_stopped());
    }
  }

 private:
  savemerge_Heap heap_{};
};

// Finds a value that the library won't take. A fault is the rest of a sentence about the value that
// was searched, such as "[1].price can't be negative", and is empty if there's none. Naming every
// field of a struct stops this from compiling if one is added.
class Inspector {
 public:
  using Fault = std::string;

  static Fault inspect(const Save& shared, const History& first, const History& second,
                       const Rules& rules) {
    return first_of({{"in the save, ", in(shared)},
                     {"in the first history, ", in(first)},
                     {"in the second history, ", in(second)},
                     {"in the rules, ", in(rules)}});
  }

 private:
  static Fault in(const Save& save) {
    const auto& [coins, levels, purchases, any_days, streak, rewards, spends, unlocks, stock, uses,
                 paid_finishes, paid_plays] = save;
    return first_of({{"coins", in_coins(coins)},
                     {"levels", in(levels)},
                     {"purchases", in(purchases)},
                     {"streak", in(streak)},
                     {"rewards", in(rewards)},
                     {"spends", in(spends)},
                     {"unlocks", in(unlocks)},
                     {"stock", in(stock)},
                     {"uses", in(uses)},
                     {"paid_finishes", in(paid_finishes)},
                     {"paid_plays", in(paid_plays)}});
  }

  static Fault in(const History& history) {
    const auto& [finishes, verified_purchases, any_check_ins, claims, spends, unlocks, uses,
                 identified_finishes] = history;
    const auto in_carrier = [](const auto& carrier) {
      const Fault length = broken(savemerge_booster_list_fault(std::ssize(carrier.boosters)));
      return first_of({{".boosters", length}, {"", in(carrier)}});
    };

    return first_of({{"finishes", in(finishes)},
                     {"verified_purchases", in_each(verified_purchases, in_carrier)},
                     {"claims", in(claims)},
                     {"spends", in_each(spends, in_carrier)},
                     {"unlocks", in(unlocks)},
                     {"uses", in(uses)},
                     {"identified_finishes", in(identified_finishes)}});
  }

  static Fault in(const Rules& rules) {
    const auto& [calendar, daily_bonus, rewards, daily_boosters, booster_prices, finish_bonus] =
        rules;
    return first_of({{"calendar", in(calendar)},
                     {"daily_bonus", in_coins(daily_bonus)},
                     {"rewards", in(rewards)},
                     {"daily_boosters", in(daily_boosters)},
                     {"booster_prices", in(booster_prices)},
                     {"finish_bonus", in_coins(finish_bonus)}});
  }

  static Fault in(const BoosterCount& entry) {
    const auto& [booster, count] = entry;
    return first_of({{".booster", in(booster)}, {".count", broken(savemerge_count_fault(count))}});
  }

  static Fault in(const BoosterUse& use) {
    const auto& [id, booster] = use;
    return first_of({{".id", in(id)}, {".booster", in(booster)}});
  }

  static Fault in(const BoosterPrice& entry) {
    const auto& [booster, price] = entry;
    return first_of({{".booster", in(booster)}, {".price", in_coins(price)}});
  }

  static Fault in(const Level& level) {
    const auto& [id, any_stars, any_score] = level;
    return first_of({{".id", in(id)}});
  }

  static Fault in(const IdentifiedFinish& finish) {
    const auto& [id, level] = finish;
    return first_of({{".id", in(id)}, {".level", in(level)}});
  }

  static Fault in(const PlayKey& play) {
    const auto& [id, level] = play;
    return first_of({{".id", in(id)}, {".level", in(level)}});
  }

  static Fault in(const Purchase& purchase) {
    const auto& [transaction, product, coins, boosters] = purchase;
    return first_of({{".transaction", in(transaction)},
                     {".product", in(product)},
                     {".coins", in_coins(coins)},
                     {".boosters", in(boosters)}});
  }

  static Fault in(const Spend& spend) {
    const auto& [id, item, price, boosters] = spend;
    return first_of({{".id", in(id)},
                     {".item", in(item)},
                     {".price", in_coins(price)},
                     {".boosters", in(boosters)}});
  }

  static Fault in(const Unlock& unlock) {
    const auto& [item, price] = unlock;
    return first_of({{".item", in(item)}, {".price", in_coins(price)}});
  }

  static Fault in(const Streak& streak) {
    const auto& [current, longest] = streak;
    return first_of({{".current", in_size(current)}, {".longest", in_size(longest)}});
  }

  static Fault in(const Calendar& calendar) {
    const auto& [earliest, today] = calendar;
    return first_of({{".earliest", broken(savemerge_earliest_fault(earliest, today))}});
  }

  static Fault in(const Gift&) { return {}; }

  static Fault in(const LevelGoal& goal) {
    const auto& [id, any_stars] = goal;
    return first_of({{".id", in(id)}});
  }

  static Fault in(const TotalStarsGoal& goal) {
    const auto& [stars] = goal;
    return first_of({{".stars", in_size(stars)}});
  }

  static Fault in(const StreakGoal& goal) {
    const auto& [days] = goal;
    return first_of({{".days", in_size(days)}});
  }

  static Fault in(const Reward& reward) {
    const auto& [id, goal, coins, boosters] = reward;
    return first_of({{".id", in(id)},
                     {".goal", std::visit([](const auto& kind) { return in(kind); }, goal)},
                     {".coins", in_coins(coins)},
                     {".boosters", in(boosters)}});
  }

  static Fault in(const Id& id) {
    const auto* bytes = reinterpret_cast<const std::uint8_t*>(id.data());
    return broken(savemerge_id_fault({bytes, id.size()}));
  }

  static Fault in_coins(Coins coins) { return broken(savemerge_coins_fault(coins)); }
  static Fault in_size(std::int64_t size) { return broken(savemerge_size_fault(size)); }

  template <class Item>
  static Fault in(const std::vector<Item>& items) {
    return in_each(items, [](const Item& item) { return in(item); });
  }

  template <class Item, class Search>
  static Fault in_each(const std::vector<Item>& items, Search search) {
    for (std::size_t i = 0; i < items.size(); i++) {
      const Fault fault = search(items[i]);
      if (!fault.empty()) return '[' + std::to_string(i) + ']' + fault;
    }
    return {};
  }

  static Fault first_of(std::initializer_list<std::pair<const char*, Fault>> fields) {
    for (const auto& [name, fault] : fields) {
      if (!fault.empty()) return name + fault;
    }
    return {};
  }

  static Fault broken(const savemerge_StrOrNone& rule) {
    return rule.is_some ? ' ' + std::string(rule.value.data, rule.value.size) : Fault{};
  }
};

Day own(Day day) { return day; }
std::string own(const savemerge_Text& text) { return {text.data, text.data + text.size}; }
Level own(const savemerge_Level& level) { return {own(level.id), level.stars, level.score}; }
BoosterCount own(const savemerge_BoosterCount& entry) { return {own(entry.booster), entry.count}; }
BoosterUse own(const savemerge_BoosterUse& use) { return {own(use.id), own(use.booster)}; }
PlayKey own(const savemerge_PlayKey& play) { return {own(play.id), own(play.level)}; }
Spend own(const savemerge_Spend& spend);
Purchase own(const savemerge_Purchase& purchase);

template <class List>
auto own_all(const List& list) {
  std::vector<decltype(own(*list.data))> items;
  items.reserve(list.size);
  for (std::size_t i = 0; i < list.size; i++) items.push_back(own(list.data[i]));
  return items;
}

Spend own(const savemerge_Spend& spend) {
  return {own(spend.id), own(spend.item), spend.price, own_all(spend.boosters)};
}

Purchase own(const savemerge_Purchase& purchase) {
  return {own(purchase.transaction), own(purchase.product), purchase.coins,
          own_all(purchase.boosters)};
}

Save own(const savemerge_Save& save) {
  return {.coins = save.coins,
          .levels = own_all(save.levels),
          .purchases = own_all(save.purchases),
          .days = own_all(save.days),
          .streak = {.current = save.streak.current, .longest = save.streak.longest},
          .rewards = own_all(save.rewards),
          .spends = own_all(save.spends),
          .unlocks = own_all(save.unlocks),
          .stock = own_all(save.stock),
          .uses = own_all(save.uses),
          .paid_finishes = own_all(save.paid_finishes),
          .paid_plays = own_all(save.paid_plays)};
}

Adjustment describe(Heap& heap, const savemerge_Adjustment& line) {
  const auto summary = heap.call<savemerge_Summary>(savemerge_try_Adjustment_summary, line);
  return {.kind = Adjustment::Kind(line.kind),
          .subject = own(summary.subject),
          .coins = summary.coins,
          .text = own(summary.text),
          .booster = own(summary.booster),
          .count = summary.count};
}

}  // namespace

Merged merge(const Save& shared, const History& first, const History& second, const Rules& rules) {
  Lender lender;
  Heap heap;
  savemerge_MergedOrMergeError result;
  try {
    result = heap.call<savemerge_MergedOrMergeError>(savemerge_try_merge, lender.lend(shared),
                                                     lender.lend(first), lender.lend(second),
                                                     lender.lend(rules));
  } catch (const std::invalid_argument&) {
    // The library doesn't say which value it was. Searching only now costs a good merge nothing.
    const Inspector::Fault fault = Inspector::inspect(shared, first, second, rules);
    if (fault.empty()) throw;
    throw std::invalid_argument(fault);
  }

  if (result.kind == savemerge_MergedOrMergeError_failed) {
    auto message = heap.call<savemerge_Text>(savemerge_try_MergeError_explain, result.failed);
    throw MergeError(MergeError::Kind(result.failed.kind), own(message));
  }

  const savemerge_AdjustmentList& lines = result.ok.adjustments;
  Merged merged{.save = own(result.ok.save), .adjustments = {}};
  merged.adjustments.reserve(lines.size);
  for (std::size_t i = 0; i < lines.size; i++) {
    merged.adjustments.push_back(describe(heap, lines.data[i]));
  }

  return merged;
}

}  // namespace savemerge
