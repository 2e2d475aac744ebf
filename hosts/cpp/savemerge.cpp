// Converts between the C++ types and the generated C interface. All the rules are in the library.
#include "savemerge.hpp"

#include <memory>
#include <new>

#include "savemerge_inspector.hpp"

namespace savemerge {
namespace {

// Makes C views of C++ values, which last as long as both it and those values do. A capacity of 0
// tells the library that it's only borrowing the memory.
class Lender {
 public:
  savemerge_Save lend(const Save& save) {
    return {.coins = save.coins,
            .levels = list<savemerge_LevelList>(save.levels),
            .purchases = list<savemerge_PurchaseList>(save.purchases),
            .days = list<savemerge_I32List>(save.days),
            .streak = {.current = save.streak.current, .longest = save.streak.longest},
            .rewards = list<savemerge_TextList>(save.rewards),
            .spends = list<savemerge_SpendList>(save.spends),
            .unlocks = list<savemerge_TextList>(save.unlocks),
            .stock = list<savemerge_BoosterCountList>(save.stock),
            .uses = list<savemerge_BoosterUseList>(save.uses),
            .paid_finishes = list<savemerge_LevelList>(save.paid_finishes),
            .paid_plays = list<savemerge_PlayKeyList>(save.paid_plays)};
  }

  savemerge_History lend(const History& history) {
    return {.finishes = list<savemerge_LevelList>(history.finishes),
            .verified_purchases = list<savemerge_PurchaseList>(history.verified_purchases),
            .check_ins = list<savemerge_I32List>(history.check_ins),
            .claims = list<savemerge_TextList>(history.claims),
            .spends = list<savemerge_SpendList>(history.spends),
            .unlocks = list<savemerge_UnlockList>(history.unlocks),
            .uses = list<savemerge_BoosterUseList>(history.uses),
            .identified_finishes =
                list<savemerge_IdentifiedFinishList>(history.identified_finishes)};
  }

  savemerge_Rules lend(const Rules& rules) {
    return {.calendar = {.earliest = rules.calendar.earliest, .today = rules.calendar.today},
            .daily_bonus = rules.daily_bonus,
            .rewards = list<savemerge_RewardList>(rules.rewards),
            .daily_boosters = list<savemerge_BoosterCountList>(rules.daily_boosters),
            .booster_prices = list<savemerge_BoosterPriceList>(rules.booster_prices),
            .finish_bonus = rules.finish_bonus};
  }

 private:
  static Day lend(Day day) { return day; }
  static savemerge_Text lend(const Id& id) { return {id.data(), id.size(), 0}; }

  static savemerge_BoosterCount lend(const BoosterCount& entry) {
    return {.booster = lend(entry.booster), .count = entry.count};
  }

  static savemerge_BoosterUse lend(const BoosterUse& use) {
    return {.id = lend(use.id), .booster = lend(use.booster)};
  }

  static savemerge_BoosterPrice lend(const BoosterPrice& entry) {
    return {.booster = lend(entry.booster), .price = entry.price};
  }

  static savemerge_Level lend(const Level& level) {
    return {.id = lend(level.id), .stars = level.stars, .score = level.score};
  }

  static savemerge_IdentifiedFinish lend(const IdentifiedFinish& finish) {
    return {.id = lend(finish.id), .level = lend(finish.level)};
  }

  static savemerge_PlayKey lend(const PlayKey& play) {
    return {.id = lend(play.id), .level = lend(play.level)};
  }

  savemerge_Purchase lend(const Purchase& purchase) {
    return {.transaction = lend(purchase.transaction),
            .product = lend(purchase.product),
            .coins = purchase.coins,
            .boosters = list<savemerge_BoosterCountList>(purchase.boosters)};
  }

  savemerge_Spend lend(const Spend& spend) {
    return {.id = lend(spend.id),
            .item = lend(spend.item),
            .price = spend.price,
            .boosters = list<savemerge_BoosterCountList>(spend.boosters)};
  }

  static savemerge_Unlock lend(const Unlock& unlock) {
    return {.item = lend(unlock.item), .price = unlock.price};
  }

  static savemerge_Goal lend(const Gift&) {
    return {.kind = savemerge_Goal_gift, .level = {}};
  }

  static savemerge_Goal lend(const LevelGoal& goal) {
    return {.kind = savemerge_Goal_level, .level = {.id = lend(goal.id), .stars = goal.stars}};
  }

  static savemerge_Goal lend(const TotalStarsGoal& goal) {
    return {.kind = savemerge_Goal_total_stars, .total_stars = goal.stars};
  }

  static savemerge_Goal lend(const StreakGoal& goal) {
    return {.kind = savemerge_Goal_streak, .streak = goal.days};
  }

  savemerge_Reward lend(const Reward& reward) {
    return {.id = lend(reward.id),
            .goal = std::visit([](const auto& goal) { return lend(goal); }, reward.goal),
            .coins = reward.coins,
            .boosters = list<savemerge_BoosterCountList>(reward.boosters)};
  }

  template <class List, class Item>
  List list(const std::vector<Item>& items) {
    if (items.empty()) return {};  // Most entries carry no boosters, and that needs no memory.
    auto views = std::make_shared<std::vector<decltype(lend(items[0]))>>();
    views->reserve(items.size());
    for (const Item& item : items) views->push_back(lend(item));
    arrays_.push_back(views);
    return {views->data(), views->size(), 0};
  }

  std::vector<std::shared_ptr<void>> arrays_;
};

// These make C++ copies of C values, which outlast the library's heap.
Day own(Day day) { return day; }
std::string own(const savemerge_Text& text) { return {text.data, text.data + text.size}; }
Level own(const savemerge_Level& level) { return {own(level.id), level.stars, level.score}; }
BoosterCount own(const savemerge_BoosterCount& entry) { return {own(entry.booster), entry.count}; }
BoosterUse own(const savemerge_BoosterUse& use) { return {own(use.id), own(use.booster)}; }
PlayKey own(const savemerge_PlayKey& play) { return {own(play.id), own(play.level)}; }
Spend own(const savemerge_Spend& spend);
Purchase own(const savemerge_Purchase& purchase);

template <class List>
auto own_all(const List& list) {
  std::vector<decltype(own(*list.data))> items;
  items.reserve(list.size);
  for (std::size_t i = 0; i < list.size; i++) items.push_back(own(list.data[i]));
  return items;
}

Spend own(const savemerge_Spend& spend) {
  return {own(spend.id), own(spend.item), spend.price, own_all(spend.boosters)};
}

Purchase own(const savemerge_Purchase& purchase) {
  return {own(purchase.transaction), own(purchase.product), purchase.coins,
          own_all(purchase.boosters)};
}

Save own(const savemerge_Save& save) {
  return {.coins = save.coins,
          .levels = own_all(save.levels),
          .purchases = own_all(save.purchases),
          .days = own_all(save.days),
          .streak = {.current = save.streak.current, .longest = save.streak.longest},
          .rewards = own_all(save.rewards),
          .spends = own_all(save.spends),
          .unlocks = own_all(save.unlocks),
          .stock = own_all(save.stock),
          .uses = own_all(save.uses),
          .paid_finishes = own_all(save.paid_finishes),
          .paid_plays = own_all(save.paid_plays)};
}

// Owns all that the library allocates for one merge.
class Heap {
 public:
  Heap() = default;
  Heap(const Heap&) = delete;
  Heap& operator=(const Heap&) = delete;
  ~Heap() { savemerge_free_heap(&heap_); }

  // Calls one of the savemerge_try_ functions, and throws if the call is stopped.
  template <class Result, class Function, class... Arguments>
  Result call(Function function, const Arguments&... arguments) {
    Result result;
    switch (function(&heap_, &arguments..., &result)) {
      case savemerge_RETURNED: return result;
      case savemerge_OUT_OF_MEMORY: throw std::bad_alloc();
      // The library tests its arguments as a call begins, and panics if one breaks its type's rule.
      case savemerge_PANICKED: throw std::invalid_argument(savemerge_stopped());
      default: throw std::runtime_error(savemerge_stopped());
    }
  }

 private:
  savemerge_Heap heap_{};
};

Adjustment describe(Heap& heap, const savemerge_Adjustment& line) {
  const auto summary = heap.call<savemerge_Summary>(savemerge_try_Adjustment_summary, line);
  return {.kind = Adjustment::Kind(line.kind),
          .subject = own(summary.subject),
          .coins = summary.coins,
          .text = own(summary.text),
          .booster = own(summary.booster),
          .count = summary.count};
}

}  // namespace

Merged merge(const Save& shared, const History& first, const History& second, const Rules& rules) {
  Lender lender;
  Heap heap;
  savemerge_MergedOrMergeError result;
  try {
    result = heap.call<savemerge_MergedOrMergeError>(savemerge_try_merge, lender.lend(shared),
                                                     lender.lend(first), lender.lend(second),
                                                     lender.lend(rules));
  } catch (const std::invalid_argument&) {
    // The library doesn't say which value it was. Searching only now costs a good merge nothing.
    const std::string fault = detail::Inspector::inspect(shared, first, second, rules);
    if (fault.empty()) throw;
    throw std::invalid_argument(fault);
  }

  if (result.kind == savemerge_MergedOrMergeError_failed) {
    auto message = heap.call<savemerge_Text>(savemerge_try_MergeError_explain, result.failed);
    throw MergeError(MergeError::Kind(result.failed.kind), own(message));
  }

  const savemerge_AdjustmentList& lines = result.ok.adjustments;
  Merged merged{.save = own(result.ok.save), .adjustments = {}};
  merged.adjustments.reserve(lines.size);
  for (std::size_t i = 0; i < lines.size; i++) {
    merged.adjustments.push_back(describe(heap, lines.data[i]));
  }

  return merged;
}

}  // namespace savemerge
