// Tests which values are bad, and that the message for one says where it is and the rule it breaks.
#include <cstdint>
#include <type_traits>
#include <utility>

#include "check.hpp"
#include "savemerge.hpp"

using namespace savemerge;

namespace {

struct Input {
  Save save{};
  History first{};
  History second{};
  Rules rules{.calendar = {1, 1}};
};

void check_message(const Input& input, const std::string& expected) {
  const auto error =
      thrown<std::invalid_argument>(input.save, input.first, input.second, input.rules);
  check_text(error ? error->what() : "no bad value", expected);
}

void a_message_names_the_input_the_field_and_the_rule() {
  check_message({.second = {.spends = {{"s1", "hint", 5}, {"s2", "hint", -5}}}},
                "in the second history, spends[1].price can't be negative");
  check_message({.rules = {.calendar = {1, 1}, .finish_bonus = -1}},
                "in the rules, finish_bonus can't be negative");
  check_message({.first = {.claims = {"\xff"}}}, "in the first history, claims[0] isn't UTF-8");
}

constexpr std::int64_t max_size = std::int64_t{1} << 56;

// Has two or more of everything. Many values are only just good, and none of them may be blamed.
Input full_input() {
  const Id a("\0", 1), b = "\U0010ffff";
  const std::vector<Level> levels{{a, 0, INT64_MIN}, {b, 255, INT64_MAX}};
  const std::vector<BoosterUse> uses{{a, a}, {b, b}};
  const auto few = booster_list(2, 0), most = booster_list(100), more = booster_list(101);
  const History history{.finishes = levels,
                        .verified_purchases = {{a, a, 0, most}, {b, b, 1, few}},
                        .check_ins = {INT32_MIN, INT32_MAX},
                        .claims = {a, b},
                        .spends = {{a, a, 0, most}, {b, b, INT64_MAX, few}},
                        .unlocks = {{a, 0}, {b, 1}},
                        .uses = uses,
                        .identified_finishes = {{a, levels[0]}, {b, levels[1]}}};
  return {.save = {.coins = 0,
                   .levels = levels,
                   .purchases = {{a, a, 0, more}, {b, b, 1, few}},
                   .days = history.check_ins,
                   .streak = {0, max_size},
                   .rewards = {a, b},
                   .spends = {{a, a, 0, more}, {b, b, 1, few}},
                   .unlocks = {a, b},
                   .stock = more,
                   .uses = uses,
                   .paid_finishes = levels,
                   .paid_plays = {{a, a}, {b, b}}},
          .first = history,
          .second = history,
          .rules = {.calendar = {-1, -1},
                    .rewards = {{a, Gift{}, 0, more},
                                {b, LevelGoal{a, 255}, 1, few},
                                {"c", TotalStarsGoal{max_size}, 1},
                                {"d", StreakGoal{0}, 1}},
                    .daily_boosters = more,
                    .booster_prices = {{a, 0}, {b, INT64_MAX}}}};
}

// Spoils each value of a full input in turn, in each way that it can be bad. Naming every field of
// a struct stops this from compiling if one is added.
class Spoiler {
 public:
  void spoil_all() {
    check_message(input_, "no bad value");
    spoil("in the save, ", input_.save);
    spoil("in the first history, ", input_.first);
    spoil("in the second history, ", input_.second);
    spoil("in the rules, ", input_.rules);
  }

 private:
  using Place = const std::string&;

  template <class Value>
  void expect(Place at, Value& value, std::type_identity_t<Value> bad, const char* rule) {
    std::swap(value, bad);
    check_message(input_, at + " " + rule);
    std::swap(value, bad);
  }

  void spoil(Place at, Id& id) {
    expect(at, id, "", "can't be empty");
    // A stray byte, a character that's cut off, an overlong one, a surrogate and one too high.
    for (const char* bad : {"\xff", "\xe5\xa4", "\xc0\x80", "\xed\xa0\x80", "\xf4\x90\x80\x80"}) {
      expect(at, id, id + bad, "isn't UTF-8");
    }
  }

  void spoil(Place at, std::int64_t& amount) {
    for (const std::int64_t bad : {std::int64_t{-1}, INT64_MIN}) {
      expect(at, amount, bad, "can't be negative");
    }
  }

  void spoil_size(Place at, std::int64_t& size) {
    for (const std::int64_t bad : {std::int64_t{-1}, max_size + 1, INT64_MAX}) {
      expect(at, size, bad, "has to be from 0 to 2^56");
    }
  }

  template <class Item>
  void spoil(Place at, std::vector<Item>& list) {
    for (std::size_t i = 0; i < list.size(); i++) {
      spoil(at + "[" + std::to_string(i) + "]", list[i]);
    }
  }

  template <class Carrier>
  void lengthen(Place at, std::vector<Carrier>& list) {
    for (std::size_t i = 0; i < list.size(); i++) {
      expect(at + "[" + std::to_string(i) + "].boosters", list[i].boosters, booster_list(101),
             "can't list more than 100 boosters");
    }
  }

#define SPOIL(field) spoil(at + "." #field, field)
#define SPOIL_TOP(field) spoil(at + #field, field)

  void spoil(Place at, BoosterCount& entry) {
    auto& [booster, count] = entry;
    SPOIL(booster), SPOIL(count);
  }

  void spoil(Place at, BoosterUse& use) {
    auto& [id, booster] = use;
    SPOIL(id), SPOIL(booster);
  }

  void spoil(Place at, BoosterPrice& entry) {
    auto& [booster, price] = entry;
    SPOIL(booster), SPOIL(price);
  }

  void spoil(Place at, Level& level) {
    auto& [id, any_stars, any_score] = level;
    SPOIL(id);
  }

  void spoil(Place at, IdentifiedFinish& finish) {
    auto& [id, level] = finish;
    SPOIL(id), SPOIL(level);
  }

  void spoil(Place at, PlayKey& play) {
    auto& [id, level] = play;
    SPOIL(id), SPOIL(level);
  }

  void spoil(Place at, Purchase& purchase) {
    auto& [transaction, product, coins, boosters] = purchase;
    SPOIL(transaction), SPOIL(product), SPOIL(coins), SPOIL(boosters);
  }

  void spoil(Place at, Spend& spend) {
    auto& [id, item, price, boosters] = spend;
    SPOIL(id), SPOIL(item), SPOIL(price), SPOIL(boosters);
  }

  void spoil(Place at, Unlock& unlock) {
    auto& [item, price] = unlock;
    SPOIL(item), SPOIL(price);
  }

  void spoil(Place at, Reward& reward) {
    auto& [id, goal, coins, boosters] = reward;
    SPOIL(id), SPOIL(coins), SPOIL(boosters);
    if (auto* level = std::get_if<LevelGoal>(&goal)) spoil(at + ".goal.id", level->id);
    if (auto* all = std::get_if<TotalStarsGoal>(&goal)) spoil_size(at + ".goal.stars", all->stars);
    if (auto* streak = std::get_if<StreakGoal>(&goal)) spoil_size(at + ".goal.days", streak->days);
  }

  void spoil(Place at, Save& save) {
    auto& [coins, levels, purchases, any_days, streak, rewards, spends, unlocks, stock, uses,
           paid_finishes, paid_plays] = save;
    SPOIL_TOP(coins), SPOIL_TOP(levels), SPOIL_TOP(purchases), SPOIL_TOP(rewards);
    SPOIL_TOP(spends), SPOIL_TOP(unlocks), SPOIL_TOP(stock), SPOIL_TOP(uses);
    SPOIL_TOP(paid_finishes), SPOIL_TOP(paid_plays);
    spoil_size(at + "streak.current", streak.current);
    spoil_size(at + "streak.longest", streak.longest);
  }

  void spoil(Place at, History& history) {
    auto& [finishes, verified_purchases, any_check_ins, claims, spends, unlocks, uses,
           identified_finishes] = history;
    SPOIL_TOP(finishes), SPOIL_TOP(verified_purchases), SPOIL_TOP(claims), SPOIL_TOP(spends);
    SPOIL_TOP(unlocks), SPOIL_TOP(uses), SPOIL_TOP(identified_finishes);
    lengthen(at + "verified_purchases", verified_purchases);
    lengthen(at + "spends", spends);
  }

  void spoil(Place at, Rules& rules) {
    auto& [calendar, daily_bonus, rewards, daily_boosters, booster_prices, finish_bonus] = rules;
    SPOIL_TOP(daily_bonus), SPOIL_TOP(rewards), SPOIL_TOP(daily_boosters);
    SPOIL_TOP(booster_prices), SPOIL_TOP(finish_bonus);
    expect(at + "calendar.earliest", calendar.earliest, calendar.today + 1, "can't be after today");
  }

  Input input_ = full_input();
};

void one_of_several_bad_values_is_named_ahead_of_any_refusal() {
  const History twice{.spends = {{"s1", "hint", 1, {{"hint", 1}, {"hint", 1}}}}};
  check_message({.first = twice, .second = {.claims = {"a", "", "\xff"}, .unlocks = {{"", -1}}}},
                "in the second history, claims[1] can't be empty");
}

void only_a_history_is_limited_to_100_boosters_in_a_list() {
  const Rules rules{.calendar = {1, 1}};
  const std::vector<BoosterCount> most = booster_list(100), more = booster_list(101);
  CHECK(merge({}, {.spends = {{"s1", "pack", 0, most}}}, {}, rules).save.stock == most);
  CHECK(merge({}, {}, {.verified_purchases = {{"t1", "pack", 0, most}}}, rules).save.stock == most);

  const std::string rule = ".boosters can't list more than 100 boosters";
  check_message({.first = {.spends = {{"s1", "pack", 0, more}}}},
                "in the first history, spends[0]" + rule);
  check_message({.first = {.verified_purchases = {{"t1", "pack", 0, more}}}},
                "in the first history, verified_purchases[0]" + rule);

  const Save save{.purchases = {{"t1", "pack", 0, more}}, .spends = {{"s1", "pack", 0, more}}};
  CHECK(merge(save, {}, {}, rules) == Merged{save, {}});

  const Rules gift{.calendar = {1, 1}, .rewards = {{"r", Gift{}, 0, more}}};
  CHECK(merge({}, {.claims = {"r"}}, {}, gift).save.stock == more);
  const Rules daily{.calendar = {1, 1}, .daily_boosters = more};
  CHECK(merge({}, {.check_ins = {1}}, {}, daily).save.stock == more);

  // The limit is on each copy, so together they can bring more.
  const Merged joined = merge({}, {.spends = {{"s1", "pack", 0, most}}},
                              {.spends = {{"s1", "pack", 0, {more.back()}}}}, rules);
  CHECK(joined.save.stock == more && joined.save.spends == save.spends);
}

void counts_of_0_are_part_of_a_list_that_is_too_long() {
  const History tampered{.spends = {{"s1", "pack", 0, booster_list(101, 0)}}};
  check_message({.first = tampered},
                "in the first history, spends[0].boosters can't list more than 100 boosters");
  check_message({.second = tampered},
                "in the second history, spends[0].boosters can't list more than 100 boosters");
}

}  // namespace

int main() {
  a_message_names_the_input_the_field_and_the_rule();
  Spoiler().spoil_all();
  one_of_several_bad_values_is_named_ahead_of_any_refusal();
  only_a_history_is_limited_to_100_boosters_in_a_list();
  counts_of_0_are_part_of_a_list_that_is_too_long();
}
