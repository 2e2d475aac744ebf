// Tests what crosses between C++ and the library. The rules themselves are tested in Stet, bad
// values in bad_values.cpp, and memory in memory.cpp.
#include <limits>
#include <set>
#include <thread>
#include <tuple>
#include <type_traits>

#include "check.hpp"
#include "savemerge.hpp"

using namespace savemerge;
using Kind = Adjustment::Kind;

namespace {

// A server that gives no ids still keeps its finishes in lists of Level.
static_assert(std::is_same_v<decltype(History::finishes), std::vector<Level>>);
static_assert(std::is_same_v<decltype(Save::paid_finishes), std::vector<Level>>);

// A server that logs a kind as a number gets the ones that it did before there were newer kinds.
static_assert(int(Kind::overspending_forgiven) == 16);
static_assert(int(Kind::overuse_forgiven) == 21);
static_assert(int(MergeError::Kind::too_many_coins) == 2);

// ---- A whole merge ----

// Merging these four fills every field of the save, and gives every kind of line.
const Rules rules{
    .calendar = {.earliest = 1, .today = 10},
    .daily_bonus = 5,
    .rewards = {{"gift", Gift{}, 1},
                {"level", LevelGoal{"b", 2}, 2},
                {"stars", TotalStarsGoal{5}, 3},
                {"streak", StreakGoal{3}, 4},
                {"harder-level", LevelGoal{"b", 3}, 100},
                {"longer-streak", StreakGoal{4}, 100},
                {"more-stars", TotalStarsGoal{6}, 100}},
    .booster_prices = {{"undo", 7}},
    .finish_bonus = 2,
};

const Save shared{
    .coins = 20,
    .levels = {{"a", 1, 900}},
    .purchases = {{"t1", "no-ads", 0}},
    .days = {1, 2, 3},
    .streak = {.current = 0, .longest = 3},
    .rewards = {"old"},
    .spends = {{"p1", "hint", 10}},
    .unlocks = {"sea"},
    .stock = {{"hint", 1}},
    .uses = {{"u1", "hint"}},
    .paid_finishes = {{"a", 1, 900}},
    .paid_plays = {{"f1", "a"}},
};

const History phone{
    .finishes = {{"a", 3, 100}},
    .verified_purchases = {{"t2", "pack", 30, {{"hint", 2}}}},
    .check_ins = {10},
    .claims = {"gift", "more-stars"},
    .spends = {{"p1", "hint", 10}, {"p2", "undo", 40}},
    .unlocks = {{"夜", 50}},
    .uses = {{"u1", "hint"}, {"u2", "undo"}},
};

const History tablet{
    .finishes = {{"b", 2, 200}},
    .verified_purchases = {{"t2", "pack", 30}},
    .check_ins = {10, 12},
    .claims = {"gift", "jackpot"},
    .unlocks = {{"夜", 45}},
    .uses = {{"u3", "shuffle"}},
    .identified_finishes = {{"f2", {"b", 1, 50}}},
};

using Lines = std::vector<std::tuple<Kind, std::string, std::int64_t>>;

Lines lines_of(const Merged& merged) {
  Lines lines;
  for (const Adjustment& line : merged.adjustments) {
    lines.emplace_back(line.kind, line.subject, line.coins);
  }
  return lines;
}

void every_field_of_the_save_comes_back() {
  CHECK(merge(shared, phone, tablet, rules).save ==
        Save{.coins = 0,
             .levels = {{"a", 3, 900}, {"b", 2, 200}},
             .purchases = {{"t1", "no-ads", 0}, {"t2", "pack", 30, {{"hint", 2}}}},
             .days = {1, 2, 3, 10},
             .streak = {.current = 1, .longest = 3},
             .rewards = {"gift", "level", "old", "stars", "streak"},
             .spends = {{"p1", "hint", 10}, {"p2", "undo", 40}},
             .unlocks = {"sea", "夜"},
             .stock = {{"hint", 3}},
             .uses = {{"u1", "hint"}, {"u2", "undo"}, {"u3", "shuffle"}},
             .paid_finishes = {{"a", 1, 900}, {"a", 3, 100}, {"b", 2, 200}},
             .paid_plays = {{"f1", "a"}, {"f2", "b"}}});

  // That merge forgives overspending, so it takes another to leave some coins.
  CHECK(merge(shared, {}, {}, rules).save.coins == 24);
}

void every_kind_of_adjustment_comes_back() {
  const Lines lines = lines_of(merge(shared, phone, tablet, rules));
  CHECK(lines == Lines{{Kind::level_improved, "a", 0},
                       {Kind::level_finished, "b", 0},
                       {Kind::finish_paid, "a", 2},
                       {Kind::finish_paid, "b", 2},
                       {Kind::finish_paid, "b", 2},
                       {Kind::purchase_credited, "t2", 30},
                       {Kind::purchase_repeated, "t2", 0},
                       {Kind::check_in_paid, "1970-01-11", 5},
                       {Kind::check_in_repeated, "1970-01-11", 0},
                       {Kind::check_in_refused, "1970-01-13", 0},
                       {Kind::streak_rebuilt, "", 0},
                       {Kind::reward_granted, "gift", 1},
                       {Kind::reward_granted, "level", 2},
                       {Kind::reward_granted, "stars", 3},
                       {Kind::reward_granted, "streak", 4},
                       {Kind::reward_repeated, "gift", 0},
                       {Kind::reward_unknown, "jackpot", 0},
                       {Kind::reward_unearned, "more-stars", 0},
                       {Kind::spend_charged, "p2", -40},
                       {Kind::spend_repeated, "p1", 0},
                       {Kind::unlock_charged, "夜", -45},
                       {Kind::unlock_repeated, "夜", 0},
                       {Kind::booster_added, "t2", 0},
                       {Kind::use_repeated, "u1", 0},
                       {Kind::use_counted, "u3", 0},
                       {Kind::overuse_forgiven, "shuffle", 0},
                       {Kind::use_counted, "u2", 0},
                       {Kind::overuse_charged, "undo", -7},
                       {Kind::overspending_forgiven, "", 21}});

  std::set<Kind> kinds;
  for (const auto& line : lines) kinds.insert(std::get<Kind>(line));
  CHECK(std::ssize(kinds) == int(Kind::finish_paid) + 1);  // That's the last kind.
}

void swapping_or_resending_changes_nothing() {
  const Merged merged = merge(shared, phone, tablet, rules);
  CHECK(merge(shared, tablet, phone, rules) == merged);
  CHECK(merge(merged.save, phone, tablet, rules).save == merged.save);
}

void a_new_player_has_nothing() { CHECK(merge({}, {}, {}, rules) == Merged{}); }

// ---- Values that cross whole ----

// Puts two ids, of which `a` sorts first, in every field that holds one.
void check_ids_stay_apart(const Id& a, const Id& b) {
  const Rules offers{.calendar = {1, 1},
                     .rewards = {{a, Gift{}, 10}, {b, LevelGoal{b, 2}, 20}}};
  const auto playing = [](const Id& id, std::uint8_t stars) {
    return History{.finishes = {{id, stars, 0}},
                   .verified_purchases = {{id, id, 100}},
                   .claims = {id},
                   .spends = {{id, id, 3}},
                   .unlocks = {{id, 4}}};
  };

  const Merged merged = merge({}, playing(a, 1), playing(b, 2), offers);
  CHECK(merged.save == Save{.coins = 216,
                            .levels = {{a, 1, 0}, {b, 2, 0}},
                            .purchases = {{a, a, 100}, {b, b, 100}},
                            .rewards = {a, b},
                            .spends = {{a, a, 3}, {b, b, 3}},
                            .unlocks = {a, b}});
  CHECK(lines_of(merged) == Lines{{Kind::level_finished, a, 0},
                                  {Kind::level_finished, b, 0},
                                  {Kind::purchase_credited, a, 100},
                                  {Kind::purchase_credited, b, 100},
                                  {Kind::reward_granted, a, 10},
                                  {Kind::reward_granted, b, 20},
                                  {Kind::spend_charged, a, -3},
                                  {Kind::spend_charged, b, -3},
                                  {Kind::unlock_charged, a, -4},
                                  {Kind::unlock_charged, b, -4}});
  CHECK(merged.adjustments[3].text == "Credited 100 coins for " + b + " (transaction " + b + ").");

  const Merged again = merge(merged.save, playing(b, 2), {}, offers);
  CHECK(again.save == merged.save);
  CHECK(lines_of(again) == Lines{{Kind::purchase_repeated, b, 0},
                                 {Kind::reward_repeated, b, 0},
                                 {Kind::spend_repeated, b, 0},
                                 {Kind::unlock_repeated, b, 0}});

  const auto error =
      thrown<MergeError>(merged.save, {.verified_purchases = {{b, a, 100}}}, {}, offers);
  CHECK(error && error->kind == MergeError::Kind::conflicting_purchase);
}

// A store's transaction token can run to thousands of bytes, and differ from another anywhere.
void ids_cross_whole() {
  for (std::size_t size = 1; size <= 1 << 20; size *= 2) {
    const Id padding(size, 'x');
    check_ids_stay_apart(padding + "1", padding + "2");
    check_ids_stay_apart("1" + padding, "2" + padding);
    check_ids_stay_apart(padding + "1" + padding, padding + "2" + padding);
  }

  check_ids_stay_apart("GPA", "gpa");
  check_ids_stay_apart(" t", "t");
  check_ids_stay_apart("t", "t\n");
  check_ids_stay_apart("07", "7");
  check_ids_stay_apart("e\u0301", "\u00e9");
  check_ids_stay_apart("t", Id("t\0", 2));
  check_ids_stay_apart(Id("t\0a", 3), Id("t\0b", 3));
}

void a_line_keeps_a_zero_byte() {
  const Id id("a\0b", 3);
  CHECK(merge({}, {.claims = {id}}, {}, rules).adjustments.at(0).text ==
        "Refused the reward " + id + ", which isn't in the rules.");
}

void check_amount_crosses(const Coins n) {
  const Rules none{.calendar = {1, 1}};
  const Save rich{.coins = n,
                  .levels = {{"high", 255, n}, {"low", 128, -n - 1}},
                  .purchases = {{"t", "pack", n}},
                  .spends = {{"s", "hint", n}}};
  CHECK(merge(rich, {}, {}, none) == Merged{rich, {}});

  const Merged played = merge({}, {.finishes = rich.levels, .verified_purchases = rich.purchases},
                              {.spends = rich.spends, .unlocks = {{"sea", n}}}, none);
  CHECK(played.save == Save{.levels = rich.levels,
                            .purchases = rich.purchases,
                            .spends = rich.spends,
                            .unlocks = {"sea"}});
  CHECK(lines_of(played) == Lines{{Kind::level_finished, "high", 0},
                                  {Kind::level_finished, "low", 0},
                                  {Kind::purchase_credited, "t", n},
                                  {Kind::spend_charged, "s", -n},
                                  {Kind::unlock_charged, "sea", -n},
                                  {Kind::overspending_forgiven, "", n}});

  const History claiming{.check_ins = {1}, .claims = {"r"}};
  const Rules bonus{.calendar = {1, 1}, .daily_bonus = n};
  const Rules gift{.calendar = {1, 1}, .rewards = {{"r", Gift{}, n}}};
  CHECK(merge({}, claiming, {}, bonus).save.coins == n);
  CHECK(merge({}, claiming, {}, gift).save.coins == n);
}

// The numbers on each side of a power of two don't survive a narrower integer or a double.
void amounts_and_scores_cross_whole() {
  for (int bits = 1; bits < 63; bits++) {
    check_amount_crosses((Coins{1} << bits) - 1);
    check_amount_crosses((Coins{1} << bits) + 1);
  }
  check_amount_crosses(std::numeric_limits<Coins>::max());
}

void goals_and_streaks_cross_whole() {
  const History played{.finishes = {{"a", 200, 0}}, .check_ins = {1}};
  const auto is_met = [&](const Goal& goal) {
    return !merge({}, played, {}, {.calendar = {1, 1}, .rewards = {{"r", goal, 0}}})
                .save.rewards.empty();
  };

  CHECK(is_met(LevelGoal{"a", 200}) && !is_met(LevelGoal{"a", 201}));
  CHECK(is_met(TotalStarsGoal{200}) && is_met(StreakGoal{1}));
  for (int bits = 8; bits < 56; bits++) {
    const std::int64_t n = (std::int64_t{1} << bits) + 1;
    CHECK(!is_met(TotalStarsGoal{n}) && !is_met(StreakGoal{n}));
  }

  const Save boastful{.streak = {.current = 5'000'000'000, .longest = 6'000'000'000}};
  CHECK(merge(boastful, {}, {}, rules).adjustments.at(0).text ==
        "Rebuilt the streak from 5,000,000,000 days (longest 6000000000) to 0 days (longest 0).");
}

void days_cross_whole() {
  const Day min = std::numeric_limits<Day>::min(), max = std::numeric_limits<Day>::max();
  const Save save = merge({.days = {min, max - 1}}, {.check_ins = {min + 1, -1}},
                          {.check_ins = {max}}, {.calendar = {min, max}})
                        .save;
  CHECK(save == Save{.days = {min, min + 1, -1, max - 1, max}, .streak = {2, 2}});
}

// Puts `n` in every count and price of boosters, and `id` in every id.
void check_boosters_cross(const Id& id, const Count n) {
  const Id a = id + "a", b = id + "b", c = id + "c", d = id + "d";
  const Id e = id + "e", f = id + "f", g = id + "g";
  const Rules offers{.calendar = {1, 1},
                     .rewards = {{"r", Gift{}, 0, {{c, n}}}},
                     .daily_boosters = {{d, n}},
                     .booster_prices = {{f, n}}};
  const History gaining{.verified_purchases = {{"t", "pack", 0, {{a, n}}}},
                        .check_ins = {1},
                        .claims = {"r"},
                        .spends = {{"s", "pack", 0, {{b, n}}}}};
  const Save before{.coins = n, .stock = {{e, n}}, .uses = {{id, e}}};
  const Merged merged = merge(before, gaining, {.uses = {{id, e}, {id, f}, {id, g}}}, offers);
  CHECK(merged.save == Save{.purchases = gaining.verified_purchases,
                            .days = {1},
                            .streak = {1, 1},
                            .rewards = {"r"},
                            .spends = gaining.spends,
                            .stock = {{a, n}, {b, n}, {c, n}, {d, n}, {e, n}},
                            .uses = {{id, e}, {id, f}, {id, g}}});

  std::vector<std::tuple<Kind, std::string, std::int64_t, std::string, std::int64_t>> lines;
  for (const Adjustment& line : merged.adjustments) {
    lines.emplace_back(line.kind, line.subject, line.coins, line.booster, line.count);
  }
  CHECK(lines == decltype(lines){{Kind::purchase_credited, "t", 0, "", 0},
                                 {Kind::check_in_paid, "1970-01-02", 0, "", 0},
                                 {Kind::streak_rebuilt, "", 0, "", 0},
                                 {Kind::reward_granted, "r", 0, "", 0},
                                 {Kind::spend_charged, "s", 0, "", 0},
                                 {Kind::booster_added, "t", 0, a, n},
                                 {Kind::booster_added, "s", 0, b, n},
                                 {Kind::booster_added, "r", 0, c, n},
                                 {Kind::booster_added, "1970-01-02", 0, d, n},
                                 {Kind::use_repeated, id, 0, e, 0},
                                 {Kind::use_counted, id, 0, f, -1},
                                 {Kind::overuse_charged, f, -n, f, 1},
                                 {Kind::use_counted, id, 0, g, -1},
                                 {Kind::overuse_forgiven, g, 0, g, 1}});
}

void boosters_cross_whole() {
  for (int bits = 1; bits < 63; bits++) {
    check_boosters_cross("x", (Count{1} << bits) - 1);
    check_boosters_cross("x", (Count{1} << bits) + 1);
  }
  check_boosters_cross("夜", std::numeric_limits<Count>::max());
  check_boosters_cross(Id("x\0", 2), 1);
  check_boosters_cross(Id(2 << 20, 'x'), 1);
}

// Puts `n` in the finish bonus and a score, and `id` in the level's id.
void check_finish_bonus_crosses(const Id& id, const Coins n) {
  const Rules paying{.calendar = {1, 1}, .finish_bonus = n};
  const Level finish{id, 255, n};
  const Merged first = merge({}, {.finishes = {finish}}, {}, paying);
  CHECK(first.save == Save{.coins = n, .levels = {finish}, .paid_finishes = {finish}});
  CHECK(lines_of(first) == Lines{{Kind::level_finished, id, 0}, {Kind::finish_paid, id, n}});

  // The save that comes back tells the finish that's sent again from the replay that ties with it.
  const History grown{.finishes = {finish, finish}, .spends = {{"s1", "hint", n}}};
  const Merged second = merge(first.save, grown, {}, paying);
  CHECK(lines_of(second) == Lines{{Kind::finish_paid, id, n}, {Kind::spend_charged, "s1", -n}});
  CHECK(second.save.coins == n && second.save.paid_finishes == grown.finishes);
  CHECK(merge(second.save, {}, grown, paying).save == second.save);
}

void the_finish_bonus_crosses_whole() {
  for (int bits = 1; bits < 63; bits++) {
    check_finish_bonus_crosses("x", (Coins{1} << bits) - 1);
    check_finish_bonus_crosses("x", (Coins{1} << bits) + 1);
  }
  check_finish_bonus_crosses("夜", std::numeric_limits<Coins>::max());
  check_finish_bonus_crosses(Id(2 << 20, 'x'), 1);
}

void check_finish_ids_cross(const Id& id) {
  const Rules paying{.calendar = {1, 1}, .finish_bonus = 10};
  const Id a = id + "a", b = id + "b";
  const Level top{id, 3, 950};
  const Merged first = merge({}, {.identified_finishes = {{a, top}}}, {}, paying);
  CHECK(first.save == Save{.coins = 10, .levels = {top}, .paid_plays = {{a, id}}});

  const Merged second =
      merge(first.save, {}, {.identified_finishes = {{b, top}, {a, top}}}, paying);
  CHECK(lines_of(second) == Lines{{Kind::finish_paid, id, 10}});
  CHECK(second.save == Save{.coins = 20, .levels = {top}, .paid_plays = {{a, id}, {b, id}}});
}

void the_ids_of_finishes_cross_whole() {
  check_finish_ids_cross("夜");
  check_finish_ids_cross(Id("x\0", 2));
  check_finish_ids_cross(Id(2 << 20, 'x'));
}

// ---- Merges that fail ----

void a_refused_merge_says_why() {
  using Reason = MergeError::Kind;
  struct Refusal {
    Reason kind;
    std::string message;
    Save save{};
    History history{};
    Rules rules{.calendar = {1, 1}, .daily_bonus = 5};
  };

  const std::int64_t most = std::numeric_limits<std::int64_t>::max();
  const Id with_zero("a\0b", 3);
  const Refusal refusals[] = {
      {.kind = Reason::conflicting_purchase,
       .message = "transaction t1 is given with different products or coins",
       .save = shared,
       .history = {.verified_purchases = {{"t1", "pack", 30}}}},
      {.kind = Reason::repeated_reward,
       .message = "the rules list the reward gift more than once",
       .rules = {.calendar = {1, 1},
                 .rewards = {{"gift", Gift{}, 1}, {"other", Gift{}, 1}, {"gift", Gift{}, 9}}}},
      {.kind = Reason::too_many_coins,
       .message = "the balance doesn't fit in 64 bits",
       .save = {.coins = most},
       .history = {.check_ins = {1}}},
      {.kind = Reason::repeated_booster,
       .message = "a list names the booster hint more than once",
       .rules = {.calendar = {1, 1}, .booster_prices = {{"hint", 1}, {"hint", 2}}}},
      {.kind = Reason::repeated_booster,
       .message = R"(a list names the booster a\0b more than once)",
       .save = {.stock = {{with_zero, 1}, {with_zero, 1}}}},
      {.kind = Reason::too_many_boosters,
       .message = "the stock of hint doesn't fit in 64 bits",
       .save = {.stock = {{"hint", most}}},
       .history = {.verified_purchases = {{"t1", "pack", 0, {{"hint", 1}}}}}},
      {.kind = Reason::overuse_too_costly,
       .message = "the charge for overusing hint doesn't fit in 64 bits",
       .history = {.uses = {{"u1", "hint"}, {"u2", "hint"}}},
       .rules = {.calendar = {1, 1}, .booster_prices = {{"hint", most}}}},
  };

  for (const Refusal& refusal : refusals) {
    const auto error = thrown<MergeError>(refusal.save, refusal.history, {}, refusal.rules);
    check_text(error ? error->what() : "no refusal", refusal.message);
    CHECK(error->kind == refusal.kind);
  }
}

void a_bad_value_does_not_affect_later_merges() {
  const Merged before = merge(shared, phone, tablet, rules);
  CHECK(thrown<std::invalid_argument>({.coins = -1}, phone, tablet, rules));
  CHECK(thrown<std::invalid_argument>(shared, {.claims = {"\xff"}}, tablet, rules));
  CHECK(thrown<std::invalid_argument>(shared, phone, tablet, {.calendar = {2, 1}}));
  CHECK(merge(shared, phone, tablet, rules) == before);
}

void threads_can_merge_and_fail_at_once() {
  const Merged expected = merge(shared, phone, tablet, rules);
  std::vector<std::jthread> threads;
  for (int i = 0; i < 8; i++) {
    threads.emplace_back([&] {
      for (int round = 0; round < 200; round++) {
        CHECK(merge(shared, phone, tablet, rules) == expected);
        CHECK(thrown<std::invalid_argument>({.coins = -1}, phone, {}, rules));
      }
    });
  }
}

}  // namespace

int main() {
  every_field_of_the_save_comes_back();
  every_kind_of_adjustment_comes_back();
  swapping_or_resending_changes_nothing();
  a_new_player_has_nothing();
  ids_cross_whole();
  a_line_keeps_a_zero_byte();
  amounts_and_scores_cross_whole();
  goals_and_streaks_cross_whole();
  days_cross_whole();
  boosters_cross_whole();
  the_finish_bonus_crosses_whole();
  the_ids_of_finishes_cross_whole();
  a_refused_merge_says_why();
  a_bad_value_does_not_affect_later_merges();
  threads_can_merge_and_fail_at_once();
}
