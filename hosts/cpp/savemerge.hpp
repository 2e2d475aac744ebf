// The C++20 interface of savemerge. Its types own their data, and match those in the generated
// savemerge.h, whose comments describe each field.
#pragma once

#include <cstdint>
#include <stdexcept>
#include <string>
#include <variant>
#include <vector>

#include "savemerge.h"

namespace savemerge {

using Id = std::string;      // UTF-8, and not empty.
using Coins = std::int64_t;  // Not negative.
using Count = std::int64_t;  // Not negative.
using Day = std::int32_t;    // The player's local date, in days from 1970-01-01.

// A list of these mustn't name a booster twice.
struct BoosterCount {
  Id booster;
  Count count;
  bool operator==(const BoosterCount&) const = default;
};

// Takes one booster from stock. The id has to be unique over all the player's devices, though a
// spend may share it. One that comes again with the same id and booster is a repeat.
struct BoosterUse {
  Id id;
  Id booster;
  bool operator==(const BoosterUse&) const = default;
};

// What each use of a booster costs when the stock doesn't cover it.
struct BoosterPrice {
  Id booster;
  Coins price;
};

struct Level {
  Id id;
  std::uint8_t stars;
  std::int64_t score;
  bool operator==(const Level&) const = default;
};

// A finish with an id, which has to be unique over all the player's devices. Those with the same id
// and level are copies of one play, whatever their stars and scores.
struct IdentifiedFinish {
  Id id;
  Level level;
  bool operator==(const IdentifiedFinish&) const = default;
};

// What tells one play from another: a finish's id, and the id of its level.
struct PlayKey {
  Id id;
  Id level;
  bool operator==(const PlayKey&) const = default;
};

// If copies of a new purchase or spend differ in boosters, it brings the most of each.
struct Purchase {
  Id transaction;
  Id product;
  Coins coins;
  std::vector<BoosterCount> boosters{};
  bool operator==(const Purchase&) const = default;
};

// For something that can be bought again. The id has to be unique over all the player's devices.
// One that comes again with the same id and item is a repeat, whatever its price and boosters.
struct Spend {
  Id id;
  Id item;
  Coins price;
  std::vector<BoosterCount> boosters{};
  bool operator==(const Spend&) const = default;
};

// For something that's owned for good.
struct Unlock {
  Id item;
  Coins price;
};

// Each length is from 0 to 2^56.
struct Streak {
  std::int64_t current = 0;
  std::int64_t longest = 0;
  bool operator==(const Streak&) const = default;
};

// Store all of it. Its lists are how a later merge knows what has been paid, charged or used.
struct Save {
  Coins coins = 0;
  std::vector<Level> levels{};
  std::vector<Purchase> purchases{};
  std::vector<Day> days{};
  Streak streak{};
  std::vector<Id> rewards{};
  std::vector<Spend> spends{};
  std::vector<Id> unlocks{};
  std::vector<BoosterCount> stock{};
  std::vector<BoosterUse> uses{};
  std::vector<Level> paid_finishes{};  // Keep its repeats, since each one was a payment.
  std::vector<PlayKey> paid_plays{};   // The paid finishes that have an id.
  bool operator==(const Save&) const = default;
};

// A purchase or a spend here may list at most 100 boosters. The save and the rules have no limit.
struct History {
  std::vector<Level> finishes{};  // Those with no id, once for each time that one was played.
  std::vector<Purchase> verified_purchases{};
  std::vector<Day> check_ins{};
  std::vector<Id> claims{};
  std::vector<Spend> spends{};
  std::vector<Unlock> unlocks{};
  std::vector<BoosterUse> uses{};
  std::vector<IdentifiedFinish> identified_finishes{};  // Don't list these in `finishes` too.
};

struct Gift {};
struct LevelGoal { Id id; std::uint8_t stars; };
struct TotalStarsGoal { std::int64_t stars; };  // From 0 to 2^56.
struct StreakGoal { std::int64_t days; };       // From 0 to 2^56.
using Goal = std::variant<Gift, LevelGoal, TotalStarsGoal, StreakGoal>;

struct Reward {
  Id id;
  Goal goal;
  Coins coins;
  std::vector<BoosterCount> boosters{};
};

// A check-in counts only if it's from `earliest` to the day after `today`, inclusive.
struct Calendar {
  Day earliest;  // Not after `today`.
  Day today;
};

struct Rules {
  Calendar calendar;
  Coins daily_bonus = 0;
  std::vector<Reward> rewards{};
  std::vector<BoosterCount> daily_boosters{};  // These come with each day's bonus.
  std::vector<BoosterPrice> booster_prices{};  // Overuse of one that isn't listed is forgiven.
  Coins finish_bonus = 0;                      // What each finish earns, even if it's a replay.
};

struct Adjustment {
  enum class Kind {
    level_finished = savemerge_Adjustment_level_finished,
    level_improved = savemerge_Adjustment_level_improved,
    purchase_credited = savemerge_Adjustment_purchase_credited,
    purchase_repeated = savemerge_Adjustment_purchase_repeated,
    check_in_paid = savemerge_Adjustment_check_in_paid,
    check_in_repeated = savemerge_Adjustment_check_in_repeated,
    check_in_refused = savemerge_Adjustment_check_in_refused,
    streak_rebuilt = savemerge_Adjustment_streak_rebuilt,
    reward_granted = savemerge_Adjustment_reward_granted,
    reward_repeated = savemerge_Adjustment_reward_repeated,
    reward_unearned = savemerge_Adjustment_reward_unearned,
    reward_unknown = savemerge_Adjustment_reward_unknown,
    spend_charged = savemerge_Adjustment_spend_charged,
    spend_repeated = savemerge_Adjustment_spend_repeated,
    unlock_charged = savemerge_Adjustment_unlock_charged,
    unlock_repeated = savemerge_Adjustment_unlock_repeated,
    overspending_forgiven = savemerge_Adjustment_overspending_forgiven,
    booster_added = savemerge_Adjustment_booster_added,
    use_counted = savemerge_Adjustment_use_counted,
    use_repeated = savemerge_Adjustment_use_repeated,
    overuse_charged = savemerge_Adjustment_overuse_charged,
    overuse_forgiven = savemerge_Adjustment_overuse_forgiven,
    finish_paid = savemerge_Adjustment_finish_paid,
  };

  Kind kind;
  std::string subject;     // The id or date that it's about. A streak or forgiven coins have none.
  std::int64_t coins;      // What it added to the balance, which is negative for a charge.
  std::string text;        // An English sentence. It quotes ids as given, so escape it for display.
  std::string booster{};   // The booster that it's about, if any.
  std::int64_t count = 0;  // What it added to that booster's stock, which is negative for a use.
  bool operator==(const Adjustment&) const = default;
};

struct Merged {
  Save save;
  std::vector<Adjustment> adjustments;
  bool operator==(const Merged&) const = default;
};

struct MergeError : std::runtime_error {
  enum class Kind {
    conflicting_purchase = savemerge_MergeError_conflicting_purchase,
    repeated_reward = savemerge_MergeError_repeated_reward,
    too_many_coins = savemerge_MergeError_too_many_coins,
    repeated_booster = savemerge_MergeError_repeated_booster,
    too_many_boosters = savemerge_MergeError_too_many_boosters,
    overuse_too_costly = savemerge_MergeError_overuse_too_costly,
  };

  MergeError(Kind kind, const std::string& message) : std::runtime_error(message), kind(kind) {}
  Kind kind;
};

// Adds the play in two devices' histories to the last shared save. It keeps no state, so any number
// of threads can call it at once.
//
// Throws std::invalid_argument for a value that its type rules out, with a message such as "in the
// second history, spends[1].price can't be negative". Throws MergeError for input that has no right
// answer, and std::bad_alloc if memory runs out.
Merged merge(const Save& shared, const History& first, const History& second, const Rules& rules);

}  // namespace savemerge
