// Tests how much memory a merge takes, and that it frees it all however it ends, even if memory
// runs out. It replaces the allocators of both C++ and the library, so it's its own program.
#include <climits>
#include <new>
#include <utility>

#include "check.hpp"
#include "savemerge.hpp"

using namespace savemerge;

namespace {

long live_blocks = 0;
std::size_t bytes_requested = 0;

// The requests for memory are numbered from 0, and `count` of them are refused, from `first` on.
struct Shortage {
  long first = 0;
  long count = 0;
  long requests = 0;
} shortage;

bool grant(std::size_t size) {
  bytes_requested += size;
  const long since = shortage.requests++ - shortage.first;
  return since < 0 || since >= shortage.count;
}

void* counted(void* block) {
  if (block) live_blocks++;
  return block;
}

void* allocate(std::size_t size) { return grant(size) ? counted(std::malloc(size)) : nullptr; }

void* allocate_zeros(std::size_t size) {
  return grant(size) ? counted(std::calloc(size, 1)) : nullptr;
}

void* resize(void* block, std::size_t size) {
  if (!block) return allocate(size);
  return grant(size) ? std::realloc(block, size) : nullptr;
}

void release(void* block) {
  if (block) live_blocks--;
  std::free(block);
}

const savemerge_Allocator allocator{allocate, allocate_zeros, resize, release};

const Rules rules{.calendar = {.earliest = 0, .today = 99}, .daily_bonus = 5, .finish_bonus = 1};

// The ids are long, so that the library needs new blocks in each part of the merge.
History play(int count) {
  History history;
  for (int i = 0; i < count; i++) {
    const Id id = Id(2000, 'x') + std::to_string(i);
    history.finishes.push_back({id, 3, i});
    history.identified_finishes.push_back({id, {id, 3, i}});
    history.verified_purchases.push_back({id, "pack", 10, {{id, 2}}});
    history.check_ins.push_back(i);
    history.claims.push_back(id);
    history.spends.push_back({id, "hint", 20, {{"hint", 1}}});
    history.unlocks.push_back({id, 4});
    history.uses.push_back({id, i % 2 ? id : "undo"});
  }
  return history;
}

// Lets memory run out at each request in turn, both for good and for just that request. Only the
// second shows a wrong exception, since making one needs memory too.
template <class Function>
void starve(Function ends_as_expected) {
  const long before = live_blocks;
  for (const long count : {LONG_MAX, 1L}) {
    bool ran_out = true;
    for (long first = 0; ran_out; first++) {
      shortage = {.first = first, .count = count};
      try {
        CHECK(ends_as_expected());
      } catch (const std::bad_alloc&) {
        CHECK(shortage.requests > first);
      }

      ran_out = shortage.requests > first;
      shortage = {};
      CHECK(live_blocks == before);
    }
  }
}

void a_long_id_with_many_boosters_is_refused_cheaply() {
  const History tampered{.spends = {{Id(80'000, 'x'), "hint", 0, booster_list(8'000)}}};
  bytes_requested = 0;
  CHECK(thrown<std::invalid_argument>({}, tampered, {}, rules));
  CHECK(bytes_requested < 2'000'000);
}

// A history with every kind of entry, and about how many bytes it takes to send.
struct Upload {
  History history;
  std::size_t size = 0;
};

constexpr int id_fields = 13;

// The id in field number `long_field` is long. Copies of an entry share their ids, but each lists
// `boosters` that the others don't.
Upload upload(int long_field, int copies, int boosters) {
  Upload sent;
  const auto id = [&](int field, int number = 0) {
    const Id text = Id(field == long_field ? 10'000 : 1, 'x') + std::to_string(number);
    sent.size += text.size() + 8;
    return text;
  };

  for (int copy = 0; copy < copies; copy++) {
    const auto counts = [&](int field) {
      std::vector<BoosterCount> list;
      for (int i = 0; i < boosters; i++) list.push_back({id(field, copy * boosters + i), 1});
      return list;
    };

    History& history = sent.history;
    history.finishes.push_back({id(0), 3, copy});
    history.identified_finishes.push_back({id(1), {id(2), 3, copy}});
    history.verified_purchases.push_back({id(3), id(4), 10, counts(5)});
    history.check_ins.push_back(copy);
    history.claims.push_back(id(6));
    history.spends.push_back({id(7), id(8), 20, counts(9)});
    history.unlocks.push_back({id(10), 4});
    history.uses.push_back({id(11), id(12)});
  }
  return sent;
}

// It counts all the memory that's asked for, even if some is freed in between.
void memory_grows_in_step_with_an_upload_of_any_shape() {
  for (int long_field = 0; long_field < id_fields; long_field++) {
    for (const auto& [copies, boosters] : {std::pair{1, 100}, {10, 100}, {1, 1'000}, {1'000, 1}}) {
      const Upload sent = upload(long_field, copies, boosters);
      bytes_requested = 0;
      const auto refusal = thrown<std::invalid_argument>({}, sent.history, {}, rules);
      CHECK(!refusal || boosters > 100);
      CHECK(bytes_requested <= 1'000 * sent.size);
    }
  }
}

}  // namespace

void* operator new(std::size_t size) {
  if (void* block = allocate(size)) return block;
  throw std::bad_alloc();
}

void operator delete(void* block) noexcept { release(block); }
void operator delete(void* block, std::size_t) noexcept { release(block); }

int main() {
  savemerge_use_allocator(&allocator);
  const History phone = play(20), tablet = play(10);
  const Merged expected = merge({}, phone, tablet, rules);
  starve([&] { return merge({}, phone, tablet, rules) == expected; });

  History conflicting = tablet;
  conflicting.verified_purchases.back().coins++;
  starve([&] { return thrown<MergeError>({}, phone, conflicting, rules); });

  History overflowing = tablet;
  overflowing.spends.back().boosters.back().count = INT64_MAX;
  starve([&] { return thrown<MergeError>({}, phone, overflowing, rules); });

  History invalid = tablet;
  invalid.spends.back().price = -1;
  starve([&] { return thrown<std::invalid_argument>({}, phone, invalid, rules); });

  memory_grows_in_step_with_an_upload_of_any_shape();
  a_long_id_with_many_boosters_is_refused_cheaply();
}
