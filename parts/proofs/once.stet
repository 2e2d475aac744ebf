// Lemmas about sorted lists.

part of once

pub proof fn same_entries_are_equal<T: Exact + Ordered>(a: [T], b: [T]) {
  require is_rising(a), is_rising(b)
  require every entry in a { b.has(entry) }
  require every entry in b { a.has(entry) }
  claim identical(a, b)

  same_members_sorted(a, b, (x, y) => x < y)
}
