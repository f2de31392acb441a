// What's true while the variants are put in order.
part of layout

spec fn is_user(users: [List<VariantId>], held: Int, user: VariantId) -> Bool {
  users.get(held) is some(each) and each.has(user)
}

spec fn is_ready(users: [List<VariantId>], id: VariantId, earlier: [VariantId]) -> Bool {
  every held: VariantId {
    if is_user(users, held, id) { earlier.has(held) }
  }
}

spec fn is_next(users: [List<VariantId>], id: VariantId, earlier: [VariantId]) -> Bool {
  id < users.size and is_ready(users, id, earlier) and every lower: VariantId {
    if lower < id and is_ready(users, lower, earlier) { earlier.has(lower) }
  }
}

spec fn is_in_order(users: [List<VariantId>], order: [VariantId]) -> Bool {
  (every id: VariantId { order.count_of(id) <= 1 })
    and (every id in order { is_ready(users, id, order) })
    and every at, id in order { is_next(users, id, order[..at]) }
}

proof fn stays_in_order(users: [List<VariantId>], order: [VariantId], next: VariantId) {
  require is_in_order(users, order), is_next(users, next, order), not order.has(next)
  claim is_in_order(users, order + [next])
}

// Whether the heap has each variant that waits for nothing and hasn't been declared, once.
spec fn lists_ready(ready: [VariantId], declared: [VariantId], missing: [Int]) -> Bool {
  is_heap(ready, is_lower) and every id: VariantId {
    ready.count_of(id) + declared.count_of(id) == if missing.get(id) == 0 { 1 } else { 0 }
  }
}

// How many of a variant's unboxed fields are of one that's below `end`, and hasn't been declared.
spec fn waits(users: [List<VariantId>], declared: [VariantId], id: VariantId, end: Int) -> Int {
  claim result >= 0
  claim if end <= users.size {
    (result == 0) == every held: VariantId {
      if held < end and is_user(users, held, id) { declared.has(held) }
    }
  }

  if end <= 0 or end > users.size { return 0 }
  waits(users, declared, id, end - 1)
    + if declared.has(end - 1) { 0 } else { users[end - 1].count_of(id) }
}

proof fn waits_less(
  users: [List<VariantId>],
  declared: [VariantId],
  next: VariantId,
  id: VariantId,
  end: Int,
) {
  require not declared.has(next), end <= users.size
  claim waits(users, declared, id, end)
    == waits(users, declared + [next], id, end)
      + if next < end { users[next].count_of(id) } else { 0 }
}

spec fn is_ranked(users: [List<VariantId>], ranks: [u32]) -> Bool {
  ranks.size == users.size and every held: VariantId {
    every user: VariantId {
      if is_user(users, held, user) and user < ranks.size { ranks[held] < ranks[user] }
    }
  }
}

proof fn all_are_declared(users: [List<VariantId>], ranks: [u32], declared: [VariantId], end: Int) {
  require is_ranked(users, ranks)
  require every id: VariantId {
    if id < users.size and is_ready(users, id, declared) { declared.has(id) }
  }

  claim every id: VariantId {
    if id < users.size and ranks[id] < end { declared.has(id) }
  }

  if end > 0 { all_are_declared(users, ranks, declared, end - 1) }
}
