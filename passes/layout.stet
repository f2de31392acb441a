// Lays out the variants, for a target that holds records by value.
import graph { Graph }
import ../target { Function, Variable, VariantId }

part claims/layout_proof

// These are as in target.Program.
pub data Layout { boxed: List<List<Bool>>, order: List<VariantId> }

pub fn lay_out<P: Owned>(
  functions: [Function<P>],
  variables: [Variable],
  variant_count: Size,
) -> Layout {
  claim is_laid_out(result.boxed, result.order, functions, variables, variant_count)

  ranks = rank(functions, variables, variant_count)
  boxed = functions.map(function => function.captures.map(id => {
    variables[id].variant is some(held) and ranks[held] >= ranks[function.variant]
  }))

  users = find_users(boxed, functions, variables, variant_count)
  declared = order(users)

  // Whatever is held by value has a lower rank, so no variant waits forever.
  prove is_ranked(users, ranks)
  prove every id: VariantId {
    if id < variant_count { declared.has(id) }
  } by {
    if id < variant_count { all_are_declared(users, ranks, declared, ranks[id] + 1) }
  }

  prove every at in 0..declared.size {
    every id: VariantId {
      is_ready(users, id, declared[..at])
        == has_parts(boxed, functions, variables, id, declared[..at])
    }
  }

  Layout { boxed, order: declared }
}

// Variants that hold each other, through any chain of fields, have the same rank. Any other variant
// that one of them holds has a lower rank.
fn rank<P: Owned>(
  functions: [Function<P>],
  variables: [Variable],
  variant_count: Size,
) -> List<u32> {
  claim result.size == variant_count

  var held = List.filled(variant_count, List<u32>())
  for function in functions {
    for id in function.captures {
      if variables[id].variant is some(variant) { held[function.variant].push(u32(variant)) }
    }
  }

  Graph.of_u32_lists(held).strongly_connected_components().labels
}

// By variant, those that hold it by value, once for each such field.
fn find_users<P: Owned>(
  boxed: [List<Bool>],
  functions: [Function<P>],
  variables: [Variable],
  variant_count: Size,
) -> List<List<VariantId>> {
  claim result.size == variant_count
  claim every held: VariantId {
    every user: VariantId {
      is_user(result, held, user) == any tag, function in functions {
        function.variant == user and any at in 0..function.captures.size {
          by_value(boxed, functions, variables, tag, at) == held
        }
      }
    }
  }

  var users = List.filled(variant_count, List<VariantId>())
  for tag, function in functions {
    spec before = users
    for at, id in function.captures {
      invariant every held: VariantId {
        every user: VariantId {
          is_user(users, held, user)
            == (is_user(before, held, user)
              or (function.variant == user
                and any i in 0..at { by_value(boxed, functions, variables, tag, i) == held }))
        }
      }

      if variables[id].variant is some(held) and not boxed[tag][at] {
        users[held].push(function.variant)
      }
    }
  }

  users
}

// Puts each variant before its users.
fn order(users: [List<VariantId>]) -> List<VariantId> {
  claim is_in_order(users, result)
  claim every id: VariantId {
    if id < users.size and is_ready(users, id, result) { result.has(id) }
  }

  // By variant, how many of its fields are of a variant that hasn't been declared.
  var missing = List.filled(users.size, 0)
  for held, each in users {
    invariant missing.size == users.size
    invariant every id: VariantId {
      if id < users.size { missing[id] == waits(users, [], id, held) }
    }

    for at, user in each {
      invariant missing.size == users.size
      invariant every id: VariantId {
        if id < users.size {
          missing[id] == waits(users, [], id, held) + each[..at].count_of(id)
        }
      }

      missing[user] += 1
    }
  }

  var ready = Heap<VariantId>(), declared = List<VariantId>()
  for id, count in missing {
    invariant is_heap(ready.items(), is_lower)
    invariant every each: VariantId {
      ready.items().count_of(each) == if each < id and missing[each] == 0 { 1 } else { 0 }
    }

    if count == 0 { ready.push(id, is_lower) }
  }

  while ready.pop(is_lower) is some(next) {
    invariant missing.size == users.size and is_in_order(users, declared)
    invariant every id: VariantId {
      if id < users.size { missing[id] == waits(users, declared, id, users.size) }
    }

    invariant lists_ready(ready.items(), declared, missing)

    proof stays_in_order(users, declared, next)
    prove every id: VariantId {
      waits(users, declared + [next], id, users.size) + users[next].count_of(id)
        == waits(users, declared, id, users.size)
    } by {
      waits_less(users, declared, next, id, users.size)
    }

    declared.push(next)
    for at, user in users[next] {
      invariant missing.size == users.size
      invariant every id: VariantId {
        if id < users.size {
          missing[id] == waits(users, declared, id, users.size) + users[next][at..].count_of(id)
        }
      }

      invariant lists_ready(ready.items(), declared, missing)

      prove if user < missing.size { missing[user] > 0 } by {
        prove users[next][at..].count_of(user) > 0
      }

      missing[user] -= 1
      if missing[user] == 0 { ready.push(user, is_lower) }
    }
  }

  declared
}

fn is_lower(a: VariantId, b: VariantId) -> Bool { a < b }

// The claim of `lay_out` is written in terms of these definitions.

// Whether the order has each variant once, and each is the lowest that could be declared next.
pub spec fn is_laid_out<P: Owned>(
  boxed: [List<Bool>],
  order: [VariantId],
  functions: [Function<P>],
  variables: [Variable],
  variant_count: Int,
) -> Bool {
  marks_all(boxed, functions)
    and (every id: VariantId {
      order.count_of(id) == if id < variant_count { 1 } else { 0 }
    })
    and every at, id in order {
      has_parts(boxed, functions, variables, id, order[..at]) and every lower: VariantId {
        if lower < id and has_parts(boxed, functions, variables, lower, order[..at]) {
          order[..at].has(lower)
        }
      }
    }
}

pub spec fn marks_all<P: Owned>(boxed: [List<Bool>], functions: [Function<P>]) -> Bool {
  boxed.size == functions.size
    and every tag, function in functions { boxed[tag].size == function.captures.size }
}

// Whether all that a variant holds by value is among the earlier ones.
pub spec fn has_parts<P: Owned>(
  boxed: [List<Bool>],
  functions: [Function<P>],
  variables: [Variable],
  id: VariantId,
  earlier: [VariantId],
) -> Bool {
  every tag, function in functions {
    every at in 0..function.captures.size {
      if function.variant == id and by_value(boxed, functions, variables, tag, at) is some(held) {
        earlier.has(held)
      }
    }
  }
}

// The variant of a tag's field, unless that's boxed.
pub spec fn by_value<P: Owned>(
  boxed: [List<Bool>],
  functions: [Function<P>],
  variables: [Variable],
  tag: Int,
  at: Int,
) -> VariantId? {
  if boxed.get(tag)?.get(at) == true { return none }
  variables.get(try functions.get(tag)?.captures.get(at))?.variant
}
