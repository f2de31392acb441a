// Lays out the variants, for a target that holds records by value.
import graph { Graph }
import ../target { Function, Variable, VariantId }

// These are as in target.Program.
pub data Layout { boxed: List<List<Bool>>, order: List<VariantId> }

pub fn lay_out<P: Owned>(
  functions: [Function<P>],
  variables: [Variable],
  variant_count: Size,
) -> Layout {
  ranks = rank(functions, variables, variant_count)
  boxed = functions.map(function => function.captures.map(id => {
    variables[id].variant is some(held) and ranks[held] >= ranks[function.variant]
  }))

  var users = List.filled(variant_count, List<VariantId>())
  for tag, function in functions {
    for at, id in function.captures {
      if variables[id].variant is some(held) and not boxed[tag][at] {
        users[held].push(function.variant)
      }
    }
  }

  Layout { boxed, order: order(users) }
}

// Variants that hold each other, through any chain of fields, have the same rank. Any other variant
// that one of them holds has a lower rank.
fn rank<P: Owned>(
  functions: [Function<P>],
  variables: [Variable],
  variant_count: Size,
) -> List<u32> {
  var held = List.filled(variant_count, List<u32>())
  for function in functions {
    for id in function.captures {
      if variables[id].variant is some(variant) { held[function.variant].push(u32(variant)) }
    }
  }

  Graph.of_u32_lists(held).strongly_connected_components().labels
}

// Puts each variant before its users, which are those that hold it by value.
fn order(users: [List<VariantId>]) -> List<VariantId> {
  // By variant, how many of its fields are of a variant that hasn't been declared.
  var missing = List.filled(users.size, 0)
  for each in users {
    for user in each { missing[user] += 1 }
  }

  var ready = Heap<VariantId>(), declared = List<VariantId>()
  for id, count in missing {
    if count == 0 { ready.push(id, is_lower) }
  }

  while ready.pop(is_lower) is some(next) {
    declared.push(next)
    for user in users[next] {
      missing[user] -= 1
      if missing[user] == 0 { ready.push(user, is_lower) }
    }
  }

  declared
}

fn is_lower(a: VariantId, b: VariantId) -> Bool { a < b }
