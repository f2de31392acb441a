// Lays out the variants, for a target that holds records by value.
import graph { Graph }
import ../target { Function, Variable, VariantId }

// This is as in target.Program.
pub data Layout { boxed: List<List<Bool>> }

pub fn lay_out<P: Owned>(
  functions: [Function<P>],
  variables: [Variable],
  variant_count: Size,
) -> Layout {
  ranks = rank(functions, variables, variant_count)
  boxed = functions.map(function => function.captures.map(id => {
    variables[id].variant is some(held) and ranks[held] >= ranks[function.variant]
  }))

  Layout { boxed }
}

// Variants that hold each other, through any chain of fields, have the same rank. Any other variant
// that one of them holds has a lower rank.
fn rank<P: Owned>(
  functions: [Function<P>],
  variables: [Variable],
  variant_count: Size,
) -> List<u32> {
  var held = List.filled(variant_count, List<u32>())
  for function in functions {
    for id in function.captures {
      if variables[id].variant is some(variant) { held[function.variant].push(u32(variant)) }
    }
  }

  Graph.of_u32_lists(held).strongly_connected_components().labels
}
