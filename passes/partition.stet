// Sorts the tags into variants. A place in a typed target has one type, so tags that can reach the
// same place share a variant. Any others are kept apart.
import graph { UnionFind }
import ./flow { Node, Value }
import ../target { Tag, VariantId }

pub data Partition {
  // By variant, in the order of their first tags.
  tags: List<List<Tag>> = [],
  // By tag.
  variants: List<VariantId> = [],
  // By node. It's none where no function can arrive, and for a node that isn't a place.
  held: List<VariantId?> = [],
}

pub fn partition(values: [Set<Value>], places: [Node], tag_count: Size) -> Partition {
  claim result.variants.size == tag_count and result.held.size == values.size
  claim fits_places(result, values, places)

  var together = UnionFind.new(), first_tags = List<Tag?>.filled(values.size, none)
  for at, node in places {
    invariant every done in places[..at] {
      done < values.size and is_merged(together, values[done], first_tags[done])
    }

    invariant every i, first in first_tags {
      if first is some(tag) { flow.holds(values, i, :function(tag)) }
    }

    invariant every other: List<VariantId> {
      if keeps_places_together(other, values, places) { is_finer(together, other) }
    }

    first_tags[node] = merge(edit together, values[node])
  }

  var partitioned = number(together.labels(tag_count))
  partitioned.held = first_tags.map(first => first.map(tag => partitioned.variants[tag]))
  partitioned
}

// Puts all the tags that arrive in one set, and returns the first of them.
fn merge(edit together: UnionFind, arrivals: Set<Value>) -> Tag? {
  claim is_merged(together, arrivals, result)
  claim if result is some(tag) { arrivals.has(:function(tag)) }
  claim stays_together(old together, together)
  claim every other: List<VariantId> {
    if is_finer(old together, other) and keeps_arrivals_together(other, arrivals) {
      is_finer(together, other)
    }
  }

  var first: Tag? = none
  for value in arrivals {
    invariant every tag: Tag {
      if arrivals.has(:function(tag)) and not _rest.has(:function(tag)) {
        first is some(other) and are_together(together, other, tag)
      }
    }

    :function(tag) = value else continue
    if first is some(other) { _ = together.union(other, tag) } else { first = tag }
  }

  first
}

// Makes a variant for each different label.
fn number(labels: [Size]) -> Partition {
  claim result.variants.size == labels.size and is_partition(result)
  claim every a, first in labels {
    every b, second in labels {
      (first == second) == (result.variants[a] == result.variants[b])
    }
  }

  var partitioned = Partition {}, by_label = Map<Size, VariantId>()
  for tag, label in labels {
    invariant partitioned.variants.size == tag and is_partition(partitioned)
    invariant every done in 0..tag { by_label.get(labels[done]) == partitioned.variants[done] }
    invariant every a, first in by_label {
      first < partitioned.tags.size and every b, second in by_label { a == b or first != second }
    }

    variant = by_label.get_or_insert(label, partitioned.tags.size)
    if variant == partitioned.tags.size { partitioned.tags.push([]) }
    partitioned.tags[variant].push(tag)
    partitioned.variants.push(variant)
  }

  partitioned
}

// Whether each place has the variant of the tags that reach it, and no variant could be split.
pub spec fn fits_places(partitioned: Partition, values: [Set<Value>], places: [Node]) -> Bool {
  is_partition(partitioned)
    and (every node in places { is_held(partitioned, values, node) })
    and is_finest(partitioned.variants, values, places)
}

// Whether each tag is listed once in its own variant and in no other, and no variant is empty.
spec fn is_partition(partitioned: Partition) -> Bool {
  (every variant in partitioned.variants { variant < partitioned.tags.size })
    and every variant, tags in partitioned.tags {
      tags.size > 0 and every tag: Tag {
        tags.count_of(tag) == if partitioned.variants.get(tag) == variant { 1 } else { 0 }
      }
    }
}

// Whether a node has the variant of each tag that reaches it, and has none if no tag does.
spec fn is_held(partitioned: Partition, values: [Set<Value>], node: Node) -> Bool {
  node < partitioned.held.size
    and (every tag, variant in partitioned.variants {
      if flow.holds(values, node, :function(tag)) { partitioned.held[node] == variant }
    })
    and if partitioned.held[node] is not none {
      any tag: Tag {
        tag < partitioned.variants.size and flow.holds(values, node, :function(tag))
      }
    }
}

// Whether two tags share a variant only if they would in every other choice of variants that gave
// each place just one.
pub spec fn is_finest(variants: [VariantId], values: [Set<Value>], places: [Node]) -> Bool {
  every other: List<VariantId> {
    if keeps_places_together(other, values, places) {
      every a, first in variants {
        every b, second in variants {
          if first == second { other.get(a) == other.get(b) }
        }
      }
    }
  }
}

spec fn keeps_places_together(variants: [VariantId], values: [Set<Value>], places: [Node]) -> Bool {
  every node in places {
    node < values.size and keeps_arrivals_together(variants, values[node])
  }
}

spec fn keeps_arrivals_together(variants: [VariantId], arrivals: Set<Value>) -> Bool {
  every a: Tag {
    every b: Tag {
      if arrivals.has(:function(a)) and arrivals.has(:function(b)) {
        variants.get(a) == variants.get(b)
      }
    }
  }
}

spec fn is_finer(together: UnionFind, variants: [VariantId]) -> Bool {
  every a: Tag {
    every b: Tag {
      if are_together(together, a, b) { variants.get(a) == variants.get(b) }
    }
  }
}

spec fn are_together(together: UnionFind, a: Tag, b: Tag) -> Bool {
  together.smallest_in_set(a) == together.smallest_in_set(b)
}

spec fn stays_together(before: UnionFind, after: UnionFind) -> Bool {
  every a: Tag {
    every b: Tag {
      if are_together(before, a, b) { are_together(after, a, b) }
    }
  }
}

spec fn is_merged(together: UnionFind, arrivals: Set<Value>, first: Tag?) -> Bool {
  every tag: Tag {
    if arrivals.has(:function(tag)) { first is some(other) and are_together(together, other, tag) }
  }
}
