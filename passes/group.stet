// Sorts the tags into variants. A place in a typed target has one type, so tags that can reach the
// same place share a variant. Any others are kept apart.
import graph { UnionFind }
import ./flow { Value }
import ../target { Tag, VariantId }

pub data Groups {
  // By variant, in the order of their first tags.
  members: List<List<Tag>> = [],
  // By tag.
  variants: List<VariantId> = [],
  // By node. It's none where no function can arrive.
  held: List<VariantId?> = [],
}

pub fn group(values: [Set<Value>], tag_count: Size) -> Groups {
  var together = UnionFind.new(), first_tags = List<Tag?>()
  for arrivals in values {
    var first: Tag? = none
    for value in arrivals {
      :function(tag) = value else continue
      if first is some(other) { _ = together.union(other, tag) } else { first = tag }
    }

    first_tags.push(first)
  }

  var groups = Groups {}, by_root = Map<Tag, VariantId>()
  for tag, root in together.labels(tag_count) {
    variant = by_root.get_or_insert(root, groups.members.size)
    if variant == groups.members.size { groups.members.push([]) }
    groups.members[variant].push(tag)
    groups.variants.push(variant)
  }

  groups.held = first_tags.map(first => first.map(tag => groups.variants[tag]))
  groups
}
