// What's true while one variable is spread to the records that need it.
part of lean

spec fn has_gained(before: [List<VariableId>], after: [List<VariableId>], id: VariableId) -> Bool {
  after.size == before.size
    and every tag, ids in before { after[tag] == ids or after[tag] == ids + [id] }
}

spec fn Links.has_enough(self, captures: [List<VariableId>], id: VariableId, owner: Tag) -> Bool {
  id < @mentioners.size
    and (every tag in @mentioners[id] { tag == owner or holds(captures, tag, id) })
    and every made, tags in @makers {
      if holds(captures, made, id) {
        every tag in tags { tag == owner or holds(captures, tag, id) }
      }
    }
}

spec fn Links.is_spread(self, captures: [List<VariableId>], id: VariableId, owner: Tag) -> Bool {
  @has_enough(captures, id, owner) and every other: List<List<VariableId>> {
    if @has_enough(other, id, owner) {
      every tag: Tag {
        if holds(captures, tag, id) { holds(other, tag, id) }
      }
    }
  }
}
