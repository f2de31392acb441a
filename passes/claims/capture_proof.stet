// What the links say of a program, and what's true while one variable is spread along them.
part of capture

spec fn Links.lists_mentioners<P: Owned>(
  self,
  functions: [resolve.Function<P>],
  variable_count: Int,
) -> Bool {
  @mentioners.size == variable_count and every id, tags in @mentioners {
    every tag: Tag {
      tags.has(tag) == (tag < functions.size and functions[tag].mentions.has(id))
    }
  }
}

spec fn Links.lists_makers<P: Owned>(
  self,
  functions: [resolve.Function<P>],
  remade: [List<Statement<P>>],
) -> Bool {
  @makers.size == functions.size and every made, tags in @makers {
    every tag: Tag {
      tags.has(tag)
        == (functions[made].origin.parent == tag
          or (tag < remade.size and has_record(remade[tag], made)))
    }
  }
}

spec fn has_record<P: Owned>(bindings: [Statement<P>], made: Int) -> Bool {
  any binding in bindings { binding is :bind(_, :function(same)) and same == made }
}

// Spreading each variable along the links is all that the program needs.
proof fn links_suffice<P: Owned>(
  links: Links,
  captures: [List<VariableId>],
  remade: [List<Statement<P>>],
  program: resolve.Program<P>,
  is_lean: Bool,
) {
  require remade.size == program.functions.size and every tag, function in program.functions {
    are_bindings(remade[tag], function, program.roles, is_lean)
  }

  require links.lists_mentioners(program.functions, program.roles.size)
  require links.lists_makers(program.functions, remade)
  require are_fields(captures, program.roles, is_lean) and every id, role in program.roles {
    if can_be_held(role, is_lean) { links.is_spread(captures, id, role) }
  }

  claim are_captures(captures, program, is_lean)

  prove every made, tags in links.makers {
    every tag: Tag { tags.has(tag) == makes(program, is_lean, tag, made) }
  }

  prove every id, role in program.roles {
    every other: List<List<VariableId>> {
      links.has_enough(other, id, role) == has_enough(other, id, role, program, is_lean)
    }
  }
}

spec fn Links.binds(self, tag: Tag, role: Role) -> Bool {
  match role {
    :helper(made) => made < @makers.size and @makers[made].has(tag)
    :local(owner) => tag == owner
    :in_main => false
  }
}

spec fn Links.all_have(
  self,
  tags: [Tag],
  captures: [List<VariableId>],
  id: VariableId,
  role: Role,
) -> Bool {
  every tag in tags { @binds(tag, role) or holds(captures, tag, id) }
}

spec fn Links.has_enough(self, captures: [List<VariableId>], id: VariableId, role: Role) -> Bool {
  id < @mentioners.size
    and @all_have(@mentioners[id], captures, id, role)
    and every made, tags in @makers {
      if holds(captures, made, id) { @all_have(tags, captures, id, role) }
    }
}

spec fn Links.is_needed(self, captures: [List<VariableId>], id: VariableId, role: Role) -> Bool {
  every other: List<List<VariableId>> {
    if @has_enough(other, id, role) {
      every tag: Tag {
        if holds(captures, tag, id) { holds(other, tag, id) }
      }
    }
  }
}

spec fn Links.is_spread(self, captures: [List<VariableId>], id: VariableId, role: Role) -> Bool {
  @has_enough(captures, id, role) and @is_needed(captures, id, role)
}

// Whether only the variables before this one have been spread.
spec fn Records.is_ready(self, next: Int, links: Links) -> Bool {
  @captures.size == links.makers.size
    and @latest.size == links.makers.size
    and @pending.size == 0
    and (every id in @latest { id < next })
    and every ids in @captures {
      every id in ids { id < next }
    }
}

spec fn Records.is_marked(self, id: VariableId, role: Role, links: Links) -> Bool {
  @latest.size == links.makers.size and every tag, each in @latest {
    each <= id and (each == id) == (links.binds(tag, role) or holds(@captures, tag, id))
  }
}

// Whether the only functions that still lack a variable are the makers of pending records.
spec fn Records.is_on_its_way(self, id: VariableId, role: Role, links: Links) -> Bool {
  id < links.mentioners.size
    and links.all_have(links.mentioners[id], @captures, id, role)
    and (every tag in @pending { holds(@captures, tag, id) })
    and every made, tags in links.makers {
      if holds(@captures, made, id) {
        @pending.has(made) or links.all_have(tags, @captures, id, role)
      }
    }
}

spec fn has_gained(before: [List<VariableId>], after: [List<VariableId>], id: VariableId) -> Bool {
  after.size == before.size
    and every tag, ids in before { after[tag] == ids or after[tag] == ids + [id] }
}

spec fn has_added(before: Records, after: Records, id: VariableId, tags: [Tag]) -> Bool {
  after.captures.size == before.captures.size
    and after.latest.size == before.latest.size
    and (every tag in tags { tag < before.latest.size })
    and (every tag, each in before.latest {
      after.latest[tag] == if tags.has(tag) { id } else { each }
    })
    and (every tag, ids in before.captures {
      after.captures[tag] == if before.gains(tag, id, tags) { ids + [id] } else { ids }
    })
    and every tag: Tag {
      after.pending.has(tag) == (before.pending.has(tag) or before.gains(tag, id, tags))
    }
}

spec fn Records.gains(self, tag: Tag, id: VariableId, tags: [Tag]) -> Bool {
  tags.has(tag) and tag < @latest.size and @latest[tag] != id
}
