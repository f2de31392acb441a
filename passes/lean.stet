// The pass for lean records, which follows the first. It gives each literal its captures, and finds
// the globals.
//
// A function begins by making new records for the outer helpers that it mentions. So a variable is
// captured by the functions that mention it, and by those that make their records, and so on until
// the function that declares it.
import ./resolve { Function, Program, Role, Statement }
import ../target { Tag, VariableId }

part claims/lean_proof

pub fn make_records<P: Owned>(edit program: Program<P>) {
  claim is_lean_form(program, old program)

  links = link(program.functions, program.roles)
  program.globals = globals(links, program.roles)
  var captures = find_captures(links, program.roles)
  spec found = captures
  for tag, edit function in program.functions {
    invariant captures.size == found.size and captures[tag..] == found[tag..]

    invariant every i in 0..tag {
      program.functions[i].captures == found[i]
        and remakes_helpers(program.functions[i], (old program).functions[i], program.roles)
    }

    function.captures = replace(edit captures[tag], [])
    remake_helpers(edit function, program.roles)
  }

  prove program.functions.map(function => function.captures) == found
}

// By variable, the functions that mention it. By tag, the functions that make its record.
type Links { mentioners: List<List<Tag>>, makers: List<List<Tag>> }

fn link<P: Owned>(functions: [Function<P>], roles: [Role]) -> Links {
  claim result.mentioners.size == roles.size and result.makers.size == functions.size
  claim every id, tags in result.mentioners {
    every tag: Tag {
      tags.has(tag) == (tag < functions.size and functions[tag].mentions.has(id))
    }
  }

  claim every made, tags in result.makers {
    every tag: Tag { tags.has(tag) == makes(functions, roles, tag, made) }
  }

  var mentioners = List.filled(roles.size, List<Tag>())
  for tag, function in functions {
    for id in function.mentions {
      invariant every other, tags in mentioners {
        every each: Tag {
          tags.has(each)
            == (each <= tag
              and functions[each].mentions.has(other)
              and not (each == tag and _rest.has(other)))
        }
      }

      mentioners[id].push(tag)
    }
  }

  var makers = functions.map(function => if function.origin.parent is some(parent) {
    List.filled(1, parent)
  } else {
    List<Tag>()
  })

  for id, role in roles {
    invariant every made, tags in makers {
      every tag: Tag {
        tags.has(tag)
          == (functions[made].origin.parent == tag
            or any done in 0..id { roles[done] == :helper(made) and mentioners[done].has(tag) })
      }
    }

    if role is :helper(made) { makers[made].extend(mentioners[id]) }
  }

  Links { mentioners, makers }
}

fn globals(links: Links, roles: [Role]) -> List<VariableId> {
  claim is_rising(result)
  claim every id: VariableId {
    result.has(id)
      == (roles.get(id) == :in_main
        and id < links.mentioners.size
        and any tag: Tag { links.mentioners[id].has(tag) })
  }

  var found = List<VariableId>()
  for id, role in roles {
    invariant every each: VariableId {
      found.has(each)
        == (each < id
          and roles[each] == :in_main
          and each < links.mentioners.size
          and any tag: Tag { links.mentioners[each].has(tag) })
    }

    if role is :in_main and not links.mentioners[id].is_empty() { found.push(id) }
  }

  found
}

// Taking the variables in order leaves each record's fields in order.
fn find_captures(links: Links, roles: [Role]) -> List<List<VariableId>> {
  claim result.size == links.makers.size and every ids in result { is_rising(ids) }
  claim every ids in result {
    every id in ids { roles.get(id) is some(:local(_)) }
  }

  claim every id, role in roles {
    if role is :local(owner) { links.is_spread(result, id, owner) }
  }

  var captures = List.filled(links.makers.size, List<VariableId>())
  for id, role in roles {
    invariant every ids in captures {
      every each in ids { each < id and roles[each] is :local(_) }
    }

    if role is :local(owner) { spread(edit captures, id, owner, links) }
  }

  captures
}

// Adds a variable to the records that need it.
fn spread(edit captures: List<List<VariableId>>, id: VariableId, owner: Tag, links: Links) {
  spec is_ready = (old captures).size == links.makers.size
    and every ids in old captures { not ids.has(id) }

  claim has_gained(old captures, captures, id)
  claim if is_ready { links.is_spread(captures, id, owner) }

  var pending = copy links.mentioners[id]
  while pending.pop() is some(tag) {
    invariant if is_ready {
      every each in links.mentioners[id] {
        each == owner or holds(captures, each, id) or pending.has(each)
      }
    }

    invariant if is_ready {
      every made, makers in links.makers {
        if holds(captures, made, id) {
          every each in makers {
            each == owner or holds(captures, each, id) or pending.has(each)
          }
        }
      }
    }

    invariant every other: List<List<VariableId>> {
      if is_ready and links.has_enough(other, id, owner) {
        (every each in pending { each == owner or holds(other, each, id) }) and every each: Tag {
          if holds(captures, each, id) { holds(other, each, id) }
        }
      }
    }

    if tag == owner or captures[tag].last() == id { continue }
    captures[tag].push(id)
    pending.extend(links.makers[tag])
  }
}

fn remake_helpers<P: Owned>(edit function: Function<P>, roles: [Role]) {
  claim function.captures == old function.captures
  claim remakes_helpers(function, old function, roles)

  if not makes_helpers(function, roles) { return }
  bindings = function.mentions.keys().filter_map(id => helper_binding<P>(id, roles))
  body = function.body.take() else panic("a resolved function has a body")
  function.body = :block(bindings, body)
}

// Whether a function is given a block, in which it begins by making helpers afresh.
pub fn makes_helpers<P: Owned>(function: Function<P>, roles: [Role]) -> Bool {
  function.mentions.any(id => roles[id] is :helper(_))
}

fn helper_binding<P: Owned>(id: VariableId, roles: [Role]) -> Statement<P>? {
  if roles[id] is :helper(tag) { :bind(id, :function(tag)) } else { none }
}

// The claims above are written in terms of these definitions.

// Whether `after` is `before` with lean records.
pub spec fn is_lean_form<P: Owned>(after: Program<P>, before: Program<P>) -> Bool {
  identical(after.main, before.main)
    and after.names == before.names
    and after.roles == before.roles
    and after.functions.size == before.functions.size
    and (every tag, function in before.functions {
      remakes_helpers(after.functions[tag], function, before.roles)
    })
    and are_globals(after.globals, before.functions, before.roles)
    and are_lean(after.functions.map(function => function.captures), before.functions, before.roles)
}

// Whether a function begins by binding just the helpers that it mentions, and is otherwise the
// same.
spec fn remakes_helpers<P: Owned>(after: Function<P>, before: Function<P>, roles: [Role]) -> Bool {
  after.origin == before.origin
    and after.parameters == before.parameters
    and identical(after.mentions, before.mentions)
    and if any id in before.mentions { roles.get(id) is some(:helper(_)) } {
      after.body is some(:block(bindings, body))
        and before.body is some(original)
        and identical(body, original)
        and (every binding in bindings {
          binding is :bind(id, :function(tag))
            and before.mentions.has(id)
            and roles.get(id) == :helper(tag)
        })
        and every id in before.mentions {
          if roles.get(id) is some(:helper(_)) {
            any binding in bindings { binding is :bind(same, _) and same == id }
          }
        }
    } else {
      identical(after.body, before.body)
    }
}

spec fn are_globals<P: Owned>(ids: [VariableId], functions: [Function<P>], roles: [Role]) -> Bool {
  is_rising(ids) and every id: VariableId {
    ids.has(id)
      == (roles.get(id) == :in_main and any function in functions { function.mentions.has(id) })
  }
}

spec fn are_lean<P: Owned>(
  captures: [List<VariableId>],
  functions: [Function<P>],
  roles: [Role],
) -> Bool {
  // Nothing is held twice, and no helper or global is held.
  (every ids in captures {
    is_rising(ids) and every id in ids { roles.get(id) is some(:local(_)) }
  })
    // Any other variable is held wherever it's needed, and nowhere that it could be left out of.
    and every id, role in roles {
      if role is :local(owner) {
        has_enough(captures, id, owner, functions, roles) and every other: List<List<VariableId>> {
          if has_enough(other, id, owner, functions, roles) {
            every tag: Tag {
              if holds(captures, tag, id) { holds(other, tag, id) }
            }
          }
        }
      }
    }
}

// Whether each function has a variable if it mentions it, or makes a record that holds it.
spec fn has_enough<P: Owned>(
  captures: [List<VariableId>],
  id: VariableId,
  owner: Tag,
  functions: [Function<P>],
  roles: [Role],
) -> Bool {
  (every tag, function in functions {
    if function.mentions.has(id) { tag == owner or holds(captures, tag, id) }
  })
    and every made in 0..functions.size {
      every tag: Tag {
        if makes(functions, roles, tag, made) and holds(captures, made, id) {
          tag == owner or holds(captures, tag, id)
        }
      }
    }
}

// A function makes the records of the literals that are written in it, and of the helpers that it
// mentions.
spec fn makes<P: Owned>(functions: [Function<P>], roles: [Role], tag: Tag, made: Int) -> Bool {
  functions.get(made)?.origin.parent == tag
    or (tag < functions.size and any id, role in roles {
      role is :helper(same) and same == made and functions[tag].mentions.has(id)
    })
}

spec fn holds(captures: [List<VariableId>], tag: Int, id: Int) -> Bool {
  captures.get(tag) is some(ids) and any each in ids { each == id }
}

spec fn is_rising(ids: [VariableId]) -> Bool {
  every i in 0..ids.size {
    every j in 0..i { ids[j] < ids[i] }
  }
}
