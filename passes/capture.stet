// Works out what each literal's record holds, and which records its function makes afresh.
//
// A function needs the variables that it mentions, and those in the records that it makes. It
// captures them all, except for the globals and those that it binds itself. Ordinary records and
// lean ones differ in just two ways:
// - An ordinary function begins by making new records for its siblings, as a record can't hold
//   itself. A lean one does so for all the outer helpers that it mentions.
// - Only with lean records are main's variables globals.
import ./resolve { Expr, Role, Statement }
import ../target { Origin, Tag, VariableId }

part claims/capture_proof

pub data Function<P: Owned> {
  origin: Origin,
  // In rising order.
  captures: List<VariableId>,
  parameters: List<VariableId>,
  body: Expr<P>,
}

pub data Program<P: Owned> {
  main: Expr<P>,
  // These two are by tag. The second says whether a body was put in a block that makes helpers.
  functions: List<Function<P>>,
  has_helper_block: List<Bool>,
  // By variable.
  names: List<Text>,
  globals: List<VariableId>,
}

pub fn capture<P: Owned>(take program: resolve.Program<P>, is_lean: Bool) -> Program<P> {
  spec before = old program

  claim is_captured(result, before, is_lean)

  var remade = program.functions.map(function => helper_bindings(function, program.roles, is_lean))
  links = link(program.functions, remade, program.roles.size)
  globals = if is_lean { find_globals(links, program.roles) } else { [] }
  var captures = find_captures(links, program.roles, is_lean)
  proof links_suffice(links, captures, remade, before, is_lean)
  has_helper_block = remade.map(bindings => not bindings.is_empty())

  spec found = captures
  spec bindings = remade
  var functions = List<Function<P>>()
  functions.reserve(captures.size)
  for tag, function in take program.functions {
    invariant functions.size == tag
    invariant captures.size == found.size and captures[tag..] == found[tag..]
    invariant remade.size == bindings.size and identical(remade[tag..], bindings[tag..])
    invariant every i in 0..tag {
      functions[i].captures == found[i]
        and is_function(
          functions[i],
          before.functions[i],
          has_helper_block[i],
          before.roles,
          is_lean,
        )
    }

    functions.push(finish(function, replace(edit captures[tag], []), replace(edit remade[tag], [])))
  }

  prove functions.map(function => function.captures) == found
  Program { main: program.main, functions, has_helper_block, names: program.names, globals }
}

// What a function begins by making afresh, in the order that it mentions them.
fn helper_bindings<P: Owned>(
  function: resolve.Function<P>,
  roles: [Role],
  is_lean: Bool,
) -> List<Statement<P>> {
  claim are_bindings(result, function, roles, is_lean)

  if is_lean {
    function.mentions.filter_map(id => helper_binding<P>(id, roles))
  } else {
    function.siblings.filter_map(id => helper_binding<P>(id, roles))
  }
}

fn helper_binding<P: Owned>(id: VariableId, roles: [Role]) -> Statement<P>? {
  if roles[id] is :helper(tag) { :bind(id, :function(tag)) } else { none }
}

fn finish<P: Owned>(
  take function: resolve.Function<P>,
  take captures: List<VariableId>,
  take bindings: List<Statement<P>>,
) -> Function<P> {
  var body = function.body.take() else panic("a resolved function has a body")
  if not bindings.is_empty() { body = :block(bindings, body) }
  Function { origin: function.origin, captures, parameters: function.parameters, body }
}

// By variable, the functions that mention it. By tag, the functions that make its record.
type Links { mentioners: List<List<Tag>>, makers: List<List<Tag>> }

fn link<P: Owned>(
  functions: [resolve.Function<P>],
  remade: [List<Statement<P>>],
  variable_count: Size,
) -> Links {
  claim result.lists_mentioners(functions, variable_count)
  claim result.lists_makers(functions, remade)

  var mentioners = List.filled(variable_count, List<Tag>())
  for tag, function in functions {
    for id in function.mentions {
      invariant every other, tags in mentioners {
        every each: Tag {
          tags.has(each)
            == (each <= tag
              and functions[each].mentions.has(other)
              and not (each == tag and _rest.has(other)))
        }
      }

      mentioners[id].push(tag)
    }
  }

  var makers = functions.map(function => if function.origin.parent is some(parent) {
    List.filled(1, parent)
  } else {
    List<Tag>()
  })

  for tag, bindings in remade {
    invariant makers.size == functions.size and every made, tags in makers {
      every each: Tag {
        tags.has(each)
          == (functions[made].origin.parent == each
            or (each < tag and has_record(remade[each], made)))
      }
    }

    spec earlier = makers
    for at, binding in bindings {
      invariant makers.size == functions.size and every made, tags in makers {
        every each: Tag {
          tags.has(each)
            == (earlier[made].has(each) or (each == tag and has_record(bindings[..at], made)))
        }
      }

      if binding is :bind(_, :function(made)) { makers[made].push(tag) }
    }
  }

  Links { mentioners, makers }
}

fn find_globals(links: Links, roles: [Role]) -> List<VariableId> {
  claim is_rising(result)
  claim every id: VariableId {
    result.has(id)
      == (roles.get(id) == :in_main
        and id < links.mentioners.size
        and any tag: Tag { links.mentioners[id].has(tag) })
  }

  var found = List<VariableId>()
  for id, role in roles {
    invariant every each: VariableId {
      found.has(each)
        == (each < id
          and roles[each] == :in_main
          and each < links.mentioners.size
          and any tag: Tag { links.mentioners[each].has(tag) })
    }

    if role is :in_main and not links.mentioners[id].is_empty() { found.push(id) }
  }

  found
}

// Taking the variables in order leaves each record's fields in order.
fn find_captures(links: Links, roles: [Role], is_lean: Bool) -> List<List<VariableId>> {
  claim result.size == links.makers.size and are_fields(result, roles, is_lean)
  claim every id, role in roles {
    if can_be_held(role, is_lean) { links.is_spread(result, id, role) }
  }

  var records = Records {
    captures: List.filled(links.makers.size, []),
    latest: List.filled(links.makers.size, -1),
  }

  for id, role in roles {
    if role is :local(_) or not is_lean { records.spread(id, role, links) }
  }

  records.captures
}

type Records {
  // These two are by tag. The second is the last variable that the function was found to capture or
  // to bind, or -1. A step is taken for each field of each record that's made, so it has to be this
  // cheap to tell that there's nothing to do.
  captures: List<List<VariableId>>,
  latest: List<Int>,
  // The records that have just gained a variable, which their makers may not have yet.
  pending: List<Tag> = [],
}

// Adds a variable to the records that need it.
fn Records.spread(edit self, id: VariableId, role: Role, links: Links) {
  spec is_ready = (old self).is_ready(id, links)

  claim if is_ready {
    @is_ready(id + 1, links) and has_gained(old @captures, @captures, id)
  }

  claim if is_ready { links.is_spread(@captures, id, role) }

  @stop_at_binders(id, role, links)
  @add(id, links.mentioners[id])
  while @pending.pop() is some(made) {
    invariant if is_ready { has_gained(old @captures, @captures, id) }
    invariant if is_ready { @is_marked(id, role, links) }
    invariant if is_ready { @is_on_its_way(id, role, links) }
    invariant if is_ready { links.is_needed(@captures, id, role) }

    @add(id, links.makers[made])
  }
}

// A helper is bound by just the functions that make its record.
fn Records.stop_at_binders(edit self, id: VariableId, role: Role, links: Links) {
  claim identical(self, Records { ..old self, latest: @latest })
    and @latest.size == old @latest.size
  claim every tag, each in @latest {
    each == if links.binds(tag, role) { id } else { (old @latest)[tag] }
  }

  match role {
    :helper(made) => for tag in links.makers[made] { @latest[tag] = id }
    :local(owner) => @latest[owner] = id
    :in_main => {}
  }
}

fn Records.add(edit self, id: VariableId, tags: [Tag]) {
  claim has_added(old self, self, id, tags)

  for at, tag in tags {
    invariant has_added(old self, self, id, tags[..at])

    if @latest[tag] == id { continue }
    @latest[tag] = id
    @captures[tag].push(id)
    @pending.push(tag)
  }
}

// The claims above are written in terms of these definitions.

// Whether `after` is `before` with its captures, its globals and the blocks that make helpers.
pub spec fn is_captured<P: Owned>(
  after: Program<P>,
  before: resolve.Program<P>,
  is_lean: Bool,
) -> Bool {
  identical(after.main, before.main)
    and after.names == before.names
    and after.functions.size == before.functions.size
    and after.has_helper_block.size == before.functions.size
    and (every tag, function in before.functions {
      is_function(
        after.functions[tag],
        function,
        after.has_helper_block[tag],
        before.roles,
        is_lean,
      )
    })
    and (if is_lean { are_globals(after.globals, before) } else { after.globals.size == 0 })
    and are_captures(after.functions.map(function => function.captures), before, is_lean)
}

// Whether a function has a new block just if it makes helpers afresh, and is otherwise the same.
spec fn is_function<P: Owned>(
  after: Function<P>,
  before: resolve.Function<P>,
  has_block: Bool,
  roles: [Role],
  is_lean: Bool,
) -> Bool {
  original = before.body else return false
  after.origin == before.origin
    and after.parameters == before.parameters
    and has_block == (any id: VariableId { remakes(before, id, roles, is_lean) })
    and if has_block {
      after.body is :block(bindings, body)
        and are_bindings(bindings, before, roles, is_lean)
        and identical(body, original)
    } else {
      identical(after.body, original)
    }
}

// Whether these bind just the helpers that a function makes afresh.
spec fn are_bindings<P: Owned>(
  bindings: [Statement<P>],
  function: resolve.Function<P>,
  roles: [Role],
  is_lean: Bool,
) -> Bool {
  (every binding in bindings {
    binding is :bind(id, :function(tag))
      and remakes(function, id, roles, is_lean)
      and roles.get(id) == :helper(tag)
  })
    and every id: VariableId {
      if remakes(function, id, roles, is_lean) {
        any binding in bindings { binding is :bind(same, _) and same == id }
      }
    }
}

spec fn remakes<P: Owned>(
  function: resolve.Function<P>,
  id: VariableId,
  roles: [Role],
  is_lean: Bool,
) -> Bool {
  roles.get(id) is some(:helper(_))
    and if is_lean { function.mentions.has(id) } else { function.siblings.has(id) }
}

spec fn are_globals<P: Owned>(ids: [VariableId], program: resolve.Program<P>) -> Bool {
  is_rising(ids) and every id: VariableId {
    ids.has(id)
      == (program.roles.get(id) == :in_main
        and any function in program.functions { function.mentions.has(id) })
  }
}

// Whether a variable that can be held is wherever it's needed, and nowhere that it could be left
// out of.
spec fn are_captures<P: Owned>(
  captures: [List<VariableId>],
  program: resolve.Program<P>,
  is_lean: Bool,
) -> Bool {
  are_fields(captures, program.roles, is_lean) and every id, role in program.roles {
    if can_be_held(role, is_lean) {
      has_enough(captures, id, role, program, is_lean) and every other: List<List<VariableId>> {
        if has_enough(other, id, role, program, is_lean) {
          every tag: Tag {
            if holds(captures, tag, id) { holds(other, tag, id) }
          }
        }
      }
    }
  }
}

// Whether each record's fields are in order, with none twice and none that can't be held.
spec fn are_fields(captures: [List<VariableId>], roles: [Role], is_lean: Bool) -> Bool {
  every ids in captures {
    is_rising(ids) and every id in ids { id < roles.size and can_be_held(roles[id], is_lean) }
  }
}

// A lean record holds no helper and no global.
spec fn can_be_held(role: Role, is_lean: Bool) -> Bool {
  if is_lean { role is :local(_) }
}

// Whether each function binds or holds a variable if it mentions it, or makes a record that holds
// it.
spec fn has_enough<P: Owned>(
  captures: [List<VariableId>],
  id: VariableId,
  role: Role,
  program: resolve.Program<P>,
  is_lean: Bool,
) -> Bool {
  (every tag, function in program.functions {
    if function.mentions.has(id) {
      binds(program, is_lean, tag, role) or holds(captures, tag, id)
    }
  })
    and every made in 0..program.functions.size {
      every tag: Tag {
        if makes(program, is_lean, tag, made) and holds(captures, made, id) {
          binds(program, is_lean, tag, role) or holds(captures, tag, id)
        }
      }
    }
}

// Whether a function's own code binds a variable that has this role.
spec fn binds<P: Owned>(program: resolve.Program<P>, is_lean: Bool, tag: Tag, role: Role) -> Bool {
  match role {
    :helper(made) => made < program.functions.size and makes(program, is_lean, tag, made)
    :local(owner) => tag == owner
    :in_main => false
  }
}

// A function makes the records of the literals that are written in it, and of the helpers that it
// makes afresh.
spec fn makes<P: Owned>(program: resolve.Program<P>, is_lean: Bool, tag: Tag, made: Int) -> Bool {
  program.functions.get(made)?.origin.parent == tag
    or (tag < program.functions.size and any id, role in program.roles {
      role is :helper(same)
        and same == made
        and remakes(program.functions[tag], id, program.roles, is_lean)
    })
}

spec fn holds(captures: [List<VariableId>], tag: Int, id: Int) -> Bool {
  captures.get(tag) is some(ids) and any each in ids { each == id }
}

spec fn is_rising(ids: [VariableId]) -> Bool {
  every i in 0..ids.size {
    every j in 0..i { ids[j] < ids[i] }
  }
}
