// The pass for lean records, which follows the first. It gives each literal its captures, and finds
// the globals.
//
// A function begins by making new records for the outer helpers that it mentions. So a variable is
// captured by the functions that mention it, and by those that make their records, and so on until
// the function that declares it.
import ./resolve { Program, Role, Statement }
import ../target { Tag, VariableId }

pub fn make_records<P: Owned>(edit program: Program<P>) {
  var mentioners = List.filled(program.roles.size, List<Tag>())
  var makers = List.filled(program.functions.size, List<Tag>())
  for tag, function in program.functions {
    if function.origin.parent is some(parent) { makers[tag].push(parent) }
    for id in function.mentions {
      mentioners[id].push(tag)
      if program.roles[id] is :helper(made) { makers[made].push(tag) }
    }
  }

  // Taking the variables in order leaves each record's fields in order.
  var captures = List.filled(program.functions.size, List<VariableId>())
  for id, role in program.roles {
    match role {
      :helper(_) => {}
      :in_main => if not mentioners[id].is_empty() { program.globals.push(id) }
      :local(owner) => spread(edit captures, id, owner, mentioners[id], makers)
    }
  }

  for tag, edit function in program.functions {
    function.captures = replace(edit captures[tag], [])
    remake_helpers(edit function, program.roles)
  }
}

// Adds a variable to the records that need it.
fn spread(
  edit captures: List<List<VariableId>>,
  id: VariableId,
  owner: Tag,
  take pending: List<Tag>,
  makers: [List<Tag>],
) {
  while pending.pop() is some(tag) {
    if tag == owner or captures[tag].last() == id { continue }
    captures[tag].push(id)
    pending.extend(makers[tag])
  }
}

fn remake_helpers<P: Owned>(edit function: resolve.Function<P>, roles: [Role]) {
  bindings = function.mentions.filter_map(id => {
    if roles[id] is :helper(tag) { Statement<P>.bind(id, :function(tag)) } else { none }
  })

  if bindings.is_empty() { return }
  body = function.body.take() else panic("a resolved function has a body")
  function.body = :block(bindings, body)
}
