// Rewrites large programs of several shapes, checks the results and prints how long each took.
import ./support/nesting { Place }
import ./support/shapes { Op, constant, fetch, in_literal }
import ./support/trial { reported, timed }
import ../source { Expr, max_nesting }

// The size that README.md gives for the shapes that are quick.
const many = 100_000

fn main() {
  for is_lean in [false, true] {
    try_chain(is_lean)
    try_ring(is_lean)
    try_dispatchers(is_lean)
    try_layout(is_lean)
    try_nesting(is_lean)
  }

  try_lean_rings()
  try_lean_namesakes()
  try_lean_callee()
  compare_groups()
}

// Helpers.

fn try_chain(is_lean: Bool) {
  run = reported("a chain of {many}", shapes.chain(many), is_lean)
  run.check("no dispatcher", run.program.dispatchers.is_empty())
  run.check("every body", run.program.functions.all(each => each.body is not none))
  bound = if is_lean { 0 } else { many }
  run.check(
    "{bound} bindings in main",
    run.program.main is :block(statements, _) and statements.size == bound,
  )
}

fn try_lean_namesakes() {
  inner = reported("{many} fields of one name", in_literal(shapes.namesakes(many)), is_lean: true)
  caller = inner.program.functions.size - 1
  fields = inner.program.variants[inner.program.functions[caller].variant].cases[0].fields
  inner.check("a name for each field", Set.of(fields.map(field => field.name)).size == many)

  // In main those variables are globals, so every helper's record is empty.
  outer = reported("a function that calls {many} helpers", shapes.namesakes(many), is_lean: true)
  outer.check(
    "main to bind only the globals",
    outer.program.main is :block(statements, _) and statements.size == many,
  )
  outer.check(
    "no helper to be made afresh",
    outer.program.functions.last() is some(last) and last.body is some(:primitive(_, _)),
  )
}

// Recursive groups.

fn try_ring(is_lean: Bool) {
  run = reported("a ring of {many}", shapes.ring(many), is_lean)
  run.check("y to be a global just if it's lean", run.program.globals.size == Int(is_lean))

  // The ring's one outer variable, y, is declared first.
  held: List<Size> = if is_lean { [] } else { [0] }
  run.check("each record to hold {held}", run.program.functions.all(each => each.captures == held))
}

fn try_lean_rings() {
  // Here y is variable 1, after the literal's parameter.
  inner = reported("a ring of {many} in a literal", in_literal(shapes.ring(many)), is_lean: true)
  members = inner.program.functions[1..]
  inner.check("each member to hold just y", members.all(each => each.captures == [1]))

  // These variables are globals. If the records held them, the cost would grow as its square.
  tree = shapes.wide_ring(4_000)
  start = Clock.monotonic()
  wide = reported("a ring of 4000 with a variable each", tree, is_lean: true)
  wide.check("to take under 1s with its listing", Clock.monotonic() - start < 1s)
  wide.check("a global for each variable", wide.program.globals.size == 4_000)
  wide.check("empty records", wide.program.functions.all(each => each.captures.is_empty()))
}

fn compare_groups() {
  compare_times("300 that all call each other", shapes.wide_group(300, (_, _) => true))
  compare_times("400 that call all the later ones", shapes.wide_group(400, (i, j) => i < j))
  compare_times("400 that call all the earlier ones", shapes.wide_group(400, (i, j) => i > j))
  compare_times(
    "1000 that each call 50",
    shapes.wide_group(1_000, (i, j) => (j - i).floor_mod(1_000) < 50),
  )
  compare_times("1000 in a ring", shapes.wide_ring(1_000))
}

// Inside a literal, a group's lean records are as large as its ordinary ones, so those should take
// about as long. The two take turns, and the best times are compared, as the machine may be busy.
fn compare_times(name: Str, group: Expr<Op>) {
  inner = in_literal(group)
  var ordinary = time_with_fields(name, group, is_lean: false)
  var lean = time_with_fields(name, inner, is_lean: true)
  for turn in 1..most_turns {
    if turn >= fewest_turns and is_about_as_quick(ordinary, lean) { break }
    ordinary = min(ordinary, time_with_fields(name, group, is_lean: false))
    lean = min(lean, time_with_fields(name, inner, is_lean: true))
  }

  Console.print("{name}: {ordinary}, and lean in a literal {lean}")
  if not is_about_as_quick(ordinary, lean) {
    panic("{name}: too slow, as {ordinary} is at least {time_limit_percent}% of the lean {lean}")
  }
}

const fewest_turns = 5
const most_turns = 20

// This leaves room for noise. When a group's captures were shared through Sets, which was a bug,
// the dense groups took 170% to 230% of their lean time.
const time_limit_percent = 160

fn is_about_as_quick(time: Duration, other: Duration) -> Bool {
  time < other * time_limit_percent / 100
}

fn time_with_fields(name: Str, tree: Expr<Op>, is_lean: Bool) -> Duration {
  run = timed(name, tree, is_lean)
  run.check("records with fields", run.program.functions.any(each => not each.captures.is_empty()))
  run.time
}

// Dispatchers.

fn try_dispatchers(is_lean: Bool) {
  guarded = Expr<Op>.branch(constant(), fetch(), constant())
  try_dispatcher("{many} handlers", shapes.handlers(many, fetch()), many, is_lean)
  try_dispatcher("{many} guarded handlers", shapes.handlers(many, guarded), many, is_lean)
  try_dispatcher("a switch of {many}", shapes.switch(many), many, is_lean)
  try_dispatcher("a tangle of 300", shapes.tangle(300), 300, is_lean)
}

fn try_dispatcher(name: Str, tree: Expr<Op>, case_count: Size, is_lean: Bool) {
  run = reported(name, tree, is_lean)
  run.check(
    "one dispatcher, with {case_count} cases",
    run.program.dispatchers is [only] and only.cases.size == case_count,
  )
}

// The layout.

fn try_layout(is_lean: Bool) {
  run = reported("{many} variants that each hold the next", shapes.holders(many), is_lean)

  // Each tag is alone in the variant of the same number. The makers' come first in the order.
  record_variants = List.filled_by(many, maker => Size(2 * maker + 1))
  run.check(
    "the records' variants from the last to the first",
    run.program.order[many..] == record_variants.reversed(),
  )
}

// Nesting.

fn try_nesting(is_lean: Bool) {
  for place in Place.all {
    tree = nesting.nested<Op>(place, max_nesting - 1, leaf: :constant, wrapper: :keep)
    _ = reported("the deepest nesting of {place}", tree, is_lean)
  }
}

fn try_lean_callee() {
  // The block, the call and the innermost variable take the other three levels.
  run = reported(
    "a callee of nested branches",
    shapes.chosen_callee(max_nesting - 3),
    is_lean: true,
  )
  run.check(
    "the callee and its helper to stay",
    run.program.main is :block([:bind(_, _)], :call(only)) and only.record is :branch(_, _, _),
  )
}
