// Rewrites large programs of several shapes, checks the results and prints how long each took.
import ./support/nesting { Place, nested }
import ../listing
import ../source { Expr, Function, Route, Statement, max_nesting }
import ../stored_functions
import ../target { Program }

type Op = constant | keep | fetch | switch

fn routes(op: Op, argument_count: Size) -> List<Route> {
  match op {
    :constant => []
    :keep => [Route { from: :argument(0), to: :store("kept") }]
    :fetch => [Route { from: :store("kept"), to: :returned }]
    :switch => List.filled_by(argument_count, at => Route { from: :argument(at), to: :returned })
  }
}

fn constant() -> Expr<Op> { :primitive(:constant, []) }
fn fetch() -> Expr<Op> { :primitive(:fetch, []) }
fn call(name: Str, take argument: Expr<Op>) -> Expr<Op> { :call(:variable(name), [argument]) }
fn function(take body: Expr<Op>) -> Function<Op> { Function { parameters: ["x"], body } }

// Each function captures and calls the one before it.
fn chain(count: Size) -> Expr<Op> {
  var statements: List<Statement<Op>> = [:bind("f", :function(function(:variable("x"))))]
  for _ in 1..count {
    statements.push(:bind("f", :function(function(call("f", :variable("x"))))))
  }

  :block(statements, call("f", constant()))
}

// Each maker returns a record that holds one of the next maker's, so the variants have to be
// declared from the last to the first.
fn holders(count: Size) -> Expr<Op> {
  maker = Expr<Op>.function(function(:function(Function { parameters: [], body: :variable("x") })))
  var statements = List.filled_by(count, i => Statement<Op>.bind("m{i}", maker))
  statements.push(:bind("held", constant()))
  for i in reverse 0..count {
    statements.push(:bind("held", call("m{i}", :variable("held"))))
  }

  :block(statements, constant())
}

// One recursive group, in which each function calls the next and only the last uses a variable.
fn ring(count: Size) -> Expr<Op> {
  members = List.filled_by(count, i => {
    (
      "f{i}",
      function(call("f{(i + 1) % count}", :variable(if i == count - 1 { "y" } else { "x" }))),
    )
  })

  :block([:bind("y", constant()), :recursive(members)], call("f0", constant()))
}

// The same, but each function uses a variable of its own.
fn wide_ring(count: Size) -> Expr<Op> {
  var statements = List.filled_by(count, i => Statement<Op>.bind("y{i}", constant()))
  members =
    List.filled_by(count, i => ("f{i}", function(call("f{(i + 1) % count}", :variable("y{i}")))))
  statements.push(:recursive(members))
  :block(statements, call("f0", constant()))
}

// Each function passes a variable of its own to all those that it calls.
fn wide_group(count: Size, calls: fn(Size, Size) -> Bool) -> Expr<Op> {
  indexes = List.filled_by(count, i => i)
  var statements = indexes.map(i => Statement<Op>.bind("y{i}", constant()))
  members = indexes.map(i => {
    arguments = indexes.filter(j => calls(i, j)).map(j => call("f{j}", :variable("y{i}")))
    ("f{i}", function(:primitive(:constant, arguments)))
  })

  statements.push(:recursive(members))
  :block(statements, call("f0", constant()))
}

// Each helper uses a different variable of the same name, and one literal mentions them all.
fn namesakes(count: Size) -> Expr<Op> {
  var statements = List<Statement<Op>>()
  for i in 0..count {
    statements.push(:bind("y", constant()))
    statements.push(:bind("f{i}", :function(function(:variable("y")))))
  }

  calls = List.filled_by(count, i => call("f{i}", constant()))
  :block(statements, in_literal(:primitive(:constant, calls)))
}

// One helper is called through a choice that's nested this deep.
fn chosen_callee(depth: Size) -> Expr<Op> {
  var callee = Expr<Op>.variable("f")
  for _ in 0..depth { callee = :branch(:variable("f"), :variable("f"), callee) }
  :block([:bind("f", :function(function(:variable("x"))))], :call(callee, [constant()]))
}

fn in_literal(take body: Expr<Op>) -> Expr<Op> { :call(:function(function(body)), [constant()]) }

// Every function is kept in one store, and calls the callee.
fn handlers(count: Size, callee: Expr<Op>) -> Expr<Op> {
  fire = Expr<Op>.call(callee, [constant()])
  :block(List.filled(count, :run(:primitive(:keep, [:function(function(fire))]))), fire)
}

// One primitive may return any of the functions, and what it returns is called.
fn switch(count: Size) -> Expr<Op> {
  :call(:primitive(:switch, List.filled(count, :function(function(constant())))), [constant()])
}

// Every function reaches every other's parameter, and is called there. It's the worst case.
fn tangle(count: Size) -> Expr<Op> {
  keep = Statement<Op>.run(:primitive(:keep, [:function(function(call("x", :variable("x"))))]))
  :block(List.filled(count, keep), :call(fetch(), [fetch()]))
}

fn timed(is_lean: Bool, name: Str, program: Expr<Op>) -> Program<Op> {
  start = Clock.monotonic()
  rewritten = stored_functions.rewrite(program, routes, lean_records: is_lean)
  Console.print("{name}{if is_lean { ", lean" } else { "" }}: {Clock.monotonic() - start}")
  check(listing.text(rewritten, op => op.name).contains("main = "))
  rewritten
}

fn check(holds: Bool) {
  if not holds { panic("the last result was wrong") }
}

fn has_one_dispatcher(program: Program<Op>, case_count: Size) -> Bool {
  program.dispatchers is [only] and only.cases.size == case_count
}

fn try_shapes(is_lean: Bool) {
  chained = timed(is_lean, "a chain of 100,000", chain(100_000))
  check(chained.dispatchers.is_empty() and chained.functions.all(each => each.body is not none))
  check(
    chained.main is :block(statements, _) and statements.size == if is_lean { 0 } else { 100_000 }
  )
  held = timed(is_lean, "100,000 variants that each hold the next", holders(100_000))
  check(held.order[100_000..] == List.filled_by(100_000, i => Size(199_999 - 2 * i)))
  ringed = timed(is_lean, "a ring of 100,000", ring(100_000))
  check(ringed.globals.size == Int(is_lean))
  check(ringed.functions.all(each => if is_lean {
    each.captures == []
  } else {
    each.captures == [0]
  }))

  check(has_one_dispatcher(timed(is_lean, "100,000 handlers", handlers(100_000, fetch())), 100_000))
  guarded = handlers(100_000, :branch(constant(), fetch(), constant()))
  check(has_one_dispatcher(timed(is_lean, "100,000 guarded handlers", guarded), 100_000))
  check(has_one_dispatcher(timed(is_lean, "a switch of 100,000", switch(100_000)), 100_000))
  check(has_one_dispatcher(timed(is_lean, "a tangle of 300", tangle(300)), 300))

  for place in Place.all {
    tree = nested<Op>(place, max_nesting - 1, leaf: :constant, wrapper: :keep)
    _ = timed(is_lean, "nesting in each {place}", tree)
  }
}

fn try_lean_shapes() {
  // Inside a literal there are no globals, so one variable has to reach every record.
  inner = timed(true, "a ring of 100,000 in a literal", in_literal(ring(100_000)))
  check(inner.functions[1..].all(each => each.captures == [1]))

  start = Clock.monotonic()
  wide = timed(true, "a ring of 4,000 with a variable each", wide_ring(4_000))
  check(Clock.monotonic() - start < 1s)
  check(wide.globals.size == 4_000 and wide.functions.all(each => each.captures.is_empty()))

  fields = timed(
    true,
    "100,000 fields of one name",
    in_literal(namesakes(100_000)),
  ).variants[100_001].cases[0].fields
  check(Set.of(fields.map(field => field.name)).size == 100_000)

  // Every helper is now empty, so only the globals are bound, and no helper is made afresh.
  emptied = timed(true, "a function that calls 100,000 helpers", namesakes(100_000))
  check(emptied.main is :block(globals, _) and globals.size == 100_000)
  check(emptied.functions[100_000].body is some(:primitive(_, _)))

  chosen = timed(true, "a callee of nested branches", chosen_callee(max_nesting - 3))
  check(chosen.main is :block([:bind(_, _)], :call(only)) and only.record is :branch(_, _, _))
}

fn time_of(program: Expr<Op>, is_lean: Bool) -> Duration {
  start = Clock.monotonic()
  rewritten = stored_functions.rewrite(program, routes, lean_records: is_lean)
  elapsed = Clock.monotonic() - start
  check(rewritten.functions.any(each => not each.captures.is_empty()))
  elapsed
}

// Inside a literal, a group's lean records are as large as its ordinary ones, so those should take
// about as long. The two take turns, and the best times are compared, as the machine may be busy.
fn compare_times(name: Str, group: Expr<Op>) {
  inner = in_literal(group)
  var ordinary = time_of(group, is_lean: false), lean = time_of(inner, is_lean: true)
  for turn in 1..20 {
    if turn >= 5 and is_about_as_quick(ordinary, lean) { break }
    ordinary = min(ordinary, time_of(group, is_lean: false))
    lean = min(lean, time_of(inner, is_lean: true))
  }

  Console.print("{name}: {ordinary}, and lean in a literal {lean}")
  check(is_about_as_quick(ordinary, lean))
}

fn is_about_as_quick(time: Duration, other: Duration) -> Bool { time < other * 8 / 5 }

fn try_groups() {
  compare_times("300 that all call each other", wide_group(300, (_, _) => true))
  compare_times("400 that call all the later ones", wide_group(400, (i, j) => i < j))
  compare_times("400 that call all the earlier ones", wide_group(400, (i, j) => i > j))
  compare_times(
    "1,000 that each call 50",
    wide_group(1_000, (i, j) => (j - i).floor_mod(1_000) < 50),
  )
  compare_times("1,000 in a ring", wide_group(1_000, (i, j) => j == (i + 1) % 1_000))
}

fn main() {
  try_shapes(is_lean: false)
  try_shapes(is_lean: true)
  try_lean_shapes()
  try_groups()
}
