// Types each dispatcher as README.md tells a backend to, and checks all of its calls against that.
import ./generators/mixed
import ./generators/typed
import ./support/lisp { Op }
import ./support/rewriting { ending, rewritten }
import ./support/target_interpreter
import ./support/walk { bodies, parts }
import ../stored_functions
import ../target { Dispatcher, Expr, Program, VariantId }

// By case, the variant of one parameter.
fn taken(program: Program<Op>, dispatcher: Dispatcher, at: Size) -> List<VariantId?> {
  dispatcher.cases.map(tag => program.variables[program.functions[tag].parameters[at]].variant)
}

// It's none for plain data.
fn parameter_type(program: Program<Op>, dispatcher: Dispatcher, at: Size) -> VariantId? {
  variants = taken(program, dispatcher, at)
  if variants.all(variant => variant == variants[0]) { variants[0] } else { none }
}

fn returned(program: Program<Op>, tags: [target.Tag]) -> List<VariantId> {
  tags.filter_map(tag => program.functions[tag].returns)
}

// The variants that a backend would find for an expression, from the result's tables.
fn variants(program: Program<Op>, expr: Expr<Op>) -> List<VariantId> {
  match expr {
    :variable(id) => [id].filter_map(each => program.variables[each].variant)
    :primitive(op, arguments) => lisp.routes(op, arguments.size)
      .filter(route => route.to == :returned)
      .flat_map(route => match route.from {
        :argument(at) => variants(program, arguments[at])
        :store(name) => [name].filter_map(each => program.stores.get(each))
      })
    :record(tag, _) => [program.functions[tag].variant]
    :call(call) => match call.target {
      :direct(tag) => returned(program, [tag])
      :dispatcher(id) => returned(program, program.dispatchers[id].cases)
      :nowhere => []
    }
    :branch(_, yes, no) => variants(program, yes) + variants(program, no)
    :block(_, last) => variants(program, last)
  }
}

// For each argument of each dispatcher's call, its variants and the dispatcher's parameter.
fn passed(program: Program<Op>) -> List<(List<VariantId>, Dispatcher, Size)> {
  bodies(program).flat_map(parts).flat_map(expr => {
    :call(call) = expr else return []
    :dispatcher(id) = call.target else return []
    List.filled_by(
      call.arguments.size,
      at => (variants(program, call.arguments[at]), program.dispatchers[id], at),
    )
  })
}

fn given(argument: Str, is_lean: Bool) -> Program<Op> {
  text = """
    (do (let f (fn (x) 0)) (let g (fn (y) 0))
        (f (fn () 1)) (g (fn () 2))
        ((if 1 f g) {argument}))
    """

  rewritten(text, is_lean)
}

test "a dispatcher whose cases take different variants takes plain data" {
  program = given("0", each(false, true))
  expect program.dispatchers == [Dispatcher { cases: [0, 1] }]
  expect taken(program, program.dispatchers[0], 0) == [1, 2]
  expect parameter_type(program, program.dispatchers[0], 0) is none
  expect target_interpreter.run(program).ending == "0"
}

test "passing it a record joins those variants" {
  program = given("(fn () 3)", each(false, true))
  expect taken(program, program.dispatchers[0], 0) == [1, 1]
  expect program.variants[1].cases.map(case => case.tag) == [2, 3, 4]
  expect parameter_type(program, program.dispatchers[0], 0) == 1
  expect target_interpreter.run(program).ending == "0"
}

test "main's dispatchers are numbered before those of a body, even one that's written first" {
  text = """
    (do (let a (fn () 1)) (let b (fn () 2)) (let c (fn () 3))
        (let go (fn () ((if 1 a b))))
        (+ (go) ((if 1 b c))))
    """

  is_lean = each(false, true)
  program = rewritten(text, is_lean)
  expect program.dispatchers == [Dispatcher { cases: [1, 2] }, Dispatcher { cases: [0, 1] }]
  expect dispatchers_called(program.main) == [0]
  expect program.functions[3].body.map(dispatchers_called) == [1]
  expect ending(text, is_lean) == "3"
}

fn dispatchers_called(code: Expr<Op>) -> List<target.DispatcherId> {
  parts(code).filter_map(expr => {
    :call(call) = expr else return none
    if call.target is :dispatcher(id) { id } else { none }
  })
}

fn programs(seed: u64, is_lean: Bool) -> List<Program<Op>> {
  [typed.program(seed), mixed.program(seed)].map(
    tree => stored_functions.rewrite(tree, lisp.routes, is_lean)
  )
}

test "a dispatcher is only passed a record where all its cases take that variant" (
  seed: u64,
  is_lean: Bool,
) {
  for program in programs(seed, is_lean) {
    for (found, dispatcher, at) in passed(program) {
      for variant in found { expect parameter_type(program, dispatcher, at) == variant }
    }
  }
}

test "the cases of a dispatcher that return records all return one variant" (
  seed: u64,
  is_lean: Bool,
) {
  for program in programs(seed, is_lean) {
    for dispatcher in program.dispatchers {
      expect Set.of(returned(program, dispatcher.cases)).size <= 1
    }
  }
}

// Without this, a change to the generator could leave the tests above with little to compare.
test "the generated dispatchers take records, have cases that differ, and return records" {
  var given_records = 0, differing = 0, returning = 0
  for seed in 0..200 {
    program = stored_functions.rewrite(mixed.program(u64(seed)), lisp.routes)
    for (found, dispatcher, at) in passed(program) {
      given_records += Int(not found.is_empty())
      differing += Int(Set.of(taken(program, dispatcher, at).filter_map(each => each)).size > 1)
      returning += Int(returned(program, dispatcher.cases).size > 1)
    }
  }

  expect given_records >= 20 and differing >= 20 and returning >= 20
}
