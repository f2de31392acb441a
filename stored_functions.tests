import ./tests/generators/typed
import ./tests/support/lisp { Op }
import ./tests/support/rewriting { ending, rewritten }
import ./tests/support/source_interpreter
import ./tests/support/target_interpreter

test "a literal becomes a record of what it captures, and its call becomes direct" {
  program = rewritten("(do (let n 1) ((fn (x) (+ x n)) n))")
  call = target.Call<Op> {
    target: :direct(0),
    needs_check: false,
    record: :record(0, [0]),
    arguments: [:variable(0)],
  }

  expect program.main == :block([:bind(0, :primitive(:number(1), []))], :call(call))
  expect program.functions == [
    target.Function {
      variant: 0,
      captures: [0],
      parameters: [1],
      returns: none,
      body: :primitive(:add, [:variable(1), :variable(0)]),
    },
  ]
  expect program.origins == [target.Origin { label: "1:20", name: none, parent: none }]
  expect program.dispatchers.is_empty()
}

test "two records of one literal keep their own values" {
  expect ending(
    "(do (let adder (fn (n) (fn (x) (+ x n)))) (let a (adder 1)) (let b (adder 20)) (a (b 300)))"
  ) == "321"
}

test "a captured variable isn't confused with a later one of the same name" {
  expect ending("(do (let x 1) (rec (f () (g)) (g () x)) (let x 20) ((fn (x) (+ x (f))) 300))")
    == "301"
}

test "functions that call each other keep what they captured" {
  expect ending("""
    (do (let yes 10) (let no 20)
        (rec (even (n) (if n (odd (- n 1)) yes)) (odd (n) (if n (even (- n 1)) no)))
        (+ (even 7) (even 8)))
    """)
    == "30"
}

test "a continuation can hold another of its own kind" {
  expect ending(
    "(do (rec (sum (n k) (if n (sum (- n 1) (fn (rest) (k (+ n rest)))) (k 0)))) (sum 10 (fn (x) x)))"
  ) == "55"
}

test "a function can be applied to itself" {
  expect ending("((fn (f) (f f 4)) (fn (again n) (if n (+ n (again again (- n 1))) 0)))") == "10"
  expect ending("((fn (f) (f f)) (fn (f) (f f)))") == "out_of_calls"
}

test "a function that's stored later is still covered" {
  expect ending("""
    (do (let hook (cell.a (fn () 1)))
        (let fire (fn () ((get.a hook))))
        (let first (fire))
        (set.a hook (fn () 20))
        (+ first (fire)))
    """)
    == "21"
}

test "each of the functions that a primitive was given can be called, however many there are" {
  position = each(0..3)
  items = "(list.a (fn () 0) (fn () 1) (fn () 2))"
  expect ending("((get_or.a {items} {position} 9))") == "{position}"
}

test "a primitive can return either its argument or what's in a store" {
  expect ending("((get_or.a (cell.a (fn () 1)) 0 (fn () 2)))") == "1"
  expect ending("((get_or.a (cell.a (fn () 1)) 5 (fn () 2)))") == "2"
}

test "a primitive can both keep a function and return one" {
  expect ending("(do (let c (cell.a (fn () 1))) (+ ((exchange.a c (fn () 20))) ((get.a c))))")
    == "21"
}

test "a direct call still evaluates its callee, and before its arguments" {
  program = rewritten("((do 1 (fn (a b) 4)) 2 3)")
  expect program.main is :call(call) and call.target == :direct(0)
  expect target_interpreter.run(program).steps
    == ["number(1) ", "number(2) ", "number(3) ", "call 1:12", "number(4) "]
}

test "a bad call still fails, after its arguments" {
  expect ending("(1 (print 2))") == "bad_call"
  expect ending("((if 0 (fn (x) x) 1) (print 2))") == "bad_call"
  expect ending("((if 0 (fn (x) x) (fn () 1)) (print 2))") == "bad_call"
  expect ending("((if 0 (if 0 (fn (x) x) (fn (y) y)) (fn () 1)) (print 2))") == "bad_call"
}

test "a function that's never called keeps its tag and loses its body" {
  program = rewritten("(do (let apply (fn (f) (f))) (fn () (apply (fn () 1))) (apply (fn () 2)))")
  expect program.functions.map(function => function.body is not none) == [true, false, false, true]
  expect program.origins.size == 4 and program.dispatchers.is_empty()
}

test "any program runs the same primitives in the same order, and ends the same way" (seed: u64) {
  for offset in 0..5 {
    program = typed.program(seed +% u64(offset))
    expect target_interpreter.run(rewrite(program, lisp.routes)) == source_interpreter.run(program)
  }
}

test "a refusal says what's wrong, and where" {
  missing = Invalid { problem: :missing_argument(0), inside: "1:5" }
  expect rewrite(lisp.parse("(fn () (print))"), lisp.routes) fails Invalid {
    problem: :missing_argument(0),
    inside: "1:5",
  }

  expect "{missing}" == "a primitive has a route from argument 0, which it wasn't given, in 1:5"
  expect "{Invalid { problem: :too_deep, inside: "" }}"
    == "expressions are nested more than 4096 deep"
}

test "a name's mistake is found before a route's, and a route's in main before one in a body" {
  is_lean = each(false, true)
  expect rewritten("(do (print) x)", is_lean) fails Invalid {
    problem: :unbound_variable("x"),
    inside: none,
  }

  expect rewritten("(do (fn () (print)) (set.a 0))", is_lean) fails Invalid {
    problem: :missing_argument(1),
    inside: none,
  }
}

fn variant_tags(text: Str) -> Text {
  "{rewritten(text).variants.map(variant => variant.cases.map(case => case.tag))}"
}

test "tags share a variant only if they can reach the same place, or are linked by some that can" {
  expect variant_tags("1") == "[]"
  expect variant_tags("(+ ((fn () 1)) ((fn () 2)))") == "[[0], [1]]"
  expect variant_tags("(do (cell.a (fn () 1)) (cell.b (fn () 2)) (cell.a (fn () 3)) 0)")
    == "[[0, 2], [1]]"
  expect variant_tags("(do (let a (fn () 1)) (let b (fn () 2)) (if 1 a b) (if 1 b (fn () 3)))")
    == "[[0, 1, 2]]"
  expect variant_tags("(do (let a (fn () 1)) (let b (fn () 2)) (fn () (if 1 a b)))")
    == "[[0], [1], [2]]"
}

test "tags don't meet by being passed to different calls that go nowhere" {
  expect variant_tags("""
    (do (let hook (cell.a 0)) (let a (fn () 1)) (let b (fn (x) x))
        (if (get.a hook) ((get.a hook) a) 0)
        (if (get.a hook) ((get.a hook) b) 0)
        (+ (a) (b 2)))
    """)
    == "[[0], [1]]"

  expect variant_tags("(do (1 (fn () 1)) (2 (fn () 2)))") == "[[0], [1]]"
  expect variant_tags("(do (let f (fn () 0)) (f (fn () 1)) (f (fn () 2)))") == "[[0], [1], [2]]"

  // Here they do meet, in the parameter.
  expect variant_tags("(do (let f (fn (x) 0)) (f (fn () 1)) (f (fn () 2)))") == "[[0], [1, 2]]"
}

test "a case's fields have the captures' names and variants" {
  program =
    rewritten("(do (rec (sum (n k) (sum n (fn (rest) (k (+ n rest)))))) (sum 1 (fn (x) x)))")
  expect program.variants[1].cases == [
    target.Case {
      tag: 1,
      fields: [
        target.Variable { name: "n", variant: none },
        target.Variable { name: "k", variant: 1 },
      ],
    },
    target.Case { tag: 2, fields: [] },
  ]
}

test "every tag is in just one variant, and so are a dispatcher's cases" (seed: u64) {
  program = rewrite(typed.program(seed), lisp.routes)
  var tags = List<target.Tag>()
  for id, variant in program.variants {
    for case in variant.cases {
      tags.push(case.tag)
      function = program.functions[case.tag]
      expect function.variant == id
      expect case.fields == function.captures.map(capture => program.variables[capture])
      expect Set.of(case.fields.map(field => field.name)).size == case.fields.size
    }
  }

  expect tags.size == program.functions.size and Set.of(tags).size == tags.size
  for dispatcher in program.dispatchers {
    expect Set.of(dispatcher.cases.map(tag => program.functions[tag].variant)).size == 1
  }
}

// Without this, a change to the generator could leave the tests above with little to compare.
test "the generated programs have dispatchers, and end in every way" {
  var endings = Map<Text, Int>(), with_dispatchers = 0
  for seed in 0..200 {
    program = rewrite(typed.program(u64(seed)), lisp.routes)
    run = target_interpreter.run(program)
    endings.increment(if run.ending.to_int() is none { run.ending } else { "number" })
    with_dispatchers += Int(not program.dispatchers.is_empty())
  }

  expect endings["number"] >= 100 and with_dispatchers >= 80
  expect ["bad_call", "bad_primitive", "out_of_calls"].all(each => endings.has(each))
}

test "members of a group that all call each other hold every variable, or none if they're lean" {
  is_lean = each(false, true)
  ids = List.filled_by(20, i => Size(i))
  bindings = ids.map(i => "(let y{i} 0)").join(" ")
  members = ids.map(i => "(f{i} (x) (+ {ids.map(j => "(f{j} y{i})").join(" ")}))").join(" ")
  program = rewritten("(do {bindings} (rec {members}) (f0 0))", is_lean)
  expect program.functions.size == 20
  expect program.globals == if is_lean { ids } else { [] }
  for function in program.functions {
    expect function.captures == if is_lean { [] } else { ids }
    body = function.body else panic("every member is called")
    :primitive(_, calls) = (if body is :block(_, last) { last } else { body })
      else panic("a member's body is a primitive")
    expect calls.size == 20
    for tag, each_call in calls {
      expect each_call is :call(call) and call.target == :direct(tag) and not call.needs_check
    }
  }
}
