// Compares the layout with what a plain reading of the variants gives.
import random
import ./generators/typed
import ./support/lisp { Op }
import ./support/rewriting { rewritten }
import ./support/target_interpreter
import ../stored_functions
import ../target { Program, VariantId }

// Whether `from` is `to`, or holds it through any chain of fields.
fn leads_to(program: Program<Op>, from: VariantId, to: VariantId) -> Bool {
  var reached: List<VariantId> = [from], at = 0
  while at < reached.size {
    for case in program.variants[reached[at]].cases {
      for held in case.fields.filter_map(field => field.variant) { reached.push_unique(held) }
    }

    at += 1
  }

  reached.has(to)
}

fn plain_boxed(program: Program<Op>) -> List<List<Bool>> {
  var boxed = List.filled(program.functions.size, List<Bool>())
  for id, variant in program.variants {
    for case in variant.cases {
      boxed[case.tag] =
        case.fields.map(field => field.variant is some(held) and leads_to(program, held, id))
    }
  }

  boxed
}

// Takes the lowest variant that can be declared, again and again.
fn plain_order(program: Program<Op>) -> List<VariantId> {
  boxed = plain_boxed(program)
  var order = List<VariantId>()
  var left: List<VariantId> = List.filled_by(program.variants.size, id => id)
  while not left.is_empty() {
    at = left.find_where(id => program.variants[id].cases.all(case => {
      List.filled_by(case.fields.size, i => i).all(i => {
        held = case.fields[i].variant else return true
        boxed[case.tag][i] or order.has(held)
      })
    })) else panic("a variant has no finite size")

    order.push(left.remove(at))
  }

  order
}

fn has_plain_layout(program: Program<Op>) -> Bool {
  program.boxed == plain_boxed(program) and program.order == plain_order(program)
}

test "a field of its own variant is boxed, and one that only holds such a variant isn't" {
  program = rewritten(
    """
      (do (let later (fn (p) (fn () (p 5))))
          (let compose (fn (f g) (fn (x) (f (g x)))))
          (let inc (fn (x) (+ x 1)))
          (let dbl (fn (x) (* x 2)))
          ((later (compose (compose inc dbl) inc))))
      """,
    is_lean: each(false, true),
  )

  expect program.variants[3].cases.map(case => case.tag) == [3, 4, 5]
  expect program.variants[1].cases[0].fields == [target.Variable { name: "p", variant: 3 }]
  expect program.boxed == [[], [false], [], [true, true], [], []]
  expect program.order == [0, 2, 3, 1]
  expect target_interpreter.run(program).ending == "13"
}

test "variants that hold each other are both boxed" {
  program = rewritten(
    "(do (let a (fn (p) (fn () p))) (let b (fn (q) (fn (z) q))) (a (b (a 0))))",
    is_lean: each(false, true),
  )
  expect program.boxed == [[], [true], [], [true]]
  expect program.order == [0, 1, 2, 3]
}

test "a variant that has just become ready goes before a higher one that was waiting" {
  program = rewritten("(do (let a (fn (p) (fn () p))) (a (fn () 1)) (fn () 2))")
  expect program.order == [0, 2, 1, 3]
  expect rewritten("1").order == []
}

test "any program has the layout that a plain reading gives" (seed: u64, is_lean: Bool) {
  expect has_plain_layout(stored_functions.rewrite(typed.program(seed), lisp.routes, is_lean))
}

// Each of these makers returns a record of its own variant, with a field for each maker. Bit
// `count * i + j` says whether maker i is given one of maker j's records.
fn makers(count: Size, holds: u64) -> Text {
  fields = List.filled_by(count, j => "x{j}").join(" ")
  nothing = " 0".repeat(count)
  bindings = List.filled_by(count, i => "(let m{i} (fn ({fields}) (fn () (do {fields}))))")
  calls = List.filled_by(count, i => {
    arguments = List.filled_by(count, j => {
      if ((holds >> (count * i + j)) & 1) == 1 { "(m{j}{nothing})" } else { "0" }
    })

    "(m{i} {arguments.join(" ")})"
  })

  "(do {(bindings + calls).join(" ")})"
}

// Generated programs seldom have a long cycle.
test "three variants have the plain layout, whichever hold each other" {
  for holds in 0..(1 << 9) {
    expect (holds, has_plain_layout(rewritten(makers(3, u64(holds))))) == (holds, true)
  }
}

test "so do eight variants, with many links or with few" (seed: u64) {
  var rng = random.new(seed), holds = u64(0)
  for _ in 0..rng.below(24) { holds |= u64(1) << rng.below(64) }
  expect has_plain_layout(rewritten(makers(8, holds)))
}
