import ../tests/support/lisp { Op, parse }

test "an origin has the literal's label, name and parent" {
  program = resolve(parse("(do (let add (fn (x)\n  (fn (y) (+ x y))))\n  (rec (again () add)) 1)"))
  expect program.functions.map(each => each.origin) == [
    Origin { label: "1:18", name: "add", parent: none },
    Origin { label: "2:7", name: none, parent: 0 },
    Origin { label: "3:15", name: "again", parent: none },
  ]
}

test "an origin's parent is the nearest literal that hasn't ended" {
  program = resolve(parse("(fn () (do (fn () (do (rec (f () (fn () 1))) 2)) (fn () 3)))"))
  expect program.functions.map(each => each.origin.parent) == [none, 0, 1, 2, 0]
}

fn refusal(text: Str) -> Text {
  program = parse(text)
  _ = resolve(program) catch e { return "{e}" }
  "accepted"
}

test refusal {
  "x"                                 => "the variable x isn't bound"
  "(do (do (let x 1) x) x)"           => "the variable x isn't bound"
  "(do (fn (x) x) x)"                 => "the variable x isn't bound"
  "(do (let f (fn () (f))) 1)"        => "the variable f isn't bound, in 1:16"
  "(fn () (fn () x))"                 => "the variable x isn't bound, in 1:12"
  "(fn () (do (fn () 1) x))"          => "the variable x isn't bound, in 1:5"
  "(fn (x y x) 1)"                    => "the name x is declared twice, in 1:5"
  "(do (rec (f () 1) (f () 2)) 1)"    => "the name f is declared twice"
  "(do (do (rec (f () 1)) 1) f)"      => "the variable f isn't bound"
  "(do (do (let x 1) (let x 2) x) x)" => "the variable x isn't bound"
  "(fn (x) (fn (x) x))"               => "accepted"
  "(do (rec ) 1)"                     => "accepted"
  "(do (let x 1) (let x 2) x)"        => "accepted"
}

test "nesting is refused just past its limit" {
  var program: source.Expr<Op> = :primitive(:number(1), [])
  for _ in 1..max_nesting { program = :block([], program) }
  expect resolve(program) succeeds
  expect resolve(:block([], program)) fails Invalid { problem: :too_deep, inside: none }
}
