import ../tests/support/lisp

fn captured<P: Owned + Copy>(tree: source.Expr<P>) -> capture.Program<P> {
  capture.capture(resolve.resolve(tree), is_lean: false)
}

// What the program's value may be: the tags, and then a dot if it may be plain data.
fn outcomes(text: Str) -> Text {
  traced = trace(captured(lisp.parse(text)), lisp.routes)
  values = flow.solve(traced.graph).values[traced.output]
  tags = values.filter_map(value => if value is :function(tag) { tag } else { none }).sorted()
  tags.map(tag => "{tag}").join("") + if values.has(:plain) { "." } else { "" }
}

test "functions are followed through variables, branches, arguments and results" {
  expect outcomes("(+ 1 2)") == "."
  expect outcomes("(do (let f (fn () 1)) (let g f) g)") == "0"
  expect outcomes("(if (fn () 1) (fn () 2) (fn () 3))") == "12"
  expect outcomes("((fn (a b) b) (fn () 1) (fn () 2))") == "2"
  expect outcomes("(((fn (f) (fn () f)) (fn () 1)))") == "2"
  expect outcomes("(do (rec (f (g) (if 1 g (f (fn () 1))))) (f (fn () 2)))") == "12"
}

test "functions are followed along primitives' routes, and no others" {
  expect outcomes("(+ (fn () 1) 2)") == "."
  expect outcomes("(select (fn () 1) (fn () 2) (fn () 3))") == "12."
  expect outcomes("(do (cell.a (fn () 1)) (get.b (cell.b (fn () 2))))") == "1."
  expect outcomes("(do (let c (cell.a 0)) (let f (get.a c)) (set.a c (fn () 1)) f)") == "0."
  expect outcomes("(get.b (convert.a.b (cell.a (fn () 1))))") == "0."
}

// In this language, a primitive is just the list of its routes.
type Routed = source.Expr<List<Route>>

fn literal() -> Routed {
  :function(source.Function { parameters: [], body: :primitive([], []) })
}

fn keep(store: Str, take value: Routed) -> source.Statement<List<Route>> {
  :run(:primitive([Route { from: :argument(0), to: :store(store) }], [value]))
}

fn every_route() -> List<Route> {
  starts: List<source.From> = [:argument(0), :argument(1), :store("a"), :store("b")]
  ends: List<source.To> = [:returned, :store("a"), :store("b")]
  starts.flat_map(from => ends.map(to => Route { from, to }))
}

// Runs one primitive, after putting tag 0 in store a and tag 1 in store b. Its arguments are tags 2
// and 3. This gives what may then be returned, be in a, and be in b.
fn after_routes(routes: List<Route>) -> List<Set<flow.Value>> {
  program = Routed.block([keep("a", literal()), keep("b", literal())], :primitive(routes, [
    literal(),
    literal(),
  ]))

  traced = trace(captured(program), (own, _) => own)
  values = flow.solve(traced.graph).values
  [values[traced.output], values[traced.stores["a"]], values[traced.stores["b"]]]
}

// The same, by taking each route again and again.
fn after_routes_slowly(routes: [Route]) -> List<Set<flow.Value>> {
  var ends: List<Set<flow.Value>> = [
    Set.of([flow.Value.plain]),
    Set.of([flow.Value.plain, :function(0)]),
    Set.of([flow.Value.plain, :function(1)]),
  ]

  for _ in routes {
    for route in routes {
      sent = match route.from {
        :argument(at) => Set.of([flow.Value.function(2 + at)])
        :store(name) => copy ends[if name == "a" { 1 } else { 2 }]
      }

      match route.to {
        :returned => ends[0].add_all(sent)
        :store(name) => ends[if name == "a" { 1 } else { 2 }].add_all(sent)
      }
    }
  }

  ends
}

test "any three routes, in any order, carry what they should and nothing else" {
  for first in every_route() {
    for second in every_route() {
      for third in every_route() {
        routes: List<Route> = [first, second, third]
        expect (routes, after_routes(routes)) == (routes, after_routes_slowly(routes))
      }
    }
  }
}

test "nothing flows from a function that's never called, or through a call that doesn't fit" {
  expect outcomes("(do (let id (fn (x) x)) (fn () (id id)) (id 1))") == "."
  expect outcomes("(do (let c (cell.a 0)) (fn () (set.a c (fn () 1))) (get.a c))") == "."
  expect outcomes("((fn (x) x) 1 2)") == ""
}

test "calls of what's in one store share a node" {
  program = lisp.parse("(do (let c (cell.a 0)) (let f (get.a c)) (f 1) ((get.a c) 2))")
  expect trace(captured(program), lisp.routes).graph.calls.size == 1
}

test "a route from an argument that isn't there is refused" {
  program = captured(lisp.parse("(fn (c) (set.a c))"))
  expect trace(program, lisp.routes) fails Invalid { problem: :missing_argument(1), inside: "1:5" }
}

test "a refusal names the nearest literal, if there is one" {
  nested = captured(lisp.parse("(fn () (fn () (print)))"))
  expect trace(nested, lisp.routes) fails Invalid { inside: "1:12", .. }
  outside = captured(lisp.parse("(do (fn () 1) (print))"))
  expect trace(outside, lisp.routes) fails Invalid { inside: none, .. }
}

// How many values the solver keeps. That's most of the memory that a large program takes.
fn Traced.cost(self) -> Int { flow.solve(@graph).values.sum(values => values.size) }

fn cost(text: Str) -> Int { trace(captured(lisp.parse(text)), lisp.routes).cost() }
fn routed_cost(program: Routed) -> Int { trace(captured(program), (own, _) => own).cost() }

test "handlers that all call what's in one store cost no more each, however many there are" {
  callee = each("(get.a c)", "(print (get.a c))", "(get_or.a c 0 0)", "(if c (get.a c) 0)")
  handlers = "(set.a c (fn () ({callee})))".repeat(200)
  expect cost("(do (let c (cell.a 0)) {handlers} ({callee}))") <= 10 * 200
}

// An expression with no literal in it. The variables f and g are functions.
type Use =
  | f
  | g
  | number
  | get
  | get_or(Use)
  | set(Use)
  | print(Use)
  | select(Use, Use)
  | branch(Use, Use)
  | call(Use, Use)
  | named(Use)

fn written(use: Use) -> Text {
  match use {
    :f => "f"
    :g => "g"
    :number => "1"
    :get => "(get.a 0)"
    :get_or(other) => "(get_or.a 0 0 {written(other)})"
    :set(value) => "(set.a 0 {written(value)})"
    :print(value) => "(print {written(value)})"
    :select(a, b) => "(select 0 {written(a)} {written(b)})"
    :branch(a, b) => "(if 0 {written(a)} {written(b)})"
    :call(callee, argument) => "({written(callee)} {written(argument)})"
    :named(value) => "(do (let v {written(value)}) v)"
  }
}

test "an expression with no literal costs nothing more when it's written again" (use: Use) {
  start = "(let f (fn (x) x)) (let g (fn (x) x)) (cell.a f)"
  expect cost("(do {start} {written(use)} {written(use)})") == cost("(do {start} {written(use)})")
}

test "a choice among many functions costs no more for each, however many there are" {
  routes = List.filled_by(200, at => Route { from: :argument(at), to: :returned })
  expect routed_cost(:primitive(routes, List.filled(200, literal()))) <= 3 * 200

  var ladder = literal()
  for _ in 1..200 { ladder = :branch(:primitive([], []), literal(), ladder) }
  expect routed_cost(ladder) <= 3 * 200
}

// The ways to give one of several literals. A switch is a primitive that returns any argument.
type Choice = one | branch(Choice, Choice) | block(Choice) | switch(List<Choice>)

fn tree(choice: Choice) -> Routed {
  match choice {
    :one => literal()
    :branch(a, b) => :branch(:primitive([], []), tree(a), tree(b))
    :block(last) => :block([], tree(last))
    :switch(cases) => :primitive(
      List.filled_by(cases.size, at => Route { from: :argument(at), to: :returned }),
      cases.map(tree),
    )
  }
}

// What's needed: each literal, or a switch's plain data, is kept once for itself, once for the
// whole choice, and once for each primitive's argument that it's in.
fn needed_cost(choice: Choice, switches_around: Int = 0) -> Int {
  match choice {
    :one => 2 + switches_around
    :branch(a, b) => needed_cost(a, switches_around) + needed_cost(b, switches_around)
    :block(last) => needed_cost(last, switches_around)
    :switch(cases) =>
      1 + switches_around + cases.sum(case => needed_cost(case, switches_around + 1))
  }
}

test "no value is kept for a part of a choice, unless that's a primitive's argument" (
  choice: Choice,
) {
  // One more is for plain data itself.
  expect routed_cost(tree(choice)) <= needed_cost(choice) + 1
}
