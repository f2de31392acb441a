// Compares lean records with what a plain reading of the source gives, which shares nothing with
// the package, and compares the rest of the result with what's given without the option.
import ./generators/crowded
import ./generators/typed
import ./support/lisp { Op }
import ./support/rewriting { lean }
import ./support/source_interpreter
import ./support/target_interpreter
import ../source { Expr, Function }
import ../stored_functions
import ../target { Tag, VariableId }

// `around` has the literals that it's declared inside, and a helper has its literal's tag.
type Declared { name: Text, around: List<Tag>, helper: Tag? = none }
type Surroundings { scope: List<VariableId> = [], literals: List<Tag> = [] }

// By tag, `mentions` has the outer variables that a literal refers to, also from those inside it.
type Reader { variables: List<Declared> = [], mentions: List<Set<VariableId>> = [] }

fn Reader.expression(edit self, expr: Expr<Op>, around: Surroundings) {
  match expr {
    :variable(name) => {
      id = around.scope.last_where(each => @variables[each].name == name) else panic("unbound")
      for tag in around.literals {
        if not @variables[id].around.has(tag) { @mentions[tag].add(id) }
      }
    }
    :primitive(_, arguments) => for part in arguments { @expression(part, around) }
    :function(literal) => @literal(literal, around)
    :call(callee, arguments) => for part in [callee] + arguments { @expression(part, around) }
    :branch(condition, yes, no) => for part in [condition, yes, no] { @expression(part, around) }
    :block(statements, last) => {
      var inner = copy around
      for statement in statements { @statement(statement, edit inner) }
      @expression(last, inner)
    }
  }
}

fn Reader.statement(edit self, statement: source.Statement<Op>, edit around: Surroundings) {
  match statement {
    :bind(name, value) => {
      next_tag = @mentions.size
      @expression(value, around)
      id = @declare(name, edit around)
      if value is :function(_) { @variables[id].helper = next_tag }
    }
    :run(effect) => @expression(effect, around)
    :recursive(members) => {
      ids = members.map(((name, _)) => @declare(name, edit around))
      for i, (_, literal) in members {
        @variables[ids[i]].helper = @mentions.size
        @literal(literal, around)
      }
    }
  }
}

fn Reader.literal(edit self, literal: Function<Op>, around: Surroundings) {
  var inner = copy around
  inner.literals.push(@mentions.size)
  @mentions.push(Set())
  for name in literal.parameters { _ = @declare(name, edit inner) }
  @expression(literal.body, inner)
}

fn Reader.declare(edit self, name: Str, edit around: Surroundings) -> VariableId {
  around.scope.push(@variables.size)
  @variables.push(Declared { name, around: around.literals })
  @variables.size - 1
}

fn Reader.ids(self) -> List<VariableId> { List.filled_by(@variables.size, id => id) }

fn Reader.is_global(self, id: VariableId) -> Bool {
  @variables[id].helper is none
    and @variables[id].around.is_empty()
    and @mentions.any(each => each.has(id))
}

fn Reader.fields(self, tag: Tag) -> List<VariableId> {
  var tags: List<Tag> = [tag], at = 0
  while at < tags.size {
    for helper in @mentions[tags[at]].filter_map(id => @variables[id].helper) {
      tags.push_unique(helper)
    }

    at += 1
  }

  @ids().filter(id => {
    @variables[id].helper is none
      and tags.any(each => @mentions[each].has(id))
      and not @is_global(id)
  })
}

// The globals, and each tag's fields.
type Records = (List<VariableId>, List<List<VariableId>>)

fn records(tree: Expr<Op>) -> Records {
  program = lean(tree)
  (program.globals, program.functions.map(function => function.captures))
}

fn plain_records(tree: Expr<Op>) -> Records {
  var reader = Reader {}
  reader.expression(tree, Surroundings {})
  globals = reader.ids().filter(id => reader.is_global(id))
  (globals, List.filled_by(reader.mentions.size, tag => reader.fields(tag)))
}

// Each program is also put inside a literal, where its globals have to be fields.
fn trees(seed: u64) -> List<Expr<Op>> {
  [typed.program(seed), crowded.program(seed)].flat_map(body => {
    [body, :call(:function(Function { parameters: [], body }), [])]
  })
}

test "the globals and the lean records are those that a plain reading gives" (seed: u64) {
  for tree in trees(seed) { expect records(tree) == plain_records(tree) }
}

test "so are those of three recursive functions, whichever mention each other from inside" {
  for mentions in 0..(1 << 9) {
    members = List.filled_by(3, i => {
      siblings = [0, 1, 2].filter(j => ((mentions >> (3 * i + j)) & 1) == 1).map(j => "f{j}")
      "(f{i} (y) (fn () (do {siblings.join(" ")} y x{i})))"
    })

    tree = lisp.parse("(fn (x0 x1 x2) (do (rec {members.join(" ")}) 0))")
    expect (mentions, records(tree)) == (mentions, plain_records(tree))
  }
}

test "with lean records, any program runs the same primitives and ends the same way" (seed: u64) {
  for tree in trees(seed) {
    expect target_interpreter.run(lean(tree)) == source_interpreter.run(tree)
  }
}

test "a lean record's fields have different names, and the first of each keeps it" (seed: u64) {
  for program in trees(seed).map(lean) {
    for case in program.variants.flat_map(variant => variant.cases) {
      captured = program.functions[case.tag].captures.map(id => program.variables[id])
      expect case.fields.map(field => field.variant) == captured.map(each => each.variant)
      expect Set.of(case.fields.map(field => field.name)).size == captured.size
      for at, variable in captured {
        is_first = captured[..at].all(earlier => earlier.name != variable.name)
        expect (case.fields[at].name == variable.name) == is_first
      }
    }
  }
}

// Each call's target and check, in the order that they're written.
fn calls(expr: target.Expr<Op>) -> List<(target.Target, Bool)> {
  match expr {
    :variable(_) | :record(_, _) => []
    :primitive(_, arguments) => arguments.flat_map(calls)
    :call(call) =>
      [(call.target, call.needs_check)] + calls(call.record) + call.arguments.flat_map(calls)
    :branch(condition, yes, no) => calls(condition) + calls(yes) + calls(no)
    :block(statements, last) => statements.flat_map(statement => match statement {
      :bind(_, part) | :run(part) => calls(part)
    }) + calls(last)
  }
}

fn tags(variant: target.Variant) -> List<Tag> { variant.cases.map(case => case.tag) }

test "the option changes nothing that the analysis finds" (seed: u64) {
  for tree in trees(seed) {
    (after, before) = (lean(tree), stored_functions.rewrite(tree, lisp.routes))
    expect before.globals == []
    expect after.origins == before.origins and after.dispatchers == before.dispatchers
    expect after.variants.map(tags) == before.variants.map(tags)
    expect after.variables == before.variables
    expect after.stores == before.stores and after.returns == before.returns
    expect calls(after.main) == calls(before.main)
    for tag, function in after.functions {
      expect function.body.map(calls) == before.functions[tag].body.map(calls)
      expect function.returns == before.functions[tag].returns
    }
  }
}

// Without this, a change to the generator could leave the tests above with little to compare.
test "the generated programs have globals and renamed fields, and most run to their end" {
  var with_globals = 0, with_renamed = 0, finished = 0
  for seed in 0..100 {
    for program in trees(u64(seed)).map(lean) {
      fields = program.variants.flat_map(variant => variant.cases.flat_map(case => case.fields))
      with_globals += Int(not program.globals.is_empty())
      with_renamed += Int(fields.any(field => field.name.has('_')))
      finished += Int(target_interpreter.run(program).ending.to_int() is not none)
    }
  }

  expect with_globals >= 100 and with_renamed >= 40 and finished >= 250
}
