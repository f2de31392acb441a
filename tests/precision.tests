// Compares the calls' targets and the variants with those of a textbook 0-CFA, which has no graph
// and shares nothing. It walks every body that's been called, again and again, until it learns
// nothing new.
import ./generators/typed
import ./support/lisp { Op }
import ../passes/capture
import ../passes/flow { Value }
import ../passes/resolve
import ../source
import ../stored_functions
import ../target

type Place = variable(Size) | returned(Size) | cells(Text) | callee(resolve.Site)

type Model {
  program: capture.Program<Op>,
  known: Map<Place, Set<Value>> = Map(),
  called: Set<Size> = Set(),
  // What each expression was found to give, in the latest round.
  given: List<Set<Value>> = [],
}

fn Model.new(tree: source.Expr<Op>) -> Model {
  var model = Model { program: capture.capture(resolve.resolve(tree), is_lean: false) }
  model.settle()
  model
}

fn Model.settle(edit self) {
  loop {
    before = (copy @known, copy @called)
    @given.clear()
    _ = @values(copy @program.main)
    for tag in @called.keys() {
      body = copy @program.functions[tag].body
      @learn(:returned(tag), @values(body))
    }

    if before == (@known, @called) { return }
  }
}

fn Model.learn(edit self, place: Place, values: Set<Value>) {
  @known.get_or_insert(place, Set()).add_all(values)
}

fn Model.at(self, place: Place) -> Set<Value> { @known.get(place) else Set() }

fn Model.values(edit self, expr: resolve.Expr<Op>) -> Set<Value> {
  values = @evaluate(expr)
  @given.push(values)
  values
}

fn Model.evaluate(edit self, expr: resolve.Expr<Op>) -> Set<Value> {
  match expr {
    :variable(variable) => @at(:variable(variable))
    :function(tag) => Set.of([Value.function(tag)])
    :primitive(op, arguments) =>
      @primitive(op, arguments.map(each => @values(each))).union(Set.of([Value.plain]))
    :call(site, callee, arguments) => {
      @learn(:callee(site), @values(callee))
      given = arguments.map(argument => @values(argument))
      var output = Set<Value>()
      for tag in @targets(site, given.size) {
        @called.add(tag)
        for i, values in given {
          @learn(:variable(@program.functions[tag].parameters[i]), values)
        }

        output.add_all(@at(:returned(tag)))
      }

      output
    }
    :branch(condition, yes, no) => {
      _ = @values(condition)
      @values(yes).union(@values(no))
    }
    :block(statements, last) => {
      for statement in statements {
        match statement {
          :bind(variable, value) => @learn(:variable(variable), @values(value))
          :run(effect) => _ = @values(effect)
        }
      }

      @values(last)
    }
  }
}

fn Model.primitive(edit self, op: Op, given: [Set<Value>]) -> Set<Value> {
  match op {
    :number(_) | :text | :add | :subtract | :multiply | :less => {}
    :print => return given[0]
    :select => return given[1].union(given[2])
    :get(kind) => return @at(:cells(kind))
    :cell(kind) => @learn(:cells(kind), given[0])
    :set(kind) => @learn(:cells(kind), given[1])
    :convert(from, to) => @learn(:cells(to), @at(:cells(from)))
    :list(kind) => for item in given { @learn(:cells(kind), item) }
    :get_or(kind) => return @at(:cells(kind)).union(given[2])
    :exchange(kind) => {
      @learn(:cells(kind), given[1])
      return @at(:cells(kind))
    }
  }

  Set()
}

fn Model.targets(self, site: resolve.Site, argument_count: Size) -> List<Size> {
  indexes(@program.functions.size).filter(tag => {
    @at(:callee(site)).has(:function(tag))
      and @program.functions[tag].parameters.size == argument_count
  })
}

fn indexes(count: Size) -> List<Size> { List.filled_by(count, i => i) }

// Whether each call in `after` has the targets that the model gives its counterpart in `before`.
fn Model.agrees(
  self,
  before: resolve.Expr<Op>,
  after: target.Expr<Op>,
  dispatchers: [target.Dispatcher],
) -> Bool {
  match (before, after) {
    (:variable(_), :variable(_)) | (:function(_), :record(_, _)) => true
    (:primitive(_, a), :primitive(_, b)) => @all_agree(a, b, dispatchers)
    (:branch(a, b, c), :branch(x, y, z)) => @all_agree([a, b, c], [x, y, z], dispatchers)
    (:block(a, last_a), :block(b, last_b)) => {
      parts_a = a.map(each => match each {
        :bind(_, part) | :run(part) => part
      }) + [last_a]

      parts_b = b.map(each => match each {
        :bind(_, part) | :run(part) => part
      }) + [last_b]

      @all_agree(parts_a, parts_b, dispatchers)
    }
    (:call(site, callee, arguments), :call(call)) => {
      tags = @targets(site, arguments.size)
      has_targets = match call.target {
        :nowhere => tags.is_empty()
        :direct(tag) => tags == [tag]
        :dispatcher(id) => tags.size > 1 and tags == dispatchers[id].cases
      }

      has_targets
        and call.needs_check == (@at(:callee(site)).size > tags.size)
        and @agrees(callee, call.record, dispatchers)
        and @all_agree(arguments, call.arguments, dispatchers)
    }
    else => false
  }
}

fn Model.all_agree(
  self,
  before: [resolve.Expr<Op>],
  after: [target.Expr<Op>],
  dispatchers: [target.Dispatcher],
) -> Bool {
  before.size == after.size
    and indexes(before.size).all(i => @agrees(before[i], after[i], dispatchers))
}

test "each call has exactly the targets that a textbook analysis finds" (seed: u64) {
  program = typed.program(seed)
  model = Model(program)
  rewritten = stored_functions.rewrite(program, lisp.routes)
  expect model.agrees(model.program.main, rewritten.main, rewritten.dispatchers)
  for tag, function in rewritten.functions {
    expect (function.body is not none) == model.called.has(tag)
    if function.body is some(after) {
      expect model.agrees(model.program.functions[tag].body, after, rewritten.dispatchers)
    }
  }
}

fn tags_in(values: Set<Value>) -> List<Size> {
  values.filter_map(value => if value is :function(tag) { tag } else { none })
}

// Starts with each tag alone, and joins those that one variable, store or expression can have.
fn Model.variants(self) -> List<List<Size>> {
  var labels = indexes(@program.functions.size)
  for values in @known.values() + @given {
    joined = tags_in(values).map(tag => labels[tag])
    lowest = joined.min() else continue
    labels = labels.map(label => if joined.has(label) { lowest } else { label })
  }

  Set.of(labels).map(label => indexes(labels.size).filter(tag => labels[tag] == label))
}

test "tags share a variant just when a textbook analysis finds that they must" (seed: u64) {
  program = typed.program(seed)
  model = Model(program)
  variants = stored_functions.rewrite(program, lisp.routes).variants
  expect variants.map(variant => variant.cases.map(case => case.tag)) == model.variants()
}

// The model only knows the places of the code that's called, and no other code is kept.
test "a place has a variant just when a textbook analysis finds a function there" (seed: u64) {
  program = typed.program(seed)
  model = Model(program)
  rewritten = stored_functions.rewrite(program, lisp.routes)
  for place, values in model.known {
    variant = match place {
      :variable(id) => rewritten.variables[id].variant
      :returned(tag) => rewritten.functions[tag].returns
      :cells(kind) => rewritten.stores.get(kind)
      :callee(_) => continue
    }

    expect variant == tags_in(values).first().map(tag => rewritten.functions[tag].variant)
  }
}
