// What a rewritten program means. This interpreter has no closures, and a function sees only its
// record, its arguments and the globals. It panics if the program breaks a promise that target.stet
// makes.
import ./lisp { Op }
import ./machine { Machine, Run, Stop, Value }
import ../../target { Call, Expr, Program, Tag, VariableId, VariantId }

type Record { tag: Tag, fields: Frozen<List<Value<Record>>> }
type Frame = Map<VariableId, Value<Record>>

type Interpreter {
  program: read Program<Op>,
  checks_variants: Bool,
  machine: Machine<Record> = Machine {},
  globals: Frame = Map(),
}

// The variants are only promised if the routes were complete.
pub fn run(program: Program<Op>, checks_variants: Bool = true) -> Run {
  var interpreter = Interpreter { program, checks_variants }, frame = Frame()
  value = interpreter.evaluate(program.main, edit frame) catch e {
    return Run { steps: interpreter.machine.steps, ending: "{e}" }
  }

  interpreter.check_variant(value, program.returns)
  Run { steps: interpreter.machine.steps, ending: value.describe() }
}

fn Interpreter.evaluate(edit self, expr: Expr<Op>, edit frame: Frame) -> Value<Record> {
  match expr {
    :variable(variable) if @program.globals.has(variable) =>
      @globals.get(variable) else panic("a global was read before it was bound")
    :variable(variable) => frame[variable]
    :primitive(op, arguments) => {
      values = arguments.map(argument => @evaluate(argument, edit frame))
      output = @machine.apply(op, values)
      if op is :get(kind) { @check_variant(output, @program.stores.get(kind)) }
      output
    }
    :record(tag, fields) =>
      :function(Record { tag, fields: Frozen.of(fields.map(id => frame[id])) })
    :call(call) => @call(call, edit frame)
    :branch(condition, yes, no) => {
      tested = @evaluate(condition, edit frame)
      @evaluate(if @machine.branch(tested) { yes } else { no }, edit frame)
    }
    :block(statements, last) => {
      for statement in statements {
        match statement {
          :bind(variable, value) => {
            bound = @evaluate(value, edit frame)
            @bind(edit frame, variable, bound)
          }
          :run(effect) => _ = @evaluate(effect, edit frame)
        }
      }

      @evaluate(last, edit frame)
    }
  }
}

fn Interpreter.call(edit self, call: Call<Op>, edit frame: Frame) -> Value<Record> {
  called = @evaluate(call.record, edit frame)
  arguments = call.arguments.map(argument => @evaluate(argument, edit frame))
  cases: List<Tag> = match call.target {
    :direct(tag) => [tag]
    :dispatcher(id) => @program.dispatchers[id].cases
    :nowhere => []
  }

  if called is :function(record) and cases.has(record.tag) { return @enter(record, arguments) }
  if not call.needs_check {
    panic("a call with no check got something that isn't its target")
  }

  fail Stop.bad_call
}

fn Interpreter.enter(edit self, record: Record, arguments: [Value<Record>]) -> Value<Record> {
  @machine.enter(@program.origins[record.tag].label)
  function = copy @program.functions[record.tag]
  body = function.body else panic("a function with no body was called")
  if record.fields.size != function.captures.size { panic("a record has the wrong fields") }
  if arguments.size != function.parameters.size { panic("a target doesn't fit its call") }

  var frame = Frame()
  for i, variable in function.captures { @bind(edit frame, variable, record.fields[i]) }
  for i, variable in function.parameters { @bind(edit frame, variable, arguments[i]) }
  output = @evaluate(body, edit frame)
  @check_variant(output, function.returns)
  output
}

fn Interpreter.bind(edit self, edit frame: Frame, variable: VariableId, value: Value<Record>) {
  @check_variant(value, @program.variables[variable].variant)
  edit place = if @program.globals.has(variable) { @globals } else { frame }
  if place.put(variable, value) is not none { panic("a variable is bound twice") }
}

fn Interpreter.check_variant(self, value: Value<Record>, variant: VariantId?) {
  if not @checks_variants { return }
  :function(record) = value else return
  id = variant else panic("a record is in a place that has no variant")
  case = @program.variants[id].cases.first_where(each => each.tag == record.tag)
    else panic("a record is in a place of another variant")
  if case.fields.size != record.fields.size { panic("a record doesn't have its case's fields") }
}
