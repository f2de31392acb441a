// Writes a rewritten program as text for people to read.
//
// `add#1` is tag 1, whose literal was named add, and `n.2` is variable 2. A record's fields are in
// square brackets, and a call that needs a check has a question mark. `k: box V1` is a field of
// variant 1 that needs a pointer.

pub module

import ./target { Call, Expr, Program, Tag, VariableId, VariantId }

// `show` gives a primitive's name. Functions that are never called have no code to list.
pub fn text<P: Owned>(program: Program<P>, show: fn(P) -> Text) -> Text {
  var writer = Writer { program }
  for id, variant in program.variants { writer.variant(id, variant) }
  for id, dispatcher in program.dispatchers {
    cases = dispatcher.cases.map(tag => writer.tag(tag))
    writer.out.add("dispatcher D{id} = {cases.join(" | ")}\n")
  }

  for id in program.globals {
    held = program.variables[id].variant.map(variant => ": V{variant}") else ""
    writer.out.add("global {writer.variable(id)}{held}\n")
  }

  for tag, function in program.functions {
    body = function.body else continue
    writer.out.add(
      "fn {writer.record(tag, function.captures)}({writer.variables(function.parameters)}) = "
    )
    writer.expression(body, show)
    writer.out.add("\n")
  }

  writer.out.add("main = ")
  writer.expression(program.main, show)
  writer.out + "\n"
}

type Writer<P: Owned> { program: read Program<P>, out: Text = "", indent: Size = 0 }

fn Writer.variant(edit self, id: VariantId, variant: target.Variant) {
  cases = variant.cases.map(case => @case(case))
  @out.add("variant V{id} = {cases.join(" | ")}\n")
}

fn Writer.case(self, case: target.Case) -> Text {
  fields = List.filled_by(case.fields.size, at => {
    // A program that its caller built may have no layout.
    field_text(case.fields[at], is_boxed: @program.boxed.get(case.tag)?.get(at) == true)
  })

  "{@tag(case.tag)}[{fields.join(", ")}]"
}

fn field_text(field: target.Variable, is_boxed: Bool) -> Text {
  id = field.variant else return field.name
  if is_boxed { "{field.name}: box V{id}" } else { "{field.name}: V{id}" }
}

// allow(may-not-terminate): each call is on a part of the tree, whose depth `rewrite` has limited.
fn Writer.expression(edit self, expr: Expr<P>, show: fn(P) -> Text) {
  match expr {
    :variable(id) => @out.add(@variable(id))
    :primitive(primitive, arguments) => {
      @out.add(show(primitive))
      if not arguments.is_empty() {
        @out.add("(")
        @expression(arguments[0], show)
        @other_arguments(arguments[1..], show)
      }
    }
    :record(tag, fields) => @out.add(@record(tag, fields))
    :call(call) => {
      @out.add("{@callee(call)}(")
      @expression(call.record, show)
      @other_arguments(call.arguments, show)
    }
    :branch(condition, yes, no) => {
      @out.add("(if ")
      @expression(condition, show)
      @out.add(" then ")
      @expression(yes, show)
      @out.add(" else ")
      @expression(no, show)
      @out.add(")")
    }
    :block(statements, last) => @block(statements, last, show)
  }
}

fn Writer.other_arguments(edit self, arguments: [Expr<P>], show: fn(P) -> Text) {
  for argument in arguments {
    @out.add(", ")
    @expression(argument, show)
  }

  @out.add(")")
}

fn Writer.block(edit self, statements: [target.Statement<P>], last: Expr<P>, show: fn(P) -> Text) {
  @out.add("\{")
  @indent += 1
  for statement in statements {
    @new_line()
    match statement {
      :bind(id, value) => {
        @out.add("let {@variable(id)} = ")
        @expression(value, show)
      }
      :run(effect) => @expression(effect, show)
    }
  }

  @new_line()
  @expression(last, show)
  @indent -= 1
  @new_line()
  @out.add("}")
}

fn Writer.new_line(edit self) { @out.add("\n" + "  ".repeat(@indent)) }

fn Writer.callee(self, call: Call<P>) -> Text {
  name = match call.target {
    :direct(tag) => @tag(tag)
    :dispatcher(id) => "D{id}"
    :nowhere => "nowhere"
  }

  if call.needs_check { name + "?" } else { name }
}

fn Writer.record(self, tag: Tag, fields: [VariableId]) -> Text {
  "{@tag(tag)}[{@variables(fields)}]"
}

fn Writer.tag(self, tag: Tag) -> Text { "{@program.origins[tag].name else ""}#{tag}" }
fn Writer.variable(self, id: VariableId) -> Text { "{@program.variables[id].name}.{id}" }
fn Writer.variables(self, ids: [VariableId]) -> Text { ids.map(id => @variable(id)).join(", ") }
