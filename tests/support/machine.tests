// Runs the test language's primitives, for an interpreter whose functions are of type F.
import ./lisp { Op }

pub type Value<F: Owned> = number(Int) | text | cell(Text, Int) | function(F)
pub type Stop = bad_call | bad_condition | bad_primitive | out_of_calls

// All that can be seen of a run: each primitive with its arguments, each condition and each
// function that's entered, and then how it ended.
pub data Run { steps: List<Text>, ending: Text }

pub data Machine<F: Owned> {
  cells: List<List<Value<F>>> = [],
  steps: List<Text> = [],
  calls_left: Int = 300,
}

fn Value.is_true(self) -> Bool { self is not :number(0) }

pub fn Value.describe(self) -> Text {
  match self {
    :number(n) => "{n}"
    :text => "text"
    :cell(kind, at) => "{kind}#{at}"
    :function(_) => "function"
  }
}

// Cells and functions count as true, so that untyped programs get far.
pub fn Machine.branch(edit self, condition: Value<F>) -> Bool {
  @steps.push("if {condition.describe()}")
  if condition is :text { fail Stop.bad_condition }
  condition.is_true()
}

// A generated program may never end, so both interpreters stop it at the same call.
pub fn Machine.enter(edit self, label: Str) {
  @steps.push("call {label}")
  if @calls_left == 0 { fail Stop.out_of_calls }
  @calls_left -= 1
}

pub fn Machine.apply<F: Owned + Copy>(edit self, op: Op, arguments: [Value<F>]) -> Value<F> {
  @steps.push("{op} {arguments.map(argument => argument.describe()).join(" ")}")
  match (op, arguments) {
    (:number(n), []) => :number(n)
    (:text, []) => :text
    (:add, [:number(a), :number(b)]) => :number(a +% b)
    (:subtract, [:number(a), :number(b)]) => :number(a -% b)
    (:multiply, [:number(a), :number(b)]) => :number(a *% b)
    (:less, [:number(a), :number(b)]) => :number(Int(a < b))
    (:print, [value]) => value
    (:select, [condition, a, b]) => if condition.is_true() { a } else { b }
    (:cell(kind), [value]) => @new_cell(kind, [value])
    (:get(wanted), [:cell(kind, at)]) if kind == wanted => @cells[at][0]
    (:set(wanted), [:cell(kind, at), value]) if kind == wanted => {
      @cells[at][0] = value
      :number(0)
    }
    (:convert(from, to), [:cell(kind, at)]) if kind == from => @new_cell(to, @cells[at])
    (:list(kind), [_, ..]) => @new_cell(kind, arguments)
    (:get_or(wanted), [:cell(kind, at), :number(position), other]) if kind == wanted =>
      @cells[at].get(position) else other
    (:exchange(wanted), [:cell(kind, at), value]) if kind == wanted =>
      replace(edit @cells[at][0], value)
    else => fail Stop.bad_primitive
  }
}

fn Machine.new_cell(edit self, kind: Str, take values: List<Value<F>>) -> Value<F> {
  @cells.push(values)
  :cell(kind, @cells.size - 1)
}
