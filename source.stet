// The programs that the package takes. P is your own type of primitive.
//
// Evaluation is strict and goes from left to right. Variables are lexically scoped and never
// change, so give a mutable one a cell that your primitives read and write.

pub module

pub type Expr<P: Owned> =
  | variable(Text)
  // A constant is a primitive with no arguments.
  | primitive(P, List<Expr<P>>)
  | function(Function<P>)
  // Evaluates the callee and then the arguments. After that it fails, unless the callee is a
  // function that takes that many.
  | call(Expr<P>, List<Expr<P>>)
  // A condition, what to evaluate if it's true, and what to evaluate if it isn't. Your language
  // says which values are true, and may stop at one that's neither.
  | branch(Expr<P>, Expr<P>, Expr<P>)
  // Runs the statements in order, and gives the value of the last expression.
  | block(List<Statement<P>>, Expr<P>)

// A name is in scope for the rest of its block, where it hides any earlier use of that name.
pub type Statement<P: Owned> =
  | bind(Text, Expr<P>)
  | run(Expr<P>)
  // Named functions that can refer to themselves and to each other.
  | recursive(List<(Text, Function<P>)>)

// A function literal. The label is yours, for a position in a file or the like. It comes back in
// the table of origins, and in any problem that's found in the function.
pub data Function<P: Owned> { parameters: List<Text>, body: Expr<P>, label: Text = "" }

// One way in which a primitive can pass on a function that it was given. A primitive that only
// computes has none. It may always return plain data, so that needs no route.
pub data Route { from: From, to: To }

// A store stands for all the places of one kind where primitives keep values, such as the items of
// every list. Whatever goes into a store is taken to come out wherever it's read, so the more
// finely you name your stores, the smaller the dispatchers will be.
pub type From = argument(Size) | store(Text)
pub type To = returned | store(Text)

// How many expressions may be nested inside each other, a limit that comes from the stack. A block
// counts as one level, however many statements it has.
pub const max_nesting = 4_096

pub type Problem =
  | unbound_variable(Text)
  // Two of a function's parameters, or two functions of a recursive group, have this name.
  | duplicate_name(Text)
  // A primitive has a route from this argument, and was given too few for that.
  | missing_argument(Size)
  | too_deep

// Why a program was refused, with the label of the nearest literal around the problem.
pub data Invalid { problem: Problem, inside: Text? }

Invalid is Shown {
  fn text(self) -> Text {
    what = match @problem {
      :unbound_variable(name) => "the variable {name} isn't bound"
      :duplicate_name(name) => "the name {name} is declared twice"
      :missing_argument(at) => "a primitive has a route from argument {at}, which it wasn't given"
      :too_deep => "expressions are nested more than {max_nesting} deep"
    }

    if @inside is some(label) and not label.is_empty() { "{what}, in {label}" } else { what }
  }
}
