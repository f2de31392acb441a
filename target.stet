// The programs that the package returns. No expression here makes a function or calls a value:
// there are only records, and calls of functions that are named by their tags.

pub module

// Names a function literal, its record and the function that was made from it. Literals are
// numbered from 0 in the order that they begin in the source, so an outer one precedes its inner
// ones.
pub type Tag = Size

// Each binding in the source has its own id, which no function binds twice. A function that
// captures a variable knows it by the same id.
pub type VariableId = Size

pub type DispatcherId = Size
pub type VariantId = Size

pub data Program<P: Owned> {
  main: Expr<P>,
  // The variant of any record that main gives.
  returns: VariantId?,
  // The variant of the records in each store, for those that can hold any.
  stores: Map<Text, VariantId>,
  // These two are by tag.
  functions: List<Function<P>>,
  origins: List<Origin>,
  // The rest are by their ids.
  dispatchers: List<Dispatcher>,
  variants: List<Variant>,
  variables: List<Variable>,
  // The variables that main binds and any body may read, even after their blocks have ended.
  // They're in the order that they were declared, and there are none without lean records.
  globals: List<VariableId> = [],
  // By tag, whether each of its case's fields needs a pointer. One does just when its variant is
  // the one that it's in, or holds that one through any chain of fields.
  boxed: List<List<Bool>> = [],
  // An order in which to declare the variants. Each comes once, after the variants of its unboxed
  // fields, and where several could come next, the lowest-numbered does.
  order: List<VariantId> = [],
}

// The cases that the source has too mean what they do there.
pub type Expr<P: Owned> =
  | variable(VariableId)
  | primitive(P, List<Expr<P>>)
  // Makes a record with this tag, whose fields are the values of these variables.
  | record(Tag, List<VariableId>)
  | call(Call<P>)
  | branch(Expr<P>, Expr<P>, Expr<P>)
  | block(List<Statement<P>>, Expr<P>)

pub type Statement<P: Owned> = bind(VariableId, Expr<P>) | run(Expr<P>)

// Evaluates the record and then the arguments, and passes them all to the target.
pub data Call<P: Owned> {
  target: Target,
  // Whether the record may turn out to be plain data, or to have a tag that isn't the target's. The
  // call then has to fail, after its arguments have been evaluated, as the source's call would. If
  // a route is missing, this check is all that keeps the target from running on another's record.
  needs_check: Bool,
  record: Expr<P>,
  arguments: List<Expr<P>>,
}

// What a literal's code becomes. A call binds the record's fields to the captures, and the
// arguments to the parameters. The body can use those, the globals and what it binds itself, and
// nothing else.
pub data Function<P: Owned> {
  // The variant that has this function's tag.
  variant: VariantId,
  captures: List<VariableId>,
  parameters: List<VariableId>,
  // The variant of any record that it returns.
  returns: VariantId?,
  // This is none if no call can reach the function.
  body: Expr<P>?,
}

// Any record that the variable holds is of this variant, and if that's none it never holds one. It
// may hold plain data either way. The name is the source's, so it needn't be unique.
pub data Variable { name: Text, variant: VariantId? }

// A new type, with a case for each of the tags that can end up in the same places. A field may be
// of the variant that it's in, as when one continuation captures another, and is then boxed.
pub data Variant { cases: List<Case> }

// A case's fields are its function's captures, and have different names from each other. Where two
// variables of one name meet in a lean record, the first keeps that name.
pub data Case { tag: Tag, fields: List<Variable> }

// Where a tag came from.
pub data Origin {
  // The literal's label.
  label: Text,
  // The name that the literal was bound to, if it was the whole of a binding's value.
  name: Text?,
  // The nearest literal that it was written inside.
  parent: Tag?,
}

// Where a call goes.
pub type Target =
  | direct(Tag)
  | dispatcher(DispatcherId)
  // No function that takes this many arguments can arrive, so the call fails if it's reached.
  | nowhere

// Calls the function that has the record's tag. Calls with the same targets share a dispatcher.
//
// Its cases may have different variants for a parameter, and it's then only passed plain data
// there. Those that return records all return one variant.
pub data Dispatcher {
  // At least two, in rising order. They're all in one variant, and take as many arguments as each
  // other.
  cases: List<Tag>,
}
