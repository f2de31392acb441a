// The programs that the package returns.

pub module

// Names a function literal, its record and the function that was made from it. Literals are
// numbered from 0 in the order that they begin in the source, so an outer one precedes its inner
// ones.
pub type Tag = Size

// Each binding in the source has its own id, so nothing is shadowed.
pub type VariableId = Size

// Where a tag came from.
pub data Origin {
  // The literal's label.
  label: Text,
  // The name that the literal was bound to, if it was the whole of a binding's value.
  name: Text?,
  // The nearest literal that it was written inside.
  parent: Tag?,
}

pub type VariantId = Size
pub type DispatcherId = Size

// Where a call goes.
pub type Target =
  | direct(Tag)
  | dispatcher(DispatcherId)
  // No function that takes this many arguments can arrive, so the call fails if it's reached.
  | nowhere

// Calls the function that has the record's tag. Calls with the same targets share a dispatcher.
pub data Dispatcher {
  // At least two, in rising order. They're all in one variant, and take as many arguments as each
  // other.
  cases: List<Tag>,
}
