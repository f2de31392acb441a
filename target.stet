// The programs that the package returns.

pub module

// Names a function literal, its record and the function that was made from it. Literals are
// numbered from 0 in the order that they begin in the source, so an outer one precedes its inner
// ones.
pub type Tag = Size

// Each binding in the source has its own id, so nothing is shadowed.
pub type VariableId = Size

// Where a tag came from.
pub data Origin {
  // The literal's label.
  label: Text,
  // The name that the literal was bound to, if it was the whole of a binding's value.
  name: Text?,
  // The nearest literal that it was written inside.
  parent: Tag?,
}
