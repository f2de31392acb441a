# Notes

## Rules that must always hold
1. The rewritten program has no function values in it.
2. It gives the same result as my program, and runs the same primitives in the same order, even up to a failure. It tests the same conditions, on the same values, and in the same order among its primitives and calls. That holds with lean records too, where no global is read before it's bound.
3. A dispatcher covers every function that can reach its call and takes that many arguments.
4. A dispatcher has no case for a function that the analysis doesn't find there, and a call with one such target is a direct call.
5. Every function literal has one tag, in one variant, and I can look up where it came from.
6. Without lean records, a record holds the values that its function refers to, and no others. A member of a recursive group holds no member of that group. It makes afresh those that it mentions, itself included, and holds what they need.
7. A lean record holds the outer variables that its function refers to, also from literals inside it, and the fields of each outer helper that it mentions. It holds no helper, no global, nothing twice and nothing else.
8. A program has the same tags, origins, tags in each variant, targets, checks and dispatchers with lean records as without. The same functions have bodies, and the same programs are refused.
9. If I declare the variants in the given order, with pointers for just the boxed fields, each has a finite size and needs only earlier ones by value.
10. With lean records, and only then, empty records are kept out of variables. One replaces the callee of a direct call that needs no check, if that callee is a variable or a literal. A helper with an empty record is then bound just where it's still read, with main and each body counted separately, and any use of its variable is a read. A function that's left with no helper to make afresh has no block for that. Nothing else is dropped, not even that helper's row in the table of variables.
11. A dispatcher is only passed a record where all its cases take that record's variant, and those of its cases that return records all return one variant.

## Other rules
- A function that no call can reach keeps its tag, its case and its origin. Mistakes inside it are still refused. Its variables and its result may have variants, though they never hold anything.
- The source is untyped, so a call that no function can fit isn't refused, since it may never run. Its target is `nowhere`, and it fails if it's reached.
- A function with the wrong number of parameters gets no case, and doesn't stop a call from being direct.
- A function makes records afresh once, as it begins, in the order that it first mentions them. The function that declares a helper, or main, uses the binding where it's declared.
- A field that has to be renamed gets its variable's id, as in `x_3`, and then underscores until no other field there has that name. The table of variables keeps the source's names.
- The listing has the variants in the order of their numbers.
- Two tags share a variant only if one variable, store or expression can have both, or other tags link them that way. Being passed to calls that go `nowhere` doesn't join them.
- Both arms of a branch are taken to be possible, whatever its condition.
- Any primitive may return plain data, so a call of what a primitive returned always needs a check.
