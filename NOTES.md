# Notes

## Open questions about the spec
- **Is the source typed?** SPEC.md doesn't say, so it isn't. The variants are worked out from the flow of functions, and a call of something that isn't a function fails at run time in both programs.
- **What may a primitive do with a function?** It may keep it and hand it back, and its user says how. It may not call it, compare it or look inside it, and the package can't check that.
- **What is a "possible target"?** Which functions really reach a call is undecidable. We take those that the analysis finds, with one answer for each variable, whoever the caller is (0-CFA).
- **How does a dispatcher cover a function with the wrong number of parameters?** By the call's check, which fails as the source would. Such a function gets no case, and doesn't stop a call from being direct.

## Rules that must always hold
1. The rewritten program has no function values in it.
2. It gives the same result as my program, and runs the same primitives in the same order, even up to a failure. It tests the same conditions, on the same values, and in the same order among its primitives and calls. That holds with lean records too, where no global is read before it's bound.
3. A dispatcher covers every function that can reach it.
4. A dispatcher has no case for a function that can't flow to it, and a call with one possible target is a direct call.
5. Every function literal has one tag, in one variant, and I can look up where it came from.
6. Without lean records, a record holds the values that its function refers to, and no others.
7. A lean record holds the outer variables that its function refers to, also from literals inside it, and the fields of each outer helper that it mentions. It holds no helper, no global, nothing twice and nothing else.
8. Lean records don't change the tags, the origins, the tags in each variant, calls' targets and checks, the dispatchers, which functions have bodies, or what's refused.
9. If I declare the variants in the given order, with pointers for just the boxed fields, each has a finite size and needs only earlier ones by value.
10. With lean records, no helper with an empty record is bound where nothing reads it, and whatever is read is still bound. Without them, no callee is replaced and no binding is left out.
11. A dispatcher is only passed a record where all its cases take that record's variant, and those of its cases that return records all return one variant.

## Other rules
- A function that no call can reach keeps its tag, its case and its origin, and has no body. Mistakes inside it are still refused. Its variables and its result may have variants, though they never hold anything.
- A call that no function can fit isn't refused, since it may never run. Its target is `nowhere`.
- A recursive function begins by making new records for the members of its group that it mentions, itself included, so no record holds itself. It captures what those members need. A group doesn't share a record.
- With lean records, a function makes an outer helper's record once, as it begins, and not at each mention. The function that declares a helper, or main, uses the binding where it's declared.
- With lean records, a direct call of a function with no fields has the empty record in place of its callee, if it needs no check and the callee is just a variable or a literal. Any other callee stays, since a primitive or a call has to run, a branch may fail, and a block may bind a global.
- A helper with an empty record is then bound only in the code that still reads it, with main and each body counted separately. Any use of its variable is a read, even in a callee that stays, or in a statement whose value is thrown away.
- A function that's left with no helper to make afresh has no block for that. The source's blocks, other bindings, records' fields and the globals all stay, even if they're empty or unread.
- A helper that's bound nowhere keeps its id and its variant in the table of variables.
- A record's fields are in the order that their variables were declared.
- A case's fields have different names. Where two variables of one name meet in a lean record, the first keeps it. A later one gets its variable's id, as in `x_3`, and then underscores until no other field there has that name. The table of variables keeps the source's names.
- The listing has the variants in the order of their numbers, and not in the order to declare them.
- Calls with the same targets share one dispatcher.
- Two tags share a variant only if one variable, store or expression can have both, or other tags link them that way. Being passed to calls that go `nowhere` doesn't join them.
- Both arms of a branch are taken to be possible, whatever its condition.
- Any primitive may return plain data, so a call of what a primitive returned always needs a check.
