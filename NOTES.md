# Notes

## Open questions about the spec
- **Is the source typed?** SPEC.md doesn't say, so it isn't. The variants are worked out from the flow of functions, and a call of something that isn't a function fails at run time in both programs.
- **What may a primitive do with a function?** It may keep it and hand it back, and its user says how. It may not call it, compare it or look inside it, and the package can't check that.
- **What is a "possible target"?** Which functions really reach a call is undecidable. We take those that the analysis finds, with one answer for each variable, whoever the caller is (0-CFA).
- **How does a dispatcher cover a function with the wrong number of parameters?** By the call's check, which fails as the source would. Such a function gets no case, and doesn't stop a call from being direct.
- **Must a chain stay under a second with lean records, if each helper adds a variable that isn't a global?** The ticket wants what was fast to stay fast, but its records for that chain have n²/2 fields, where the ordinary ones have 2n. We keep the records as described, and README.md lists the shape as slow.
- **Where does a function make a helper's record afresh?** The ticket doesn't say. With lean records it does so once, as it begins, for each outer helper that its own code names, as a recursive function always has for its group. Making it at each mention would spare a branch that isn't taken, but would repeat all the fields each time.

## Rules that must always hold
1. The rewritten program has no function values in it.
2. It gives the same result as my program, and runs the same primitives in the same order, even up to a failure. That holds with lean records too, where no global is read before it's bound.
3. A dispatcher covers every function that can reach it.
4. A dispatcher has no case for a function that can't flow to it, and a call with one possible target is a direct call.
5. Every function literal has one tag, in one variant, and I can look up where it came from.
6. Without lean records, a record holds the values that its function refers to, and no others.
7. A lean record holds the outer variables that its function refers to, also from literals inside it, and the fields of each outer helper that it mentions. It holds no helper, no global, nothing twice and nothing else.
8. Lean records don't change the tags, the origins, the tags in each variant, calls' targets and checks, the dispatchers, which functions have bodies, or what's refused.
9. If I declare the variants in the given order, with pointers for just the boxed fields, each has a finite size and needs only earlier ones by value.

## Other rules
- A function that no call can reach keeps its tag, its case and its origin, and has no body. Mistakes inside it are still refused. Its variables and its result may have variants, though they never hold anything.
- A call that no function can fit isn't refused, since it may never run. Its target is `nowhere`.
- A recursive function begins by making new records for the members of its group that it mentions, itself included, so no record holds itself. It captures what those members need. A group doesn't share a record.
- With lean records, a helper is still bound where it was, and the function that binds it, or main, uses that binding.
- A record's fields are in the order that their variables were declared.
- A case's fields have different names. Where two variables of one name meet in a lean record, the first keeps it. A later one gets its variable's id, as in `x_3`, and then underscores until no other field there has that name. The table of variables keeps the source's names.
- The listing has the variants in the order of their numbers, and not in the order to declare them.
- Calls with the same targets share one dispatcher.
- Two tags share a variant only if one variable, store or expression can have both, or other tags link them that way. Being passed to calls that go `nowhere` doesn't join them.
- Both arms of a branch are taken to be possible, whatever its condition.
- Any primitive may return plain data, so a call of what a primitive returned always needs a check.
