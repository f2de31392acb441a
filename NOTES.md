# Notes

## Open questions about the spec
- **Is the source typed?** SPEC.md doesn't say, so it isn't. The variants are worked out from the flow of functions, and a call of something that isn't a function fails at run time in both programs.
- **What may a primitive do with a function?** It may keep it and hand it back, and its user says how. It may not call it, compare it or look inside it, and the package can't check that.
- **What is a "possible target"?** Which functions really reach a call is undecidable. We take those that the analysis finds, with one answer for each variable, whoever the caller is (0-CFA).
- **How does a dispatcher cover a function with the wrong number of parameters?** By the call's check, which fails as the source would. Such a function gets no case, and doesn't stop a call from being direct.
- **Should a recursive group share one record of its captures?** We give each member its own flat record, with all that the members it can reach need. A large group that uses many outer variables so gets many large records, and each call of a member copies them for every member that it mentions. One shared record would avoid that, but would hold values that some members never use, against rule 6.
- **Must a deep program work on a small stack?** The passes recurse, and the limit of 4,096 levels suits a native program. Where there's less stack, as in Wasm, a shallower program panics. The alternatives are a limit that the caller passes, or passes that don't recurse.

## Rules that must always hold
1. The rewritten program has no function values in it.
2. It gives the same result as my program, and runs the same primitives in the same order, even up to a failure.
3. A dispatcher covers every function that can reach it.
4. A dispatcher has no case for a function that can't flow to it, and a call with one possible target is a direct call.
5. Every function literal has one tag, in one variant, and I can look up where it came from.
6. A record holds the values that its function refers to, and no others.

## Other rules
- A function that no call can reach keeps its tag, its case and its origin, and has no body. Mistakes inside it are still refused. Its variables and its result may have variants, though they never hold anything.
- A call that no function can fit isn't refused, since it may never run. Its target is `nowhere`.
- A recursive function begins by making new records for the members of its group that it mentions, itself included, so no record holds itself. It captures what those members need.
- A record's fields are in the order that their variables were declared.
- Calls with the same targets share one dispatcher.
- Two tags share a variant only if one variable, store or expression can have both, or other tags link them that way. Being passed to calls that go `nowhere` doesn't join them.
- Both arms of a branch are taken to be possible, whatever its condition.
- Any primitive may return plain data, so a call of what a primitive returned always needs a check.
