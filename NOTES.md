# Notes

## Open questions about the spec
- **Is the source typed?** SPEC.md doesn't say, so it isn't. The variants are worked out from the flow of functions, and a call of something that isn't a function fails at run time in both programs.
- **What may a primitive do with a function?** It may keep it and hand it back, and its user says how. It may not call it, compare it or look inside it, and the package can't check that.
- **What is a "possible target"?** Which functions really reach a call is undecidable. We take those that the analysis finds, with one answer for each variable, whoever the caller is (0-CFA).

## Rules that must always hold
1. The rewritten program has no function values in it.
2. It gives the same result as my program, and runs the same primitives in the same order, even up to a failure.
3. A dispatcher covers every function that can reach it.
4. A dispatcher has no case for a function that can't flow to it, and a call with one possible target is a direct call.
5. Every function literal has one tag, in one variant, and I can look up where it came from.
6. A record holds the values that its function needs, and no others.
