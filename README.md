# stored_functions

A Stet package that removes the function values from a program, for a compiler whose target can't store them. This is known as defunctionalization.

You give it an expression tree with your own primitives, and it traces which function literals can reach which calls. Each literal becomes a tagged record of the values that it captures. Each call becomes a direct call if it has one possible target, and otherwise goes to a dispatcher over just the tags that can arrive there.

## Using it
Add the package to your project:

    stet add PATH/TO/THIS/FOLDER local/stored_functions

This program rewrites `let n = 1; (if flip then fn(x) add(x, n) else fn(x) x)(2)`:

```stet
import local/stored_functions
import local/stored_functions/listing
import local/stored_functions/source { Expr, Function }

type Op = number(Int) | add | flip

fn main() {
  sum = Expr<Op>.primitive(:add, [:variable("x"), :variable("n")])
  callee = Expr<Op>.branch(
    :primitive(:flip, []),
    :function(Function { parameters: ["x"], body: sum, label: "plus n" }),
    :function(Function { parameters: ["x"], body: :variable("x"), label: "same" }),
  )

  tree = Expr<Op>.block(
    [:bind("n", :primitive(:number(1), []))],
    :call(callee, [:primitive(:number(2), [])]),
  )

  // None of these primitives passes a function on, so none has any routes.
  program = stored_functions.rewrite(tree, (_op, _argument_count) => [])
  Console.print(listing.text(program, op => "{op}"))
  Console.print("#0 came from {program.origins[0].label}")
}
```
```text
variant V0 = #0[n] | #1[]
dispatcher D0 = #0 | #1
fn #0[n.0](x.1) = add(x.1, n.0)
fn #1[](x.2) = x.2
main = {
  let n.0 = number(1)
  D0((if flip then #0[n.0] else #1[]), number(2))
}

#0 came from plus n
```

[source.stet](source.stet) describes the tree that goes in, which also has mutual recursion. [target.stet](target.stet) describes what comes out:

| Field | What it has |
|-|-|
| `main`, `functions` | The rewritten code. Each function takes its record and its arguments. |
| `dispatchers` | The tags that each one chooses among. Emit each as a switch on the record's tag. |
| `variants` | The new types, with a case for each tag and a field for each capture. |
| `origins` | For each tag, its literal's label, its name and the literal around it. |
| `variables`, `stores`, `returns` | Which variant each place holds, for a target that needs types. |

`rewrite` fails with `source.Invalid` for an unbound variable, a name that's declared twice at once, a route from an argument that isn't there, or nesting more than 4,096 deep. A block is one level, however long it is.

That depth fits a native program's stack, with primitives of up to 2 KB. With less stack, `rewrite` panics before it gets there, so limit the depth yourself. In the worst shape, about 500 levels fit in Wasm, and 1,000 in JavaScript or on a host's thread of 1 MiB.

## Primitives that hold functions
If a primitive can keep a function or hand one back, give it routes. A *store* is your name for all the places of one kind, such as a field or the items of a list.

| Primitive | Route |
|-|-|
| `push(list, x)` | `Route { from: :argument(1), to: :store("items") }` |
| `first(list)` | `Route { from: :store("items"), to: :returned }` |
| `trace(x)`, which returns x | `Route { from: :argument(0), to: :returned }` |

[demo/main.stet](demo/main.stet) does this for a list of click handlers. The package has to trust you on two things:
- **The routes are complete.** If one is missing, the variants may be wrong, and a call that would have worked may fail.
- **No primitive calls a function, compares it or looks inside it,** since it will get a record. Write `map` and the like in the tree. The same goes for whatever receives the program's result.

A call has `needs_check` if plain data or a function with another number of parameters may reach it. It then has to test the tag, and fail as the original would have. If your own type checker rules that out, you can leave the test out.

## Precision and speed
The analysis is 0-CFA, and skips functions that are never called. It has one answer for each parameter, so if `map` is given two functions anywhere, the call inside it has a dispatcher with both.

A chain, a recursive group, a switch or a store of 100,000 functions takes under a second, if each captures little and few different places can hold them all. Otherwise the cost grows faster than the program:

| Shape | Growth | Example |
|-|-|-|
| Many functions reach many variables, or many different choices | their product | 4,000 handlers that each call what's in their store, or else their own parameter: 12 s and 2.7 GB |
| Primitives that return an argument are nested, and each adds a function | the square of the depth | 4,000 deep: 0.5 s and 500 MB |
| A recursive group's members all reach each other, and each uses its own outer variable | its square, since every record has all those variables | 4,000 members: 2 s and 1.4 GB |
| Every function reaches every other's parameter, and is called there | the cube, which is the worst case | 300 functions take 0.3 s, and 1,000 take 20 s |

## What's proved, and what's tested
The rewritten program has no function values, because its type has no way to write one.

The proofs start from the *resolved* program, which is yours with its variables numbered, its literals lifted out and their captures listed. They're about the calls of `rewrite` that return, with a `routes` that has no effects.

### Proved
- **The result is the resolved program,** expression for expression, with a record in place of each literal and a target for each call. A record's fields are the captures that were listed for its function, and so are its case's.
- **The analysis misses nothing.** In main and in each function that's called, it follows every value through variables, branches, arguments, results and all of a primitive's routes. [passes/found.stet](passes/found.stet) states those rules.
- **A call covers just the functions that were found to reach it** and take its number of arguments. It's direct if there's one, has a dispatcher only if there are more, and has a check just when something else can arrive.
- **A call can enter any of its targets.** They all have bodies, take its arguments, and are in one variant.
- **Each tag has one case, in one variant.** Each variable, store and result has the variant of all the tags that were found to reach it, and has none if none were.
- **Nothing is added to what the flow graph calls for.** The solver puts no value anywhere, and gives no function a body, that it could have left out. Two tags share a variant only if they must, for each of the graph's places to have just one.

Those proofs need each variable to be bound to one thing, and each call to have its own number. Both are checked on every call of `rewrite`, which would panic otherwise. The proofs don't look at what a primitive is, and were run with Int and with the primitives of the demo and of test/large.stet.

### Only tested
These are tried on examples and on generated programs:
- **Resolving.** Each literal's origin and captures are what a plain reading of the source gives, so a record has no spare fields. A body uses only what's in scope.
- **That the rules of the analysis fit real runs.** The rewritten program runs the same primitives on the same values in the same order, and ends with the same result or failure. Two separate interpreters are compared. As it runs, a call with no check only gets its targets, and a record is only in places of its variant.
- **That the flow graph has no spare edges or places.** The calls' targets, the variants, and the variant of each place in code that's called are exactly those that a plain, separate 0-CFA finds.
- **Which programs are refused.** It's just those in which a plain reading finds a mistake, and the reason given is one of them.
- Each dispatcher is called, and no two have the same cases.
- The analysis keeps no more values for an expression that's repeated, or for the parts of a choice.

The limit on nesting, and the listing, are tested on examples alone. It isn't proved that the passes end or never panic.
