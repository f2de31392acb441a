# stored_functions

A Stet package that removes the function values from a program, for a compiler whose target can't store them. This is known as defunctionalization.

You give it an expression tree with your own primitives, and it traces which function literals can reach which calls. Each literal becomes a tagged record of the values that it captures. Each call becomes a direct call if it has one possible target, and otherwise goes to a dispatcher over just the tags that can arrive there.

## Using it
Add the package to your project:

    stet add PATH/TO/THIS/FOLDER local/stored_functions

This program rewrites `let n = 1; (if flip then fn(x) add(x, n) else fn(x) x)(2)`:

```stet
import local/stored_functions
import local/stored_functions/listing
import local/stored_functions/source { Expr, Function }

type Op = number(Int) | add | flip

fn main() {
  sum = Expr<Op>.primitive(:add, [:variable("x"), :variable("n")])
  callee = Expr<Op>.branch(
    :primitive(:flip, []),
    :function(Function { parameters: ["x"], body: sum, label: "plus n" }),
    :function(Function { parameters: ["x"], body: :variable("x"), label: "same" }),
  )

  tree = Expr<Op>.block(
    [:bind("n", :primitive(:number(1), []))],
    :call(callee, [:primitive(:number(2), [])]),
  )

  // None of these primitives passes a function on, so none has any routes.
  program = stored_functions.rewrite(tree, (_op, _argument_count) => [])
  Console.print(listing.text(program, op => "{op}"))
  Console.print("#0 came from {program.origins[0].label}")
}
```
```text
variant V0 = #0[n] | #1[]
dispatcher D0 = #0 | #1
fn #0[n.0](x.1) = add(x.1, n.0)
fn #1[](x.2) = x.2
main = {
  let n.0 = number(1)
  D0((if flip then #0[n.0] else #1[]), number(2))
}

#0 came from plus n
```

[source.stet](source.stet) describes the tree that goes in, which also has mutual recursion. [target.stet](target.stet) describes what comes out:

| Field | What it has |
|-|-|
| `main`, `functions` | The rewritten code. Each function takes its record and its arguments. |
| `dispatchers` | The tags that each one chooses among. Emit each as a switch on the record's tag. |
| `variants` | The new types, with a case for each tag and a field for each capture. |
| `origins` | For each tag, its literal's label, its name and the literal around it. |
| `variables`, `stores`, `returns` | Which variant each place holds, for a target that needs types. |

`rewrite` fails with `source.Invalid` for an unbound variable, a name that's declared twice at once, a route from an argument that isn't there, or nesting more than 4,096 deep. A block is one level, however long it is. That depth fits a native program's stack, and may not fit a browser's.

## Primitives that hold functions
If a primitive can keep a function or hand one back, give it routes. A *store* is your name for all the places of one kind, such as a field or the items of a list.

| Primitive | Route |
|-|-|
| `push(list, x)` | `Route { from: :argument(1), to: :store("items") }` |
| `first(list)` | `Route { from: :store("items"), to: :returned }` |
| `trace(x)`, which returns x | `Route { from: :argument(0), to: :returned }` |

[demo/main.stet](demo/main.stet) does this for a list of click handlers. The package has to trust you on two things:
- **The routes are complete.** If one is missing, the variants may be wrong, and a call that would have worked may fail.
- **No primitive calls a function, compares it or looks inside it,** since it will get a record. Write `map` and the like in the tree. The same goes for whatever receives the program's result.

A call has `needs_check` if plain data or a function with another number of parameters may reach it. It then has to test the tag, and fail as the original would have. If your own type checker rules that out, you can leave the test out.

## Precision and speed
The analysis is 0-CFA, and skips functions that are never called. It has one answer for each parameter, so if `map` is given two functions anywhere, the call inside it has a dispatcher with both.

A chain, a recursive group or a store of 100,000 functions takes under a second. The worst case is cubic, when every function reaches every other's parameter and is called there: 300 such functions take 0.3 s, and 1,000 take 20 s.

## What's proved, and what's tested
The rewritten program has no function values, because its type has no way to write one.

Proved, for every flow graph on which the pass returns:
- The solver follows every value along every edge and through every call that it fits. It puts no value anywhere that it could have left out.
- The plan for a call covers each function that was found to reach it and takes its number of arguments, and no other. It has a dispatcher only if there are two or more, and a check just when something else can arrive.
- Each tag is put in exactly one variant, and tags that were found to reach the same place are in the same one.

Finding the captures, turning a program into its flow graph, and writing the plans and variants into the result are only tested. So are these, on examples and on generated programs:
- The rewritten program runs the same primitives on the same values in the same order, and ends with the same result or failure. Two separate interpreters are compared.
- As it runs, a call with no check only gets its targets, and a record is only in places of its variant.
- Each call has exactly the targets that a plain, separate 0-CFA finds.
- Each literal has its own origin.

That records have no spare fields, and that tags which can't meet are kept apart, are tested on examples alone. It isn't proved that the passes end or never panic.
