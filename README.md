# stored_functions

This Stet package removes the function values from a program. It's for a compiler whose source language can store a function in a variable, and whose target can't. The technique is known as defunctionalization.

You give it an expression tree with your own primitives, and it traces which function literals can reach which calls. Each literal becomes a tagged record of the values that it captures. A call with one possible target becomes a direct call. A call with several goes to a *dispatcher*, which chooses among just the tags that can arrive there.

## Using it
Add the package to your project, and run either example on this page with `stet run`:

    stet add PATH/TO/THIS/FOLDER local/stored_functions

This program rewrites `let n = 1; (if flip then fn(x) add(x, n) else fn(x) x)(2)`:

```stet
import local/stored_functions
import local/stored_functions/listing
import local/stored_functions/source { Expr, Function }

type Op = number(Int) | add | flip

fn main() {
  sum = Expr<Op>.primitive(:add, [:variable("x"), :variable("n")])
  callee = Expr<Op>.branch(
    :primitive(:flip, []),
    :function(Function { parameters: ["x"], body: sum, label: "plus n" }),
    :function(Function { parameters: ["x"], body: :variable("x"), label: "same" }),
  )

  tree = Expr<Op>.block(
    [:bind("n", :primitive(:number(1), []))],
    :call(callee, [:primitive(:number(2), [])]),
  )

  // None of these primitives passes a function on, so none has any routes.
  program = stored_functions.rewrite(tree, (_op, _argument_count) => [])
  Console.print(listing.text(program, op => "{op}"))
  Console.print("#0 came from {program.origins[0].label}")
}
```
```text
variant V0 = #0[n] | #1[]
dispatcher D0 = #0 | #1
fn #0[n.0](x.1) = add(x.1, n.0)
fn #1[](x.2) = x.2
main = {
  let n.0 = number(1)
  D0((if flip then #0[n.0] else #1[]), number(2))
}

#0 came from plus n
```

[source.stet](source.stet) describes the tree that goes in, which is untyped and also has mutual recursion. [target.stet](target.stet) describes what comes out:

| Field | What it has |
|-|-|
| `main`, `functions` | The rewritten code. Each function takes its record and its arguments. |
| `dispatchers` | The tags that each one chooses among. Calls with the same targets share one. Emit each as a switch on the record's tag. |
| `origins` | For each tag, its literal's label, its name and the literal around it. |
| `variants` | The new types, with a case for each tag and a field for each capture. |
| `variables`, `stores`, `returns` | Which variant each of those holds, for a target that needs types. |
| `boxed`, `order` | Which fields need a pointer, and an order in which to declare the variants. |
| `globals` | With lean records, the variables that function bodies read directly. |

A function that no call can reach has no body. **That includes a function that main only returns,** so you can't export a function by returning it.

## Primitives that hold functions
If a primitive can keep a function or hand one back, the package has to know. The second argument of `rewrite` is given each primitive and its number of arguments, and returns that primitive's *routes*. A *store* is your name for one kind of storage, such as a field or the items of a list.

| Primitive | Route |
|-|-|
| `push(list, x)` | `Route { from: :argument(1), to: :store("items") }` |
| `first(list)` | `Route { from: :store("items"), to: :returned }` |
| `trace(x)`, which returns x | `Route { from: :argument(0), to: :returned }` |

[demo/main.stet](demo/main.stet) does this for a list of click handlers, and `stet run demo/main.stet` runs it.

Your `routes` can't fail. If it meets a primitive that it doesn't know, it can note that in a variable of yours, which you test once `rewrite` has returned.

The package has to trust you on two things:
- **The routes are complete.** The package can't tell if one is missing. A function may then get no body, be left out of a call's targets, or turn up in a variable, store or result that has another variant or none. A call that would have worked then fails its check, or without that check runs the wrong function.
- **No primitive calls a function, compares it or looks inside it,** since it will get a record. Write `map` and the like in the tree. The same goes for whatever receives the program's result.

### Calls that need a check
A call has `needs_check` if plain data or a function with another number of parameters may reach it. It then has to test the tag, and fail as the original would have.

**You can leave a check out only if the routes are complete,** and your own type checker rules out such a call. Take `push(f); push2(g); first()()`, where `push2` lacks its route. The call goes directly to `f`, and `g` has no body. If `first` hands back `g`'s record, the check fails, and a backend with no check runs `f` on `g`'s record, though the program is well typed. Even a check only helps if it can tell the tags of different variants apart.

## What's refused
`rewrite` fails with `source.Invalid` for an unbound variable, a name that's declared twice at once, a route from an argument that isn't there, or nesting more than 4,096 deep. A block is one level, however long it is.

That depth fits a native program's stack, with primitives of up to 2 KB, in a development build or an optimized one. With less stack, `rewrite` panics before it gets there, so limit the depth yourself. In the worst shape, with small primitives, about 500 levels fitted in Wasm. In JavaScript, and on a host's thread of 1 MiB, 900 fitted and 1,000 didn't. Those figures are from before the code that resolves names last changed.

## A target that needs types
### The layout
**A variant's type needs room for plain data too,** as well as for each of its cases. Any variable, field, store or result that has a variant may also hold something that isn't a function, and the result doesn't say which do.

If your target holds records by value, declare the variants in the result's `order`, and give field `i` of a case a pointer if `boxed[case.tag][i]` is true. Each variant then has a finite size, and needs only earlier ones by value. Where several could come next, the lowest-numbered does.

A field is boxed just when its variant is the one that it's in, or holds that one through any chain of fields. The listing shows it as `k: box V1`. You get the layout with or without lean records.

### Typing a dispatcher
**A dispatcher's cases may have different signatures, so don't take its types from one of them.**
- **A parameter** takes a variant if all the cases have that one for it. Otherwise it's only passed plain data, which each case converts to its own parameter's type.
- **The result** has the variant of the cases that return records, which is the same for them all. What any other case returns is plain data, to be converted to that variant. If no case has `returns`, the result is plain data.

In `let f = fn(x) 0; let g = fn(y) 0; f(fn() 1); g(fn() 2); (if 1 then f else g)(0)`, `x` is a V1 and `y` is a V2, so the dispatcher of `f` and `g` takes plain data. If the last argument is `fn() 3` instead, `x` and `y` are both V1, and so is the dispatcher's parameter.

## Lean records
Lean records are an option that suits a target with no heap. A function ordinarily captures the records of the functions that it calls, which capture theirs. Held by value, those grow fast: with 30 helpers that share one variable, a record can have 832,040 copies of it. With `lean_records: true`, it has one.

This rewrites `let rate = 3; let scale = fn(x) multiply(x, rate); let twice = fn(x) scale(scale(x)); twice(5)`:

```stet
import local/stored_functions
import local/stored_functions/listing
import local/stored_functions/source { Expr, Function, Statement }

type Op = number(Int) | multiply

fn helper(name: Str, take body: Expr<Op>) -> Statement<Op> {
  :bind(name, :function(Function { parameters: ["x"], body }))
}

fn call(name: Str, take argument: Expr<Op>) -> Expr<Op> { :call(:variable(name), [argument]) }

fn main() {
  statements: List<Statement<Op>> = [
    :bind("rate", :primitive(:number(3), [])),
    helper("scale", :primitive(:multiply, [:variable("x"), :variable("rate")])),
    helper("twice", call("scale", call("scale", :variable("x")))),
  ]

  tree = Expr<Op>.block(statements, call("twice", :primitive(:number(5), [])))
  program = stored_functions.rewrite(tree, (_op, _argument_count) => [], lean_records: true)
  Console.print(listing.text(program, op => "{op}"))
}
```
```text
variant V0 = scale#0[]
variant V1 = twice#1[]
global rate.0
fn scale#0[](x.1) = multiply(x.1, rate.0)
fn twice#1[](x.3) = scale#0(scale#0[], scale#0(scale#0[], x.3))
main = {
  let rate.0 = number(3)
  twice#1(twice#1[], number(5))
}
```

Without the option, `scale` would hold `rate`, and `twice` would hold `scale`.

- A **helper** is a name that's bound directly to a literal, by a binding or in a recursive group, at any depth. No record holds one. A function that mentions an outer helper makes that helper's record afresh.
- A **global** is any other variable that's declared outside every literal, and that some literal refers to. No record holds one either. Main binds it where it did before, and bodies read it directly, even after its block has ended. So give each of `globals` a place that lasts for the whole run.
- A record holds the other outer variables that its function refers to, also from literals inside it, and the fields of each outer helper that it mentions. Each is held once, in order of declaration.
- If two variables of one name meet in a record, the first keeps it, and the case's later field gets another, such as `x_3`.
- A direct call of a function with no fields has the empty record in place of its callee. **It keeps its callee if it needs a check, or if the callee is anything but a variable or a literal,** such as a branch, whose condition may fail. So a backend still has to evaluate any callee that isn't a record.
- A helper whose record is empty is bound only in the code that still reads it, with main and each body counted separately. Other bindings, the source's blocks, records' fields and the globals all stay, even if they're empty or unread.

**Globals assume that no record outlives one run of main.** A record that's kept for a second run would read that run's globals, which may not even be bound.

The tags, the origins, the tags in each variant, the calls' targets and checks, the dispatchers, which functions have bodies, and what's refused are all the same as without the option.

## Precision and speed
The analysis has one answer for each variable, whoever the caller is, which is known as 0-CFA. So if `map` is given two functions anywhere, the call inside it has a dispatcher with both. It skips functions that are never called.

A chain, a recursive group, a switch or a store of 100,000 functions takes under a second, if each captures little and few different places can hold them all. So does a chain of 100,000 variants that each hold the next. That's true with lean records too, where what a function captures includes its helpers' fields. Otherwise the cost grows faster than the program, and nothing limits it:

| Shape | Growth | Example |
|-|-|-|
| Many functions reach many variables, or many different choices | their product | 4,000 handlers that each call what's in their store, or else their own parameter: 12 s and 2.7 GB |
| Primitives that return an argument are nested, and each adds a function | the square of the depth | 4,000 deep: 0.5 s and 500 MB |
| Many variables are captured through deeply nested literals | their product | 4,000 variables through 2,000 literals: 0.6 s |
| A recursive group's members all reach each other, and each mentions a few of them and its own outer variable | its square, since every record has all those variables | 4,000 members that each call one: 0.8 s and 1.4 GB, or 2 s and 1.8 GB with lean records |
| The same, but each member mentions all the others | its cube, since each makes all those records, and the code lists their fields | 500 members take 0.7 s and 1.2 GB, and 1,000 take about 6 s and 9 GB, with lean records or without |
| Every function reaches every other's parameter, and is called there | the cube, which is the worst case | 300 functions take 0.3 s, and 1,000 take 20 s |

In general, such a group costs its variables times its members' mentions of each other, with lean records or without. Lean records only avoid that where the variables are declared outside every literal, and so are globals. The cost then follows the program's size: 0.02 s for those 4,000 members, and 0.6 s and 700 MB for the 1,000, which have a million calls.

Lean records make these shapes slow, where the variables are declared inside a literal and so can't be globals:

| Shape | Growth | Example |
|-|-|-|
| Each helper in a chain mentions the one before, and a variable of its own | its square, since each record has all the earlier variables | 4,000 helpers: 0.8 s and 900 MB |
| Many functions mention a helper that has many fields | their product | 4,000 functions and 4,000 fields: 2 s and 1.8 GB |
| Each helper mentions all those before it, and a variable of its own | the cube, since the code lists the fields of each record that it makes | 1,000 helpers: 0.8 s and 1.7 GB |

## What's proved, and what's tested
The rewritten program has no function values, because its type has no way to write one. **That it gives the same results as your program, in the same order, is tested and not proved.**

The package begins by reading your program. It finds which binding each name means, which names are helpers, and which outer variables each literal mentions. **That reading is only tested,** and the proofs take its answers as right. They cover the calls of `rewrite` that return, with a `routes` that has no effects. [passes/README.md](passes/README.md) says where to find each step and its proof.

### Proved
- **The result is your program as it was read,** expression for expression, with a record for each literal and a target for each call. It differs only in the records that a function makes as it begins, and in what lean records do with empty ones. Both are below.
- **A function begins by making just the records that it should.** Ordinarily those are for the members of its own recursive group that it mentions. With lean records, they're for the outer helpers that it mentions.
- **A record holds just the variables that it needs,** in order of declaration, and none twice. It needs the outer variables that its function mentions, and those in the records that its function makes, apart from any that the function binds itself. Its case has a field for each.
- **The analysis misses nothing.** In main and in each function that's called, it follows every value through variables, branches, arguments, results and the routes that you give. [passes/found.stet](passes/found.stet) states those rules.
- **A call covers just the functions that were found to reach it** and take its number of arguments. It's direct if there's one, and has a dispatcher only if there are more. It has a check just when something else was found to reach it.
- **A call can enter any of its targets.** They all have bodies, take its arguments, and are in one variant.
- **A call's targets agree on its records.** If an argument has a variant, going by the result's tables and your routes, every target has that variant for the parameter. The targets that return records all return one variant.
- **Each tag has one case, in one variant.** Each variable, store and result has the variant of the tags that were found to reach it, or none if none were.
- **The variants can be declared in the order given.** Each comes once, after the variants of its unboxed fields, so its size is finite. It's the lowest that could come next. That no more fields are boxed than should be is only tested.
- **Dispatchers, variants and the set of bodies are as small as the analysis's map allows.** That map says where values can move in your program. That it has nothing spare in it is only tested.

With lean records, these are proved too:
- **No record holds a helper or a global.** A case's fields have different names, and the first variable of each name keeps it.
- **The globals** are main's variables that a literal mentions, apart from helpers, in order. There are none without the option.
- **Keeping empty records out of variables loses no primitive, call or branch.** It changes just three things:
  1. The empty record replaces the callees that "Lean records" describes.
  2. A binding of an empty record is dropped just when its code no longer reads it. The proof doesn't count a record's fields as reads, and that no field needs a dropped binding is only tested.
  3. The block in which a function made its helpers is dropped if it's left empty.

The proofs need each variable to be bound to one thing, and each call to have its own number. Both are checked on every call of `rewrite`, which would panic otherwise. The proofs don't look at what a primitive is, and were run with Int and with the primitives of the demo and of the scripts in test/.

### Only tested
These are tried on examples and on generated programs. Most are compared with a slow, plain version of the rule, which is written separately.
- **Your program is read correctly.** Each literal's origin, each record's fields and the globals are what the source's names call for, with lean records and without. A body uses only what's in scope.
- **Both programs do the same thing.** The rewritten program runs the same primitives and tests the same conditions, on the same values and in the same order among its calls. It ends with the same result or failure. Two separate interpreters are compared. As it runs, a call with no check only gets its targets, and a record is only ever held where its variant is expected. The same goes for lean records, where no global is read before it's bound.
- **Lean code still binds all that it reads,** in records' fields too, and only helpers lose their bindings.
- **Lean records change nothing else,** such as the calls' targets, the variants' tags and what's refused.
- **Just the right fields are boxed.**
- **The analysis finds nothing spare.** The calls' targets, the variants, and the variant of each variable, store and result in code that's called are exactly those that a textbook 0-CFA finds.
- **A missing route only makes a check fail,** in an interpreter that can hold any record anywhere. Until then, the run is the same as your program's.
- **A program is refused just when it has a mistake,** and the reason given is one of its mistakes.
- Each dispatcher is called, and no two have the same cases.
- The analysis uses no more memory for values when an expression is repeated, or for the parts of a choice.

The limit on nesting is tested for each way in which expressions can nest, in both builds. The listing, and the order in which a function makes records afresh, are tested on examples alone. It isn't proved that `rewrite` ends or never panics.

To check all of this, run `stet prove --thorough` and then `stet test --thorough --scripts`.
