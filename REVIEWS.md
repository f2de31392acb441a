# Reviews

## 2027-01-09, of 582c134
I found no wrong rewriting, and one small bug in the limit on nesting.

### What I tried
All of it was from separate projects that added the package, with and without lean records.
- **40,000 random untyped programs,** from my own generator and interpreters, with random routes, empty groups and clashing names such as `x` and `x_3`. Runs matched step for step. Scopes, checks, variants, field names, boxing, the order and the empty records' bindings were right, and lean records changed no variant's tags or dispatcher.
- **30 shapes of about 100,000 functions, variables or stores,** such as a trampoline, continuations, combinators, 50,000 dispatchers and a large block 2,000 levels down. The slowest took 0.7 s. The lean chain of 4,000 helpers mostly takes 0.7 to 1 s, no more than before the last ticket.
- **Ten kinds of nesting.** Each is accepted at 4,096 levels and refused at 4,097. In the worst, 500 levels fit in Wasm, and 900 in JavaScript or on a C thread of 1 MiB. There 1,000 didn't, where README.md says "about" 1,000.
- Each kind of refusal, odd callees, and README.md's two examples, which print what it shows and can be released.

### Bugs
1. **Under `stet run`, `rewrite` panics on nesting that README.md says will fit.** This is minor, since it takes both large primitives and thousands of nested recursive groups.

   ```stet
   import local/stored_functions
   import local/stored_functions/source { Expr, Function }

   fn main() {
     var tree = Expr<[Int; 256]>.primitive([0; 256], [])
     for _ in 1..3_000 {
       tree = :block([:recursive([("g", Function { parameters: [], body: tree })])], :variable("g"))
     }

     Console.print("{stored_functions.rewrite(tree, (_op, _count) => []).functions.size}")
   }
   ```
   - **The right answer** is 2999. README.md says that 4,096 levels fit "a native program's stack, with primitives of up to 2 KB", and this has 3,000 levels and primitives of 2 KB.
   - **What it did:** with `stet run`, it stopped with "The recursion is too deep, or a memory limit left too little stack", and exit code 101. With `stet build` it prints 2999.
   - In a development build, primitives of 1.5 KB panic by 3,500 levels, and a tree of 5,000 levels then panics too, where it should be refused as `too_deep`. Primitives of 1 KB were fine, and so were the other nine kinds of nesting.

### Gaps for the owner to decide
None of these is counted as a bug.
1. **Can a branch fail?** With lean records, `let f = fn() 1; let c = text; (if c then f else f)()` becomes `let c = text; f#0(f#0[])`, so `c` is never tested. If a user's language stops on a condition that isn't a Bool, the source fails and the rewritten program gives 1. The source is untyped, and nothing says that any value has to be a valid condition. Without the option, the branch stays.
2. **A function that main returns gets no body, with no warning,** unless the program calls it too. `let n = read; fn() n` gives a record and no code. README.md says that the receiver mustn't call it, but that leaves no way to rewrite a library's exported functions.
3. **A missing route can become a call of the wrong function.** In `push(f); push2(g); first()()`, where `push2` lacks its route, the call goes directly to `f` with a check, and `g` has no body. README.md says only that a call "may fail". But it also lets a typed language leave the check out, and such a backend would run `f` on `g`'s record.
4. **Nothing limits the slow shapes.** README.md's 4,000 handlers took 6 s and 2.7 GB, and that grows as the square. A compiler that's given such a program would run out of memory, with no refusal.
5. **Some direct calls of an empty record keep their callees,** as NOTES.md asks about. That includes `{ f }()`, whose block has no statements to lose. It only costs a binding.

## 2027-01-09, of c533d13
This looked where the review above didn't. I found no wrong rewriting, and one shape that costs far more than README.md says. The code hasn't changed since that review, so its bug and its gaps are still open.

### What I tried
All of it was from separate projects that added the package.
- **A real backend.** I compiled 10,000 random programs to C, with and without lean records. Records were structs held by value, declared in `order`, with pointers for just the `boxed` fields, and each place had its variant's type. Only calls with `needs_check` had a check. gcc accepted them all, and each printed what my interpreter of the source did, made as many calls and ended the same way. The programs were mostly well typed, so 90% ran to their end.
- **The version before the last ticket** (05a72c9), on the same programs. Without lean records the results were identical. With them, only the code of main and the bodies differed.
- **Other callers.** Seven kinds of nesting, with lean records, in `tasks.map`, `tasks.isolated` and `parallel.map`. Each is rewritten and listed at 4,096 levels, and a deeper tree is refused, up to a million levels in the tasks. Memory stayed flat over 2,000 results and 2,000 refusals.
- **Odd primitives,** such as NaN, Text, a Map and a quoted tree, and names that are empty or hold a newline. Also a `routes` that prints, counts, or calls `rewrite` itself. That caller could be released, and `stet prove deps` passed in it.
- **16 more large shapes, and their listings,** such as 100,000 monadic binds, parameters, chained stores or literals given to one `map`. All that README.md promises in under a second were.

### Bugs
1. **Without lean records, a recursive group can cost its cube, where README.md says its square.** This is minor, since the group has to be very large, and only time and memory suffer.

   ```stet
   import local/stored_functions
   import local/stored_functions/source { Expr, Function, Statement }

   fn main() {
     n = 1_000
     var statements = List.filled_by(n, i => Statement<Int>.bind("y{i}", :primitive(0, [])))
     members = List.filled_by(n, i => {
       calls = List.filled_by(n, j => Expr<Int>.call(:variable("f{j}"), [:variable("y{i}")]))
       ("f{i}", Function<Int> { parameters: ["x"], body: :primitive(0, calls) })
     })

     statements.push(:recursive(members))
     tree = Expr<Int>.block(statements, :call(:variable("f0"), [:primitive(0, [])]))
     Console.print("{stored_functions.rewrite(tree, (_op, _count) => []).functions.size}")
   }
   ```
   - **The right cost,** by README.md's row for a group whose "members all reach each other, and each uses its own outer variable", is "its square": 2 s and 1.4 GB for 4,000 members. This group fits that row, and has 1,000. README.md has a cube for helpers that mention each other, but only among the shapes that lean records make slow.
   - **What it did:** with `stet build`, it printed 1000 after 25 s and 8.5 GB. 250 members took 0.2 s and 170 MB, and 500 took 2.5 s and 1.1 GB. With lean records, a group of 1,000 in this shape took 0.7 s and 700 MB.
   - A sparser group shows it too. 4,000 members took README.md's 2 s and 1.4 GB when each called one other, but 7 s and 3.8 GB when each called 20.

### Gaps for the owner to decide
None of these is counted as a bug.
1. **The result doesn't say which places can hold plain data as well as a record.** `let f = fn() 1; fn() f` and `let f = if c then fn() 1 else 0; fn() f` get the same variants and the same table of variables, with no case for the 0. So a backend for a language with null callbacks has to add a plain case to every variant, as mine did. target.stet says so of a variable, but README.md's "A target with no heap" doesn't.
2. **A dispatcher may have no one signature.** In `let f = fn(x) 0; let g = fn(y) 0; f(fn() 1); g(fn() 2); (if c then f else g)(0)`, D0 chooses between a function that takes a V1 and one that takes a V2. It's only passed plain data, so nothing goes wrong if each case converts that for itself. But a backend that takes a dispatcher's parameter types from one of its cases would write ill-typed code, and nothing warns of that.
3. **Deep captures aren't among README.md's slow shapes.** 4,000 variables that are used 2,000 literals further in, as in continuation-passing style, took 0.9 s and 630 MB without lean records. It grows as their product.
4. **`routes` can't fail.** A compiler that meets an unknown primitive there can't pass its own error out through `rewrite`. The shortest code that builds returns `[]`, which risks the missing route of gap 3 in the review above.
