# Reviews

## 2027-01-09, of 582c134
I found no wrong rewriting, and one small bug in the limit on nesting.

### What I tried
All of it was from separate projects that added the package, with and without lean records.
- **40,000 random untyped programs,** from my own generator and interpreters, with random routes, empty groups and clashing names such as `x` and `x_3`. Runs matched step for step. Scopes, checks, variants, field names, boxing, the order and the empty records' bindings were right, and lean records changed no variant's tags or dispatcher.
- **30 shapes of about 100,000 functions, variables or stores,** such as a trampoline, continuations, combinators, 50,000 dispatchers and a large block 2,000 levels down. The slowest took 0.7 s. The lean chain of 4,000 helpers mostly takes 0.7 to 1 s, no more than before the last ticket.
- **Ten kinds of nesting.** Each is accepted at 4,096 levels and refused at 4,097. In the worst, 500 levels fit in Wasm, and 900 in JavaScript or on a C thread of 1 MiB. There 1,000 didn't, where README.md says "about" 1,000.
- Each kind of refusal, odd callees, and README.md's two examples, which print what it shows and can be released.

### Bugs
1. **Under `stet run`, `rewrite` panics on nesting that README.md says will fit.** This is minor, since it takes both large primitives and thousands of nested recursive groups.

   ```stet
   import local/stored_functions
   import local/stored_functions/source { Expr, Function }

   fn main() {
     var tree = Expr<[Int; 256]>.primitive([0; 256], [])
     for _ in 1..3_000 {
       tree = :block([:recursive([("g", Function { parameters: [], body: tree })])], :variable("g"))
     }

     Console.print("{stored_functions.rewrite(tree, (_op, _count) => []).functions.size}")
   }
   ```
   - **The right answer** is 2999. README.md says that 4,096 levels fit "a native program's stack, with primitives of up to 2 KB", and this has 3,000 levels and primitives of 2 KB.
   - **What it did:** with `stet run`, it stopped with "The recursion is too deep, or a memory limit left too little stack", and exit code 101. With `stet build` it prints 2999.
   - In a development build, primitives of 1.5 KB panic by 3,500 levels, and a tree of 5,000 levels then panics too, where it should be refused as `too_deep`. Primitives of 1 KB were fine, and so were the other nine kinds of nesting.

### Gaps for the owner to decide
None of these is counted as a bug.
1. **Can a branch fail?** With lean records, `let f = fn() 1; let c = text; (if c then f else f)()` becomes `let c = text; f#0(f#0[])`, so `c` is never tested. If a user's language stops on a condition that isn't a Bool, the source fails and the rewritten program gives 1. The source is untyped, and nothing says that any value has to be a valid condition. Without the option, the branch stays.
2. **A function that main returns gets no body, with no warning,** unless the program calls it too. `let n = read; fn() n` gives a record and no code. README.md says that the receiver mustn't call it, but that leaves no way to rewrite a library's exported functions.
3. **A missing route can become a call of the wrong function.** In `push(f); push2(g); first()()`, where `push2` lacks its route, the call goes directly to `f` with a check, and `g` has no body. README.md says only that a call "may fail". But it also lets a typed language leave the check out, and such a backend would run `f` on `g`'s record.
4. **Nothing limits the slow shapes.** README.md's 4,000 handlers took 6 s and 2.7 GB, and that grows as the square. A compiler that's given such a program would run out of memory, with no refusal.
5. **Some direct calls of an empty record keep their callees,** as NOTES.md asks about. That includes `{ f }()`, whose block has no statements to lose. It only costs a binding.
