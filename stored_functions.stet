// Removes the function values from a program, for a target that can't store them. Each function
// literal becomes a tagged record of the values that it captures, and each call becomes a direct
// call or a choice among the tags that can arrive there.
//
// source.stet has the tree that goes in, and target.stet has the one that comes out.
// passes/README.md is a map of what's in between.

pub module

import ./passes/capture
import ./passes/claims/consistency
import ./passes/claims/promises
import ./passes/claims/result_proof
import ./passes/claims/signatures
import ./passes/emit
import ./passes/flow
import ./passes/found { Found }
import ./passes/partition
import ./passes/plan
import ./passes/resolve
import ./passes/trace
import ./passes/trim
import ./source { Invalid, Route }
import ./target

// Rewrites a whole program. `routes` is given each primitive and its number of arguments, and says
// where that primitive may pass a function on to. If one is missing, a call may get the wrong
// targets, which only its check will notice.
//
// A primitive will get a record wherever it used to get a function. So it mustn't call one, compare
// it or look inside it, and nor can whoever gets the program's result.
//
// With `lean_records`, no record has a field for a helper, which is a name that's bound directly to
// a literal, or for any other variable that's declared outside every literal. A function makes a
// helper's record afresh, and reads the others as globals. So no record may outlive its run of
// main. An empty record is written in place of a direct call's callee where that loses nothing, and
// a helper with an empty record is only bound in code that still reads it.
pub fn rewrite<P: Owned + Copy>(
  program: source.Expr<P>,
  routes: fn(P, Size) -> List<Route>,
  lean_records: Bool = false,
) -> target.Program<P> fails Invalid {
  claim fails == (resolve.resolve failed _ or trace.trace failed _)

  // No record or call names a function that it doesn't fit.
  claim if succeeds { consistency.is_consistent(result) }

  // A dispatcher is only passed a record that all its cases take, and they return one variant.
  claim if succeeds { signatures.calls_agree(result, routes) }

  // The variants can be declared in the order given, with pointers for just the boxed fields.
  claim if succeeds { consistency.can_declare(result) }

  // There are only globals if they were asked for, and no lean record holds one, or anything twice.
  claim if succeeds {
    if lean_records {
      every function in result.functions {
        every at, id in function.captures {
          not result.globals.has(id) and not function.captures[..at].has(id)
        }
      }
    } else {
      result.globals.is_empty()
    }
  }

  // The analysis misses nothing in the resolved program, and the result does just what it found.
  // Only with lean records is it then trimmed.
  claim if succeeds {
    last resolve.resolve<P>(given) returned before
      and identical(given, program)
      and last trace.trace<P>(input, _) returned graphed
      and capture.is_captured(input, before, lean_records)
      and last flow.solve(graph) returned solved
      and identical(graph, graphed.graph)
      and last emit.emit<P>(_, _, _, _, _) returned emitted
      and promises.are_kept(emitted, input, Found { traced: graphed, solution: solved }, routes)
      and (if lean_records {
        trim.is_trimmed(result, emitted, input.has_helper_block)
      } else {
        identical(result, emitted)
      })
      and promises.lists_fields(result, lean_records)
  }

  captured = capture.capture(resolve.resolve(program), lean_records)
  traced = trace.trace(captured, routes)
  solution = flow.solve(traced.graph)
  plans = plan.plan(traced.graph, solution)
  partitioned = partition.partition(solution.values, traced.places, captured.functions.size)
  found = Found { traced, solution }
  var rewritten = emit.emit(captured, found, plans, partitioned, lean_records)
  proof result_proof.follows_from_promises(rewritten, captured, found, routes)
  proof consistency.follows_from_layout(rewritten, lean_records)
  if lean_records {
    spec untrimmed = rewritten
    trim.trim(edit rewritten, captured.has_helper_block)
    proof result_proof.survives_trimming(rewritten, untrimmed, captured.has_helper_block, routes)
  }

  rewritten
}
