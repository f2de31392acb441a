// A program with lean records, as it stands before its empty ones are taken out of variables.
import ./lisp { Op }
import ../../passes/emit
import ../../passes/flow
import ../../passes/found { Found }
import ../../passes/partition
import ../../passes/lean
import ../../passes/plan
import ../../passes/resolve
import ../../passes/trace
import ../../source
import ../../target

pub fn rewrite(tree: source.Expr<Op>) -> target.Program<Op> {
  var resolved = resolve.resolve(tree, is_lean: true)
  lean.make_records(edit resolved)
  traced = trace.trace(resolved, lisp.routes)
  solution = flow.solve(traced.graph)
  plans = plan.plan(traced.graph, solution)
  partitioned = partition.partition(solution.values, traced.places, resolved.functions.size)
  emit.emit(resolved, Found { traced, solution }, plans, partitioned, is_lean: true)
}
