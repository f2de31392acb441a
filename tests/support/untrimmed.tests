// A program with lean records, as it stands before its empty ones are taken out of variables.
import ./lisp { Op }
import ../../passes/capture
import ../../passes/emit
import ../../passes/flow
import ../../passes/found { Found }
import ../../passes/partition
import ../../passes/plan
import ../../passes/resolve
import ../../passes/trace
import ../../source
import ../../target

pub fn rewrite(tree: source.Expr<Op>) -> target.Program<Op> {
  captured = capture.capture(resolve.resolve(tree), is_lean: true)
  traced = trace.trace(captured, lisp.routes)
  solution = flow.solve(traced.graph)
  plans = plan.plan(traced.graph, solution)
  partitioned = partition.partition(solution.values, traced.places, captured.functions.size)
  emit.emit(captured, Found { traced, solution }, plans, partitioned, is_lean: true)
}
