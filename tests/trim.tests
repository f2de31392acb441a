// Examples of what lean records do with the records that are empty.
import ./lisp { Op }
import ./source_model
import ./target_model
import ../listing
import ../stored_functions

fn op_name(op: Op) -> Text {
  if op is :number(n) { "{n}" } else { "{op}" }
}

// The listing after its variants, with a line for each body, and then how the program ends, if it
// runs as the source does.
fn code(text: Str, lean_records: Bool = true) -> List<Text> {
  program = stored_functions.rewrite(lisp.parse(text), lisp.routes, lean_records)
  run = target_model.run(program)
  if run != source_model.run(lisp.parse(text)) { return ["the runs differ"] }
  var lines = List<Text>()
  for line in listing.text(program, op_name).lines()[program.variants.size..] {
    if line.starts_with(" ") or line.starts_with("}") {
      edit last = lines[lines.size - 1]
      last.add(if last.ends_with("\{") or line.trim().starts_with("}") { " " } else { "; " })
      last.add(line.trim())
    } else {
      lines.push(line)
    }
  }

  lines + ["gives {run.ending}"]
}

test "a second name for a helper is still a global, though its call doesn't read it" {
  expect code("(do (let one (fn () 1)) (let same one) (let g (fn () (same))) (g))") == [
    "global same.1: V0",
    "fn one#0[]() = 1",
    "fn g#1[]() = one#0(one#0[])",
    `main = { let one.0 = one#0[]; let same.1 = one.0; let g.2 = g#1[]; g#1(g#1[]) }`,
    "gives 1",
  ]
}

test "a record keeps a field that its function no longer reads" {
  expect code("(do (let later (fn (p) (fn () (p 5)))) (let inc (fn (x) (+ x 1))) ((later inc)))")
    == [
      "fn later#0[](p.0) = #1[p.0]",
      "fn #1[p.0]() = inc#2(inc#2[], 5)",
      "fn inc#2[](x.2) = add(x.2, 1)",
      `main = { let later.1 = later#0[]; let inc.3 = inc#2[]; #1(later#0(later#0[], inc.3)) }`,
      "gives 6",
    ]
}

// The body of a function whose parameter f can only be one literal, and how the program ends.
fn given_f(body: Str) -> Text {
  lines = code("((fn (f c) {body}) (fn () 7) 0)")
  outer = lines.first_where(line => line.starts_with("fn #0")) else return lines[0]
  "{outer.trim_prefix("fn #0[](f.0, c.1) = ")} {lines[lines.size - 1]}"
}

test given_f {
  // A callee that only gives a value is replaced.
  "(f)"                         => "#1(#1[]) gives 7"
  "((if c f (if f f f)))"       => "#1(#1[]) gives 7"
  // One that runs a primitive or a call still does.
  "((if (print c) f f))"        => "#1((if print(c.1) then f.0 else f.0)) gives 7"
  "((if (c) f f))"              => "#1((if nowhere?(c.1) then f.0 else f.0)) gives bad_call"
  "(((fn () f)))"               => "#2(#1(#1[f.0])) gives 7"
  "((if (f) f f))"              => "#1((if #1(#1[]) then f.0 else f.0)) gives 7"
  "((do (print c) f))"          => `#1({ print(c.1); f.0 }) gives 7`
  // The source's blocks and bindings stay.
  "((do f))"                    => `#1({ f.0 }) gives 7`
  "((if c f (do (let g f) g)))" => `#1((if c.1 then f.0 else { let g.2 = f.0; g.2 })) gives 7`
  // A call that may fail still can.
  "((if c f c))"                => "#1?((if c.1 then f.0 else c.1)) gives bad_call"
  "(do (let g (if c f c)) (g))" => `{ let g.2 = (if c.1 then f.0 else c.1); #1?(g.2) } gives bad_call`
  "(f c)"                       => "nowhere?(f.0, c.1) gives bad_call"
}

test "a callee still binds its global" {
  expect code("(do (let one (fn () 1)) ((do (let k one) (fn () ((print k))))))").last() == "gives 1"
}

test "a callee that never ends still doesn't" {
  expect code("(do (rec (spin (f) (if f (spin f) f))) ((spin (fn () 1))))").last()
    == "gives out_of_calls"
}
