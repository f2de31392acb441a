# The passes
`rewrite`, in [stored_functions.stet](../stored_functions.stet), runs them in this order.

| Pass | What it does |
|-|-|
| 1. [resolve](resolve.stet) | Numbers the variables and the literals, and lists what each literal mentions. |
| 2. [capture](capture.stet) | Finds each record's fields and the globals, and has functions make helpers afresh. |
| 3. [trace](trace.stet) | Describes the program and its routes as a flow graph. |
| 4. [flow](flow.stet) | Finds which values reach each node of that graph, and which functions are called. |
| 5. [plan](plan.stet) | Gives each call its target and its check, and lists the dispatchers. |
| 6. [partition](partition.stet) | Sorts the tags into variants. |
| 7. [emit](emit.stet) | Writes the result. It calls [layout](layout.stet) for the boxed fields and the variants' order. |
| 8. [trim](trim.stet) | Keeps empty records out of variables. It only runs with lean records. |

Only resolve and trace can refuse a program, and only capture, emit and trim depend on lean records. [found.stet](found.stet) isn't a pass. It pairs the graph with its solution for emit, and states the rules that the analysis is proved to follow.

## Files that only claims use
Nothing in claims/ is ever run.

| File | What it has |
|-|-|
| [promises](claims/promises.stet) | How the result relates to the program that went in, and to what the analysis found. |
| [consistency](claims/consistency.stet), [signatures](claims/signatures.stet) | What a backend can take for granted, going by the result alone. |
| [result_proof](claims/result_proof.stet) | Why those two follow from the promises, and survive trimming. |
| Any other `NAME_proof` | The steps of a proof about the module NAME, which it's a part of. |

## Words
- A **group** is a recursive group, and its functions are its **members**. A member's **siblings** are the members that it mentions.
- A **helper** is a variable that's bound directly to a literal.
- A **place** is a variable, a store or an expression, which a typed target has to give one type.
