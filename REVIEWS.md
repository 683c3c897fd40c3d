# Reviews

## 2027-01-07, after capacities were added
I found no wrong answer and no panic. I found two ordinary nets on which a call takes minutes, or gives
no answer, where the same net with its transitions in another order takes milliseconds.

### Bugs
**1. `pools` gives no answer for a parts list that's entered from the finished products down.**

There are 20 raw materials and four levels of 20 parts, each made of three from the level below. That's
100 places and 80 transitions, and every weight is 1.

```stet
fn parts(width: Int, levels: [Int]) -> Net<(Int, Int), (Int, Int)> {
  var net = Net<(Int, Int), (Int, Int)>.new()
  for level in levels {
    for i in 0..width {
      inputs = [0, 1, 3].map(step => ((level - 1, (i + step) % width), Count(1)))
      net.add_transition((level, i), inputs, [((level, i), 1)])
    }
  }

  net
}
```

The right answer is one pool for each raw material. It should come about as quickly in either order,
since it's the same net, and has few pools.

| Call | Levels `[1, 2, 3, 4]` | Levels `[4, 3, 2, 1]` |
|-|-|-|
| `parts(20, levels).pools(1_000_000_000)` | 20 pools in 1 ms. A million units are enough | `:out_of_budget` |
| `parts(20, levels).pools(Int.max_value())` | 20 pools in 1 ms | The same 20 pools in 44 s |
| `parts(22, levels).pools(Int.max_value())` | 22 pools in 3 ms | 22 pools in 133 s |

Widths of 23 and 24 take milliseconds in both orders, so a user can't foresee it. A random parts list
with 150 places and 20 pools took 5 ms in one order, and I stopped it after a minute in the other.
README.md only warns that order matters to the growth check.

**2. `ceilings` gives no answer for the dining philosophers, if their transitions are reversed.**

Take `philosophers(500)` from bench/main.stet, with its start, but add the 1,500 transitions last to
first: "rest 499", "eat 499", "reach 499", "rest 498" and so on.

The right answer is a ceiling of 1 for every place. In the benchmark's order that takes 0.1 s, and 100
million units are enough. Reversed, it's `:out_of_budget` on a billion, and takes 122 s on a budget of
`Int.max_value()`. With 300 philosophers it's 0.06 s against 20 s. README.md's "ring of 1,000 places"
also ran out of a billion, once its transitions were shuffled.

### Known gaps, for the owner to decide
README.md or NOTES.md names each of these. None gives a wrong answer without warning.
- **Should the growth check depend so much on order?** README.md's table says that a billion units
  did a kanban line of 300 stages. With 3 cards a stage and a counter at its end, they did, in 0.2 s.
  With the transitions reversed, a line of 100 ran out. Capacities can bring this on: a reversed open
  line of 40 is answered in 0.1 s, but runs out of a billion once the queue before each stage has a
  capacity of 5.
- **Should a generous capacity stop an analysis?** With a capacity of a million for its queue, the print
  shop's analysis runs out of a billion units. So does one with `Int.max_value()`, which a user might
  give to mean "no limit". `bound` and `can_cover` are then lost for every place.
- **Should a small ceiling be refused because of its reason?** Take (2^32 + 1) a + 2^31 c → b and
  2 b → 2^62 a, from 5 b. The total b + c gives b a ceiling of 5, but `ceiling(b)` fails with
  `:overflow`. I only saw this with very large weights.

The basis can also overflow where another would fit, but the owner has already accepted that.

### What I tried
- 12,000 random nets of up to 5 places, through an importing program, against models that I wrote in
  Python. They had capacities, starts that held too many, and in a third of them, numbers up to
  2^63 - 1. I compared firing, `enabled`, pools and their order, ceilings, and the size of the basis.
  On the 11,000 that my search could finish, I compared bounds and covers too. Wherever an analysis
  completed, the growth check agreed with it on three times the budget.
- Fifteen shapes of net, with up to 3,500 transitions, each in its own order, reversed and shuffled.
  A billion units never took over 6 s or 600 MB.
- README.md's example, run and released under `must only panic explicitly`. Importers whose places are
  Bools, Chars, lists, arrays and Durations are proved, and so is proved.stet with a variant for Text.

## 2027-01-07, a second look
I found no wrong count or list of places, and no panic. I found two more bugs, both about budgets. The
code hasn't changed since the review above.

### Bugs
**1. `ceilings` and the growth check give no answer if the places were declared in an unlucky order.**

The review above changed the order of the transitions. Here they keep their good order, and the only
change is that `add_place` is called for every place first, as an editor that loads a file would do.

- The parts list is `parts(width, [1, 2, 3, 4])` from above, with 100 of each raw material. Its places
  are declared level by level, as `(level, 0)` to `(level, width - 1)`.
- The philosophers are `philosophers(500)` from bench/main.stet, with its start. Their places are
  declared as that net's `places()`, or that list `.sorted()` or `.reversed()`.

| Call | Places in the usual order | In another order |
|-|-|-|
| Ceilings of the parts list, width 30 | Levels 0 to 4: 17 ms | Levels 4 to 0: `:out_of_budget` on a billion, and 114 s on `Int.max_value()` |
| The same, width 20 | 11 ms | `:out_of_budget` on a billion, and 10 s on `Int.max_value()` |
| Ceilings of the philosophers | 60 ms | Sorted: `:out_of_budget` on a billion, and 31 s on `Int.max_value()` |
| Growth check of the philosophers | 18 ms | Sorted or reversed: `:out_of_budget` on five billion |

The right answers are ceilings of 100, 50, 16 and 7 among the parts, a ceiling of 1 for each of the
philosophers' places, and no place that grows. In the usual order, 100 million units are enough for
each. They should come about as quickly in any order, since it's the same net, and the parts list has
only 150 places. README.md's "ring of 1,000 places" also gets no ceilings on a billion, with places
from "p0" to "p999" declared in alphabetical order. README.md only warns about the transitions' order.

**2. The growth check can run out of a larger budget, after answering on a smaller one.**

```stet
var net = Net<Text, Text>.new()
net.add_transition("react", [("a", 2)], [("c", 1), ("d", 1)])
net.add_transition("recycle", [("c", 1)], [("a", 1)])
start = Marking<Text>.of([("c", 100)])
```

`net.growing_places(start, 20_000)` returns `[]`, which is right. `net.growing_places(start, 30_000)`
fails with "the analysis needs more work than its budget of 30000".

It should return `[]` too. The message is untrue, since 20,000 were enough, and README.md says that the
growth check completes when its budget is large enough. In steps of 100, it answered from 13,200 to
28,000, failed from 28,100 to 33,100, and answered from there to 300,000. So a user who raises a budget
that works can lose the answer. This happened on 76 of 43,000 small random nets, but I never saw it on
a budget above 200,000.

### Known gaps, for the owner to decide
README.md names the cause of each. Neither gives a wrong answer without warning.
- **Should one transition that can never fire stop the growth check?** `philosophers(30)` is answered on
  a million units. Add key → key + log, with no key in the start and no other arc at either place, and
  it runs out of a billion. Such a transition is an ordinary mistake in a workflow.
- **Should a large capacity stop the growth check too?** Take one transition that adds a gram, and one
  that turns a million grams into a tonne. From an empty start it says at once that both places grow.
  With a capacity of a million for the grams, only the tonnes grow, but it runs out of a billion.

### What I tried
- Ten nets with their places in four orders, and seven of them from four other starts. The order of
  the places made little difference to `analyze` or `pools`.
- The growth check on rising budgets: 43,000 small random nets, 160 larger ones and eight shapes.
- `conserved_quantities` on 15 nets of up to 6,000 places, with the transitions in three orders. None
  took 3 s. A random net of 2,000 reactions overflowed in each order, which README.md allows.
- An importer built for JavaScript and for Wasm, as a workflow editor's would be. On 3,000 random nets,
  with capacities and numbers up to 2^62, both printed just what the native build did for the basis,
  pools, ceilings, the growth check and the analysis's bounds.
- Places that are recursive variants, Decimals, distinct Ints, u64s, i128s, `big.Integer`s and Frozen
  texts, in an importer that's also proved. Four tasks analyzing one net. Both demos.
