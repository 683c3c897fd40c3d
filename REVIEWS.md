# Reviews

## 2027-01-07, after capacities were added
I found no wrong answer and no panic. I found two ordinary nets on which a call takes minutes, or gives
no answer, where the same net with its transitions in another order takes milliseconds.

### Bugs
**1. `pools` gives no answer for a parts list that's entered from the finished products down.**

There are 20 raw materials and four levels of 20 parts, each made of three from the level below. That's
100 places and 80 transitions, and every weight is 1.

```stet
fn parts(width: Int, levels: [Int]) -> Net<(Int, Int), (Int, Int)> {
  var net = Net<(Int, Int), (Int, Int)>.new()
  for level in levels {
    for i in 0..width {
      inputs = [0, 1, 3].map(step => ((level - 1, (i + step) % width), Count(1)))
      net.add_transition((level, i), inputs, [((level, i), 1)])
    }
  }

  net
}
```

The right answer is one pool for each raw material. It should come about as quickly in either order,
since it's the same net, and has few pools.

| Call | Levels `[1, 2, 3, 4]` | Levels `[4, 3, 2, 1]` |
|-|-|-|
| `parts(20, levels).pools(1_000_000_000)` | 20 pools in 1 ms. A million units are enough | `:out_of_budget` |
| `parts(20, levels).pools(Int.max_value())` | 20 pools in 1 ms | The same 20 pools in 44 s |
| `parts(22, levels).pools(Int.max_value())` | 22 pools in 3 ms | 22 pools in 133 s |

Widths of 23 and 24 take milliseconds in both orders, so a user can't foresee it. A random parts list
with 150 places and 20 pools took 5 ms in one order, and I stopped it after a minute in the other.
README.md only warns that order matters to the growth check.

**2. `ceilings` gives no answer for the dining philosophers, if their transitions are reversed.**

Take `philosophers(500)` from bench/main.stet, with its start, but add the 1,500 transitions last to
first: "rest 499", "eat 499", "reach 499", "rest 498" and so on.

The right answer is a ceiling of 1 for every place. In the benchmark's order that takes 0.1 s, and 100
million units are enough. Reversed, it's `:out_of_budget` on a billion, and takes 122 s on a budget of
`Int.max_value()`. With 300 philosophers it's 0.06 s against 20 s. README.md's "ring of 1,000 places"
also ran out of a billion, once its transitions were shuffled.

### Known gaps, for the owner to decide
README.md or NOTES.md names each of these. None gives a wrong answer without warning.
- **Should the growth check depend so much on order?** README.md's table says that a billion units
  did a kanban line of 300 stages. With 3 cards a stage and a counter at its end, they did, in 0.2 s.
  With the transitions reversed, a line of 100 ran out. Capacities can bring this on: a reversed open
  line of 40 is answered in 0.1 s, but runs out of a billion once the queue before each stage has a
  capacity of 5.
- **Should a generous capacity stop an analysis?** With a capacity of a million for its queue, the print
  shop's analysis runs out of a billion units. So does one with `Int.max_value()`, which a user might
  give to mean "no limit". `bound` and `can_cover` are then lost for every place.
- **Should a small ceiling be refused because of its reason?** Take (2^32 + 1) a + 2^31 c → b and
  2 b → 2^62 a, from 5 b. The total b + c gives b a ceiling of 5, but `ceiling(b)` fails with
  `:overflow`. I only saw this with very large weights.

The basis can also overflow where another would fit, but the owner has already accepted that.

### What I tried
- 12,000 random nets of up to 5 places, through an importing program, against models that I wrote in
  Python. They had capacities, starts that held too many, and in a third of them, numbers up to
  2^63 - 1. I compared firing, `enabled`, pools and their order, ceilings, and the size of the basis.
  On the 11,000 that my search could finish, I compared bounds and covers too. Wherever an analysis
  completed, the growth check agreed with it on three times the budget.
- Fifteen shapes of net, with up to 3,500 transitions, each in its own order, reversed and shuffled.
  A billion units never took over 6 s or 600 MB.
- README.md's example, run and released under `must only panic explicitly`. Importers whose places are
  Bools, Chars, lists, arrays and Durations are proved, and so is proved.stet with a variant for Text.
