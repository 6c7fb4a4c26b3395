# Reviews
The three bugs below are fixed, as is the memory in the first review's points 1 and 2. Its point 4 is
now rule 15 in NOTES.md. The owner wants no change for the other points.

## 2027-01-08, at 2776a2f
I found one bug, which is about time, and no wrong answer or panic.

**What I tried,** through built callers that aren't committed:
- 30,000 random problems, with up to 60 definitions and numbers past 64 bits, against a model in
  Python. Labels, values, printed formulas, refusals and their paths all agreed. The 21,132 LP texts
  were read back, and checked at one point each.
- 20,000 random decimals through `parse` and `to_float`, against Python's, and two dozen odd ones.
- A tree of 3 million nested maximums, 100,000 aliases in a chain, rolling windows, limits in
  reverse order, and long plans with one thing changed at a time.
- No real solver, since there's none here.

### Bug: naming part of an opening balance turns 2 seconds into 12 minutes
**Input.** Cash may never fall below its opening balance. With n = 100,000:

    define net     = loan - fee
    define cash0   = net + 100
    define cash{t} = cash{t-1} + 3 bond{t % 10} - 1     for t in 1..=n
    maximize cash{n}, with cash{t} >= cash0             for t in 1..=n

**The right answer** is 100,000 rows of at most ten terms, in a second or two. That's what it takes
with `cash0 = loan - fee + 100`, which is the same problem, and has the same LP text (compared at
8,760 periods). Rule 13 in NOTES.md says that nothing does the work of writing definitions out. This
isn't one of README.md's slow cases: there's one chain, and its rows and coefficients are short.

**What it did.** `linearize` took 12 minutes. The time grows with the square of n.

| Periods | As above | With `cash0 = loan - fee` | As above, but with `cash{t} >= 0` |
|-|-|-|-|
| 8,760 | 3.6 to 5.6 s | 0.1 s | 0.1 s |
| 17,520 | 23 s | | |
| 100,000 | 720 s | 1.7 s | 1.2 s |

### For the owner to decide
I don't count these as bugs. Most are gaps that README.md or NOTES.md names, but each could hurt.
1. **Two chains that cancel can fill the memory.** The last ticket accepted their cost in seconds,
   and README.md gives only that. Take `a{t} = a{t-1} + x{t} + y` and `b{t} = b{t-1} + x{t}`, with
   `a{t} - b{t} <= t` in each period. Each row has one term, but 4,380 periods take 0.8 GB, 8,760
   take 3.3 GB, and 13,140 take 8.1 GB. At that rate, three years of hours need over 30 GB.
2. **So can a wide opening balance,** which README.md doesn't list. In the bug's plan, let `cash0`
   be the sum of 5,000 variables. The rows still have ten terms, but 8,760 periods take 7 s and
   2.1 GB, and 17,520 take 15 s and 4.3 GB.
3. **A decaying stock can take far more than README.md's 20 seconds.** Maximize the last of
   `s{t} = r s{t-1} + made{t} - 5`. With r = 999/1000, 8,760 periods do take 19 s. With
   `from_float(0.999)`, just 3,650 take 39 s, though `problem.evaluate` takes 0.5 s. With that r,
   one variable for every `made{t}` and a demand of `t % 7`, I stopped 8,760 after 15 minutes.
4. **A mean of three has no LP text.** `(x + y + z)/3 >= 4` fails with "1/3 in row 0 has no exact
   decimal". It's the open question in NOTES.md, and ordinary models will meet it.
5. **The LP text has never met a solver.** `0.000000000001 c0 <= 1000000000000000000000000000000`
   is written without a warning, though solvers commonly take such numbers for 0 and infinity.
   README.md says that the solver's best value includes the constant in `obj: c0 + 7`, but that's
   up to the solver. Try both on yours.
6. **A misspelled defined name is a new free variable.** With `late = max(x, 0)`, the constraint
   `Late <= 3` is accepted, and limits nothing. The only sign is one more name in `variables`.
7. **Compound interest without definitions doubles its work in each period,** as README.md warns.
   22 periods took 5 s.

## 2027-01-08, a second review, at 282d2ea
I found two more bugs about time, and no wrong answer or panic. The code hasn't changed since the
review above, so its bug and its seven points are still open.

**What I tried,** through built callers that aren't committed:
- About 2,000 generated plans of 4,380 periods, with running totals, lags, windows and limits in
  either order, comparing each one's time with its size. That led to the first bug.
- 17,733 accepted random problems with definitions, against a model in Python. They agreed on the
  order of the variables, of the definitions' helpers and of the rows, and on one helper per bend.
- `from_float` at every exponent, and back through `to_float` and the LP text; 6,000 numbers at or
  beside a tie between floats; and arithmetic on 40,000 pairs around 64 and 128 bits. All agreed.
- Problems of 200,000 levels or definitions in four tasks at once, and through `tasks.isolated`.
- No real solver. Other runs shared the machine, so the times are rough.

### Bug: limits that start one period late turn a second into 12 minutes
**Input.** A year of hours, with a weekly schedule of 168 variables. With n = 8,760:

    define stock0   = open
    define cost0    = 0
    define stock{t} = stock{t-1} + made{t % 168} - 5    for t in 1..=n
    define cost{t}  = cost{t-1} + stock{t}              for t in 1..=n
    minimize cost{n}, with cost{n} - cost{t} <= 100000  for t in 1..=n

**The right answer** is 8,760 rows of at most 169 terms, in about a second. That's what it takes
with one *more* limit, for t = 0. It isn't one of README.md's slow cases: the coefficients are
short, the rows don't grow with n, and both sides of each difference are from the same chain.

**What it did.** `linearize` took 12.5 minutes. Two other ordinary plans do the same:

| Limits | From t = 1 | From t = 0 |
|-|-|-|
| As above | 753 s | 0.6 s |
| Each 30 days' cost, `cost{t+720} - cost{t} <= 100000`, up to the year's end | 97 s | 1.0 s |
| `cash{n} >= cash{t}` for t < n, with n = 8,760 | 6 s | 0.1 s |
| The same, with n = 100,000 | 871 s | 1.1 s |

The last two maximize `cash{n}`, with `cash0 = open` and `cash{t} = cash{t-1} + 3 bond{t % 10} - 1`.
This may be related to the bug above, but here the opening balance names no other definition.

### Bug: a difference that has one term takes 100 seconds, unless it's named
**Input.** There are just 13 definitions, and many rows that use the year's gain:

    define b0   = h0 + h1 + ... + h4999
    define b{m} = b{m-1} + deposit - 1                  for m in 1..=12
    minimize the largest of abs(i (b12 - b0) - 5)       for i in 1..=100,000

**The right answer** is 300,000 rows of two terms, in about a second, since `b12 - b0` is
`12 deposit - 12`. With `gain = b12 - b0` as a definition it takes 0.7 s, and the LP text is the
same. With 8 months in place of 12, and no such name, it takes 1.3 s.

**What it did.** `linearize` took 100 s, and is as slow per row from 9 months on. The time grows
with the number of rows times the width of `b0`, though no row has any of its variables. Unlike
point 2 above, the chain is short and the memory stays small.

### For the owner to decide
I don't count these as bugs, but each could hurt.
1. **`evaluate` is slow on a sum with many denominators,** which README.md doesn't list. Take the
   sum of `abs(guess - y)/y` over 100,000 readings y, from 100 to 9,999, made by `from_float`.
   `linearize` takes 0.4 s, but `problem.evaluate` takes 106 s, or 9 s if the sum is nested in pairs.
2. **Getting every helper's true value is slow.** README.md says to use `problem.evaluate` for it,
   and gives the cost and a way round only under "Large problems". For a chain of 8,760 maximums,
   one in each definition, it took 85 s.
3. **A sum that's built by `total = total.plus(…)` has paths as long as the sum.** `node_at` for each
   of 50,000 helpers took 54 s. With 200,000 terms, a refusal's message is one line of 600 KB.
