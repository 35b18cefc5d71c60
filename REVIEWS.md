# Reviews

## 2027-01-08, after significant digits
**No bug found.**

### What I tried
All of it ran from a separate project that added the package with `stet add`.
- README.md's four examples, which pass or print what it shows.
- 300,000 labels of one number, built from known answers and judged again in Python's exact
  fractions. They had 1 to 20 significant digits or none, all four roundings, ties, carries, zeros at
  the end, units and inputs up to the ends of an Int, five styles of marks, both minus signs,
  directions, qualifiers and relative errors. Every label got the same faults from both.
- Sweeps of the default range with a right formatter of 1 to 4 significant digits, which were clean.
  With 5, it stopped at a million changes, and said so.
- Formatters that wrap at 32 bits, flicker or print floats, and odd labels: empty, cut short, badly
  grouped, with control characters or other digits, and malformed clocks.
- Every Int as the range, no transitions allowed, 100,000 landmarks, 5,000 phrases, 255 decimals and
  100 million probes. Each took under 4 s.

### For the owner to decide
Each of these follows the ticket, README.md or NOTES.md, but could hurt a user. The worst is first.

1. **Under significant digits, some inputs have no label of one number that passes.** Under
   `Scheme.durations()` with two digits, these are the choices for 3571 to 3581 seconds:

   | Label | Fault |
   |-|-|
   | "59 minutes", "1 hour", "1.0 hours" | Misleading precision |
   | "60 minutes" | Late rollover |
   | "0.99 hours" | Early rollover |

   So a formatter that rounds to 60 minutes and carries that to "1.0 hours" is flagged, though it's
   clean without the promise. The same goes for 84,601 to 85,967 seconds (23.5 to 23.9 hours), for 56
   seconds with one digit, and for 1,048,200 binary bytes with four. A `limit` of 61 or
   `allows_under_one` lets a label pass, but only one that the package is meant to catch. Should a
   rounding that reaches the next unit be allowed to carry into it?
2. **"about -5" has a wrong direction for -5,** in a scheme that lists "-…" and "about …". That's
   NOTES.md's open question, and it sits badly with its rule 12, that a right label is never blamed.
   Under "+…", "about +5" is unreadable. Only "-about 5" and the like pass.
3. **A stray label between probes leaves a clean report.** Under decimal bytes from 1000 to 900,000,
   a formatter that's right except for "NaN" at 123,456 gets "900 labels, 0 offending". Nothing in
   the printed report says that most inputs weren't tried.
4. **`max_transitions` doesn't limit memory when the radius is large.** `"{x} B"` from 0 to 20
   million, with a radius of half that and `max_transitions: 1000`, returned 20 million runs, and
   took 1.1 GB. A billion inputs would take some 50 GB. README.md's "no more memory" holds only if the
   labels are few.
5. **Rolling over far too soon can pass.** "1 MB" for 500,000 and "1 hour" for 1800 have no fault in
   the ready-made schemes, since each is a rounding to the nearest, and they set no limit on the error.
6. **A phrase can make a good label unreadable.** With the phrase "1 day" and the direction "… ago",
   "1 day ago" is unreadable, unless it's listed as a phrase too.
7. **"->5" doesn't point the negative way,** under "-…" and a qualifier "->…", so it has no fault for
   5. The ticket's and README.md's words say that it does, and NOTES.md that it doesn't. The
   program's answer seems the better one.
