# Reviews

## 2027-01-08, after significant digits
**No bug found.**

### What I tried
All of it ran from a separate project that added the package with `stet add`.
- README.md's four examples, which pass or print what it shows.
- 300,000 labels of one number, built from known answers and judged again in Python's exact
  fractions. They had 1 to 20 significant digits or none, all four roundings, ties, carries, zeros at
  the end, units and inputs up to the ends of an Int, five styles of marks, both minus signs,
  directions, qualifiers and relative errors. Every label got the same faults from both.
- Sweeps of the default range with a right formatter of 1 to 4 significant digits, which were clean.
  With 5, it stopped at a million changes, and said so.
- Formatters that wrap at 32 bits, flicker or print floats, and odd labels: empty, cut short, badly
  grouped, with control characters or other digits, and malformed clocks.
- Every Int as the range, no transitions allowed, 100,000 landmarks, 5,000 phrases, 255 decimals and
  100 million probes. Each took under 4 s.

### For the owner to decide
Each of these follows the ticket, README.md or NOTES.md, but could hurt a user. The worst is first.

1. **Under significant digits, some inputs have no label of one number that passes.** Under
   `Scheme.durations()` with two digits, these are the choices for 3571 to 3581 seconds:

   | Label | Fault |
   |-|-|
   | "59 minutes", "1 hour", "1.0 hours" | Misleading precision |
   | "60 minutes" | Late rollover |
   | "0.99 hours" | Early rollover |

   So a formatter that rounds to 60 minutes and carries that to "1.0 hours" is flagged, though it's
   clean without the promise. The same goes for 84,601 to 85,967 seconds (23.5 to 23.9 hours), for 56
   seconds with one digit, and for 1,048,200 binary bytes with four. A `limit` of 61 or
   `allows_under_one` lets a label pass, but only one that the package is meant to catch. Should a
   rounding that reaches the next unit be allowed to carry into it?
2. **"about -5" has a wrong direction for -5,** in a scheme that lists "-…" and "about …". That's
   NOTES.md's open question, and it sits badly with its rule 12, that a right label is never blamed.
   Under "+…", "about +5" is unreadable. Only "-about 5" and the like pass.
3. **A stray label between probes leaves a clean report.** Under decimal bytes from 1000 to 900,000,
   a formatter that's right except for "NaN" at 123,456 gets "900 labels, 0 offending". Nothing in
   the printed report says that most inputs weren't tried.
4. **`max_transitions` doesn't limit memory when the radius is large.** `"{x} B"` from 0 to 20
   million, with a radius of half that and `max_transitions: 1000`, returned 20 million runs, and
   took 1.1 GB. A billion inputs would take some 50 GB. README.md's "no more memory" holds only if the
   labels are few.
5. **Rolling over far too soon can pass.** "1 MB" for 500,000 and "1 hour" for 1800 have no fault in
   the ready-made schemes, since each is a rounding to the nearest, and they set no limit on the error.
6. **A phrase can make a good label unreadable.** With the phrase "1 day" and the direction "… ago",
   "1 day ago" is unreadable, unless it's listed as a phrase too.
7. **"->5" doesn't point the negative way,** under "-…" and a qualifier "->…", so it has no fault for
   5. The ticket's and README.md's words say that it does, and NOTES.md that it doesn't. The
   program's answer seems the better one.

## 2027-01-09, a second look
**No bug found.**

### What I tried
The first review judged labels of one number, so this one took the rest, again from a separate project.
- 24,000 generated schemes, each swept with a formatter whose changes were known, and their 640,000
  labels read and judged again by a reader of my own in Python. About 180,000 had several parts,
  88,000 were clocks and 178,000 were unreadable, some of them by one changed character. The schemes
  had uneven and huge units, words in other scripts, their own grammar, marks and separators, limits,
  phrases, directions and qualifiers. Every run, quantity and fault agreed, backward steps included.
- Seven sweeps, of up to a million labels, against the commit before the ticket. The summaries were
  the same, and so were the times, but for one with 255 trimmed decimals (0.9 s then, 1.3 s now).
  README.md's times are about right.
- Formatters that fail, that count their calls (no input came twice) and that call `check`
  themselves, and four checks in tasks with one scheme.
- Printing labels with control characters and direction marks, and a quantity of a million digits.
- `stet test` over the default range, and `stet release`, in the project that imports the package.

### For the owner to decide
None of these is in the first list. Each follows README.md or NOTES.md. The worst is first.

1. **A formatter that forgets to round is clean, even if `decimals` is promised.** Under decimal bytes
   with `decimals: 1`, `"{F64(x) / 1000.0} KB"` from 1000 to 999,000 gets "998,001 labels, 0
   offending", with labels such as "1.234 KB". NOTES.md lets needless digits pass, but its rule 14
   says that I'm told of a label that isn't its promised rounding, and "1.2 KB" was promised. Should
   digits beyond `decimals` have to be zeros, as those beyond significant digits do?
2. **README.md's limit of 12 months leaves a truncating formatter no label for 360 to 364 days.** With
   units of 1, 30 and 365 and `:toward_zero`, "12 months" is late, "0.9 years" is early, and "11
   months", "11.9 months" and "1 year" are misleading. So the usual cures for "12 months" are flagged
   too. It's like the first review's first case, but needs no significant digits.
3. **A part that's wrongly left out passes.** Under durations that truncate, a formatter that drops
   any minutes under 10 shows "1 hour" for 3600 to 4199, and then "1 hour 10 minutes". It's clean,
   since a label is as precise as its last part. `max_error: 59` catches it, but README.md doesn't
   say that it's needed.
4. **Widening the range can lose findings, if `Unfinished` is accepted as README.md shows.** Bisecting
   starts at the low end, and may use up its million changes there. A relative time that says "21
   minute" is flagged with `from: -1_000_000`, and has no findings with `from: -Int.max_value()`. Both
   reports are unfinished, and neither says how far bisecting got.
5. **In a test, an unfinished sweep fails with no reason.** A right formatter of durations has over a
   million labels in the default range. With `expect labelcheck.check(scheme, format).findings == []`,
   `stet test` says only "a call failed here", and the advice to narrow the range is never seen. With
   `max_transitions: 5` and no radius, it does name `Unfinished`.
6. **"1K5" passes for 1005** under `Scheme.counts()`, as two parts, though a person reads 1,500. So
   `"{x / 1000}K{x % 1000}"` is clean from 1000 to 9999, even with two significant digits.
7. **Some hidden characters aren't shown.** With U+2060 before "KB", the message looks like `no unit
   is called "KB"`. U+200B, U+FEFF and U+00AD aren't escaped either, and a thin space looks like a
   plain one.
