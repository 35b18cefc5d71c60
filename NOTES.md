# Notes

## Open questions
None.

## Rules that must always hold
1. A transition that I'm shown is real: its two inputs are adjacent, and my formatter gives them the
   two different labels that it names.
2. If my formatter never returns to an earlier label, I'm shown every change. A sweep that stops
   short never looks like a pass, and says how far it got.
3. If a larger input's label reads as less than a smaller input's, and both were probed, I'm told,
   whatever lies between them. Here "less than" counts as just under the quantity inside it, and "more
   than" as just over, before any negating.
4. A label that can't be read is reported, and never skipped.
5. No verdict depends on rounding or overflow in the checker: labels and inputs are compared exactly.
6. I'm told of "1000 KB", "60 minutes" and "1 hours", and of any label that, for an input that was
   probed, points the wrong way, states a false bound, or is neither its promised rounding nor a carry.
   Every fault that I'm shown is true of its label, and names inputs that were probed. So a formatter
   that keeps its promises gets no complaint, and a rounding or a carry whose zeros are borne out never
   gets misleading precision.
7. The inputs around each unit boundary are probed, and all of them are if I ask for that.
8. A check ends, and only my own code can make it panic.
9. My formatter is only given inputs in the range that I asked for.
10. A probed label is called untidy exactly when it's of one of the three kinds in README.md, and my
    scheme doesn't allow that kind. Being untidy, or allowing it, never changes what a label reads as,
    and never hides another fault.

## Other rules
- The English singular follows only a plain 1, so "1.0 hours" is right and "1.0 hour" is wrong.
- A later part must be less than one of the unit before it, whatever its own limit is.
- A leading zero part, as in "0h 5m" or "0:05", is padding and not an early rollover.
- The largest unit never rolls over unless it has a limit, and the smallest is never early.
- Every label in a dip is a backward step, and names the latest of the highest labels before it.
- Words match by case. One space, which may be a no-break space, is optional before a word. A word
  that starts with a space, such as " KB", needs that space.
- A scheme is refused if a space or a separator can make two units' words look the same, as with "m"
  and " m". If two words of one unit both fit, the one with no leading space wins, and then the one
  that goes with the earlier separator.
- A decimal or group mark between digits is part of the number, even if it's also a separator.
- In a scheme with a clock, any label that has a colon and isn't a phrase is read as a clock. A colon
  in its direction or qualifier doesn't count.
- Any number in a label can be a zero group, even a field that needs its zeros, as in "1:0,345".
- A summary counts the three kinds of untidy label as one sort of fault, and each label once.
- A label that comes back has a run for each stretch, and a summary counts it each time.
- Giving "about" a limit on the error, or asking for significant digits outside 1 to 20, breaks a
  type's `where`, and isn't a `BadScheme`.
- A bound's error is how far the input is from what the label reads as, on either side, so a false
  bound may be inaccurate too.
- If a label can't be read in any way, the reason is that of the last try whose texts matched.
