# Notes

## Open questions
- **Does silence after the turn count?** The spec says "where the rest lasts", so the whole unbroken
  silence at the barline counts, on both sides of it. A turn may therefore come straight after a
  note, if the next page opens with a long enough rest. Some houses want the rest before the turn.
- **What about repeats?** The spec has none, so rests are timed in written order, and turning back
  for a repeat isn't planned.

## Rules that must always hold
1. I'm never asked to turn a page unless I'm silent there for as long as I need, at the tempos in
   force during that rest. A rest of exactly that length is enough.
2. Every measure is printed once, in order.
3. No line is stretched or squeezed past my limits, and no page has more lines than fit on it.
4. No layout that keeps these rules is more even than the one that I get.
5. I'm told that there's no layout only when there's none, and I'm shown the passage in the way.
6. A mistake in my file is reported with its line, and is never guessed around.
