# Notes

## Open questions about the spec
- **What are the committee's formulas and rules?** The spec doesn't give them, so they are two files
  that the committee writes. The files in examples/ are samples, and nobody's ruling.
- **How close is too close to call?** It depends on the formulas, so the temple's file has to say.
- **What if a close boundary leads to the same date either way?** That date is proposed, and its
  reasons say that the boundary is close.
- **Is sunrise the only time that counts?** The spec names no other, but temples keep Deepavali by
  sunset and Shivaratri by midnight. So a festival may name midday, sunset or midnight, and a
  boundary that's close to that time is flagged in the same way.

## Rules that must always hold
1. Lunar days follow one another without gaps or overlaps.
2. The proposed dates are the ones that a plain version finds, one day at a time.
3. A boundary that's too close to sunrise to call is flagged with both dates. A single date is never
   proposed if an error within the temple's margin could change it.
4. A case that the committee's rules don't cover is left for them to decide. The program has no
   default rule of its own.
5. No festival is silently left out, and its date doesn't depend on which years were asked for.
6. Formulas or rules that the program can't follow are refused, with the reason.
