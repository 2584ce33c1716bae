# Notes

## Open questions for the owner

- **Should a mirror image lose points?** The spec scores distances, and a mirror image has the same
  ones. Today it gets the same score.
- **How much should a guess's rank count?** The spec doesn't say. Today an entry has up to five
  guesses, each rank is worth 5% less than the first, and the best weighted guess counts.
- **Should the archive approve teams?** Today anyone can sign up, so one group could get more
  guesses by using several names.
- **May a curator take back a mistake?** Today a deadline, a target and a drop are all final, so
  that nobody can steer the ranking. A target with a mistyped measurement stays in its round.

## Rules that must always hold

1. Nobody outside the archive is shown a measured shape before its round closes, and nobody but us
   is ever shown our guesses.
2. Only we can change our entry, and nobody can once the deadline has come.
3. Moving or rotating a guess, or renumbering equivalent atoms, never changes its score beyond
   rounding.
4. An entry contains exactly the target's atoms.
5. A target whose shape became public before the deadline is dropped for every team.
6. The measured shape itself gets full marks, and overlapping atoms cost points.
7. Every accepted entry is scored once, and a team with more points never ranks below one with
   fewer.
