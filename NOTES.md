# Notes

## Rules that must always hold

1. Until its round closes, nobody but a curator learns anything about a measurement, whether from a
   download, a refusal or the reply to an entry. Nobody but a team is ever shown its guesses.
2. Only a team can change its entry, and nobody can once the deadline has come. An entry that the
   team was told was sealed is never replaced by one that the service received before it.
3. An entry contains exactly the target's atoms. So a file's record matches just when it's the
   target's molecule, and a file that's accepted loses none of its records.
4. Moving or rotating a guess, or renumbering equivalent atoms, never changes its score beyond
   rounding. A record scores exactly as the same shape does in JSON, however its atoms and bonds are
   ordered.
5. The measured shape itself gets full marks, and overlapping atoms cost points.
6. Every overlap that will cost a guess points is warned of, unless its depth rounds to 0.000 Å or
   the list is full of ones at least as deep.
7. Every accepted entry is scored once, and a team with more points never ranks below one with
   fewer.
8. A target whose shape became public before the deadline is dropped for every team.
9. A measurement that the service already has is never accepted again, however it's moved, rotated
   or renumbered, even if both requests arrive together. A refused target changes nothing.
10. A retired curator is never shown a withheld measurement, and can change nothing.

## Other rules

### Accounts

- A team is one account, and can't be deleted, since rankings name it.
- A retired curator's name stays taken, so no team or new curator can have it.
- `RETIRE_CURATOR` ignores case, as logins do, and counts as unset if it's empty. It has to name a
  curator from an earlier start. A start that it stops adds no curator, and exits with 2.

### Targets and entries

- Curators judge whether a molecule is harmless, and watch for its shape becoming public. The
  service checks neither.
- A round has at most 100 targets. A molecule is one connected piece of 2 to 256 atoms, of elements
  up to curium, with different labels of up to 16 characters.
- A target is scored on trial as it's added, and refused with 422 `too_hard` if that takes over 3 s
  of CPU time. Ordinary molecules take about 0.1 s at most.
- A request that repeats the `idempotency-key` of an accepted target or entry gets the first reply
  again. It isn't refused as `already_measured`, and isn't a new entry.
- Coordinates are within 10,000 Å of the origin, and a request that has them may take 1 MiB. They
  and their distances are rounded to 0.000001 Å before they're compared. Scores are rounded to 0.01.
- A new entry replaces all the guesses of the team's earlier one. An entry can't be withdrawn, and
  one that arrives exactly at the deadline is late.
- An overtaken entry gets `superseded` only if nothing else is wrong with it, so `closed` and
  `dropped` come first.
- `wrong_atoms` names a missing or repeated atom of a JSON request by its label. For a file, it names
  the first record that doesn't match, and gives formulas in Hill order.

### Results

- A disclosure can be reported after closing, and then changes the ranking at once. One that's dated
  at or after the deadline is refused. If there are several, the first is kept.
- A dropped target shows no scores.
- Until there's a ranking, asking for it gets 409 `not_scored`. A team with no entry that counts
  isn't listed.
- Each guess's report has up to three regions and ten overlaps, and names atoms as that guess did.
  Either is left out if its error or depth rounds to 0.000 Å.
- A region is an atom and those bonded to it, and the worst has the highest mean error of its atoms'
  distances. An atom with one bond isn't a region's center, unless there are only two atoms. A region
  is left out if its center is in a worse one that's shown.
- Regions use the score's matching of distances. So where interchangeable pairs were measured at
  different lengths, part of a misplaced atom's error can show up on its equivalents.
- A warning is ordered by its depths before they're rounded to 0.001 Å, so two that look equal
  needn't be in the target's order. A depth of exactly 0.0005 Å rounds up, and is shown.

### Files

- An upload is read as SDF whatever its content type. Its columns count bytes, and only a new
  target's title has to be UTF-8. A byte order mark, and blank lines at the end, are ignored.
- A file also gets `bad_file` if it has too many records or none, an unknown element (such as D), a
  coordinate, charge or atom's number that's out of range, more bonds than it counts, or no
  `M  END`. The line of counts may leave out `V2000`.
- A record that repeats a bond, bonds an atom to itself or is in several pieces gets `bad_molecule`
  as a target, and `wrong_atoms` as a guess.
- A new target's title is trimmed, and gets `bad_file` unless it then has 1 to 200 characters. In a
  download's title, each line break or other control character becomes a space.
- `counted` gets `bad_molecule` if an atom has over 9 hydrogens, or if it leaves just one atom, as of
  methane. A charge on a counted hydrogen isn't kept. If a file gives an atom two charges, the last
  is kept.
- The 3 s for matching are for all of a file's records together.
- Downloads are marked `3D`, have no date, and round coordinates to 0.0001 Å.
