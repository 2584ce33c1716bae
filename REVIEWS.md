# Reviews

## 2027-01-08, a second review, of commit 96d9e4d

This looked where the review below didn't. It found one bug, which is rare but can cost a team its
whole score for a target. No wrong arithmetic, leak or panic was found. The code hasn't changed since
that review, so its two bugs and four gaps are still open.

### Bug

**A file that a team has abandoned can replace the entry that it sent afterwards.**
- Input: the target is the zigzag chain C256H514, added `counted`. One team does this:
  1. It sends `PUT TARGET/entry.sdf` a wrong file: five records of the chain at half its size, each
     with its atoms shuffled.
  2. It closes that connection 30 ms after the last byte, without waiting for the reply.
  3. It sends `PUT TARGET/entry` the measured shape, in JSON, and gets 200.
- Right answer: the JSON entry stands, and scores 100. NOTES.md says that a new entry replaces the
  earlier one. The JSON was sent last, and is the only one that the team was told was sealed.
- It gave: `GET TARGET/entry` at first showed the JSON's one guess, and half a second later the
  file's five. The entry scored 0. An idle server did this 10 times in 10.
- On a busy server it can happen at a person's speed. With 228 such files from other teams just
  ahead of it, the team hung up after 1 s and sent its JSON 0.5 s later. In one try of three, the
  file replaced that 1.3 s after its 200.
- The store allows overlapping writes in either order (`stet doc STORE`), but README.md doesn't warn
  a team of that, and one that has hung up has no reply to wait for.

### Gaps, for the owner to decide

- **Should a slightly small guess at a cluster lose so much?** Where the measured distance is the
  limit for an overlap, it has no slack, and every such pair adds to the penalty. Take Mg32O32, as a
  4 × 4 × 4 grid of alternating atoms, bonded 2.1 Å apart. Its exact shape scores 97.27 if it's made
  1% larger, but 65.20 if 1% smaller. At 3% smaller it scores 0, while 10% larger scores 72.66. The
  Mo6O19 below scores 94.02 at 3% larger, and 82.21 at 3% smaller. Rounding adds up in the same way:
  the exact 6 × 6 × 6 grid, turned and written to 0.001 Å, scored 99.10 to 99.21. All of this follows
  README.md.
- **How is a curator removed, or a password changed?** Neither can be. After a restart with a new
  `CURATOR_PASSWORD`, the old one still worked and the new one didn't, with no warning in the log.
  After a restart with another `CURATOR_NAME`, the first curator could still log in and read a new
  withheld measurement. So whoever learns that password can read every future round's answers.
- **Should a measurement that's far too large be refused?** Ethanol in nanometres is, but in bohrs or
  in picometres it got 201, with bonds of up to 151 Å. The right shape then scored 23.04 and 0. Such
  a target can only be taken out of the ranking by reporting a disclosure that never happened.
- **Should a symbol that runs past its columns be refused?** In a file whose symbols start in column
  34, and not 32, `Cl` is read as `C`. Chloromethane got 201, and was published for good as C2H3. The
  right file then got `wrong_atoms`.
- **Should room be kept for scoring?** Entries can fill memory, and anyone can sign up. With
  `STET_MEMORY=200M`, about 4,000 of the largest entries did, and later ones were refused, mostly
  with 507. The round closed, but scoring kept running out of memory, and there was no ranking after
  150 s. A restart with more memory gave one. README.md doesn't say how much memory a round needs.

### Tried, and found sound

- The worst regions, worst overlaps and interchangeable atoms of 3,179 random guesses, against a
  version written from NOTES.md. The ranking's totals, with five targets dropped as the round closed.
- A round of 590 teams and 100 targets, its ranking read in pages of seven with ties, and 200 callers
  reading it at once. The largest JSON entry from 200 teams at once. Adding a target when 800 of the
  largest, all of one formula, are already stored.
- Data written by commit 484dc6c, from before charges, files and warnings, and then killed in
  mid-round. Its sessions, entries, scores and repeated keys all carried over.
- 16 symmetric molecules, with the target's own atoms in five orders. Five were also sent a different
  molecule with the same surroundings for every atom, which got `wrong_atoms` within 1.5 s.
- About 70 odd bodies, queries, numbers and joined files. No coordinate that I looked for was in the
  log. The first review's bug 2 also happens with no data item, if the second title begins with `>`.
- Odd team names, a `role` sent to `/join`, a target under another round's id, and the caching of
  private replies.

## 2027-01-08, of commit 68f6404

Two bugs, both small. No wrong score, leak or panic was found.

### Bugs

"The ethanol file" is `ethanol_file` in src/sample_files.tests, and "Ethanol" is that file added as a
target, `counted`.

**1. A team whose password is too short is told only "8".**
- Input: `POST /join` with `{"name":"ann","password":"1234567"}`.
- Right answer: 400 `bad_password`, with a `message` which says that a password needs at least 8
  characters. README.md gives no length, so this is the only way for a new team to find out. Other
  refusals of a password are sentences, such as "that password is too common".
- It gave: 400 `{"error":"bad_password","message":"8"}`. A password of 5,000 characters got
  `"message":"4096"`.

**2. A file with no `$$$$` between two records can be accepted, with its second guess lost.**
- Input: `PUT TARGET/entry.sdf` for Ethanol, with these one after another:
  1. the ethanol file, up to and including `M  END`;
  2. the lines `> <e>` and `1.0`, with no blank line and no `$$$$` after them;
  3. the ethanol file again, with `comment` as its third line, so that it has no blank line.
- Right answer: 400 `bad_file`, with the earlier entry left standing. NOTES.md says so of a file with
  "no `$$$$` between two records", and that's what it gets without the data item.
- It gave: 200, and sealed one guess. The only sign is that `labels` and `overlaps` have one list
  each. This takes two slips in one file, so it should be rare.

### Gaps, for the owner to decide

- **Should warnings that cost nothing be able to crowd out one that costs points?** NOTES.md's open
  question says that a warning can overstate, but not this. Take the cluster Mo6O19, with an O at the
  center, six Mo on the axes at ±2.32 Å, an end O beyond each at ±4.0 Å, and twelve bridging O at
  (±1.87, ±1.87, 0) and so on. Its exact shape scores 100, but is warned of ten Mo–Mo pairs, at
  0.399. A guess with one end O moved in to 3.34 Å gets the very same list, and then loses 3 points
  for that O's overlap, at 0.300. Rule 12 holds only if the ten harmless pairs count as overlaps.
- **Should an entry be on time if it arrives on time?** It's judged when it's saved, after its file
  is matched. Five shuffled records of C256H514, sent to an idle server 60 ms before the deadline,
  got 409 `closed`. So did 55 of 76 teams that each sent that file 1 s before it. One team's 400 such
  files at once didn't hold up another team's small file, or its JSON.
- **Should one file be accepted both `counted` and `listed`, in different rounds?** README.md leaves
  this to the curator, but it takes only a change of option. When the first round closed, it
  published Ethanol's three heavy atoms. The listed ethanol went on taking entries, and wasn't
  dropped.
- **Should a charge in an atom's own line be read, or refused?** Older programs write it there, in
  columns 37–39, with no `M  CHG` line. README.md says that other columns are ignored, so the target
  is accepted and published as neutral, and it can't be taken back. Scores aren't affected.

### Tried, and found sound

- Scores and warnings of 300 random entries, in JSON and as shuffled files, against a scorer written
  from README.md that lists every symmetry.
- 48 targets of up to 256 atoms: dendrimers, large rings, fullerenes, boron cages, crowns and metal
  sandwiches. Five shuffled and turned records of each matched within 0.5 s, and scored 100.
- Files that are cut short, joined, in other encodings or of 1 MiB. Titles and data items that look
  like `$$$$`, `M  END` or bonds. Odd numbers, names and labels. molecule.sdf sent back.
- Strangers, other teams and curators on a target's routes, repeated idempotency keys, and a team's
  name given as the curator's at a restart. Odd deadlines, and the edges of paging, of a round's 100
  targets and of a disclosure's date.
- Twenty copies of a target at once, 76 teams at once, a server that's down at the deadline, and
  three kills during scoring. A second server on the same data, and one whose data file was cut in
  half, both refuse to start.
