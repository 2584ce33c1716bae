# Reviews

## 2027-01-08, of commit 68f6404

Two bugs, both small. No wrong score, leak or panic was found.

### Bugs

"The ethanol file" is `ethanol_file` in src/sample_files.tests, and "Ethanol" is that file added as a
target, `counted`.

**1. A team whose password is too short is told only "8".**
- Input: `POST /join` with `{"name":"ann","password":"1234567"}`.
- Right answer: 400 `bad_password`, with a `message` which says that a password needs at least 8
  characters. README.md gives no length, so this is the only way for a new team to find out. Other
  refusals of a password are sentences, such as "that password is too common".
- It gave: 400 `{"error":"bad_password","message":"8"}`. A password of 5,000 characters got
  `"message":"4096"`.

**2. A file with no `$$$$` between two records can be accepted, with its second guess lost.**
- Input: `PUT TARGET/entry.sdf` for Ethanol, with these one after another:
  1. the ethanol file, up to and including `M  END`;
  2. the lines `> <e>` and `1.0`, with no blank line and no `$$$$` after them;
  3. the ethanol file again, with `comment` as its third line, so that it has no blank line.
- Right answer: 400 `bad_file`, with the earlier entry left standing. NOTES.md says so of a file with
  "no `$$$$` between two records", and that's what it gets without the data item.
- It gave: 200, and sealed one guess. The only sign is that `labels` and `overlaps` have one list
  each. This takes two slips in one file, so it should be rare.

### Gaps, for the owner to decide

- **Should warnings that cost nothing be able to crowd out one that costs points?** NOTES.md's open
  question says that a warning can overstate, but not this. Take the cluster Mo6O19, with an O at the
  center, six Mo on the axes at ±2.32 Å, an end O beyond each at ±4.0 Å, and twelve bridging O at
  (±1.87, ±1.87, 0) and so on. Its exact shape scores 100, but is warned of ten Mo–Mo pairs, at
  0.399. A guess with one end O moved in to 3.34 Å gets the very same list, and then loses 3 points
  for that O's overlap, at 0.300. Rule 12 holds only if the ten harmless pairs count as overlaps.
- **Should an entry be on time if it arrives on time?** It's judged when it's saved, after its file
  is matched. Five shuffled records of C256H514, sent to an idle server 60 ms before the deadline,
  got 409 `closed`. So did 55 of 76 teams that each sent that file 1 s before it. One team's 400 such
  files at once didn't hold up another team's small file, or its JSON.
- **Should one file be accepted both `counted` and `listed`, in different rounds?** README.md leaves
  this to the curator, but it takes only a change of option. When the first round closed, it
  published Ethanol's three heavy atoms. The listed ethanol went on taking entries, and wasn't
  dropped.
- **Should a charge in an atom's own line be read, or refused?** Older programs write it there, in
  columns 37–39, with no `M  CHG` line. README.md says that other columns are ignored, so the target
  is accepted and published as neutral, and it can't be taken back. Scores aren't affected.

### Tried, and found sound

- Scores and warnings of 300 random entries, in JSON and as shuffled files, against a scorer written
  from README.md that lists every symmetry.
- 48 targets of up to 256 atoms: dendrimers, large rings, fullerenes, boron cages, crowns and metal
  sandwiches. Five shuffled and turned records of each matched within 0.5 s, and scored 100.
- Files that are cut short, joined, in other encodings or of 1 MiB. Titles and data items that look
  like `$$$$`, `M  END` or bonds. Odd numbers, names and labels. molecule.sdf sent back.
- Strangers, other teams and curators on a target's routes, repeated idempotency keys, and a team's
  name given as the curator's at a restart. Odd deadlines, and the edges of paging, of a round's 100
  targets and of a disclosure's date.
- Twenty copies of a target at once, 76 teams at once, a server that's down at the deadline, and
  three kills during scoring. A second server on the same data, and one whose data file was cut in
  half, both refuse to start.
