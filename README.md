# Blind Molecule Shape Challenge

This HTTP service lets researchers test how well they can predict the three-dimensional shapes of
small molecules. An archive holds back some newly measured shapes, and the service scores each
prediction against them, however it's rotated and however its equivalent atoms are numbered.

A *curator* at the archive announces a *round* with a deadline, and adds *targets* to it. A target
is a molecule whose atoms and bonds are public, but whose *measurement* is withheld. Each *team*
seals an *entry* for it, with up to five ranked *guesses* at the shape. At the deadline the round
closes by itself. The measurements are revealed, the entries are scored from 0 to 100, and the teams
are ranked.

The score's arithmetic and the rules on who may see or change what are largely proved. Reading
files, and the way that the steps fit together, are only tested. [The last
section](#whats-proved-and-whats-only-tested) says exactly which is which.

## A first round

You need `stet`, two terminals, curl 7.82 or later, and GNU `date` (which is `gdate` on a Mac, from
coreutils). In the first terminal, build the service and start it from the project's top folder. It
keeps running there until you press Ctrl-C.

```sh
stet build
CURATOR_NAME=curator CURATOR_PASSWORD='a long password' tmp/main
```

When it prints `ready 8080`, paste all of this into the second terminal at once, since the round is
only open for ten seconds. A curator adds ethanol, and the team Ann enters one guess.

```sh
api=http://127.0.0.1:8080
field() { sed "s/.*\"$1\":\"\([^\"]*\)\".*/\1/"; }
curator=$(curl -s $api/login --json '{"name":"curator","password":"a long password"}' | field token)
team=$(curl -s $api/join --json '{"name":"ann","password":"her own password"}' | field token)

round=$api/rounds/$(curl -s $api/rounds --oauth2-bearer "$curator" \
  --json '{"name":"Spring","deadline":"'$(date -u -d '+10 sec' +%FT%TZ)'"}' | field id)

target=$round/targets/$(curl -s $round/targets --oauth2-bearer "$curator" --json '{
  "name": "Ethanol",
  "atoms": [{"label":"C1","element":"C","hydrogens":3},
            {"label":"C2","element":"C","hydrogens":2},
            {"label":"O1","element":"O","hydrogens":1}],
  "bonds": [{"from":"C1","to":"C2"}, {"from":"C2","to":"O1","order":"single"}],
  "measurement": [{"label":"C1","element":"C","position":[1.512,0,0]},
                  {"label":"C2","element":"C","position":[0,0,0]},
                  {"label":"O1","element":"O","position":[-0.437,1.362,0]}]}' | field id)

curl -s -w '\n' -X PUT $target/entry --oauth2-bearer "$team" --json '{"guesses": [
  [{"label":"C1","element":"C","position":[0,0,0]},
   {"label":"C2","element":"C","position":[0,0,1.54]},
   {"label":"O1","element":"O","position":[1.3,0,2.1]}]]}'

sleep 12
curl -s -w '\n' $target/score --oauth2-bearer "$team"
curl -s -w '\n' $round/ranking
```

It prints Ann's receipt, and after twelve seconds her report and the ranking. She scores **97.75**,
and ranks first.

A name or a measurement is only accepted once. So to play this again, stop the service, delete the
folder data/, and start it again.

## A round with files

Targets and guesses can also be sent as SDF files, which chemistry programs read and write. Paste
this into the same terminal, after the first round. It writes two small files in the current folder.
A team's program would usually make its own file from molecule.sdf, with the atoms in any order.

```sh
cat > water.sdf <<'END'
Water
                    3D

  3  2  0  0  0  0  0  0  0  0999 V2000
    0.0000    0.0000    0.0000 O
    0.9580    0.0000    0.0000 H
   -0.2400    0.9270    0.0000 H
  1  2  1
  1  3  1
M  END
$$$$
END

sdf='content-type: chemical/x-mdl-sdfile'
round=$api/rounds/$(curl -s $api/rounds --oauth2-bearer "$curator" \
  --json '{"name":"Summer","deadline":"'$(date -u -d '+10 sec' +%FT%TZ)'"}' | field id)
target=$round/targets/$(curl -s "$round/targets.sdf?hydrogens=listed" --oauth2-bearer "$curator" \
  -H "$sdf" --data-binary @water.sdf | field id)

curl -s $target/molecule.sdf
sed 's/0.9580/1.0100/' water.sdf > guess.sdf
curl -s -w '\n' -X PUT $target/entry.sdf --oauth2-bearer "$team" \
  -H "$sdf" --data-binary @guess.sdf

sleep 12
curl -s -w '\n' $target/score --oauth2-bearer "$team"
curl -s $target/measurement.sdf
```

It prints the molecule with every coordinate 0, Ann's receipt, her report, and then the measurement.
She made one bond 0.052 Å too long, and scores **98.44**.

## Running the service

It listens on `HOST`:`PORT`, which is 127.0.0.1:8080 unless you set them, and keeps its data in the
folder `DATA`, or else in data/. To add another curator, start it with another `CURATOR_NAME`.

**Passwords can't be changed,** and a new `CURATOR_PASSWORD` for an existing name is ignored. To
replace a curator, as when their password has leaked, restart the service with a new name:

    RETIRE_CURATOR=curator CURATOR_NAME=second CURATOR_PASSWORD='another long password' tmp/main

That retires them for good, before any request is served. Their password and tokens get 401 from
then on, whatever the settings of later starts. Their rounds, targets and drops stay, and retiring
them again changes nothing. If the name is no curator's, or no curator would be left, counting one
that this start adds, the service says so, retires nobody and doesn't start. A backup from before
the retirement still has that curator, so use these settings again if you restore one.

## Limits to know about

- The data's files aren't encrypted, so whoever can read them can read the measurements and the
  guesses.
- Anyone can sign up, and entries can fill the service's memory. Scoring then stalls until you
  restart it with more. With `STET_MEMORY=200M`, about 4,000 of the largest entries were enough for
  that.
- A slightly small guess at a cluster can lose much. Where a measured distance is the limit for an
  overlap, that limit has no slack, and every such pair adds to the penalty. For a 4 × 4 × 4 grid of
  Mg32O32, a guess that's 1% too large scores 97.27, but one that's 1% too small scores 65.20.
- In a file, an element's symbol is read from columns 32 to 34. One that starts in column 34 is cut
  short, so Cl becomes C.
- A charge in an atom's own line of a file is ignored. Only `M  CHG` lines are read.

The sections below give the other limits, beside the rules that they belong to.

## The API

Here `TARGET` stands for `/rounds/:round_id/targets/:target_id`.

| Route | Who | What it does |
|-|-|-|
| `POST /join`, `POST /login` | anyone | Takes a `name` and a `password`, and returns a bearer `token` |
| `POST /logout` | signed in | Ends the session |
| `POST /rounds` | curator | Announces a round, with a `name` and a `deadline` |
| `GET /rounds?from=&limit=` | anyone | Lists rounds, newest first. Pass a page's `next` as `from` |
| `POST /rounds/:round_id/targets` | curator | Adds a target to an open round, unless it's refused (below) |
| `POST /rounds/:round_id/targets.sdf?hydrogens=` | curator | The same, from a file |
| `GET /rounds/:round_id/targets` | anyone | Lists its targets, and says which are `dropped` |
| `GET TARGET` | anyone | Shows the `atoms` and `bonds`, and after closing the `measurement` |
| `GET TARGET/molecule.sdf` | anyone | Gives the whole molecule as a file, with every coordinate 0 |
| `GET TARGET/measurement.sdf` | anyone | Gives the measurement as a file, after closing |
| `GET TARGET/measurement` | curator | Shows the measurement at any time |
| `POST TARGET/disclosure` | curator | Drops the target, given when (`public_at`) and where (`source`) its shape became public |
| `PUT TARGET/entry`, `GET TARGET/entry` | team | Seals or shows its own `guesses`, best first, and warns of their `overlaps` |
| `PUT TARGET/entry.sdf` | team | Seals a file's records as its guesses, and returns their `labels` and `overlaps` |
| `GET TARGET/score` | team | Shows its score, the interchangeable atoms, and each guess's marks, worst regions and overlaps |
| `GET /rounds/:round_id/ranking?skip=&limit=` | anyone | Shows each team's rank, total and scores |
| `GET /healthz` | anyone | Says that the server is up |

A page of rounds or of a ranking has 50 rows, unless you give a `limit` from 1 to 200.

A password has 8 to 4096 characters, and at most 4096 bytes in UTF-8. It can't be a common one, or
the team's name.

A target's hydrogens should each be either listed as an atom, and then they're scored, or counted
in their atom's `hydrogens`. A bond's `order` is `single` (the default), `double`, `triple`,
`aromatic` or `other`. A guess has each of the target's atoms once, in any order, with its position
in Å. A refusal has an `error` code and a `message`, and often the `field` at fault.

A target's atom may have a `charge`, from -15 to 15, which in a file is on an `M  CHG` line. It's
published in both forms unless it's 0, and plays no part in symmetries, matching or scores.

## Which entry stands

Of a team's accepted entries for a target, the one that was received last stands, in JSON or from a
file. **An entry counts as received when the service has read the whole request, and begins work on
it,** before it parses or checks the guesses. So a slow upload counts from its end, and hanging up
after that doesn't take it back. A very busy server can get to two requests that come moments apart
in the other order, so a team that didn't wait for a reply should look at `GET TARGET/entry` later.

- A file takes longer to check, so a later entry can be sealed first. The earlier one then changes
  nothing, and gets 409 `superseded`. A refused entry overtakes nothing.
- Being received in time isn't enough. An entry has to be sealed before the deadline, or it gets 409
  `closed`.

## Warnings of overlaps

The reply to an accepted entry, in JSON or from a file, has `overlaps`: for each guess, in order, a
list of the pairs of atoms that are too close. `GET TARGET/entry` shows the same lists, before and
after closing. It's only a warning, so the entry is sealed and scored all the same. Had the first
round's guess put every atom at the origin, its reply would have been:

```json
{"submitted_at": "2027-01-08T12:00:00.000Z",
 "overlaps": [[{"atoms": ["C1", "O1"], "depth": 2.020},
               {"atoms": ["C1", "C2"], "depth": 0.912},
               {"atoms": ["C2", "O1"], "depth": 0.852}]]}
```

- A pair has the target's labels, as that guess used them, in the target's order. Hydrogens that
  were set aside are in no pair.
- `depth` is how much too close they are, to 0.001 Å. A pair is left out if that rounds to 0.000.
- A list has up to ten pairs, deepest first. Those of exactly equal depth go in the target's order,
  by their first atom and then their second.
- **A warning never uses the measurement,** since it would give it away. Before and after closing,
  its limits are those from covalent radii (see "The score"). So if the measurement itself has atoms
  closer than that, as a strained cage or a metal cluster does, a warning can overstate a depth, or
  name a pair that will cost nothing. Ten such pairs can fill a list, and hide an overlap that will
  cost points.

## Files

Files are SDF V2000, of type `chemical/x-mdl-sdfile`, and up to 1 MiB. Columns are fixed, so numbers
may touch. Bond types 1 to 4 are single, double, triple and aromatic, and any other is `other`,
which is written as 8. CRLF, shortened lines and a missing final `$$$$` are accepted. Other columns,
other property lines and data items are ignored. A file that can't be read, or is marked `2D`, gets
400 `bad_file`, with the line's number and what's wrong.

After a record's `M  END`, another line that begins with `M  END` before the next `$$$$` gets
`bad_file`, so that a missing `$$$$` can't lose a record. That holds even inside a data item, so one
can't quote a whole record. Text there with no such line is ignored, even if it's part of a record.

**A target's file** has exactly one record, and gets all the checks that JSON does. Its title is the
target's name, and can't be blank. Each label is the atom's element and its number in the file.
- `hydrogens=listed` or `hydrogens=counted` is required. `counted` turns them into counts, and gets
  400 `bad_molecule` unless each has exactly one bond, to another element. Either way, 2 to 256
  atoms have to be left.
- A file without hydrogens gets 422 `no_hydrogens`, so add a molecule that has none in JSON.

**An entry's file** has one to five records, best first. Each lists the whole molecule, with every
hydrogen, in any order. Any refusal leaves the earlier entry standing.
- Atoms are matched to the target's by their elements and by which are bonded, ignoring bond orders.
  Hydrogens that the target only counts have to match in number on each atom, and are then set
  aside. If a record's order fits that of molecule.sdf, that match is used. Every match scores the
  same.
- The reply's `labels` has, for each record, the target's label for each atom in the file's order,
  or null if it was set aside. The entry and its report use those labels.
- A record that doesn't match gets 400 `wrong_atoms`, with its number, from 1, and either both
  formulas or that the bonds differ.
- A target that both lists hydrogens and counts some gets 422 `needs_labels`, and matching that
  takes over 3 s of CPU time gets 422 `too_hard`. Enter those in JSON. Five records of the largest
  ordinary molecules take about 0.2 s.

**molecule.sdf** has the target's atoms in order, then its counted hydrogens in their owners' order,
and all the bonds. **measurement.sdf** has just the listed atoms and their bonds, and until closing
everyone gets 409 `not_closed`. Either gets 422 `not_writable` if it would have over 999 atoms or
bonds, or a coordinate that rounds to -10000.0000, since those don't fit the columns.

## Targets that are refused

A target can't be taken back, so one that would spoil its round is refused as it's added. Targets
that are already stored still open and score, even those that would now be refused.

- **It gets 409 `already_measured`** if any target has the same measurement, in any round, open or
  closed, dropped or not. The message gives the ids of such a target and its round. Two measurements
  are the same if they list as many atoms of each element, and for each pair of elements (C–C, C–O
  and so on) their distances, matched from the shortest up, each differ by at most 0.005 Å. So a
  mirror image is the same too. A copy with some atoms left out, or a fresh measurement of the same
  molecule, is still the curator's to notice.
- **It gets 422 `no_hydrogens`** if it lists no hydrogen atom and gives `hydrogens` on none of its
  atoms. A molecule that has none says `"hydrogens": 0` on any atom. Otherwise a count that's left
  out is 0. The counts aren't checked against valence.
- **It gets 422 `impossible_shape`** if any two measured atoms, bonded or not, are less than 0.5 Å
  apart. The message names such a pair, with their distance. Guesses are only penalized for
  overlaps.
- **It also gets 422 `impossible_shape`** if more than half of its bonds are each longer than 1.5
  times the sum of their two atoms' covalent radii, as they usually are in bohrs or picometres.
  Bonds to counted hydrogens play no part. The message names such a bond, with its length, and says
  that coordinates are in Å. This can't catch every wrong scale: ethanol passes if it's 40% too
  large, and so does N₂ in bohrs, since its bond is so short. Guesses are never refused for their
  size.

## The score

- **Atoms are interchangeable** if a symmetry turns one into the other. A symmetry is any
  renumbering that keeps the elements, the counts of hydrogens and which atoms are bonded. Bond
  orders are ignored, so it doesn't matter how a benzene ring or a nitro group was drawn. Pairs of
  atoms are in one class if a symmetry turns one into the other.
- **Accuracy** runs from 0 to 100. Within each class, the guessed and measured distances are matched
  from the shortest up. Each earns full credit if it's exact, falling evenly to none at an error of
  2 Å. Accuracy is the mean credit of all pairs. A mirror image has the same distances, so it gets
  the same accuracy.
- **Each class is matched by itself,** because renumbering must never change a score. So the matches
  needn't all come from one renumbering of the whole molecule. This can flatter a wrong guess at a
  very symmetric molecule, and blur its worst regions.
- **Overlaps** cost 10 points for each Å by which two atoms are too close. That's under 60% of the
  sum of their covalent radii if they're bonded, and otherwise under that sum plus 0.6 Å. If the
  measurement has such a pair closer still, that distance is the limit.
- **A guess** scores its accuracy less that penalty, and at least 0.
- **An entry** scores as its best guess, with the ranks weighted 100, 95, 90, 85 and 80%.
- **The ranking** adds up each team's entries for the targets that weren't dropped. Teams that
  tie share a rank, as in 1, 2, 2, 4.

## What's proved, and what's only tested

A rule that's *proved* has been checked by the compiler for every possible input. One that's *only
tested* has been tried on examples, many of them drawn at random. `stet prove` checks the proofs,
and `stet test --scripts` runs the tests.

All the proofs have these limits:
- They cover the steps one at a time, such as checking a guess or scoring it. That each step is
  given the right caller and inputs, and that its result is passed on unchanged, is only tested. The
  tests play whole rounds, and compare them with a *plain version*, which works out the same answers
  in a slow and simple way (src/model.tests).
- They say that an answer is right, and not that one always comes, or comes in good time.
- Each symmetry or match that a search finds is checked on every call, and the proofs rest on that
  check. That it always passes is only tested.
- They trust the libraries for sign-in and storage, and the table of covalent radii.

### Proved

These hold for the score.
- Two atoms, or two pairs, are in one class just when a symmetry turns one into the other, and each
  is in just one class.
- Renumbering a guess by any symmetry of its molecule leaves its *marks* (its accuracy, penalty and
  score) exactly as they were.
- Two guesses with the same distances get the same marks, and moving a stored guess changes nothing.
  That the rounding after a rotation barely changes the marks is only tested.
- Distances are straight lines in three dimensions. The accuracy, the penalty, a guess's score and
  the weights of ranks are as described above, to within rounding. The limit under which two atoms
  overlap is only tested.
- The measured shape scores 100. Atoms that are 0.001 Å or more inside their limit cost a guess
  points, if it has any.

These hold for a new target.
- A copy of a measurement is recognized however it's renumbered, whatever its labels, bonds and
  counts, if its distances are exactly the same. The 0.005 Å that covers a rotation's rounding is
  only tested, and so is that different measurements aren't taken for copies.
- The search for a copy overlooks no stored target, in any round.
- A measurement that's accepted has no two atoms less than 0.5 Å apart.

These hold for matching a record, once it has been read as a molecule with its hydrogens listed or
counted.
- A match is found just when some renumbering keeps the elements, the counts of hydrogens and which
  atoms are bonded. If the atoms already fit in their order, that's the match.
- Each of the target's atoms is matched to a different atom of the record, of its own element.
- Any two matches give the record the same marks.

These hold for a warning.
- Every overlap that will cost a guess points is in its list, with at least that depth, unless the
  depth rounds to 0.000 Å or the list is full of pairs shown as at least as deep. Those ten may be
  pairs that cost nothing, so a full list can hide the only overlap that does.
- Each pair in a list is inside its limit from covalent radii, by the depth that's shown.

These hold on the way from an entry to the ranking.
- Guesses in JSON pass their check just when each has exactly the target's atoms. They keep their
  ranks, and each atom gets the position that was sent for it.
- An entry's score comes from that team's stored guesses and that target's measurement, and is
  stored under that team and target. That no entry is missed is checked at every save.
- A ranking counts each of a team's stored scores once, for just the targets that weren't dropped.
  There's a ranking just when the round has closed and those targets are all scored.
- A team's total is the sum of its scores, and its rank is 1 plus the number of teams with more. The
  best comes first. The pages and the teams' names are only tested.
- A disclosure drops its target just when it's dated before the deadline. That one dated in the
  future is refused first is only tested.

These hold for every change to the saved data.
- Only its team can change an entry, only before the deadline, and not if the target was dropped.
- An entry that was sealed since the last start is replaced only by one with a higher number. That
  entries get their numbers as they're received is only tested, and so is which get `superseded`.
- A deadline and a measurement never change, and a round neither closes early nor reopens.
- Only a curator adds or drops a target. None is removed, and a drop is never undone.
- An entry and its reports are stored as private to their own team.

These hold for secrets.
- A stored measurement is opened only for a curator, or after closing. Stored guesses are opened
  only for their team, or after closing for the scorer. Both are also opened as they're saved, to
  count their atoms.
- Until its round closes, a measurement makes no difference to the list of targets, to either
  download, or to the GET of a target, an entry or a score, even if its target was dropped. Another
  team's entry and reports never make a difference to those. That includes refusals, but not how
  long a reply takes.
- Showing a ranking, or sealing an entry in JSON or from a file, opens no stored measurement or
  guess, apart from that count. That these and the remaining routes give nothing away is only
  tested: before and after closing, and with a target dropped.
- Each target is kept secret by itself. If one file is added `counted` to one round and `listed` to
  another, the first to close reveals atoms of both.

### Checked at every save

These aren't proved, but the service refuses to save a change that would break one.

- A measurement, and each guess, has one position for each of its target's atoms.
- Curators can't enter.
- An entry is scored at most once, after closing, and a target isn't marked as scored while an entry
  is left.

### Only tested

- A report shows each guess's own marks, and names the interchangeable atoms. Its worst regions and
  overlaps are tested on chains, rings, branches and cages.
- A warning is in order, and has at most ten pairs and none twice. It's compared with a plain
  version.
- An entry with a warning is sealed and scored all the same, and the largest gets its reply within a
  second.
- A target that would take too long to score is refused, so it can't block a ranking.
- A copy of a measurement is refused, even when two arrive together, and so is a measurement whose
  bonds are too long. Both are compared with a plain version.
- A target gets `no_hydrogens` just when it should, no possible shape is refused, and the refusals
  say what's described above.
- Files are read and written correctly, and one that's accepted loses none of its records.
- A record is turned into the right molecule, which includes counting its hydrogens. Whole records
  are matched against a plain version.
- A record is sealed with the positions and labels of its match, and so scores as in JSON.
- Ordinary molecules are matched in time, and a hard one gets `too_hard`.
- A retired curator is shut out of every route for good, and the right starts are refused.
- Entries are kept and scored through crashes, disk faults and races with the deadline.
