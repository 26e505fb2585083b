# Reviews

## 2027-01-09, at 9975632
Two bugs. Each drawing below starts with `column: 100 m`, `row: 10 m` and `frequency: 5.8 GHz`.

### 1. One `*` over a building cuts off its label, and a blocked link is called clear

          Ash 45m      Elm 20m
     40m* |            |
     #########         |
    ____________________
    820m

**Right:** the `#` run unbroken, so they're one building, and all of it is at least 40 m tall. That's
rule 9 of NOTES.md, which the owner gave as a must. The link is blocked by 4 m, as the program says once
the `*` is rubbed out. Drawing one more tree shouldn't clear a link.

**Seen:** `Ash - Elm, 1.3 km: clear`, with no warning. `--ground` reads the roof as 40 m tall in columns
2-4, but as 20 m in columns 6-10. Column 5 is just a 30 m tree. With `trees: 25 m`, column 5 is a 40 m
roof, so the program takes it for the same building, but columns 6-10 are still 20 m and the link is
still clear. One `^` over a wood labelled `40m` does the same to the wood.

NOTES.md's line that a column is of the material of its highest mark describes this, but rule 9 makes
no such exception.

### 2. Under `trees:`, a mast on a tree is read as buried in that tree

    trees: 12 m
        Ash       Elm 40m
        |         |
    30m *         |
    *****         |
    *****         |
    _______________
    820m

**Right:** Ash is 40 m and the link is clear. README.md says that the rest of a labelled wood has the
greater of the label and the setting, here 30 m, and that a mast on such a tree "counts as the tree's
height plus its own rows". That's the answer with `trees: 30 m`, which gives the very same treetops.

**Seen:** `--ground` has Ash's tree at 30 m, but Ash is 22 m. The link is `blocked` by that tree, and the
advice is to raise Ash by 8.6 m. This errs on the safe side. The owner has said that a floor changes no
mast's height, so it may be README.md that should give way.

### For the owner to decide
These follow NOTES.md or README.md, but each one called a doubtful link clear, with no warning.
- **A mast that's drawn through a wood ends it.** With `40m` over the left of `*****|***`, the trees on
  the right are read as 20 m. Should a label reach past a mast's column?
- **A label on a tree hides the roof under it.** `9m` on `**`, over three rows of `##`, leaves a 9 m
  tree and no roof, with or without `trees:`. Two 30 m masts are clear across it.
- **A label beats `trees:`,** which is the open question in NOTES.md. With `trees: 25 m`, trees under
  `9m` stay at 9 m, and two 20 m masts are clear across them.
- Seen again, and already settled by the owner: a mast on a labelled slope stands at the label's height,
  one label on two buildings is the height of both, and one label fixes a flat stretch, breaks and all.

### What else was tried, with nothing found
- 1,200 random valleys with labels, `trees:` and trees and roofs over each other, and their mirror
  images. 3,935 verdicts, 8,089 suggestions and 3,381 plans agreed with a separate floating-point check
  of the band over the heights that `--ground` gave. That didn't check that a plan is the cheapest.
- 15,000 damaged or cut-off drawings. Each gave a report or exit 1, and none a panic.
- The edges of `trees:` and `--plan`, labels that contradict `row:`, CRLF, a byte order mark, the same
  file twice, a link, a folder, a full disk, and the report piped back in. `trees: 1e1 m` is accepted.
- Plans for 150 masts in 150 views took 1 s at `--plan 60m`, and 11 s at `300m`. For 100 masts in one
  view of 1,020 columns, they took 2.5 s at `50m`, and 66 s at `300m`. That's far past the size that
  the owner asked for, so it isn't counted as a bug.

## 2027-01-09, second review, at 286cc70
One new bug, which errs on the safe side. The code hasn't changed since the review above, so its two
bugs are still open.

### 1. With something close to a mast, a suggestion is far too tall, and a clear link is called obstructed

    column: 100 m
    row: 10 m
    frequency: 5.8 GHz
    Ash 21.7m     Elm 40m
    |             |
    |*            |
    _____~25km~____
    820m
    limit: Ash 21.7 m

**Right:** Elm at 55 m (+15 m) clears the link, so that's the plan under `--plan 100m`. The tree is read
as 20 m tall, from 50 m to 150 m out. The tightest point is its far edge, where the band and the earth's
curve need 21.892 m, and the line is then at 21.894 m. README.md says that suggestions are "barely larger
than they need to be", and rule 12 of NOTES.md that there's said to be no plan only if there's none.

**Seen:** `or raise Elm to 121.3 m (+81.3 m)`, over five times the rise, and `no plan within the limits`.

On a link that climbs, the verdict is well off too:

    column: 250 m
    row: 500 m
    frequency: 868 MHz
                  Top 20m
                  |
    Dale 3m       /
    |            /
    ___~31km~___/
    800m          2300m

**Right:** clear. The band stays at least 2.2 m above all the ground that `--ground` gives. README.md says
that a link is called obstructed only if something reaches its band.

**Seen:** `band obstructed`, by the level ground under Dale, `1.2 m into the band`, and `no chain`. Raising
Top alone isn't offered, though Dale isn't buried, and `Top 300m` is still 1.2 m into the band.

NOTES.md does let a depth be overstated by the line's climb in 1/256 of the path, and both depths are
within that. It doesn't say that this can multiply a suggestion, or cost a chain or a plan. If the owner
accepts those, it's README.md and rule 12 that should say so.

### For the owner to decide
These follow NOTES.md, but each one called a doubtful link clear, with no warning.
- **A break in a wood is bare ground.** Nothing may stand on a break, so a long wood can't be drawn short.
  With `trees: 25 m`, at 100 m a column and 5.8 GHz, two 28 m masts are clear across `**` `~3km~` `**`.
  With that wood drawn in full, it's 1.4 m into the band. Should a break with trees on both sides count
  as wooded, or get a warning?
- **Only `--plan` notices a mast that's read at two heights.** Draw Hub as one `|` with no height, in a
  view with `row: 10 m` and in another with `row: 50 m`. It's 10 m in one and 50 m in the other, and
  `Ash > Hub > Elm` is listed as a chain, though a 20 m tree blocks the second hop if Hub is 10 m.

### What else was tried, with nothing found
- 1,500 random networks of up to six masts and eight views, with `limit:` lines, `--from` and `--to`,
  against trying every set of rises. All 11,040 plans were the cheapest by the program's own verdicts,
  broke ties as README.md says, and had the chain that's listed once they're built.
- 6,000 valleys drawn to scale from known true heights, with breaks, arrows, ground below sea level and
  masts on slopes. All were accepted with no warning, and 44,667 link lengths were right. 15,039 clear
  links and 81,007 suggestions held in the true valley, and not just in what `--ground` gave.
- Numbers as people write them, in arrows, breaks and settings: `2,4km`, `2 400m`, `2'400m`, `.5km`,
  `2km 300m`, `2mi`, `5,8 GHz`, `0.6%`. Each was read rightly or refused. So were odd options, and a closed
  input or output gave exit 2 or 3.
- Plans for 40 masts over 520 columns, with a tree and a roof in nearly every one, took under 1 s at
  `--plan 50m`, and 4 s at `300m`. All the chains of 300 shuffled views took 0.5 s.
