# Reviews

## 2027-01-09, at 9975632
Two bugs. Each drawing below starts with `column: 100 m`, `row: 10 m` and `frequency: 5.8 GHz`.

### 1. One `*` over a building cuts off its label, and a blocked link is called clear

          Ash 45m      Elm 20m
     40m* |            |
     #########         |
    ____________________
    820m

**Right:** the `#` run unbroken, so they're one building, and all of it is at least 40 m tall. That's
rule 9 of NOTES.md, which the owner gave as a must. The link is blocked by 4 m, as the program says once
the `*` is rubbed out. Drawing one more tree shouldn't clear a link.

**Seen:** `Ash - Elm, 1.3 km: clear`, with no warning. `--ground` reads the roof as 40 m tall in columns
2-4, but as 20 m in columns 6-10. Column 5 is just a 30 m tree. With `trees: 25 m`, column 5 is a 40 m
roof, so the program takes it for the same building, but columns 6-10 are still 20 m and the link is
still clear. One `^` over a wood labelled `40m` does the same to the wood.

NOTES.md's line that a column is of the material of its highest mark describes this, but rule 9 makes
no such exception.

### 2. Under `trees:`, a mast on a tree is read as buried in that tree

    trees: 12 m
        Ash       Elm 40m
        |         |
    30m *         |
    *****         |
    *****         |
    _______________
    820m

**Right:** Ash is 40 m and the link is clear. README.md says that the rest of a labelled wood has the
greater of the label and the setting, here 30 m, and that a mast on such a tree "counts as the tree's
height plus its own rows". That's the answer with `trees: 30 m`, which gives the very same treetops.

**Seen:** `--ground` has Ash's tree at 30 m, but Ash is 22 m. The link is `blocked` by that tree, and the
advice is to raise Ash by 8.6 m. This errs on the safe side. The owner has said that a floor changes no
mast's height, so it may be README.md that should give way.

### For the owner to decide
These follow NOTES.md or README.md, but each one called a doubtful link clear, with no warning.
- **A mast that's drawn through a wood ends it.** With `40m` over the left of `*****|***`, the trees on
  the right are read as 20 m. Should a label reach past a mast's column?
- **A label on a tree hides the roof under it.** `9m` on `**`, over three rows of `##`, leaves a 9 m
  tree and no roof, with or without `trees:`. Two 30 m masts are clear across it.
- **A label beats `trees:`,** which is the open question in NOTES.md. With `trees: 25 m`, trees under
  `9m` stay at 9 m, and two 20 m masts are clear across them.
- Seen again, and already settled by the owner: a mast on a labelled slope stands at the label's height,
  one label on two buildings is the height of both, and one label fixes a flat stretch, breaks and all.

### What else was tried, with nothing found
- 1,200 random valleys with labels, `trees:` and trees and roofs over each other, and their mirror
  images. 3,935 verdicts, 8,089 suggestions and 3,381 plans agreed with a separate floating-point check
  of the band over the heights that `--ground` gave. That didn't check that a plan is the cheapest.
- 15,000 damaged or cut-off drawings. Each gave a report or exit 1, and none a panic.
- The edges of `trees:` and `--plan`, labels that contradict `row:`, CRLF, a byte order mark, the same
  file twice, a link, a folder, a full disk, and the report piped back in. `trees: 1e1 m` is accepted.
- Plans for 150 masts in 150 views took 1 s at `--plan 60m`, and 11 s at `300m`. For 100 masts in one
  view of 1,020 columns, they took 2.5 s at `50m`, and 66 s at `300m`. That's far past the size that
  the owner asked for, so it isn't counted as a bug.
