# radio-paths

radio-paths is a command for people who are planning a radio network in hilly country. You type a side
view of a valley as text, with its trees, roofs and masts. It tells you which links between the masts
are clear, what obstructs the others, how much taller the masts must be, and which relay chains have the
fewest hops. Where there's no chain, it can plan which masts to raise.

## A first example

The file examples/ridge.txt holds this drawing of three masts, a hill and a small wood.

    column: 100 m
    row: 10 m
    frequency: 5.8 GHz

               Crag 9m
               |
    Ash 14m   ___    12m     Elm 16m
    |        /   \   ***     |
    ________/     \___________
    600m      625m           600m

From this folder, build the program and run it on that file.

    stet release -o out/radio-paths
    out/radio-paths examples/ridge.txt

It prints this report, which repeats the drawing with a line under it for each link.

    View 1 (5.8 GHz, band 60% of the Fresnel zone)

               Crag 9m
               |
    Ash 14m   ___    12m     Elm 16m
    |        /   \   ***     |
    ________/     \___________
    600m      625m           600m

    o----------o                Ash - Crag
    o-------xXXXXXx----------o  Ash - Elm
               o-------------o  Crag - Elm
    (o mast, - clear, x in the band, X across the line of sight)

    Masts
      name  distance  height  ground
      Ash        0 m    14 m  600 m
      Crag    1.1 km     9 m  625 m
      Elm     2.5 km    16 m  600 m

    Links
      Ash - Crag, 1.1 km: clear
      Ash - Elm, 2.5 km: blocked
        ground in columns 9-15, 750 m to 1.45 km from Ash: 13.7 m into the band, cuts the line of sight
        to clear it, raise Ash to 43.2 m (+29.2 m)
        or raise Elm to 56.2 m (+40.2 m)
        or raise Ash to 27.7 m and Elm to 29.7 m (+13.7 m each)
      Crag - Elm, 1.4 km: clear

    Relay chains
      Ash to Crag: Ash > Crag (1 hop)
      Ash to Elm: Ash > Crag > Elm (2 hops)
      Crag to Elm: Crag > Elm (1 hop)

A radio link needs a band of free space around its line of sight, which is widest at the middle. That
band is a share of the first Fresnel zone, and the earth's curve counts too. A link is `clear` if nothing
reaches into the band, `band obstructed` if something does but the masts see each other, and `blocked`
if they don't. Chains use only clear links. Depths and suggested rises are rounded up to 0.1 m.

Before you build anything, read [how a link can be wrongly called clear](#how-a-link-can-be-wrongly-called-clear).

## Running it

The program reads the file that you name, or else standard input. There's a larger drawing in
examples/valley.txt, with two views, breaks and arrows.

| Option | What it does |
|-|-|
| `--from Ash`, `--to Elm` | It lists only the links and chains that end at that mast. Give both for one pair. |
| `--ground` | It also shows the distance and the heights that were read for each column. |
| `--plan 30m` | It also plans which masts to raise, for each pair that has no chain. |

It exits with 0 after a report, whatever the verdicts, with 1 for a mistake in the drawing, with 2 for
a wrong option or unreadable input, and with 3 if the report couldn't be written out.

## Drawing a view

| Mark | Meaning |
|-|-|
| `_` `/` `\` | The ground: one character in each column, touching the next |
| `*` | A tree, on the line or in it |
| `#` `^` | A roof or a building |
| `\|` | A mast, with its antenna at the top. It may stand on a roof |
| `Alder` or `Alder 12m`, resting on a mast | Its one-word name, and after one space, its antenna's height above the ground |
| `18m`, resting on trees or a roof | Their height above the ground. It can't rest on both a tree and a roof |
| `820m`, under the line | The height of the ground over the label's **first character**. For `/` or `\`, that's the highest ground in that column |
| `~3km~`, in the line | A break: a flat stretch that was drawn short |
| `<--2.4km-->` | The distance between the columns of its two heads. Put each under a mast to give a link's length |
| `~`, in the line | A break whose length comes from an arrow across it |
| a word under the line | A place name, which is ignored |

A line with a colon is a setting for the drawings below it. Three are required: `column:` and `row:`
give the width and the height of one character, and `frequency:` is the radio's. `clearance:` is the
band's share of the Fresnel zone, which starts at 60%, and `note:` is ignored.

`view:` starts another drawing and gives its title. A mast's name means the same mast in every view, so
chains can run from one to the next, and a height that's written for it once holds in all of them. The
file is refused if it writes two heights for a mast, or if it writes none and two views read the mast
differently.

### The ground

What you write takes priority over `column:` and `row:`. What you don't write is read cautiously: the
ground (even `_`), trees and roofs count as reaching the top of their row over the whole column, while
a mast stands on the lowest ground that its character could mean. A written height could be anywhere in
its own row, so it places the other rows only to within a row. So **write the ground's height under
each mast**, or the mast may lose up to two rows to that doubt.

**A plateau's height goes under the plateau**, where it fixes the whole flat stretch, right up to a
labelled slope. A label on a slope only says how low the flat stretch in the row above can be, whether
that's underscores, a break or things drawn in the line. The stretch can still reach its row's top, and
the label doesn't cap the ground beyond it either. The two halves of a peak, `/\`, share one summit, so
a label on either caps the other.

### Trees and roofs

A tree's or a roof's label is its exact height, and that of the adjoining ones that are drawn no taller.
It's also a floor for the rest of its wood or building, which means that none of that is read as
shorter. The floor runs both ways, up to the next label on that material, so to show that one part is
lower, give it a label of its own. It passes through every column that has its material at any height,
and through any column that has a mast. It adds no tree or roof to a mast's column, and changes no
mast's height.

Where a column has both a tree and a roof, both count. A label that rests on the upper one isn't the
height of the lower one, which the report names if it comes out higher.

**Write a rooftop mast's height, counted from the ground.** A 5 m pole on a 40 m tower is `Alder 45m`.
A roof's label never lifts the mast on it, so without its own height the mast may be read as buried.

A break is wooded if the columns next to it on both sides have a tree, even one under a roof. Each of
its columns then has a tree, as tall above its own highest ground as the taller of those two. It's
reported like any other tree, and the wood's floor crosses it. Nothing may be drawn on the break itself.

### One height for all the trees

`trees: 25 m` makes the trees that tall, however many rows they're drawn with, counted from the highest
ground that was read for each column. The height is in metres, to the centimetre, above 0 and up to 100.
It carries on until the next `trees:` line, and `trees: drawn` goes back to reading the rows, which is
how a file starts.
- A tree that a label rests on keeps the label's height. The rest of its wood has the setting's or the
  label's, whichever is more.
- No ground or roof is lowered. A tree that's drawn under a roof has the setting's height too.
- A mast with no written height, on such a tree, counts as the setting plus its own rows, if that's
  less than its rows from the ground. It counts from a label instead if that rests on the tree, or is
  more than the setting and is the tree's exact height. It never counts from a floor.

## How a link can be wrongly called clear

The program only knows what you draw. In these cases it may read the valley as easier than it is, and
only the first gets a warning.

- **The ground's labels contradict `row:`.** The drawing then can't settle how high the unlabelled ground
  is. It's read by the same rules, but the real ground may be outside the range that's read. The view
  gets a line like this one under its heading, and the exit code is still 0. Check those two labels,
  and if they're right, label every hill between the masts.

      Warning: 100 m in column 1 and 103 m in column 4 don't fit rows of 10 m, so unlabelled ground may be higher than it was read.

- **A mast stands on a labelled `/` or `\`.** It counts as standing on the column's highest ground, and
  may really be further down. Draw the ground under a mast as `_` if you can.
- **A label reaches further than you meant.** One under a flat stretch is the height of all of it,
  breaks included. One that rests on two separate buildings, or two woods, is the height of both, so
  don't let it overhang a taller neighbour.
- **A label or `trees:` is too low.** Either one replaces the rows that are drawn, and a tree's own label
  holds even if `trees:` says more.
- **A break in a wood or a village stays bare.** One bare column beside a break keeps it bare, so draw a
  long wood right up to both ends of its break. A break between roofs is bare too.
- **Two breaks touch, in different rows.** Each has the other next to it and not a tree, so both stay
  bare, even in a wood. Put a column with a tree between them.

## Planning which masts to raise

In examples/mill.txt, no two masts have a chain.

                        Knoll 6m
               26m      |
               ***     _____   21m
    Alder 8m   ***    /     \  ***            Birch 9m
    |          ***   /       \_***__          |
    _________________               \____________
    820m                850m   830m           820m

With `--plan 30m`, the report ends with a plan for each pair that's listed with `no chain`, in which no
mast is raised above 30 m from its ground. A limit can be from 0 to 300 m.

    Plans (limit 30 m)
      Alder to Knoll: Alder > Knoll (1 hop), +13 m in all
        raise Knoll to 19 m (+13 m)
      Alder to Birch: Alder > Knoll > Birch (2 hops), +18 m in all
        raise Knoll to 24 m (+18 m)
      Knoll to Birch: Knoll > Birch (1 hop), +18 m in all
        raise Knoll to 24 m (+18 m)

Each plan starts from today's heights. **To combine several plans, give each mast its greatest height.**
Here Knoll at 24 m serves all three. A pair may get `no plan within the limits`, and the exit code is
still 0.

- A line such as `limit: Knoll 9.5 m`, anywhere in the file, gives one mast its own limit in every
  view, higher or lower. A bad height, a second line for a mast or an unknown name is refused, even
  without `--plan`.
- Each rise is a whole number of metres. A mast may reach its limit exactly. One that's already above
  it stays as it is, and can still relay.
- The best plan has the least total rise, then the fewest raised masts, then the fewest hops. After
  that it raises the file's first mast least, then its second, and so on, view by view from the left.
  Its chain is the one that the report would list once it was built.

## What's proved

The proofs start from a view's settings and from the marks that its lines were split into. They're about
runs that finish, and say nothing of a drawing that's refused.

- **A clear link is clear.** At every millimetre, the textbook band stays above the highest ground, tree
  and roof that were read, from masts on the lowest ground that was read. If the ground is drawn to scale
  and has labels, all true, that also holds over its true heights, at the distances and mast heights that
  were read. There a mast stands on its column's highest true ground, and a wooded break's trees are left
  out (src/safety.stet).
- **An obstructed link is obstructed,** by the depth that's found, with the band and the earth's curve
  rounded up to the millimetre. It gets a suggestion, and each one clears it, which 0.1 m less wouldn't
  (src/links.stet). The verdict that's printed is the one that was found.
- **What you write is used.** Each height goes to its ground, trees, roofs or mast, and each arrow and
  break has its written length. No report is written if a mast is read at two heights.
- **No tree or roof that's drawn is lost.** Each counts up to its highest character, unless a label or
  `trees:` gives its height. With no label of its own it's never below its floor, nor is such a tree below
  `trees:`. A break is wooded if it has a tree next to it on both sides, and only then.
- **The ground's ranges hold its true height,** if it's drawn to scale and has labels, all true. A
  warning is made if the labels can't fit the scale, and only then.
- **Either end gives the same link.** Mirrored columns give mirrored ranges, and mirrored distances and
  tops give the same verdict, obstructions and suggestions.
- **A chain uses only links that are clear in every view that has them.** No such chain has fewer hops,
  and a pair gets no chain only if there's none (src/chains.stet).
- **A plan clears its chain within the limits.** None in whole metres has less total rise, and a pair gets
  no plan only if there's none. Combining plans blocks no link (src/promises.stet).

Two things that those proofs rely on are checked as the program runs, and it stops if either fails: that
no two labels overlap on one mast, tree or roof, and that the rises picked for a plan give a chain.

## What's only tested

These are tested on examples, and many are also compared with plain models on random valleys and
networks (src/valley_checks.tests and src/plan_checks.tests).

- Settings, options, limits, marks and numbers are read rightly. A good drawing is accepted, and a bad
  one is refused at the right place.
- A name goes to the mast under it, and no mast counts as taller than it's drawn. The right neighbours
  take a label as their height, and nothing else gets a height or a floor.
- A wooded break's trees are exactly as tall as the taller side, and so no shorter than the nearest label.
- `trees:` lowers no ground or roof in the report, and `trees: drawn` is the same as no such line.
- Columns are as wide as `column:` says, or share a written distance evenly, so that a mirrored drawing
  has mirrored distances and tops.
- The ranges, the tops and the band are no more cautious than the rules say. The ranges follow those
  rules even where labels contradict the scale.
- Raising one mast alone is suggested whenever a height that could be written would do.
- Ties between plans are broken as described, from either end, and a plan's chain is the one that's
  listed once it's built.
- The report has every link, chain and plan that was asked for, names the right labels in a warning, and
  prints its heights and its other wording rightly.
