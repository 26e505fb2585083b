# Notes

## Rules that must always hold
1. A link is never called clear if the highest ground, tree or roof that a character could stand for
   reaches into its clearance band, even a tree or a roof that's under the other or in a wooded break.
   It's called obstructed only if something does, with the band and the earth's curve rounded up to the
   millimetre.
2. Either end gives the same answer. A link has the same verdict and the same obstructions from both of
   its masts, and a mirrored drawing gives mirrored ranges.
3. A height or a distance that I wrote is the one that's used, whatever the drawing's scale says.
4. If I build a mast to a suggested height, the link is clear in that view, and at 0.1 m less it isn't.
5. A relay chain uses only clear links, no chain has fewer hops, and I'm told that there's none only
   if there's none. Each of its masts has one height in every view.
6. A drawing that can't be read is refused with the place of the mistake. No mark in it is skipped,
   apart from place names.
7. If I draw ground to scale and write only true heights, the range read for each column holds its
   true height, whichever columns I label, and even where a flat stretch is higher than the slope that
   climbs to it.
8. A view gets a warning if its ground labels can't all lie in their rows at the drawing's scale, and
   only then. Such a view is still read, and rule 1 holds only for the ranges that were read.
9. An unlabelled tree or roof is never read as shorter than the nearest label on either side of it in
   the same wood or building, whatever's drawn over it or through it.
10. `trees:` lowers no ground and no roof, even a roof that's drawn under a tree.
11. If I write a plan's heights into my drawing, every link of its chain is clear in every view that
    has it, and no mast was raised past its limit. No plan within the limits has less total rise, and
    I'm told that there's none only if there's none.

## Other rules
These are the ones that neither SPEC.md nor README.md gives.

### Reading a file
- Lengths and heights are written to the centimetre at most, and heights, including limits, only in
  metres, with their `m`. Metres have at most two places after the point, even zeros, so `2.500m` is
  refused.
- No length or height may pass 1,000 km, nor may a view's length. Frequencies run from 1 MHz to 1000 GHz.
- A name that holds a length, such as `Crag868m` or `Dale--2km--Crag`, is refused. So is a dash right
  after a height, as in `820m-830m`.
- Any line with a colon ends the drawing above it, even a `note:` or a `limit:`.
- Tabs, and characters that aren't one column wide, are refused in a drawing.
- Mistakes in the drawings and their settings are reported first, then those in `limit:` lines, and
  then a mast that's read at two heights. That mast is refused at its top, with or without `--plan`,
  even if `--from` and `--to` leave it out.

### Distances
- A length between two `~` in a line, with only spaces around it, is one break. So a height label that
  stands alone between two breaks gets the drawing refused.
- Arrows may nest or share an end, but not partly overlap, and none may end at a break.
- An arrow may cross one break that has no length. That break takes what the other columns leave at
  scale, or if that's less than its own drawn width, they all shrink evenly. With no such break, the
  columns stretch evenly.

### The ground
- Ground heights belong to their own view. With no height labels, the bottom of the lowest row of ground
  is 0 m.
- Rows between two labelled levels are stretched evenly. Beyond the labels, a row could be as tall as
  `row:` says, or as tall as the labels made the others. Where labels disagree about a row, its
  unlabelled ground could be as high or as low as any of them.
- Counting rows by `row:`, each ground label gives every row a highest possible top and a lowest
  possible bottom. The range from the rule above is widened to reach the least of those tops and the
  greatest of those bottoms, and is never narrowed to them.
- After that, a flat stretch with two labels lies between them. Ground that only falls from a label is no
  higher than it, and ground that only climbs from one is no lower. Going from a slope's upper end to a
  flat stretch in the row above is a climb.
- Two ground labels don't fit if the upper one's height, less the lower one's, is more than one `row:`
  from what the rows between their ground characters come to. Labels on the same row are compared too.
  A view's one warning names the pair that misses by the most, left one first, with the leftmost
  columns on a tie. Its heights aren't rounded, and no option hides it.

### Trees, roofs and masts
- Those with no height from a label or from `trees:` go by `row:`, even where labels stretch the ground.
  A mast counts one row for each row that it reaches above its ground's. A tree or a roof reaches at
  least the top that the ground labels give its highest row.
- A mast with no written height, on a roof or a tree that has a label's height, counts as that height
  plus its own rows, if that's less than its rows from the ground.
- A tree or a roof fills its column down to the ground, and a `|` under one is its trunk or wall. Masts
  obstruct nothing.
- Whether a neighbour takes a label as its height goes by each column's highest `*`, `#` or `^`, so one
  that's drawn under the other material never does. If two labels reach it, the greater holds.
- A label's floor counts from each column's own ground, and lowers nothing.
- The two trees beside a wooded break are compared by how far each was read to reach above its own
  highest ground, floors included. The break's trees have just that height, even if `trees:` says more.

### Links, chains and plans
- The earth's curve counts with the usual 4/3 radius, for refraction. An obstacle may touch the band.
- Only masts that share a view have a link, and it's always reported from its left mast.
- Raising one mast alone isn't suggested if the other is buried, or if it would pass 1,000 km.
- Each pair gets one chain, and from the other end it's the same chain reversed.
- A plan takes no antenna above 1,000 km in any view, since that height couldn't be written in.
