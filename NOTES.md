# Notes

## Open questions about the spec
- **Should the earth's curve count?** The spec doesn't mention it. It does count here, with the usual
  4/3 radius for refraction, since it raises the middle of a 40 km path by 23 m.
- **How wide is the clearance band?** The spec only says that it's widest at the middle. Here it's 60%
  of the first Fresnel zone, unless the file gives another share.
- **How high could a character's ground be?** Here it's the top of the character's row, over its whole
  width, even for `_`. So a short mast on flat ground with no written height can be blocked by that
  ground.

## Rules that must always hold
1. A link is never called clear if the highest ground, tree or roof that a character could stand for
   reaches into its clearance band.
2. Testing a link from either end gives the same verdict and the same obstructions.
3. A height or a distance that I wrote is the one that's used, whatever the drawing's scale says.
4. If I build a mast to a suggested height, the link is clear.
5. A relay chain uses only clear links, no chain has fewer hops, and I'm told that there's none only
   if there's none.
6. A drawing that can't be read is refused with the place of the mistake. No mark in it is skipped.
