# Notes

## Open questions
- **Should a pattern turn by 45°?** The spec says "turn", and also that tiles cover the floor exactly in whole millimeters. A diagonal tile's corners don't fall on whole millimeters, so patterns turn by 90° only, and walls meet at right angles.
- **Is the floor tiled under the tub?** Here it is, since the spec has slivers hidden under fixtures. Draw a built-in tub as a wall, which isn't tiled.
- **Should there be a movement gap at the walls?** The spec has only tiles and grout, so tiles run right up to the outline. To leave a gap, draw the room that much smaller.

## Rules that must always hold
1. Every millimeter of my floor has one tile or grout on it, and nothing lies outside the floor.
2. The pieces that I'm told to cut from one tile really fit in it, with room for the saw between them, and every piece comes from some tile.
3. I never buy too few boxes: my spares are added first, and then the boxes are rounded up.
4. Every sliver that I'd see is marked. One is discounted only if fixtures hide all of its thin part.
5. A suggested offset really is better than the one I have.
6. If I snap the starting lines where the sheet says, the tiles land where the plan shows them.
