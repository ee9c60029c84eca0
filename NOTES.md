# Notes

## Open questions
None.

## Rules that must always hold
1. Every millimeter of my floor is exactly one of tile, grout and gap, and nothing lies outside the floor. No tile or grout comes nearer to a wall than my gap, or lies under a strip, and there's no other gap.
2. Every piece comes from some tile, and the pieces from one tile really fit in it, with room for the saw between them. If I saw them in the order and the ways that the sheet gives, each comes out whole.
3. I never buy too few boxes: my spares are added first, and then the boxes are rounded up.
4. Every sliver that I'd see is marked. One is discounted only if fixtures hide all of its thin part.
5. A suggested offset really is better than the one I have.
6. Whenever any tile or piece is laid, I get starting lines, each with two marks that are on that line and on the floor.
7. The wall or the edge that the sheet names is really there. If I measure from it, and snap my line there, the tiles land where the plan shows them.
8. When the program ends, my plan is in its file or is printed, unless I changed nothing. A save never wipes out changes that were saved elsewhere before it began.

## Other rules
### The room
- Shapes apply in the order they were drawn, so a doorway opens an earlier wall, and a later wall closes it. Tubs, fixtures and strips apply to whatever floor they overlap, in any order.
- The floor is tiled under tubs and fixtures. Draw a built-in tub as a wall, which isn't tiled.
- A square millimeter of floor is gap if one that isn't floor is at most the gap at walls away across, and at most that far down. That goes for every edge of the floor, also around a pillar and in a doorway. Tubs and fixtures make no gap, and it goes on under them.
- A strip adds no floor and isn't a wall: it has no further gap beside it, tapes and chalk lines pass over it, and the pattern carries on unshifted.
- A new strip is 10 wide and as deep as the first room, with its left side at that room's middle, or as near as the plan's edge allows.
- A plan reaches 20 m each way from its origin. A tile's sides are 20 to 3,600 mm. Grout and the gap at walls are up to 50 mm, the saw cut up to 20 mm, spares up to 100%, and a box holds 1 to 10,000 tiles. Anything else is refused, whether it's typed or in a file.
- The form takes a tile's sides in either order.

### The pattern and its cuts
- The starting point is the top left corner of the pattern's first tile, and needn't be on the floor.
- Staggered rows shift by a half or a third of a tile and its joint, rounded down to a millimeter. So the shifts may differ by a millimeter, and the sheet lists a tile in each course until the pattern starts again. Herringbone works with any tile.
- A pattern is turned by 0° or 90° only, and walls meet at right angles. A diagonal tile's corners wouldn't fall on whole millimeters, and a half turn only gives the same pattern, slid.
- A tile that loses anything to a wall or a gap is a cut, and one that they split gives separate cuts. A wall or a gap that ends inside a joint gets grout, and no cut.
- Cuts are numbered in reading order, and renumbered at each change.
- A neck between two notches is measured from tip to tip and rounded down, and it's hidden if the whole rectangle between the tips is. A wide piece that only peeps out from under a fixture is no sliver. A hidden sliver is still cut and listed, but doesn't count against an offset.
- Suggestions are within half a tile's length each way, and within 300 mm. They may take more tiles.

### Sawing and buying
- A notched piece takes up its whole rectangle on the saw, so what's removed from a notch isn't reused.
- A piece keeps its grain along the tile, unless the tile is square. Keeping its factory edges means that it has one wherever a whole tile in its place would.
- Under "Saw first", a piece that needs sawing both ways is given the way that leaves the largest offcut, or "across" on a tie. One that earlier cuts have already freed says "down" if it's as deep as the tile, and otherwise "across".
- Spares are a percentage of the tiles that are used after reusing offcuts, rounded up to a whole tile.
- The edge foam is the length of all the floor's edges, added up and then rounded up to whole meters. Strips add no foam.

### Starting lines and marks
- The starting lines cross at the top left corner of a tile, if any tile has that corner on the floor and not in a gap. A whole tile is preferred, and then the corner that's nearest to the middle of the whole floor, adding the distances across and down. Otherwise they cross at the left end of a cut piece's top row: the nearest, and on a tie the lower number. The sheet then names that cut.
- Floor is in a doorway if it wouldn't be floor with no doorway drawn. So the part of a doorway that overlaps a room isn't, and doorways that touch count as one.
- A tape that steps from other floor into a doorway stops at that face of the doorway's wall, however little of the wall is left, unless nothing marks the face. To tell, follow the face sideways, both ways, while there's floor on both sides of it. Nothing marks it if, at both ends, the floor ends on both sides at once. So a doorway that's wider than its room stops the tape, and that face is called a wall.
- A distance is given from "the doorway's top edge", or its left, right or bottom one, just if the tape's last millimeter is in a doorway. Any other is given from a wall. A distance of 0 goes by the square millimeter to the right of and below the crossing.
- CHALK MARKS follows STARTING LINES whenever there are lines, with rows for the top and bottom ends of ║, and then the left and right ends of ═. A row first gives the line's distance from the left, for ║, or from the top, for ═. It then gives the mark's distance from its end, which has the same name as from the crossing. Gaps, strips, tubs and fixtures don't move a mark, and the sheet gives no warning if a line's two are one point.

### The sheet
- The Floor line gives the gap's area if any floor is gap. It's always printed as one line, but on the Sheet screen, the gap goes on the next row if the line is over 78 characters.
- The sheet gives the gap at walls and the edge foam only if that gap isn't 0.
- If any floor is gap, notches are listed in reading order, and one that's a rectangle is listed whole. With no gap, it may be listed in several parts.

### The picture
- The outline is the real walls, and the starting lines are drawn on through doorways. Where a line runs along a sliver, the sliver's mark takes its place.
- A cut's number moves in from the picture's side rather than show in part. One that has no room is left out, but the cut list says where every piece goes.
- No name, and no number but a sliver's, is written over the mark of a sliver that shows. It moves up or down a row, or is left out.
- A character whose middle is in a gap is drawn as ╳, even under a tub.
- Where a wall, a starting line or a sliver has a thin strip's character, the strip is drawn just beside that. A line that crosses it or a number may interrupt it, and if that leaves none of it, it gets the nearest free character. No name is written over it.
- On the Room and Offcuts screens, the highlight of a selection may replace a ╳, and that of a thin one replaces a sliver's mark.

### The file
- A file that isn't a valid plan is refused and left alone.
- Nothing is written until the plan changes. A save then leaves the file alone if its bytes aren't those that this window last read or wrote, even if only the spacing differs, or if it has appeared since the window found none. A window that can't save keeps trying, and its warning goes once it has saved. Undoing all of its changes also ends the warning, and lets it quit quietly, but only if it has never changed the file. A save that fails counts as a change, unless the file is then seen to be as it was. A deleted file is written again at the next save, or when a window that has changed it quits.
- A signal or a closed terminal gives up a search for suggestions, and drops any keys that are still waiting. A layout that's under way is finished, however long that takes, so that its change is saved or printed too.
