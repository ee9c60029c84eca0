# Notes

## Open questions
None.

## Rules that must always hold
1. Every millimeter of my floor is exactly one of tile, grout and gap, and nothing lies outside the floor. There's no gap but those I asked for.
2. The pieces that I'm told to cut from one tile really fit in it, with room for the saw between them, and every piece comes from some tile.
3. I never buy too few boxes: my spares are added first, and then the boxes are rounded up.
4. Every sliver that I'd see is marked. One is discounted only if fixtures hide all of its thin part.
5. A suggested offset really is better than the one I have.
6. The wall or the edge that the sheet names is really there. If I measure from it, and snap my line there, the tiles land where the plan shows them.
7. Whenever any tile or piece is laid, I get starting lines.
8. A save never wipes out changes that were saved elsewhere before it began.
9. No tile or grout comes nearer to a wall than my gap, or lies under a strip.
10. Whenever I get starting lines, each has two marks, and they're on that line and on the floor.
11. The marks change nothing about where the lines cross, what I cut or what I buy.
12. When the program ends, my plan is in its file or is printed, unless I changed nothing.
13. If I saw each tile in the order and the ways that the sheet gives, every piece comes out whole.

## Other rules
- Shapes apply in the order they were drawn, so a doorway opens an earlier wall, and a later wall closes it. Tubs and fixtures hide whatever they overlap.
- The floor is tiled under tubs and fixtures. Draw a built-in tub as a wall, which isn't tiled.
- A square millimeter of floor is gap if one that isn't floor is at most the gap at walls away across, and at most that far down. That goes for every edge of the floor, also around a pillar and in a doorway. Tubs and fixtures make no gap, and it goes on under them.
- A new plan's gap at walls is 6. A file that gives none opens with 0, and prints the sheet that it did before there were gaps.
- All floor under a strip is gap, whatever order they were drawn in. A strip adds no floor and isn't a wall: it has no further gap beside it, tapes and chalk lines pass over it, and the pattern carries on unshifted.
- A new strip is 10 wide and as deep as the first room, with its left side at that room's middle, or as near as the plan's edge allows.
- A tile that loses anything to a gap is a cut, and nothing is laid where only gap is left. Sizes, notches, slivers, suggestions, sawing and boxes go by the pieces as they're laid.
- The sheet gives the gap's area if any floor is gap. If the gap at walls isn't 0, it gives that too, and the edge foam to buy: the length of all the floor's edges, added up and then rounded up to whole meters. Strips add no foam.
- A plan reaches 20 m each way from its origin. A tile's sides are 20 to 3,600 mm, in either order. Grout and the gap at walls are up to 50 mm, the saw cut up to 20 mm, spares up to 100%, and a box holds 1 to 10,000 tiles. Anything else is refused, whether it's typed or in a file.
- Staggered rows shift by a half or a third of a tile and its joint, rounded down to a millimeter. So the shifts may differ by a millimeter, and the sheet lists a tile in each course until the pattern starts again. Herringbone works with any tile.
- A pattern is turned by 0° or 90° only, and walls meet at right angles. A diagonal tile's corners wouldn't fall on whole millimeters, and a half turn only gives the same pattern, slid.
- The starting point is the top left corner of the pattern's first tile, and needn't be on the floor.
- The starting lines cross at the top left corner of a tile, if any tile has that corner on the floor and not in a gap. A whole tile is preferred, and then the corner that's nearest to the middle of the whole floor, adding the distances across and down.
- Otherwise they cross at the left end of a cut piece's top row: the nearest, and on a tie the lower number. The sheet names that cut, and its table starts with the whole tile that the piece is part of, where that would lie.
- Where a starting line runs along a sliver, the picture shows the sliver's mark in its place.
- Floor is in a doorway if it wouldn't be floor with no doorway drawn. So the part of a doorway that overlaps a room isn't, and doorways that touch count as one.
- Each of the sheet's four distances runs from the crossing along a starting line, over any gap. It stops where the floor ends, or sooner, where the line steps from other floor into a doorway, which is the near face of that doorway's wall, however little of the wall is left. The picture still draws the lines through doorways.
- The tape goes on into the doorway if nothing marks that face. To tell, follow the face sideways, both ways, while there's floor on both sides of it. Nothing marks it if, at both ends, the floor ends on both sides at once. So a doorway that's wider than its room stops the tape, and that face is called a wall.
- A distance is given from "the doorway's top edge", or its left, right or bottom one, just if the tape's last millimeter is in a doorway. Any other is given from a wall. A distance of 0 goes by the square millimeter to the right of and below the crossing.
- CHALK MARKS follows STARTING LINES whenever there are lines. Its four rows are for the top and bottom ends of ║, and then the left and right ends of ═.
- A line's end is where the distance from the crossing stops on that side, and has the same name. The mark is on the line, 100 in from that end, or is the crossing if that's nearer to the end. Gaps, strips, tubs and fixtures don't move it.
- A very short line's two marks may be one point, and the sheet lists both rows with no warning. The tiler draws such a line with a square from the other.
- A mark's row first gives the line's distance from the left, for ║, or from the top, for ═, and then the mark's distance from its end. The first is taped at the mark, by the same rules as from the crossing. So beside an alcove or a partition a line's two rows may differ, and in a doorway a row may start from the doorway's edge.
- A wall or a gap that ends inside a joint gets grout, and no cut.
- A piece is a sliver if it's narrower than the chosen width anywhere, measured across or down, as in the thin leg of an L, or at a slant between two notches' tips, as in the neck of a Z. A neck's width is rounded down, and it's hidden if the whole rectangle from tip to tip is. A tile's own full width never counts, and nor does a wide piece that only peeps out from under a fixture.
- A hidden sliver is still cut and listed, but doesn't count against an offset.
- Suggestions are within half a tile's length each way, and within 300 mm. They keep the pattern and its turn, and may take more tiles. No slide within that reach that's only across, or only down, is better.
- A tile that a wall or a gap splits gives separate cuts. A notched piece takes up its whole rectangle on the saw, so what's removed from a notch isn't reused.
- A piece that needs sawing only one way is given that way under "Saw first". If it needs both, it's given the way that leaves the largest offcut, or "across" on a tie. One that earlier cuts have already freed says "down" if it's as deep as the tile, and otherwise "across".
- If any floor is gap, notches are listed in reading order, and one that's a rectangle is listed whole. With no gap, it may be listed in several parts.
- The printed Floor line is always one line. On the Sheet screen, its gap goes on the next row if the line is over 78 characters.
- A piece keeps its grain along the tile, unless the tile is square. Unless the tiler turns it off, it also has a factory edge wherever a whole tile in its place would.
- Spares are a percentage of the tiles that are used after reusing offcuts, rounded up to a whole tile.
- Cuts are numbered in reading order, and renumbered at each change. The picture moves a number in from its side rather than show part of it. It leaves out one that has no room, but the cut list says where every piece goes.
- No name, and no number but a sliver's, is written over the mark of a sliver that shows. It moves up or down a row, or is left out. On the Room and Offcuts screens, the highlight of a thin selection does replace the mark.
- The picture's outline is the real walls. A character whose middle is in a gap is drawn as ╳, even under a tub, and so is a strip on the floor, at every scale.
- Where a wall, a starting line or a sliver has a thin strip's character, the strip is drawn just beside that. A line that crosses it or a number may interrupt it, and if that leaves none of it, it gets the nearest free character. No name is written over it. On the Room and Offcuts screens, the highlight of a selection may replace a ╳.
- Nothing is written until the plan changes. A file that isn't a valid plan is refused and left alone. If the plan can't be saved at the end, it's printed.
- A save leaves the file alone if it no longer holds what this window last read or wrote, or has appeared since the window found none. Bytes are compared, so the same plan with other spacing is a change. A file that was deleted is written again at the next save.
- A window that can't save keeps trying, and its warning goes once it has saved. If it has never changed the file, undoing its changes also ends the warning, and it then quits quietly, whatever the file holds.
- A save that fails has changed the file, unless that's then seen to be as it was. The plan is unsaved until a later save succeeds, even if it's undone.
- A window that has changed the file looks at it again when it quits. If the file was deleted, it's written again. If another plan was saved there, that's left alone, and the window prints its own and exits with 1.
- A signal or a closed terminal gives up a search for suggestions, and drops any keys that are still waiting. A layout that's under way is finished, however long that takes, so that its change is saved or printed too.
