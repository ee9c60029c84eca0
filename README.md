# Floor tile layout shifter
Slide and turn a tile pattern under a room's outline to get rid of slivers, see which offcuts can be used elsewhere, and print the starting lines and their chalk marks, a numbered cut list and the boxes to buy. It's a full-screen terminal program, which needs 80 by 24 characters and shows more in a larger window.

    stet build                     # writes tmp/main
    tmp/main bath.json             # opens the plan, or a sample bathroom if there's no such file
    tmp/main bath.json --print     # prints the sheet for a plan that's been saved

The plan is saved as it changes, in floor.json if you name no file. To try it, press `s` and Enter to get rid of the sample's 12 slivers, and then `4` and `p` to print its sheet.

A floor needs room to move, so a new plan leaves a gap of 6 mm at every wall, and the sheet says how much edge foam to buy for it. A plan that was saved before there were gaps opens with none. For a break across the floor, add a strip. The picture shows both as ╳, though the gap at walls only when it's wide enough to see. The cuts are listed as they're really laid, and the starting lines are still measured from the real walls.

The sheet lists two marks to snap each starting line between, 100 mm in from its ends, or at the crossing if that's nearer to an end. Measure both of a row's distances at the mark itself. Where a wall steps in or out, a line's two marks are at different distances from it.

If the file is changed elsewhere, as by a second window, it's left alone, and the screen says "Not saved: the file was changed elsewhere". You can go on working, and quitting then prints your plan and exits with 1. Windows on one machine take turns, so of two that save at the same instant, one gets that warning. But what an editor, another program or another machine writes in the instant between a save's last look at the file and its replacing it can be lost.

| Screen | Keys |
|-|-|
| `1` Layout | The arrows slide the pattern. `p` changes it, `t` turns it, and `s` suggests better offsets. `e` sets the tile, grout, saw cut, sliver width, spares, box size and the gap at walls. |
| `2` Room | `r` adds a room, `a` an alcove, `d` a doorway, `w` a wall, `t` a tub, `f` a fixture and `m` a strip. `n` and `b` select a shape, and the arrows move it, or resize it after Space. `e` takes exact sizes, and `x` removes it. |
| `3` Offcuts | Up and Down show each sawn tile and where its pieces go. `f` chooses whether sawn edges may meet the grout. |
| `4` Sheet | Up and Down scroll it, and `p` quits and prints it. |

`+` and `-` choose steps of 1, 10 or 100 mm. `z` zooms, and `h` `j` `k` `l` then look around. `u` undoes, and `q` quits.

## What's proved
These hold for every plan, with its own room, gaps, tile, saw, fixtures and sliver width. They're about what the program works out. Putting that on the screen and the sheet is only tested, and so is that it never panics.

- **Cover.** The floor is exactly what's drawn. Each pattern's tiles, with their grout, leave nothing bare, and have at least the grout's width between any two. Where a tile can't be laid whole, one piece covers each millimeter of floor under it that isn't gap, and no piece lies anywhere else. That each piece holds together is only tested, and so is that a pattern looks as it's named.
- **Gaps.** The floor that's left to tile is exactly the floor that's further than the gap from every edge, and under no strip. No cut piece lies in a gap, and the starting lines don't cross in one. Counting the whole tiles and the grout on that floor is checked as it runs, and the length of foam is only tested.
- **Sawing.** A cut's overall size is the smallest rectangle that holds its piece. Every cut is sawn exactly once, at that size, from a tile of the chosen size. The pieces from one tile lie inside it, with the saw's width between any two. Each keeps its grain, and its factory edges unless that's turned off, and no tile is sawn for nothing. Parting the pieces by cuts that go right through is only tested.
- **Boxes.** Given the count of whole tiles, they hold those, the sawn ones and the spares on top, and one box fewer wouldn't.
- **Slivers.** A piece is a sliver just if it measures less than the chosen width, and less than its tile, somewhere across, down or at a slant between two notches. It's discounted just if tubs and fixtures hide all such places. The counts of slivers and the narrowest cut that shows follow the same rule. Marking them in the picture is only tested.
- **Suggestions.** Each only slides the present pattern, by as much as it says. Taking it leaves fewer slivers showing, or as many and a wider narrowest cut, or no cut showing at all. That they're nearby, and that no nearby slide only across or only down beats them, is only tested.
- **Starting lines.** There are lines whenever any piece is cut. They cross at the top left corner of one of the pattern's tiles, or at the left end of a cut's top row, and the first tile is then the one that the cut is part of. Choosing the nearest corner is only tested, and so is that a floor with only whole tiles gets lines.
- **Distances.** From the crossing, each distance runs over floor to the first wall's face on that side. A face that has a doorway in it counts just if some wall really stands in line with it, with only floor on the way there. A distance is from a doorway's edge just if the floor ends in a doorway before any such face.
- **Chalk marks.** The mark for each end of a line is in line with the crossing, and on the floor. It's 100 in from where that side's distance stops, or is the crossing if that's nearer than 100. Both of its distances hold from the mark itself, by the rules for distances. Listing all four whenever there are lines is only tested.
- **Saving.** The only way that a file is written is by Stet's replace-if-unchanged, and only after the file was found missing, or holding the bytes that this window has on record as its own. Keeping that record, and the warning, are only tested.

## What's checked as it runs
- In every layout, the areas of the whole tiles, the pieces and the grout add up to that of the floor less its gaps. That checks the count of whole tiles.
- Each suggestion is laid out in full, and has to score as it did in the search. The proof that it's better relies on that check.
- Every piece fits in a whole tile, and the starting lines cross on the floor.

## What's only tested
- **The sheet** is read back from its printed words, for small generated rooms in every pattern and turn, with and without gaps. Its pieces are notched and laid as listed, and each square millimeter of the floor is looked at. Its tiles are sawn as the Tile column and OFFCUTS say, its first tiles are laid and repeated over the whole floor, its crossing is compared with every other corner, its distances and chalk marks are taped, and its areas, boxes and foam are counted. The marks are also taped in rooms ten times as large. A few sheets are also worked out by hand.
- **The picture** has a mark within one character of every thin millimeter of a sliver that shows, in such rooms at many scales. Each number in it is whole, and is on its own cut. Lines that start from a piece are drawn through its corner. A strip always shows, and covers no wall, line, sliver or number. A character that's all gap is drawn as gap.
- **Saving** is tried with two windows on one simulated disk, in generated orders and at the same instant, while the file is deleted and rewritten. It's also tried with a disk that fails at each step of a save.
- **The rest of the screen,** the keys and the forms have examples and generated tests. Two scripts run the built program, through a whole job and on the largest floors.

Reusing offcuts and suggesting offsets are quick searches, which may miss the very best answer.
