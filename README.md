# Floor tile layout shifter
This program helps a tiler plan a floor before he mixes any mortar. You draw the room, and then slide and turn a tile pattern under it to get rid of slivers, which are cut pieces that are too thin. It prints a sheet to take to the job, with the lines to start from, a numbered list of cuts, the offcuts that can be used elsewhere and the boxes to buy.

It runs full screen in a terminal. It needs 80 by 24 characters, and shows more in a larger window. All sizes are in whole millimeters.

## From a room to a printed sheet
This example tiles a room of 2450 × 1850, with a tub and a doorway, in 300 × 300 tiles. Build the program, and open a plan that doesn't exist yet:

    stet build
    tmp/main bath.json

1. A new plan starts as a sample bathroom. Press `2` for the Room screen, and then `x` four times to remove the sample's shapes.
2. Press `r` to add a room, and `e` to give its size. Type `2450`, Tab, `1850` and Enter.
3. Press `t` to add a tub, and `d` to add a doorway. The arrows would move the new shape, but leave these where they are.
4. Press `1` for the Layout screen, and `e` to describe your tiles. Type `300`, Tab, `300` and Enter. The screen counts 13 slivers, and marks them with █.
5. Press `s` for suggestions, and Enter to take the first. The pattern slides, and no sliver is left.
6. Press `4` to read the sheet, and `p` to quit and print it in the terminal.

The sheet ends like this:

    TO BUY
    Whole tiles   35
    Tiles to cut  21
    Spares, 10%    6
    Total         62

    Buy 8 boxes of 8.
    Buy 9 m of edge foam.

The plan is now saved in bath.json, so you can write its sheet to a file for your printer:

    tmp/main bath.json --print > sheet.txt

A floor needs room to move, so a new plan leaves a gap of 6 mm at every wall, and the edge foam is for that gap. A plan whose file gives no gap opens with none. For a break across the floor, add a strip. The picture shows both as ╳, though it shows the gap at walls only when that's wide enough to see.

## Keys
| Screen | Keys |
|-|-|
| `1` Layout | The arrows slide the pattern. `p` changes it, `t` turns it, and `s` suggests better offsets. `e` sets the tile, grout, saw cut, sliver width, spares, box size and the gap at walls. |
| `2` Room | `r` adds a room, `a` an alcove, `d` a doorway, `w` a wall, `t` a tub, `f` a fixture and `m` a strip. `n` and `b` select a shape, and the arrows move it, or resize it after Space. `e` takes exact sizes, and `x` removes it. |
| `3` Offcuts | Up and Down show each sawn tile and where its pieces go. `f` chooses whether sawn edges may meet the grout. |
| `4` Sheet | Up and Down scroll it, and `p` quits and prints it. |

`+` and `-` choose steps of 1, 10 or 100 mm. `z` zooms, and `h` `j` `k` `l` then look around. `u` undoes, and `q` quits.

## Using the sheet
The cuts are listed as they're really laid, clear of the gaps, but the starting lines are measured from the real walls.

**Measure at the mark.** The sheet lists two marks to snap each starting line between. They're 100 mm in from its ends, or at the crossing if that's nearer to an end. Measure both of a row's distances at the mark itself, because where a wall steps in or out, a line's two marks are at different distances from it. A very short line's two marks may be one point, so draw that line with a square from the other.

**Saw first the way that's shown.** OFFCUTS says which way to saw each piece first, as its tile lies on the saw. For "across", saw from left to right, above and below the piece as needed, right through the part of the tile that holds it. Then trim its other sides. For "down", do the same from top to bottom.

## Saving
The plan is saved as it changes, in floor.json if you name no file.

If a save fails, the screen says "Not saved" and gives the reason. One reason is that the file was changed elsewhere, as by a second window, and the file is then left alone. You can go on working. If the plan still can't be saved when you quit, the program prints it and exits with 1. It does the same if the plan that it saved has since been replaced by another.

**After "Not saved", quit with `q`.** Don't close the terminal, since a closed terminal can't show your printed plan.

## Known limits
- A file that's written by hand must give the tile's longer side first.
- Zoomed in on the Offcuts screen, a selected sliver can lose its highlight.
- In a turned pattern, ║ can be drawn just behind the wall that it lies on.
- If the plan can't be saved, `p` prints the plan and no sheet.
- Reusing offcuts and suggesting offsets are quick searches, which may miss the very best answer.
- Windows on one machine take turns to save, so of two that save at the same instant, one gets the warning. But what an editor, another program or another machine writes in the instant between a save's last look at the file and its replacing it can be lost.

## What's proved
These rules hold for every plan, and are about what the program works out from it. Reading the plan from your keys or a file is only tested. So is putting the answers on the screen, in the pictures and on the sheet, and so is that the program never crashes.

- **Cover.** The floor is exactly what's drawn. Each pattern's tiles, with their grout, leave nothing bare, and have at least the grout's width between any two. Where a tile can't be laid whole, one piece covers each millimeter of floor under it that isn't gap, and no piece lies anywhere else. That each piece holds together is only tested, and so is that a pattern looks as it's named.
- **Gaps.** The floor that's left to tile is exactly the floor that's further than the gap from every edge, and under no strip. No cut piece lies in a gap, and the starting lines don't cross in one. The length of foam is only tested.
- **Sawing.** A cut's overall size is the smallest rectangle that holds its piece. Every cut is sawn exactly once, at that size, from a tile of the chosen size, and every sawn tile gives at least one piece. The pieces from one tile lie inside it, with the saw's width between any two. Each keeps its grain, and its factory edges unless that's turned off. Sawing a piece right through the part that holds it, the way that's given, and then trimming it, spoils no later piece. That those parts are just what the earlier cuts leave is only tested, and so are that offcuts get reused, and that a piece which needs only one way is given that way.
- **Boxes.** They hold the whole tiles, the sawn ones and the spares on top, and one box fewer wouldn't. The count of whole tiles isn't proved, but is checked in every layout.
- **Slivers.** A piece is a sliver exactly when some part of it is narrower than both the chosen width and its uncut tile. It's measured across, down, and at a slant between two notches. A sliver is discounted exactly when tubs and fixtures hide all such parts. The counts of slivers and the narrowest cut that shows follow the same rule.
- **Suggestions.** Each only slides the present pattern, by as much as it says. That it's better is checked each time, as described below. Finding suggestions is only tested: that they're nearby, and that the best of them is as good as any nearby slide that's only across or only down.
- **Starting lines.** There are lines whenever any piece is cut. They cross on the floor, at the top left corner of one of the pattern's tiles, or at the left end of a cut piece's topmost edge. The sheet's first tile is that tile, or the one that the piece is part of. Choosing the corner is only tested, and so is that a floor with only whole tiles gets lines.
- **Distances.** Each runs from the crossing, over floor, to the first wall on that side. At a doorway it stops in line with the wall, as long as some wall really stands in that line, with only floor on the way there. Otherwise it goes on, and if the floor ends in the doorway, it's given from the doorway's edge.
- **Chalk marks.** The mark for each end of a line is on that line and on the floor. It's 100 mm in from where that side's distance stops, or is the crossing if that's nearer than 100. Both of its distances are right when measured from the mark itself, in the same way as from the crossing. Listing all four marks is only tested. Nothing keeps a line's two marks apart: on a very short line they can be the same point.
- **Saving.** A save writes only after finding the file missing, or holding what this window remembers as its own, and it looks again just before replacing it. The rest is only tested: that the window remembers rightly, that your latest plan gets into the file, and that you're warned if it doesn't.

## What's checked as it runs
If one of these checks fails, the program stops rather than give a wrong answer.

- In every layout, the areas of the whole tiles, the pieces and the grout add up to that of the floor less its gaps. That checks the count of whole tiles.
- Each suggestion is laid out in full, and has to score as it did in the search. Given that, it's proved to leave fewer slivers showing, or as many and a wider narrowest cut, or no cut showing at all.
- Every piece fits in a whole tile.

## What's only tested
- **The sheet** is read back from its printed words, for small generated rooms in every pattern and turn, with and without gaps. Its pieces are notched and laid as listed, and each square millimeter of the floor is looked at. Its tiles are sawn as the Tile column and OFFCUTS say, in their order and their ways, its first tiles are laid and repeated over the whole floor, its crossing is compared with every other corner, its distances and chalk marks are taped, and its areas, boxes and foam are counted. The marks are also taped in rooms ten times as large. A few sheets are also worked out by hand.
- **The picture** has a mark within one character of every thin millimeter of a sliver that shows, in such rooms at many scales. Each number in it is whole, and is on its own cut. Lines that start from a piece are drawn through its corner. A strip always shows, and covers no wall, line, sliver or number. A character that's all gap is drawn as gap. On a sawn tile, a character that's wholly on a piece is never drawn as waste, and each piece holds together.
- **Saving** is tried with two windows on one simulated disk, in generated orders and at the same instant, while the file is deleted and rewritten. It's also tried with a disk that fails at each step of a save, mixed with undos, and each run has to end with the plan in its file or printed.
- **The rest of the screen,** the keys and the forms have examples, including the one above, and generated tests. Three scripts run the built program: through a whole job, on the largest floors, and with signals and a closed terminal during a long search or layout.
