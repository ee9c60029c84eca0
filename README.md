# Floor tile layout shifter
Slide and turn a tile pattern under a room's outline to get rid of slivers, see which offcuts can be used elsewhere, and print the starting lines, a numbered cut list and the boxes to buy. It's a full-screen terminal program, which needs 80 by 24 characters and shows more in a larger window.

    stet build                     # writes tmp/main
    tmp/main bath.json             # opens the plan, or a sample bathroom if there's no such file
    tmp/main bath.json --print     # prints the sheet for a plan that's been saved

The plan is saved as it changes, in floor.json if you name no file. To try it, press `s` and Enter to get rid of the sample's 12 slivers, and then `4` and `p` to print its sheet.

| Screen | Keys |
|-|-|
| `1` Layout | The arrows slide the pattern. `p` changes it, `t` turns it, and `s` suggests better offsets. `e` sets the tile, grout, saw cut, sliver width, spares and box size. |
| `2` Room | `r` adds a room, `a` an alcove, `d` a doorway, `w` a wall, `t` a tub and `f` a fixture. `n` and `b` select a shape, and the arrows move it, or resize it after Space. `e` takes exact sizes, and `x` removes it. |
| `3` Offcuts | Up and Down show each sawn tile and where its pieces go. `f` chooses whether sawn edges may meet the grout. |
| `4` Sheet | Up and Down scroll it, and `p` quits and prints it. |

`+` and `-` choose steps of 1, 10 or 100 mm. `z` zooms, and `h` `j` `k` `l` then look around. `u` undoes, and `q` quits.

## What's proved
- **Cover.** The floor is exactly what's drawn. Each pattern's tiles, with their grout, leave no gap and never overlap. Trimming a tile gives pieces that cover just its part of the floor, each millimeter once.
- **Sawing.** Every cut in the list is sawn exactly once, at its overall size, from a tile of the chosen size. The pieces from one tile lie inside it, with the saw's width between any two.
- **Boxes.** They hold the whole tiles, the sawn ones and the spares on top, and one box fewer wouldn't.
- **Slivers.** Given a piece's narrow parts, it's a sliver just if one is under the chosen width and some of that part is outside every tub and fixture. Finding those parts is only tested.
- **Distances.** Given where the starting lines cross, each distance runs over floor to the first wall's face on that side, counting a wall that has a doorway in it. It's from a doorway's edge just if the floor ends there before any wall's face. Choosing the crossing, and putting the distances into words on the sheet, are only tested.

## What's checked as it runs
- In every layout, the areas of the whole tiles, the pieces and the grout add up to the floor's.
- Each suggestion is laid out in full, and is only offered if it has fewer slivers showing, or as many and a wider narrowest cut.

## What's only tested
Finding the tiles to trim and the narrow parts of their pieces, and the starting lines and their distances as they're printed, are compared with models that look at every square millimeter of small generated rooms. Grain and factory edges, the search for offsets, the screen, the sheet and saving are tested too, and so is passing the plan's settings to each proved part.

Reusing offcuts and suggesting offsets are quick searches, which may miss the very best answer.
