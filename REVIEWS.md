# Reviews

## 2027-01-08, at d83c354
Three bugs were seen. None is in the cuts, the boxes, the starting lines or the chalk marks.

### Bugs, worst first
1. **Undoing a change whose save failed can leave that change in the file, with no warning.** It takes a disk error, so it's rare, but work is lost.
   - Input: open a saved copy of the sample bathroom on a disk that fails the last step of a save, the folder's sync. From the plan's folder, `strace -f -o /dev/null -P "$PWD" -e trace=fsync -e inject=fsync:error=EIO tmp/main bath.json` does that. Press `2` and `x` to remove the room, wait for "Not saved", and press `u` and then `q`.
   - Right answer: the file holds the four shapes that were on the screen, or else the plan is printed and the exit code is 1. README.md says "The plan is saved as it changes", and NOTES.md "If the plan can't be saved at the end, it's printed." NOTES.md lets a window with nothing to save quit quietly, but here that window itself replaced the file, while saying that it hadn't.
   - What it did: the room came back on the screen, the warning went, and it exited with 0 and printed nothing. The file has three shapes, and the room is gone.
   - One passing error is enough. On a `FakeDisk` that holds the sample, with `failing_changes = [5]`, `p` at 1 s, `u` at 1.3 s and `q` at 4 s leave the file staggered, and `main` returns 0.
2. **The Offcuts screen draws a notched piece as two pieces, with waste between them.**
   - Input: a new plan at 80 by 24. Press `s`, Enter, `3`, and Down five times, for tile 6.
   - Right answer: one L, since the sheet lists cut 12 as "600 × 300, remove 540 × 240 at 60, 60".
   - What it did: a whole row, about 50 mm of tile, is drawn as waste right through the L's leg. Cuts 20 and 21, on tiles 1 and 2, are split in the same way. The sheet is right.

         ┏━━━━━━━━━━━━━━━━━━━━━━━┓
         ┃░░░░░░░░░░░░░░░░░░░░░░░┃
         ┃                       ┃
         ┃░░        12           ┃
         ┃░░                     ┃
         ┃░░                     ┃
         ┗━━━━━━━━━━━━━━━━━━━━━━━┛

3. **A file that gives a tile's shorter side first is refused.** Only a file that's written or edited by hand can have one.
   - Input: a valid plan with `"tile": {"length": 300, "width": 600}`, and `--print`.
   - Right answer: the sheet for 600 × 300 tiles, as when those sides are typed. NOTES.md allows a tile's sides "in either order", and gives the same limits "whether it's typed or in a file".
   - What it did: `that file doesn't hold a plan: "pattern.tile": breaks a rule on "length" and "width"`.

### For the owner to decide
These follow the ticket or NOTES.md, but could mislead a tiler. Grout is 3 and the gap is 6, and tiles are straight and unturned.

- **Should a line's two marks be kept apart?** NOTES.md asks this, and a small room can meet it. Take a 900 × 1500 room, a 300 × 180 alcove at 900, 510, and 1200 × 600 tiles starting at -200, 0. The lines cross in the alcove, and both of ║'s marks are one point, though the rows read as two: "93 from the top wall" and "87 from the bottom wall". With a 300 × 200 alcove at 900, 500, they're 3 mm apart. Neither sheet warns of it, and ║ never enters the room.
- **Should the sheet say which wall a mark is measured from?** Take a 2450 × 1850 room, a 100 × 600 wall at 1106, 0, and 600 × 300 tiles starting at 0, 0. ║'s rows start "0 from the left wall" and "1206 from the left wall". The first means the partition. README.md says to measure at the mark, but the sheet that goes to the job doesn't. Where a wall steps by only a little, the wrong one gives a slanted line that looks right.
- **Should each room get lines?** Take 2000 × 2000 rooms at 0, 0 and 2100, 0, a 100 × 760 doorway at 2000, 1200, and the same tiles. Both lines and all four marks are in the right-hand room, and the other has nothing to lay to.

### What was tried
- 6,000 random plans at real sizes were printed by the built program and compared with a separate model. They had every pattern and turn, up to nine shapes of every kind, and gaps of 0, 6 and 50. Areas, cuts, slivers across and down, sawing, factory edges, boxes, foam, first tiles, distances and chalk marks all agreed. Slanted necks and the choice of suggestions were only read.
- Saving, on a real terminal: a link, a dangling link, a missing folder, two windows, a file edited while open, four signals, Ctrl-C, a closed terminal, an open form, and removing every shape and undoing that. Nothing was lost. An empty file, one that's cut short, a folder and the program's own sheet are refused.
- 10,000 random keys, with the window resized between 1 by 1 and 250 by 70, gave no panic or hang.
- A 40 m square floor prints in under a second. With 18 strips and 81 pillars, in 600 × 100 herringbone, `s` takes 10 s. The slowest was 20 mm mosaic on that floor with the strips alone: 13 s to print, and 29 s for `s`. A 20 × 10 m floor of mosaic with strips prints in 0.1 s.

## 2027-01-08, again, at 5134037
This looked where the review above didn't. The code is the same, so its three bugs are still open. Four more were seen: one loses work, rarely, and three are small faults of the screen at 80 by 24. None is in the sheet's figures.

### Bugs, worst first
4. **Closing the terminal during a long search for suggestions loses what isn't saved yet.** It takes a search with over 5 s still to run. An ordinary bathroom's takes under 1 s.
   - Input: the sample bathroom with 1200 × 1200 tiles, and a slanted corner drawn as 100 walls: for i from 0 to 99, (1000 - 10i) × 10 at 0, 1840 - 10i. `s` then takes 13 s, with no sign that it's working, and Ctrl-C waits for it. Press Right, and `s` 0.15 s later. After 3 s, close the terminal or send SIGTERM.
   - Right answer: the file has `start_x` 10, as the screen showed. README.md says "The plan is saved as it changes", and NOTES.md "If the plan can't be saved at the end, it's printed."
   - What it did: the file still has 0, and no plan is printed. SIGTERM gives "stopped: the grace period after a signal ran out". With 0.5 s between the keys, the slide is saved.
   - If the file was changed elsewhere, the keys needn't be quick. SIGTERM during that search prints no plan, so all the work since the last good save is lost.
5. **The suggestions screen cuts off the number that a suggestion is compared with,** once both counts reach 100.
   - Input: a new plan. Press `e`, type 25, Tab, 25 and Enter, and press `s`.
   - Right answer: 121 slivers instead of 268. README.md says that 80 by 24 is enough.
   - What it did: `Slivers: 121 instead of 2…`, and 268 is nowhere on the screen.
6. **Zooming in on the Offcuts screen takes the highlight off a sliver.**
   - Input: a new plan. Press `3`, Down twice, for the tile that gives cuts 8 and 10, and `z` twice.
   - Right answer: those two pieces stand out, as they do at 2×, where they're ░. README.md says that this screen shows where a tile's pieces go.
   - What it did: at 4× they're red █, just like cut 6 above them, which is from another tile. The green is behind the solid blocks, so it shows only under the cut's number.
7. **In a turned pattern, ║ can be drawn outside the room.**
   - Input: a 900 × 1500 room with no gap, and 1200 × 600 tiles, straight and turned, with 10 mm grout, starting at 0, 0. Press `z` twice and `h` four times.
   - Right answer: ║ on the left wall, since the sheet says "0 from the left wall".
   - What it did: every row has `║┃`, with the line behind the wall.

### For the owner to decide
- **Should OFFCUTS say which way to saw first?** It only says "saw its pieces in this order". On the sample after `s` and Enter, tile 4 gives cut 6, 77 × 259 at 0, 41, and then cut 15, 60 × 300 at 540, 0. A tiler who starts cut 6 by sawing the 41 off right along the tile can't get cut 15 from it. He has to take the 77 off first, and work that out himself.
- **Should a plan that can't be saved be kept somewhere but the terminal?** After "Not saved: the file was changed elsewhere", README.md says "You can go on working". Closing the terminal then loses all of that work, since the only copy is printed to the window that has gone.
- **Should `p` still print the sheet if the plan can't be saved?** The screen offers "quit and print", but only the plan's JSON comes out, and nothing says that the sheet was left out.
- **Are fewer slivers always better, however thin?** Take the sample with 150 × 75 tiles, staggered 1/2, starting at 32, -25. It has 40 slivers, and the narrowest is 23 mm. Both suggestions have 19, but their narrowest are 3 mm and, for the one called "widest cuts", 8 mm.
- **Should the printed picture be larger for narrow tiles?** The sample in 300 × 75 herringbone prints with no joints and no cut numbers, and no word of why. The tiler has only the "Laid at" column to place each cut by.
- **Should a small pillar always show, as a strip does?** In an 8000 × 6000 room with 600 × 600 tiles, a 100 × 100 wall at 2230, 2060 isn't drawn at all on the unzoomed screen. Its cut is still numbered.

### What was tried
- Suggestions for 600 random bathrooms, in every pattern and turn, were compared with every third millimeter both ways within reach, scored by the program's own code. In 7 there was an offset with fewer slivers, and in 2 of those, one with none. README.md allows that.
- Slivers on 3,838 printed pieces agreed with a separate model that also measures at a slant. In 24 of them, only a neck was thin.
- Screens and forms, on a real terminal: zooming, shortcuts typed into a form, several forms typed in one burst, saving while an arrow is held, and Ctrl-Z. These gave only what's above.
- Files: a byte order mark, a 255-byte name, one that isn't ASCII, and `--print` from a pipe all work, and a save keeps the file's mode. A plan given twice, a repeated or unknown field, a fraction, a null, a huge number and deep nesting are refused. Read-only files and folders couldn't be judged, since the review ran as root.
- Walls drawn in steps, with large tiles: `s` takes 0.3 s with 20 steps, 3 s with a round column of 40, and 13 s with 100. Each prints at once.
