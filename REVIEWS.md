# Reviews

## 2027-01-08, at d83c354
Three bugs were seen. None is in the cuts, the boxes, the starting lines or the chalk marks.

### Bugs, worst first
1. **Undoing a change whose save failed can leave that change in the file, with no warning.** It takes a disk error, so it's rare, but work is lost.
   - Input: open a saved copy of the sample bathroom on a disk that fails the last step of a save, the folder's sync. From the plan's folder, `strace -f -o /dev/null -P "$PWD" -e trace=fsync -e inject=fsync:error=EIO tmp/main bath.json` does that. Press `2` and `x` to remove the room, wait for "Not saved", and press `u` and then `q`.
   - Right answer: the file holds the four shapes that were on the screen, or else the plan is printed and the exit code is 1. README.md says "The plan is saved as it changes", and NOTES.md "If the plan can't be saved at the end, it's printed." NOTES.md lets a window with nothing to save quit quietly, but here that window itself replaced the file, while saying that it hadn't.
   - What it did: the room came back on the screen, the warning went, and it exited with 0 and printed nothing. The file has three shapes, and the room is gone.
   - One passing error is enough. On a `FakeDisk` that holds the sample, with `failing_changes = [5]`, `p` at 1 s, `u` at 1.3 s and `q` at 4 s leave the file staggered, and `main` returns 0.
2. **The Offcuts screen draws a notched piece as two pieces, with waste between them.**
   - Input: a new plan at 80 by 24. Press `s`, Enter, `3`, and Down five times, for tile 6.
   - Right answer: one L, since the sheet lists cut 12 as "600 × 300, remove 540 × 240 at 60, 60".
   - What it did: a whole row, about 50 mm of tile, is drawn as waste right through the L's leg. Cuts 20 and 21, on tiles 1 and 2, are split in the same way. The sheet is right.

         ┏━━━━━━━━━━━━━━━━━━━━━━━┓
         ┃░░░░░░░░░░░░░░░░░░░░░░░┃
         ┃                       ┃
         ┃░░        12           ┃
         ┃░░                     ┃
         ┃░░                     ┃
         ┗━━━━━━━━━━━━━━━━━━━━━━━┛

3. **A file that gives a tile's shorter side first is refused.** Only a file that's written or edited by hand can have one.
   - Input: a valid plan with `"tile": {"length": 300, "width": 600}`, and `--print`.
   - Right answer: the sheet for 600 × 300 tiles, as when those sides are typed. NOTES.md allows a tile's sides "in either order", and gives the same limits "whether it's typed or in a file".
   - What it did: `that file doesn't hold a plan: "pattern.tile": breaks a rule on "length" and "width"`.

### For the owner to decide
These follow the ticket or NOTES.md, but could mislead a tiler. Grout is 3 and the gap is 6, and tiles are straight and unturned.

- **Should a line's two marks be kept apart?** NOTES.md asks this, and a small room can meet it. Take a 900 × 1500 room, a 300 × 180 alcove at 900, 510, and 1200 × 600 tiles starting at -200, 0. The lines cross in the alcove, and both of ║'s marks are one point, though the rows read as two: "93 from the top wall" and "87 from the bottom wall". With a 300 × 200 alcove at 900, 500, they're 3 mm apart. Neither sheet warns of it, and ║ never enters the room.
- **Should the sheet say which wall a mark is measured from?** Take a 2450 × 1850 room, a 100 × 600 wall at 1106, 0, and 600 × 300 tiles starting at 0, 0. ║'s rows start "0 from the left wall" and "1206 from the left wall". The first means the partition. README.md says to measure at the mark, but the sheet that goes to the job doesn't. Where a wall steps by only a little, the wrong one gives a slanted line that looks right.
- **Should each room get lines?** Take 2000 × 2000 rooms at 0, 0 and 2100, 0, a 100 × 760 doorway at 2000, 1200, and the same tiles. Both lines and all four marks are in the right-hand room, and the other has nothing to lay to.

### What was tried
- 6,000 random plans at real sizes were printed by the built program and compared with a separate model. They had every pattern and turn, up to nine shapes of every kind, and gaps of 0, 6 and 50. Areas, cuts, slivers across and down, sawing, factory edges, boxes, foam, first tiles, distances and chalk marks all agreed. Slanted necks and the choice of suggestions were only read.
- Saving, on a real terminal: a link, a dangling link, a missing folder, two windows, a file edited while open, four signals, Ctrl-C, a closed terminal, an open form, and removing every shape and undoing that. Nothing was lost. An empty file, one that's cut short, a folder and the program's own sheet are refused.
- 10,000 random keys, with the window resized between 1 by 1 and 250 by 70, gave no panic or hang.
- A 40 m square floor prints in under a second. With 18 strips and 81 pillars, in 600 × 100 herringbone, `s` takes 10 s. The slowest was 20 mm mosaic on that floor with the strips alone: 13 s to print, and 29 s for `s`. A 20 × 10 m floor of mosaic with strips prints in 0.1 s.
