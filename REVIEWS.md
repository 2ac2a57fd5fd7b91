# Reviews

## 2027-01-09, of 56ccac2

I read all the rules, tools, input and saving, and drove the page in Chromium with throwaway tests.
I tried two tabs (running, paused, hidden and closed), replacing a drawing, Undo and Escape with a
stone in hand, shortcuts after the focused button has gone, and seven windows from 320 by 568 to
2560 by 700. A full soil (6,000 points, 35,727 threads, watered, 150 stones) ran, took a stone's
move and reloaded. In 120 random steps on the grove, with 20 moves of a stone, I checked reach and
stones on every saved thread with my own geometry, and the roots, stones and sugar across each move.
No proved rule broke. I didn't try a pen, fingers or another browser.

Positions below are in the picture's units. "The joined trees" are made on bare soil: click the sky
at x = 400 and twice at x = 800, and draw roots from x = 380 to 820 at y = 420 and y = 460.

### Bugs

**1. A paused tab in the background wipes out all the veins that another tab has grown.**

- *Input.* Make the joined trees in tab A. Open tab B, press Pause there after two seconds, and go
  straight back to A. Let A run for three minutes. It shows 12 cords, and sugar of 63 and 43, and
  the save has those cords. Now hide A too, as when you look at another site, and come back to it
  after 30 seconds. Nobody has edited anything since B opened.
- *Right answer.* A and the save still have the 12 cords. README.md says that the veins are saved
  every 10 to 15 seconds, and they're what SPEC.md says the drawing is for.
- *What it did.* A and the save went back three minutes, to 0 cords, and sugar of about 40 and 28.
  There was no notice, and no Redo to bring them back. The save loses its cords in the same way if
  A is closed or paused, and a reload then shows 0. If B opens already paused, nothing is lost.

**2. A paused tab misses New, if it lays out the scene that was already there.** This is minor.

- *Input.* In tab A choose New, "Two whorls", and fast forward for a minute. Pause, and wait for the
  save. Open tab B paused, where Threads shows 1,041. In A choose New, "Two whorls" again.
- *Right answer.* B shows the fresh scene. New is a step to undo and is saved at once, and README.md
  says that a paused tab takes on the others' edits.
- *What it did.* A showed 6,751 threads. Twenty seconds later B still showed the faded 1,041.

### For the owner to decide

README.md names each of these, and I saw each happen.

1. **Should moving a stone cost shading?** The ticket says that shading and veins "stay as they
   were", but SPEC.md allows no thread through a stone. Drag a stone from (100, 730) to (400, 730) on
   the ticket's pair, and Threads falls from 246 to 190. It stays at 190 when the stone is dragged
   back. Undo mends it.
2. **Should the bar of tools count as "off the picture"?** At 1366 by 650, drag a stone from
   (800, 500) and let go on the bar. It lands at (800, 850), wholly out of view, so it seems to have
   been deleted. An eraser that's dragged along the bar rubbed out all 41 points of a root at
   y = 850, also out of view. Undo mends both, if you notice.
3. **Should an edit in a paused tab throw away the other tab's veins?** Make the joined trees in A,
   open B paused, and let A grow 12 cords. Click one stone in B, far from any root. A drops to 0
   cords with no notice, and its Undo is cleared. Unlike bug 1, this follows from README.md's "A
   paused tab takes on the others' edits, but not their growth".
4. **Should a wall of stones stop sugar?** A stone doesn't block a root that it's dropped on. With
   one root between two trees, and a wall of five stones across it, 85 units arrived in 40 seconds.
5. **Should sugar that's on its way to a felled tree go with it?** Felling the shaded tree with 8
   units under way counted them as Delivered, and no standing tree got them.
6. **Is half a unit "however short the drag"?** Zoomed all the way in, in a window 1920 wide, a drag
   of two pixels leaves a stone put, and one of three moves it.
