# Reviews

Of the bugs below, 1 to 7 have been fixed, and 8 and 9 are open.

## 2027-01-09, of 56ccac2

I read all the rules, tools, input and saving, and drove the page in Chromium with throwaway tests.
I tried two tabs (running, paused, hidden and closed), replacing a drawing, Undo and Escape with a
stone in hand, shortcuts after the focused button has gone, and seven windows from 320 by 568 to
2560 by 700. A full soil (6,000 points, 35,727 threads, watered, 150 stones) ran, took a stone's
move and reloaded. In 120 random steps on the grove, with 20 moves of a stone, I checked reach and
stones on every saved thread with my own geometry, and the roots, stones and sugar across each move.
No proved rule broke. I didn't try a pen, fingers or another browser.

Positions below are in the picture's units. "The joined trees" are made on bare soil: click the sky
at x = 400 and twice at x = 800, and draw roots from x = 380 to 820 at y = 420 and y = 460.

### Bugs

**1. A paused tab in the background wipes out all the veins that another tab has grown.**

- *Input.* Make the joined trees in tab A. Open tab B, press Pause there after two seconds, and go
  straight back to A. Let A run for three minutes. It shows 12 cords, and sugar of 63 and 43, and
  the save has those cords. Now hide A too, as when you look at another site, and come back to it
  after 30 seconds. Nobody has edited anything since B opened.
- *Right answer.* A and the save still have the 12 cords. README.md says that the veins are saved
  every 10 to 15 seconds, and they're what SPEC.md says the drawing is for.
- *What it did.* A and the save went back three minutes, to 0 cords, and sugar of about 40 and 28.
  There was no notice, and no Redo to bring them back. The save loses its cords in the same way if
  A is closed or paused, and a reload then shows 0. If B opens already paused, nothing is lost.

**2. A paused tab misses New, if it lays out the scene that was already there.** This is minor.

- *Input.* In tab A choose New, "Two whorls", and fast forward for a minute. Pause, and wait for the
  save. Open tab B paused, where Threads shows 1,041. In A choose New, "Two whorls" again.
- *Right answer.* B shows the fresh scene. New is a step to undo and is saved at once, and README.md
  says that a paused tab takes on the others' edits.
- *What it did.* A showed 6,751 threads. Twenty seconds later B still showed the faded 1,041.

### For the owner to decide

README.md names each of these, and I saw each happen.

1. **Should moving a stone cost shading?** The ticket says that shading and veins "stay as they
   were", but SPEC.md allows no thread through a stone. Drag a stone from (100, 730) to (400, 730) on
   the ticket's pair, and Threads falls from 246 to 190. It stays at 190 when the stone is dragged
   back. Undo mends it.
2. **Should the bar of tools count as "off the picture"?** At 1366 by 650, drag a stone from
   (800, 500) and let go on the bar. It lands at (800, 850), wholly out of view, so it seems to have
   been deleted. An eraser that's dragged along the bar rubbed out all 41 points of a root at
   y = 850, also out of view. Undo mends both, if you notice.
3. **Should an edit in a paused tab throw away the other tab's veins?** Make the joined trees in A,
   open B paused, and let A grow 12 cords. Click one stone in B, far from any root. A drops to 0
   cords with no notice, and its Undo is cleared. Unlike bug 1, this follows from README.md's "A
   paused tab takes on the others' edits, but not their growth".
4. **Should a wall of stones stop sugar?** A stone doesn't block a root that it's dropped on. With
   one root between two trees, and a wall of five stones across it, 85 units arrived in 40 seconds.
5. **Should sugar that's on its way to a felled tree go with it?** Felling the shaded tree with 8
   units under way counted them as Delivered, and no standing tree got them.
6. **Is half a unit "however short the drag"?** Zoomed all the way in, in a window 1920 wide, a drag
   of two pixels leaves a stone put, and one of three moves it.

## 2027-01-09, second review, of a521823

The code is the same as above, so bugs 1 and 2 stand, and the numbers here carry on from that review.
I looked where it didn't. I drove the released site in Chromium in real time, with emulated fingers
and a pen. I tried two windows that both run, a keyboard's stroke that's left open, turning a phone,
a reset of the GPU, and blocked storage, which gets its notice. In 1,400 random steps of fingers,
pen, mouse and keys, nothing panicked, and the 60 saves that I checked kept the rules on reach,
stones and kept threads. Fast forwarding a partly watered grove for 75 seconds changed no root or
wet point. I saw no proved rule break. I didn't try a real touch screen or another browser.

"The phone" is a touch screen of 390 by 800, and pixels are counted from the window's corner.

### Bugs

**3. After one press of Space, the veins aren't saved, and Escape throws them away.**

- *Input.* Make the joined trees, and press Fast forward. Click the soil at (1200, 800), leave the
  mouse there, and press Space once, as someone might who expects it to pause. That puts the tool
  down, which shows only as a dot and a dimmed hint. Watch for 45 seconds, until there are 15 cords,
  and sugar of 62 and 43. Then reload, or else press Escape.
- *Right answer.* The 15 cords are still there. README.md says that the veins are saved every 10 to
  15 seconds, and the help says that Escape gives up a stroke, which here is one dot.
- *What it did.* Both went back three minutes of the forest's time, to 0 cords, and sugar of 44 and
  about 30. There was no notice, and Escape left no Redo.

**4. Two fingers erase or draw, and don't move the view, if one lands on a tag or a zoom button.**

- *Input.* Open the grove paused on the phone, and choose Erase. Put one finger on the tag at pixel
  (87, 239) and another at (97, 339), together, and slide both 180 pixels to the right.
- *Right answer.* The view pans and the drawing is unchanged, as README.md and the hint say. That's
  what happens if the first finger is 60 pixels higher.
- *What it did.* The view stayed put, and 14 points of roots were rubbed out and saved. With Root it
  drew a line of 27 points. Sliding left with one finger on "Zoom in" rubbed out 21. Undo is offered.
- *Also.* Spreading two fingers that are both on tags magnified the whole page five times, and not
  the picture. Ctrl with the wheel doesn't zoom the picture over a tag either.

**5. A hand that brushes a tag while the pen is down fells that tree, and ends the pen's stroke.**

- *Input.* Open the grove paused on a touch screen of 1280 by 800, and choose Erase. Drag the pen
  from (200, 650) to (600, 650). A quarter of the way along, touch the third tree's tag with a finger
  and lift it. It's the same if the finger lands just before the pen.
- *Right answer.* Six trees stand, and 28 points are erased, as when the finger is 60 pixels higher.
  README.md says that a pen takes over from any fingers on the picture, which are then ignored.
- *What it did.* The tree was felled, and that was saved. The eraser stopped after 3 points. With
  Root, the tree moved into the sun, and the stroke stopped after 11 of its 41 points.

**6. Fast forward gets nowhere in a second window.**

- *Input.* Make the joined trees in window A. Open window B beside it, so that both run, and press
  Fast forward in B. Watch for 66 seconds.
- *Right answer.* B runs four times as fast. One window alone gets down to 179 threads by then, with
  612 Delivered. README.md says that only a reload starts the tallies again.
- *What it did.* Every 10 seconds B jumped back to where A was, and its Delivered went back to 0. It
  ended with 861 threads and 62 Delivered. Unlike bug 1, no tab is paused or hidden.

**7. A tap low in the sky plants a tree in the shade.**

- *Input.* On the phone, on bare soil, tap once at (800, 270), where the new tree's tag will be. It's
  the same from y = 250 to 280.
- *Right answer.* A tree in the sun, in one step, as from a mouse or a pen there, or a tap at y = 240.
- *What it did.* The tree was in the shade, and the tap was two steps. One Undo only put it in the sun.

**8. Turning the phone with a finger down sweeps the tool across the drawing.** This is minor.

- *Input.* Open the grove paused on the phone, and choose Erase. Hold a finger at pixel (195, 290),
  turn the window to 800 by 390, slide the finger 20 pixels up, and lift it.
- *Right answer.* Only what the finger rubbed goes. Without the turn, that's nothing.
- *What it did.* It erased 100 points and a stone, all along a line across the grove, and saved that.

**9. After the GPU is reset, the picture stays black.** This is minor, and nothing is lost.

- *Input.* With the canvas on the GPU (I used SwiftShader), open the grove, and send DevTools'
  `Browser.crashGpuProcess`, which stands in for a driver's reset. Chromium restores the canvases.
- *Right answer.* The picture comes back.
- *What it did.* Twelve seconds later the sky and soil were still black. When paused, every root,
  thread and stone was missing too, so the drawing looked deleted. Zooming brought it all back.

### For the owner to decide

7. **Should a window that's only saving its veins be able to wipe out an edit?** README.md names
   this race, but it needs only one person. I ran two windows on a watered drawing of 3,926 points,
   and clicked a stone in one at about the time of the other's ten-second save. In 3 of 14 tries,
   spread over 0.8 seconds, the stone was lost with no notice, and Undo was cleared. The two writes
   were 17 to 37 milliseconds apart. On the grove, none of 12 was lost.
8. **Should letting go off the picture give up a new stone?** At 1366 by 650, a drag from (40, 600)
   to (-60, 600), in the margin, makes a stone of radius 100. A held stone would stay put, and
   README.md says that "nothing is drawn, erased or planted while the pointer is off the picture".
