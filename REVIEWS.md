# Reviews

## 2027-01-09, of b02c48a

I played the built page in Chromium, by mouse, keys and emulated touch, on screens from 360 by 340 to 1366 by 800. That took in Start over with Undo, Redo, hints and two tabs, keys behind dialogs, full storage, a full logbook, bad addresses, and 530 spins in a row of a ten-island group. Throwaway tests ran hints to a win from 1,200 layouts, and some 25,000 tows among pins. I saw no wrong verdict, unearned star, panic or long pause, and no proved rule broke. No real phone or screen reader was tried.

### Bugs

1. **One tap on an island near the foot of the sky also pins it, spins it or changes the way to move.**
   - Input: on a touch screen of 360 by 740, open Anvil Head afresh. Tap Zoom in once, and then tap the middle of Orchard, at pixel (194, 528). In a page test under `--browser`, that's `finger_down(css("#sky"), 115.0, 1841.0)` and `finger_up()`.
   - Right: Orchard is selected, and that's all, as with a mouse. Pinning takes a double click, P or the Pin button, and no button was there when the finger came down.
   - Seen: Orchard is pinned, and the game is saved like that. Tapping its D instead, at (174, 468), spins it from 176 to 166 degrees. In High Haven, zoomed in once, a tap on Pond at (162, 551) changes Tow to Alone. It takes a tap with no island selected, on a spot where one of the bar's buttons then appears.

2. **Towing can break a bridge between two other islands, far from the edge of the sky.**
   - Input: at 1366 by 800, open High Haven afresh, and press Hint nine times, which moors it. Pin Pines. With Tow, drag Barn in a straight line from (-975, 1553) to (-2575, -347), in 8 or 20 equal moves of the pointer.
   - Right: only Barn's own bridges go out of range. README.md says "Towing keeps the other islands' bridges in range, unless it pushes them against the edge of the sky."
   - Seen: G, from Beacon to Chapel, "droops" at 5.9 paces, and needs 6–7. Three of four other goals within 1.5 paces did the same, but the same drag in 1 or 60 moves didn't. It's rare: 5 of about 12,500 drags of up to 20 paces each way, with one or two pins, in moored villages of seven to ten islands. Keys never did it.

3. **On a short phone held sideways, the coach hides names and letters as a listed village opens.**
   - Input: with a touch screen and nothing saved, open Anvil Head at 740 by 280, which allows 80 pixels for a browser's bars. Or open High Haven, Anvil Head, Mare's Tail or Windlass at 568 by 320.
   - Right: README.md says "As a listed village opens, every letter and name can be read", and sets no least height.
   - Seen: at 740 by 280, Mill and Market are wholly under the coach. At 568 by 320 so are Orchard and Mill in High Haven, Market and an H in Anvil Head, Chapel in Mare's Tail, and Orchard in Windlass. At 667 by 331, about half of High Haven's Orchard is.

4. **On a phone held sideways, the list doesn't say which islands a bridge joins.**
   - Input: open Larkrise at 640 by 360, or High Haven at 568 by 320.
   - Right: a row can be read as "Pond to Mill", with its gauge, as it can at 360 by 740. That's the list's job, and README.md lets a row grow.
   - Seen: Larkrise's rows read "Pond…" and "Keep…". In High Haven they're down to "B…", and the gauge has almost no width.

### For the owner to decide

- **Should the first try outlast more than it does?** Start over says "Undo brings them back", but each of these loses it for good, with no warning:
  - Choosing the village that's already open, in the list of villages. Nothing on the screen changes but Undo, which is disabled.
  - Opening another village or reloading, or a move in a second tab. The ticket asks for the last two.
  - Making 1,000 more steps, which is as many as Undo keeps.
- **Should a hint in the second try cost the first try its star?** Start over, Hint, Undo and Undo bring back an unhinted first try with a hint on its record. README.md says so, but the page doesn't.
- **Should looking at a saved game count as playing it?** With 40 unfinished games, I chose the oldest in the list, moved nothing, and played a new village. The second oldest was dropped, though the oldest had gone longer without a move.
- **May the bar and the knobs cover labels?** In High Haven at 740 by 360, with Pond selected, the bar hides most of Beacon's name and part of Barn's B, and a knob hides one of Keep's letters.
- **Should an address that can't be read say so?** `?village=larkrise&seed=77.`, with a sentence's full stop, opens the village that was played last, and rewrites the address without a word.

## 2027-01-09, second review, of febf36a

I looked where the first review didn't, in Chromium: which island a press reaches, the keyboard's focus, larger fonts, dark and high-contrast colors, blocked storage, and 2,700 random steps of up to three fingers, keys and turning the screen. Throwaway code made 6,000 villages, tried 3,200 tows with no pins, and played 400 random games at the edge of the sky, which hints then won within their limit. I saw no wrong verdict, lost game, panic or long pause, and no proved rule broke. Touch was emulated, and no screen reader was tried. The code hasn't changed, so the four bugs above still stand.

### Bugs

1. **On a phone, a double tap on one island can pin another, and a drag can spin another.**
   - Input: on a touch screen of 390 by 664, open High Haven afresh. Tap Orchard, at pixel (191, 181). Then double-tap the middle of Mill, at (132, 203).
   - Right: Mill is pinned. README.md says "Double-click an island to pin it", and the finger is on Mill's grass, away from both knobs.
   - Seen: Orchard is pinned and saved like that, while the bar changes to Mill. A single tap there leaves Orchard selected. A drag to (172, 213) leaves Mill where it is, and spins Orchard from 28 to 350 degrees. It happens where the selected island's ring passes over or near a neighbor. In Anvil Head at 740 by 360, with Stones selected, that takes in the middles of four other islands. I didn't find it as a village opens at 360 by 740 or 1366 by 800.

2. **Towing takes other islands' bridges out of range with no pin at all, and keys do it too.** This widens bug 2 above, which was rare and needed a pin.
   - Input: at 1366 by 800, open First Light afresh, and press Hint twice, which moors it. Click Pines, and with Tow press Shift+E eight times.
   - Right: B, from Pond to Keep, stays within 4–6 paces, as it does when Pines's ring is dragged through the same 120 degrees. README.md says "Towing keeps the other islands' bridges in range, unless it pushes them against the edge of the sky."
   - Seen: B is at 6.5 paces. It had crossed Keep at the seventh press, so README.md's "Only the bridges that fitted when an island was picked up will tow" may be meant to allow this, if each press counts as picking up. By the twelfth, Pines's own two bridges have snapped, which half a turn of the ring doesn't do.
   - That reading doesn't excuse a single drag. Moor High Haven with nine hints, pin nothing, and drag Orchard from (333, 1621) to (-1311, -718) in five equal moves. G, from Beacon to Chapel, "droops" at 5.8 paces, and needs 6–7.

3. **Looking at another browser tab and coming back changes the selected island.**
   - Input: at 1366 by 800, open Larkrise afresh. Click Pond, and press H, which moves Mill and selects it. Go to another tab, come back, and press P.
   - Right: Mill is still selected, and is pinned, since nothing was done in the page in between.
   - Seen: Pond is selected on coming back, and P pins it. The same happens after spinning Keep with the wheel in place of the hint.

4. **With a larger default font, a phone's top bar loses buttons.**
   - Input: set Chromium's font size to 24 ("Very large"), and open Larkrise on a touch screen of 360 by 740. A real phone may enlarge its text in another way.
   - Right: README.md says "At 360 pixels wide and up, Redo is beside Undo, and every button in their bar can be seen and tapped."
   - Seen: How to play lies from pixel 357 to 423, off the screen. The button for the list of villages is a blank strip 12 pixels wide, as it is on a screen 412 wide. At size 20 ("Large") and 360 wide, it's a blank strip of 10. Size 18 is fine.

### For the owner to decide

- **Should a win bring its message into view?** At 360 by 740 the list has to be scrolled to read most bridges. Scroll it and then moor Larkrise, and the crowd comes out, but "Larkrise is moored!" and "On to Thistledown" stay out of sight above the list.
