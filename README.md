# Moor the Floating Islands

A puzzle in a web page. A storm has scattered a village of floating islands, and each of its rope bridges still belongs between two lettered posts. Drag and spin the islands until every bridge fits, and the villagers come out to cross.

    stet run --watch    # serves it at http://127.0.0.1:8080
    stet test           # the page tests need Chromium
    stet release        # writes the site to site/dist

It's written in Stet, whose pages are experimental. It has only been tried in Chromium.

## Playing

- **Drag** an island to move it, and **spin** it by its ring or with the wheel. Colored bands show where its posts have to go.
- There are three ways to move. Choose one beside Pin, or step through them with G.
  - With **Tow**, bridges that fit pull other islands along.
  - With **Group**, the island and all that fitting bridges join to it slide as one, and spin about its middle.
  - With **Alone**, no other island moves.
- Double-click an island to **pin** it. Pull against a pin, and the bridges of the island in your hand strain and snap.
- Drag the sky to pan, and pinch or scroll to zoom. With a keyboard, Tab picks an island, the arrows move it, Q and E spin it, and P pins it. A zoomed view goes to that island if it's out of sight.
- **Start over** scatters the islands again, and Undo brings them back.
- There are eight villages, of three to ten islands, and dice that make up more. Those that you've played in are listed under the eight. A village's address opens the same one for a friend.
- **Hint** blows one island into place, or out of the way. The list of villages stars each size that's been won without one.

## The rules that it keeps

From the brief:

1. Each bridge keeps its own two posts and its whole-number length.
2. A bridge is usable only when the gap is within its slack, and no island lies across it.
3. Any layout wins if all the bridges are usable and no islands overlap.

Where the brief was silent:

- A bridge of length 6 with a slack of 2 spans from 4 to 6 paces, both included. The slack is 1 or 2. Snapping does no lasting harm.
- Touching counts as overlapping, or as lying across. A bridge's own islands can block it, but another bridge can't. An island is its grass, and the crag that hangs under it is scenery.
- Only the bridges that fitted when an island was picked up will tow. A pinned island is never dragged, towed or blown by a hint.
- The edge of the sky spoils no other island's bridge either. Islands that are pushed against it stop, and the one in hand goes on.
- "Most bridges" is more than half. A group "can swing freely" if it has no pin, and one usable bridge at most ties it to the rest. With no pins at all, the largest group that holds itself together counts as still.
- A run of nudges to one island is one step to undo. A win ends the run, so that Undo can get back to it.
- Selecting another island doesn't end a run, but moving one does. So until a run ends, the bar and the marks show its members, though a drag would gather afresh. A pinned island has no group, so with Group it has no mark and no bands.
- A key, the wheel or a spin button takes a group on past an angle that's skipped, to the next degree that will do. The ring stops short of it. The search for a harmless rounding gives up after 2,000 tries, and that angle is skipped too.
- A group's moves are "in a row" until another group is spun, the page is reloaded, or another tab plays. Its shape is then taken afresh from where the islands are.
- A group that's dragged against the edge of the sky slides along it, as one island does.
- If a group is put down with a member out of a zoomed view, the view is centered on the members, and widened if they wouldn't fit. After the wheel, it waits for a pause.
- G works with no island selected, and a toast then says what it chose.
- A letter, name or label that has no room steps aside, with a line back to its place. Letters move least.
- A win counts when the island is put down. Islands stay within 120 paces of the middle of the sky, each way.
- The browser keeps 40 games. A village that has only been looked at isn't one of them. A hint stays on a game's record until it's started over.
- Undoing a Start over brings back the hint record that it cleared, so it's no way to a star. Redoing it clears the record again, unless the fresh try had a hint of its own. Undo never clears the record, even when it goes back to a try that had no hint.
- A Start over that adds no step still clears the record and ends a run of nudges. Undo or Redo then puts the record back along with any layout that had it. If there's nothing to undo then, Redo still repeats what was undone before, though that moves the islands from where the storm left them.
- Grass also takes a press through another island's letter or jetty. Away from grass, those and the crag still grip their own island, unless the ring is over them.
- The ring widens to go round the island's letters when they've stepped aside. Its knobs can still cover another island's.
- Two tabs in the same village play one game. Each follows the other's moves and hints, and can't undo past them.

From the owner:

- If moving and spinning one unpinned island would win, a hint does that. It finds such a place whenever there's one with room to spare, which would still win with the island a tenth of a pace off in any direction. If only a pinned island could win like this, the hint asks for that pin.
- The island that a hint moves ends up touching no other. If one is in the way, the hint moves that first, to its own place or to clear sky nearby, or asks for its pin. Hints alone win from any layout, in at most twice as many moves as there are islands.
- If a hint breaks bridges that fitted, the page names them, in sight and to screen readers, until the next change to the game.
- When a game has to go, it's the longest unplayed one whose layout wins. Only if none of the others wins is it the longest unplayed of all. The game that's being played always stays, and so do awards.
- Start over asks first, and is one step to undo. Like any step, it ends a run of nudges and drops what could have been redone. A drag that's under way is given up first.
- An Undo straight after it puts back every island and pin exactly. Redo scatters them to the same places again, whatever the screen's shape is by then, and doesn't ask. The view, saving and other tabs treat these like any other Undo or Redo.
- If the islands already lie where Start over would put them, with no pins, it adds no step, and Undo and Redo stay as they were.
- Start over clears the hint record, even if the player remembers the answer. A logbook that's edited by hand is the player's own affair.
- A game that has never had a hint never has one on its record. But a hint in a second try costs the first its star, if Undo goes back to it.
- An address that can't be read opens the village that was played last, without a word. A win doesn't scroll the list.
- A seed keeps its village for good, and saved games still open.
- At 360 pixels wide and up, Redo is beside Undo, and every button in their bar can be seen and tapped. That's at the browser's usual font size. With enlarged fonts on a phone, the villages button can shrink to a blank strip, and How to play can go off the screen.
- The list names every island that a bridge crosses, on every screen. From 568 pixels wide held sideways, and 360 upright, each row gives both names whole, with its state, its figures and a gauge at least 60 pixels wide. A row may grow for that, but the sky doesn't shift.
- The help says that only the grass counts as rock.
- The way to move governs dragging, the ring, the wheel, the keys and the spin buttons, but not hints. A tab opens with Tow, and keeps its choice across islands and villages. Choosing isn't a step to undo, costs no star, and does nothing during a drag.
- A group never includes a pinned island, or reaches through one. If the selected island is pinned, nothing moves.
- A group's members are settled when a drag or a run of nudges begins. Changing the way to move ends a run.
- Every member turns by the same angle, and is within 0.05 paces of where an exact move would put it, however many moves in a row that island makes with the same members.
- Moving a group never breaks a bridge that fitted between its members, unless an outside island lies across it, and never makes two members overlap. An angle at which that can't be done is skipped.
- Group shifts no island outside the group, Alone shifts none but the selected one, and neither shifts a pinned one.
- At the edge of the sky the whole group stops, and a spin that would take a member outside doesn't happen.
- Members are marked by more than color, the bar counts them, and screen readers get their names. Bands show only for bridges from a member to an outside island. When a group is put down, the view takes in all its members.
- At 360 pixels wide and up, every button at the foot of the sky can be seen and tapped, and none covers another.
- As a listed village opens, every letter and name can be read, except on a very short screen, such as 568 by 320 or 740 by 280, where the opening tip can cover some. Bridges' labels keep apart.
- The ring's knobs cover none of the selected island's own letters, at any angle.
- A press on an island's grass goes to that island, unless it's on one of the ring's two knobs. The knobs always spin, and so does the rest of the ring over open sky.
- A double tap pins only an island that both taps were on, so taps on the ring pin nothing.
- A press acts only on what was under it when it began. So a button acts only on a press that began on it, and keys and screen readers still work every button.
- Leaving the tab or the window and coming back leaves the selection as it was, unless another tab has played meanwhile.
- Towing never takes a bridge between two other islands out of range, if it fitted when the drag or run began. If something has to give, it's the bridges of the island in hand, and that island still goes where it's asked to. Rock may still swing across a bridge.
- A run of nudges counts as one picking up, so the bridges that fitted when it began are the ones that tow until it ends.

## What's proved

`stet prove` shows that these hold for every input, as long as the call finishes. They're about the rules of play, and not the page. Tests alone check that each press, key and drag reaches the right rule, and that the page draws what the rules say.

**The verdict.** The judge takes an island to be the triangles from its middle to each stretch of its shore. It measures in hundredths of a pace, and also finds rock that lies between those marks.

- A bridge is usable just when the gap between its own two posts is within its slack, and the straight line between them touches no island.
- A layout wins just when every bridge is usable and no two islands touch. Nothing else counts, such as matching the layout that the village was made from.
- The judge finds just the islands that block each bridge, and just those that overlap. Whether a bridge droops, strains or snaps goes by its gap alone.
- An island's posts and shore turn and move with it. Rounding never mirrors it, and changes a distance on it by less than 0.03 paces.
- A gap's figure is within its bridge's range, and its needle is in the middle third of the gauge, just when the gap fits. How the range itself is printed is only tested.

**Moving islands.** A nudge is a move by a key, the wheel or a spin button. The rules about what a move leaves alone also cover any kind of move that's added later.

- No move changes an island's shape, or a bridge's posts, length or slack. The verdict is never out of date.
- No drag, nudge, tow or hint shifts a pinned island or pulls a pin. Undo, Redo and Start over can.
- When a drag or a run of nudges begins, just the bridges that are usable then are tied on for towing. Until it ends, Tow takes none of them out of range, unless it's a bridge of the island in hand. Each move is checked for this, and the other islands stay put where it would fail. That they otherwise follow, and which nudges make one run, are only tested.
- Towing takes an unpinned island just where it's asked to. That the game passes it the right place is only tested.
- Group shifts only the group's members, and Alone only the island that's moved. No member is pinned, and a drag keeps the members that it began with.
- Moving a group never puts two members on each other that were apart. Nor does it break a bridge that fitted between them, unless an outside island lies across it. Each move is checked for this, and refused if it would do harm. That a harmless move is made is only tested.
- The search for a group finds an unpinned island and all that usable bridges join to it without passing a pin. That a move takes those islands and no others, and that a run of nudges keeps them, are only tested.
- Choosing a way to move changes neither the layout, the steps to undo nor the hint record, and does nothing during a drag.
- Giving up a drag puts every island back where it was when the drag began.
- With no island held, a village is moored just when its layout wins. It's never moored in a layout that doesn't, and never becomes so in the middle of a drag.

**Hints and Start over.** A game's hint record says whether it has had a hint.

- A hint moves one island at most, and leaves it touching no other. The place is checked on every hint. That one is always found, and that it helps, are only tested.
- Every hint goes on the record. A game that has never had a hint never has one on its record, whatever is undone or redone.
- Only Start over clears the record, or a Redo that repeats one. That's a step which Start over made, and it puts the islands where the storm left them.
- The bridges that a hint is found to have let go are just those that fitted in one verdict and not in the other. That those are the verdicts from before and after the hint is only tested.
- Start over gives up any drag, puts the islands where the storm left them, and clears the record. If that changes the layout, it leaves nothing to redo. If not, the steps to undo and redo stay as they were.
- An Undo straight after a Start over that changed the layout puts back every island and pin, and the record. A Redo after that scatters them to the same places, and clears the record again.
- Undoing a Start over after further moves is only tested. Undo keeps 1,000 steps. It loses them all on a reload, when another tab plays in the village, or when any village is chosen, even the one that's open.

**Saved games and awards.** Writing these to the browser, and reading them back, are only tested.

- Saving a game that's won, with no island held, earns an award for that size of village. It's the star if the game has no hint on record. Nothing else earns an award, and saving never lowers one.
- A game is taken up again as it was saved, with its pins and its hint record.
- Up to 40 games are kept. To make room, the longest unplayed game that's won goes, or the longest unplayed of all if no other is won. Choosing a saved game in the list counts as playing it.
- Only looking at a village never pushes a game out.

**New villages.** Each has as many islands and bridges as the list promises, and each bridge has a slack of 1 or 2. The storm never leaves a layout that already wins.

**Labels.** The spaces that are set aside for letters, names and tags never overlap each other. That the words fit those spaces, and stay near their places and in view, is only tested. The opening tip, the buttons and the ring's knobs can still cover them.

## What's checked as it runs

- Every village can be won, because it's only offered with a layout that passes the judge.
- A place that a hint finds for the last island wins, because it's only used once it has passed the judge.
- Each shore goes clockwise, by a margin that the proof of no false alarms relies on. That's checked whenever an island is made.

## What's only tested

- That an island's triangles make up the outline that's drawn. A second judge, which goes by outlines alone, has to agree with the first on real villages, from wins to heaps, and within a hair of touching.
- That a seed makes the same village as in the first version, for 13 seeds of each size, and that a game which that version saved still opens.
- That making and scattering a village finishes, for fixed and generated seeds of each size.
- Which groups can swing, compared with trying every set of islands. That covers every way of bridging four islands, with up to two bridges a pair and any pins, and five with one a pair and no pins. For six, the bridges and pins are generated.
- That one hint finishes a village whenever one unpinned island can, with room to spare. That's tried on drawn wins of every size. Other tests check that the search never rules out a bare win, and that it looks finely enough.
- That hints alone win within their limit, and find clear sky for an island that's in the way. That's tried from storms, heaps, the edge of the sky, and islands in each other's places.
- That a drag takes its island where it's asked to, and where towing leaves the others. A run of nudges has to leave them just where one drag would.
- That a group goes where it's asked to, stops at the edge of the sky, and keeps its shape to within 0.05 paces of every earlier layout in a row. That's tried on villages of every size that are pushed to their limits. Which angles are skipped is compared with trying every place, for one pair of islands.
- Undo and Redo, which are compared with a plain account of the game. That includes their never shifting an island while its pin is in, unless it's the Redo of a Start over. Undo also has to reach every layout that was moored. No run of six hints, Start overs, Undos and Redos in one village shows a hint's work without its record.
- What a press acts on. That's tried all round a ring and on the letters in a crowd, by finger and mouse, and under each button that a tap or a win brings up. A screen reader's click is only imitated.
- That leaving and coming back keeps the selection. The tests send the focus events that a browser would.
- That the list's rows are whole, which is measured in High Haven on ten screens.
- That the ring's knobs clear the selected island's letters. That's measured for one island all the way round, and for each of High Haven's in a crowd and in a heap, at three zooms.
- All that the page shows and does, including that it saves after each move, and shows the crowd just when the village is moored. Page tests read back the shores, bridges, bands, figures and crowd, and cover the pointer, touch, keys, interrupted drags, saving, addresses, two tabs and a phone's screen. One plays at random, with the second judge looking on, and another compares two tabs that take turns with one that plays alone. They check when a bell rings, but nobody has listened to it.

## The code

| In site/src | What it has |
|-|-|
| rules/ | Plain functions, with no page in them. survey.stet is the judge, and rests on rock.stet and geometry.stet. founding.stet makes villages. play.stet is the game in progress, with help from towing.stet, group.stet, swing.stet, hint.stet and history.stet. seating.stet rounds a spun group, and harm.stet checks it. finishing.stet finds the last island a place. spacing.stet keeps labels apart |
| rules/lemmas/ | The longer proofs, about rounding and about triangles that meet, and the claims about undoing a Start over |
| state/ | The current game, the pointer, the keys, the camera, the labels' places and the saves. strays.stet keeps a tap's click from a button that it didn't begin on |
| art/ | The SVG drawings, which read no game state but what they're given |
| the rest | The page's parts, from app.stet down, and their tests |

A saved game names its village by a seed. So a change to founding.stet or rigging.stet changes the islands under saved games and shared addresses, and so could a new version of Stet's random numbers. founding.tests fails if that happens to the seeds that it has recorded.

The page uses Stet's look, icons, dialogs, toasts, tooltips, shortcuts, extra/gestures and the buttons of extra/zoomable. It leaves these:

- **Zoomable itself** takes drags and the arrow keys to pan a picture with fixed edges, and here those move islands. Its guide points to extra/gestures for that.
- **extra/undo** keeps its steps private, so no claim could say which of them hold a hint record or a Start over. rules/history.stet keeps them instead.
- **extra/data_table** isn't used for the bridges, which are a short list of gauges in a fixed order, with nothing to sort, filter or select.
- **A toast** doesn't name the bridges that a hint let go. One without a button can't be taken back, so it would still be there after the next hint or an Undo.
- **The look's `segmented` group** isn't used for the ways to move, since its buttons are smaller than those beside them.
- **extra/panes** isn't used, since the list needs only one width and the sky takes the rest.
