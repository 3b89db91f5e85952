# Moor the Floating Islands

This is a puzzle in a web page. A storm has scattered a village of floating islands, and each of its rope bridges still belongs between two lettered posts. You drag and spin the islands until every bridge fits, and then the villagers come out to cross.

## Run it

The game is written in Stet, which needs Node 22.15 or later to serve a page.

    stet run        # serves the page at http://127.0.0.1:8080
    stet test       # runs the tests, most of which need Chromium
    stet prove      # proves the claims
    stet release    # writes the site to site/dist

Here is a whole game, in a browser that hasn't played before and a window that's wider than it is tall.

1. Run `stet run`, and open http://127.0.0.1:8080. First Light has three islands, and the page says "0 of 3 bridges fit".
2. Click Keep, and press Shift+E three times to spin it.
3. Click Pines. Press Shift+Q nine times, Shift+Right twice and Shift+Down five times. The page says "1 of 3 bridges fit".
4. Click Pond, and press Shift+Left 21 times. The page says "First Light is moored!"

## How to play

- **Drag** an island to move it, and **spin** it by its ring or with the wheel. Colored bands show where its posts have to go.
- Double-click an island to **pin** it. If you pull against a pin, the bridges of the island in your hand strain and snap, which does no lasting harm.
- Choose one of three **ways to move**, beside Pin or with G. With **Tow**, bridges that fit pull other islands along. With **Group**, all the islands that fitting bridges join move as one. With **Alone**, no other island moves.
- With a keyboard, Tab picks an island, the arrows move it, Q and E spin it, and P pins it. With Shift, they go further.
- Drag the sky to pan, and pinch or scroll to zoom.
- **Hint** blows one island into place, or out of the way. **Start over** scatters the islands again.
- The list of villages has eight, of three to ten islands, and dice that make up more. It shows the made-up ones that you've played in, and stars each size that you've won without a hint.

## The rules

These words are used below.

- A **layout** is where the islands are, and which are pinned. A bridge's **gap** is the distance between its posts, in paces.
- A **nudge** is one small move, by a key, the wheel or a spin button. A **run of nudges** is a series of them to one island.
- A **move** is a drag or a run of nudges, and the island that it's made with is **in hand**.
- A **step** is what one Undo takes back, and the **verdict** is the game's judgment of a layout.
- A game's **hint record** says whether it has had a hint.

### What must always hold

1. Each bridge keeps its own two posts and its whole-number length.
2. A bridge fits only when its gap is within its slack, and no island lies across it.
3. Any layout wins if every bridge fits and no islands overlap.
4. A pinned island is never dragged, nudged, towed or blown by a hint.
5. A game that has never had a hint never has one on its record, and only a Start over or its Redo clears the record.
6. A seed keeps its village for good, and saved games still open.

### Bridges and winning

- A bridge of length 6 with a slack of 2 has a range of 4 to 6 paces, both included. The slack is 1 or 2.
- Only an island's grass counts as rock, as the help says, and touching counts as overlapping or lying across. A bridge's own islands can block it, but another bridge can't.
- A win counts when the island is put down.
- Once more than half of the bridges fit, the page shows each cluster of islands that can swing freely. A cluster can if it has no pin, and one fitting bridge at most ties it to the rest. With no pins at all, the largest cluster that holds itself together counts as still.

### Moving

- The way to move governs every drag and nudge, but not hints. A tab opens with Tow, and keeps its choice across islands and villages. Choosing isn't a step, costs no star, and does nothing during a drag. With no island selected, a toast says what G chose.
- A run of nudges is one step. Any other step, a hint, an Undo, a Redo, a win or a change in the way to move ends it, but selecting another island doesn't.
- Islands stay within 120 paces of the middle of the sky, each way. An island or a whole group that's dragged against that edge slides along it, and a spin that would take a member outside doesn't happen.

### Towing

- The bridges that fitted when a move began are the ones that tow, until it ends.
- Towing never takes one of those out of range if it's between two other islands, though rock may swing across it. Where those islands can't follow, as at a pin or the edge of the sky, they stop. The island in hand still goes where it's asked to, and its own bridges give way.

### Groups

- A group is the island in hand and all that fitting bridges join to it, without including or passing a pinned island. So a pinned island has no group, and with Group it has no mark and no bands.
- The members are settled when a move begins, and the page shows a run's members until it ends. No other island shifts.
- A group spins about the island in hand. Every member turns by the same angle, and stays within 0.05 paces of where an exact move would put it, however many moves that island makes with the same members. The shape is taken afresh once another group is spun, the page is reloaded or another tab plays.
- Moving a group never makes two members overlap, and never breaks a bridge that fitted between members, unless an outside island lies across it. An angle that would do either is skipped. A nudge goes on to the next degree that will do, and the ring stops short.
- Members are marked by more than color, the bar counts them, and screen readers get their names. Bands show only for bridges from a member to an outside island.

### Hints

- If moving and spinning one unpinned island would win, a hint does that. It finds such a place whenever there's one with room to spare, which means that it would still win a tenth of a pace off in any direction. If only a pinned island could win like this, the hint asks for that pin.
- The island that a hint moves ends up touching no other. If one is in the way, the hint moves that first, to its own place or to clear sky nearby, or asks for its pin.
- Hints alone win from any layout, in at most twice as many hints as there are islands.
- If a hint breaks bridges that fitted, the page names them, in sight and to screen readers, until the next change to the game.

### Start over

- Start over asks first. It gives up any drag, ends any run of nudges, puts the islands where the storm left them and clears the hint record.
- It's one step, so it drops what could have been redone. If the islands already lie there with no pins, it adds no step, and Undo and Redo stay as they were.
- Undoing it puts back every island and pin exactly. Redoing it doesn't ask, and scatters them to the same places, whatever the screen's shape is by then. The view, saving and other tabs treat these like any other Undo or Redo.
- Undo and Redo bring the hint record back along with any layout that had it, so they're no way to a star. Redoing a Start over clears it again, unless the fresh try had a hint of its own.

### Saving and addresses

- The browser keeps 40 games, and a village that has only been looked at isn't one of them. Choosing a saved game counts as playing it. To make room, it drops the longest unplayed game whose layout wins, or else the longest unplayed of all. The game that's being played always stays, and so do awards.
- Two tabs in the same village play one game. Each follows the other's moves and hints, and can't undo past them.
- A village's address opens the same one for a friend. An address that can't be read opens the village that was played last, without a word.

### Pressing and selecting

- A press on one of the ring's two knobs always spins. Any other press on grass goes to that island, whatever is drawn over it. Away from grass, the ring spins, and a crag, a jetty or a letter that isn't under the ring grips its own island.
- A double tap pins only an island that both taps were on, so taps on the ring pin nothing.
- A press acts only on what was under it when it began, even if a button then appears there. Keys and screen readers still work every button.
- Leaving the tab or the window and coming back keeps the selection, unless another tab has played meanwhile.

### The view and the screen

- If a key or a hint acts on an island that's out of a zoomed view, the view goes to it.
- If a group is put down with a member out of a zoomed view, the view is centered on the members, and widened if they wouldn't fit. After the wheel, it waits for a pause.
- Letters, names and labels keep apart. One that has no room steps aside, with a line back to its place, and letters move least. As a listed village opens, every letter and name can be read.
- The ring widens to go round its island's letters, so its knobs cover none of them at any angle.
- From 360 pixels wide, Redo is beside Undo, and every button in the top bar and at the foot of the sky can be seen and tapped, with none covering another.
- The list of bridges names every island that a bridge crosses, on every screen. From 568 pixels wide held sideways, and 360 upright, each row has both names whole, its state, its figures and a gauge at least 60 pixels wide. A row may grow for that, but the sky doesn't shift.

## Known limits

- Stet's pages are experimental, and this one has only been tried in Chromium. Touch and screen readers were only imitated, and nobody has listened to the bells.
- With enlarged fonts on a phone, the button for the villages can shrink to a blank strip, and How to play can go off the screen.
- On a very short screen, such as 568 by 320 or 740 by 280, the opening tip can cover some letters and names. The buttons and the ring's knobs can cover other islands' labels too.
- A win doesn't scroll the list of bridges, so on a phone its message can be out of sight.
- Undo keeps 1,000 steps. It loses them all on a reload, when another tab plays in the village, or when any village is chosen, even the one that's open.
- A hint after Start over costs the first try its star too, if Undo goes back to it.
- After a Start over that added no step, Redo still repeats what was undone before, though that moves the islands from where the storm left them.
- A player who remembers a hint's answer after Start over, or edits the saved games, can still get a star.
- The search for a harmless way to round a spun group gives up after 2,000 tries, and that angle is then skipped too.

## What's proved

`stet prove` shows that these hold for every input, as long as the call finishes. They're about the rules of play, and not the page.

- **The verdict.** Bridges fit and layouts win just as rules 1 to 3 say, and the verdict is never out of date. It names just the islands that block or overlap, taking each to be the triangles from its middle to its shore. Whether a bridge droops, strains or snaps goes by its gap alone.
- **Shapes.** An island's posts and shore move with it. Rounding never mirrors it, and changes a distance on it by less than 0.03 paces.
- **Figures.** A gap's figure is in its bridge's range, and its needle in the gauge's middle third, just when the gap is in range.
- **Pins.** Only Undo, Redo and Start over can shift a pinned island, or pull a pin unasked.
- **Moves.** Alone shifts only the island in hand, and Group only its members. Giving up a drag puts everything back. Choosing a way to move changes no layout, step or hint record, and does nothing during a drag.
- **Towing.** It ties on just the bridges that fit as a move begins, and takes an unpinned island just where it's asked to. Those between other islands stay in range, which is checked on every call.
- **Groups.** The search finds every island that belongs in a group, no member is pinned, and a drag keeps its members. Moving a group does its members no harm, which is checked on every call.
- **Winning.** A village is moored only when its layout wins, and always then if no island is held. It never becomes so during a drag.
- **Hints.** A hint moves one island at most, and leaves it touching no other, which is checked on every call. Every hint goes on the record, and rule 5 holds.
- **Start over.** It changes the layout, the steps and the record as its rules say. So do an Undo straight after one that added a step, and a Redo after that.
- **Saved games.** A game is taken up as it was saved, and games are dropped just as the rules say. Saving a win earns an award for its size, which is the star if there's no hint on record. Nothing else earns one, and none is ever lowered.
- **New villages.** Each has the islands and bridges that the list promises, with slacks of 1 or 2. The storm never leaves a layout that wins.
- **Labels.** The spaces that are set aside for them never overlap.

As it runs, the game also checks that each village has a winning layout, that a hint's last move wins, and that each shore goes clockwise.

## What's only tested

- **The page.** Tests alone check what it draws, says and saves, and that each press, key and drag reaches the right rule with the right values. They measure its buttons, rows and labels on screens of many sizes, and play the example above, random games and games in two tabs.
- **Outlines.** A second judge goes by the outlines that are drawn, and not by triangles. It has to agree with the first, even within a hair of touching.
- **Seeds.** Thirteen seeds of each size still make the first version's villages, and a game that it saved still opens. Making and scattering a village finishes.
- **Swinging.** The clusters are compared with trying every set, for up to six islands.
- **Towing.** The other islands do follow, and a run of nudges tows just as one drag would.
- **Groups.** A group has no other islands, keeps its members through a run, goes where it's asked to, stops at the edge of the sky and keeps its shape. Its skipped angles are checked for one pair of islands.
- **Hints.** A hint always finds a place, finishes a village when one island can, and names the right bridges. Hints alone win within their limit.
- **Undo and Redo.** They're compared with a plain account of the game, which covers what makes one run, and undoing a Start over after further moves. Undo reaches every layout that was moored, and never shifts an island while its pin is in.

## The code

| In site/src | What it has |
|-|-|
| rules/ | These are plain functions, with no page in them. survey.stet is the judge, and founding.stet makes villages. play.stet is the game in progress, and move.stet is one move in it, which towing.stet or group.stet works out. |
| rules/lemmas/ | These are the proofs that would get in the way of the code. |
| state/ | game.stet holds the current game, and deeds.stet says what the view does after each deed. The pointer comes in by hand.stet, aim.stet, taps.stet and wheel.stet, and the keyboard by keys.stet. |
| art/ | These are the SVG drawings, which read no game state but what they're given. |
| helpers/ | The page tests use these to open the page, work it and read it back. |
| the rest | The page's parts start at app.stet, and its tests have a file for each subject. |

A script in test/ tries the two inputs that a page test can't make, and `stet test --scripts` runs it.

A saved game names its village by a seed. So a change to founding.stet or rigging.stet changes the islands under saved games and shared addresses, and so could a new version of Stet's random numbers. founding.tests fails if that happens to the seeds that it has recorded.

The page uses Stet's look, icons, dialogs, toasts, tooltips, shortcuts, extra/gestures and the buttons of extra/zoomable. It leaves these parts out:

- **Zoomable itself** takes drags and the arrow keys to pan, and here those move islands.
- **extra/undo** keeps its steps private, so no claim could say which of them hold a hint record.
- **extra/data_table** would have nothing to sort, filter or select in the short list of bridges.
- **extra/panes** isn't needed, since that list has only one width.
- **A toast** can't be taken back, so one that named the bridges that a hint broke would outlast the next hint or an Undo.
- **The look's `segmented` group** has smaller buttons than those beside the ways to move.
