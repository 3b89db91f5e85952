# Moor the Floating Islands

A puzzle in a web page. A storm has scattered a village of floating islands, and each of its rope bridges still belongs between two lettered posts. Drag and spin the islands until every bridge fits, and the villagers come out to cross.

    stet run --watch    # serves it at http://127.0.0.1:8080
    stet test           # the page tests need Chromium
    stet release        # writes the site to site/dist

It's written in Stet, whose pages are experimental. It has only been tried in Chromium.

## Playing

- **Drag** an island to move it, and **spin** it by its ring or with the wheel. Colored bands show where its posts have to go.
- Bridges that fit **tow** other islands along. Double-click an island to **pin** it, and its bridges strain and snap instead.
- Drag the sky to pan, and pinch or scroll to zoom. With a keyboard, Tab picks an island, the arrows move it, Q and E spin it, and P pins it.
- There are eight villages, of three to ten islands, and dice that make up more. A village's address opens the same one for a friend.
- **Hint** blows one island into place. The list of villages stars each size that's been won without one.

## The rules that it keeps

From the brief:

1. Each bridge keeps its own two posts and its whole-number length.
2. A bridge is usable only when the gap is within its slack, and no island lies across it.
3. Any layout wins if all the bridges are usable and no islands overlap.

Where the brief was silent:

- A bridge of length 6 with a slack of 2 spans from 4 to 6 paces, both included. The slack is 1 or 2. Snapping does no lasting harm.
- Touching counts as overlapping, or as lying across. A bridge's own islands can block it, but another bridge can't. An island is its grass, and the crag that hangs under it is scenery.
- Only the bridges that fitted when an island was picked up will tow. A pinned island is never dragged, towed or blown by a hint.
- "Most bridges" is more than half. A group "can swing freely" if it has no pin, and one usable bridge at most ties it to the rest. With no pins at all, the largest group that holds itself together counts as still.
- A win counts when the island is put down. Islands stay within 120 paces of the middle of the sky, each way.
- The browser keeps the last 40 games, and a hint stays on a game's record until it's started over. If two tabs play the same village, the later move is the one that's kept.

## What's proved

`stet prove` shows these for every input, of calls that return. The judge works in whole numbers, at a hundred to a pace. The claims take as given how a post or a shore is placed when its island is moved and turned, which is only tested.

- Each bridge is measured between its own two posts. It's called usable just when that gap is within its slack and the test for rock finds none. A layout wins just when all are usable and the test for overlap finds none. Nothing else counts, such as matching the layout that the village was made from.
- Those two tests never miss. No spot of a usable bridge's straight line is on any island, and in a layout that wins, no spot is on two islands. Here an island is the triangles from its middle to each stretch of its shore, and a spot is any point with rational coordinates.
- Whatever towing or a hint proposes, the function that applies it leaves pinned islands where they are. Undo and Start over replace the whole layout, pins included.
- The storm's layout is never already a win, and a new award never lowers an earlier one.

Every village can be won, because that's checked each time one is made: it's only offered with a layout that passes the judge.

## What's only tested

- That the tests for rock and overlap raise no false alarms, which is compared with a second method. Also that an island's triangles make up the outline that's drawn, and that turning it keeps its shape, to within 0.015 paces.
- That making and scattering a village finishes, for 32 seeds and 10 storms of each size.
- Which groups can swing, compared with trying every set of six islands.
- Towing, and that hints lead to a win.
- All that the page shows and does. Page tests read back the shores, bridges, bands, figures and crowd, and cover the pointer, touch, keys, interrupted drags, saving, two tabs and a phone's screen. They check when a bell rings, but nobody has listened to it.

## The code

| In site/src | What it has |
|-|-|
| rules/ | Plain functions, with no page in them. survey.stet is the judge, and rests on rock.stet and geometry.stet. founding.stet makes villages, and towing.stet, swing.stet and hint.stet help to play them |
| state/ | The game in progress, the pointer, the keys, the camera and the saves |
| art/ | The SVG drawings, which read no game state but what they're given |
| the rest | The page's parts, from app.stet down, and their tests |

A saved game names its village by a seed. So a change to founding.stet or rigging.stet changes the islands under saved games and shared addresses.

The page uses Stet's look, icons, dialogs, toasts, tooltips, shortcuts, extra/undo, extra/gestures and the buttons of extra/zoomable. It leaves these:

- **Zoomable itself** takes drags and the arrow keys to pan a picture with fixed edges, and here those move islands. Its guide points to extra/gestures for that.
- **extra/data_table** isn't used for the bridges, which are a short list of gauges in a fixed order, with nothing to sort, filter or select.
- **extra/panes** isn't used, since the list needs only one width and the sky takes the rest.
