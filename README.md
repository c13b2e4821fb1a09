# Rain That Draws

Draw on a puddle, and the page times a shower of raindrops whose spreading rings briefly line up into your picture.

It's written in Stet. Stet's pages are experimental, and this one has been tried only in Chromium.

    stet run --watch    # serves it at http://127.0.0.1:8080
    stet prove          # proves the claims
    stet test           # runs the tests, which need Node 22.15 or later, and Chromium
    stet test --scripts # also checks what's on the screen, as test/screen.sh does alone
    stet release        # writes the site to site/dist

## Using it

- **Draw** on the water, type a text, or choose a figure. Then press **Make it rain**. A stroke ends where the pen lifts or is interrupted, or at the nearest place on the water, and a press that doesn't move is a dot.
- **A drawing is made of pieces:** texts, figures and single strokes. A new text or figure arrives in the middle, selected, and keeps what's there. A drawing opens with the **Draw** tool, which selects nothing, and **Clear** goes back to it.
- **Arrange** them with the other tool.
  - A press selects the piece whose line is nearest, within 20 pixels, and the newest in a tie. The selection stays if that piece is in it, or if no line is near and the press is inside its frame. Any other press deselects, and dragging from there selects the pieces that are wholly inside the box.
  - Dragging moves the selection as far as the water's edge. A corner handle resizes it from the opposite corner, and takes a press that's on it, or that's close by and nearer to it than to any line. **Smaller** and **Larger** scale it by 4/5 and 5/4 about its center. Growing past an edge pushes it inward, until it spans the water. A dot by itself has no size to change.
  - Shrinking stops when any text's letters are a tenth of the water's height, or the selection's longer side is a fifth of it. What's already smaller doesn't shrink.
  - Each drag, resize, arrow, deletion or spell of typing is one Undo, unless it changes nothing. Holding an arrow, - or + is one from press to release. A hold or a spell of typing ends when you do something else to the drawings. Undo keeps the last 200 steps. It brings back the tool and the selection too, unless it opens another drawing.
- **Text** breaks at spaces into three centered lines at most, each with as many words as fit in twelve characters. It can have A to Z, ÀÁÂÃÄÅÇÈÉÊËÌÍÎÏÑÒÓÔÕÖÙÚÛÜÝ, digits and `! ? . , ' - +`, in either case.
  - Selecting one text alone puts it in the field to retype, and emptying that removes it. It keeps the center of its frame and the size of its letters. If it would leave the water it's pushed inward, and it's made smaller only if it can't fit anywhere. With anything else selected, or nothing, typing adds a new text.
  - Text that doesn't fit, or has an unknown character, is refused with the reason. Meanwhile the drawing is as it was before the typing, and can't be made to rain. Doing anything else to the drawings drops the refused text.
- **Scrub** through the shower with the slider under the water. A number above it holds that picture still.
- **Allow fewer drops,** and see how few the picture can survive on. Every number on the slider is a real limit, which stays the same when the drawings change. If they need fewer, the page says how many. **No limit** lifts it, and turning that off allows just the number that now falls.
  - The limit on your own drawings is kept in your browser, and every tab takes the one that was set last. If none was saved, or it can't be read, there's no limit. One that can't be saved holds until you reload, and the page says that it couldn't save.
  - The sample and each link open with no limit. One that you set on them lasts only while they're shown, and never touches your own.
- **Keep sharp,** on any of your own drawings, gives it all of the drops that it gets with No limit. The others share the rest, in the order that their drops are picked.
  - The limit still holds. If it's less than the sharp drawings need, they share all of it, the others get none, and the page says how many they need.
  - Each picture is lit as it would be if a plain limit gave it those drops, and the light changes gradually from one picture's moment to the next.
  - Toggling it in the rain holds that picture, once the drops are timed. Each toggle is one Undo.
  - The choice stays with its drawing through edits, Clear, moves and reloads, and other tabs take it up. It's off in a new drawing, and in those that were saved before there was a choice. The sample and links have none.
- **Line up** as many as six drawings. Pressing on the rain starts another, and the list lets you edit, move or remove them. A blank drawing is dropped when you leave it for another or make it rain, but its own Edit or preview keeps it open. They're kept in your browser, pieces and all. In those that were saved before there were pieces, each stroke is one. A tab that still has the page of that time can't read pieces, and has to be reloaded before it's drawn in. One that has the page from before Keep sharp reads them all, but can't save over a sharp one until it's reloaded, and says so.
  - If two tabs change them at once, what each drew is kept, or left for Undo if that's more than six. That goes for a new drawing that's just like an old one, but if both add the very same drawing, there's one copy. If both did more than toggle, a drawing that the later one edited comes last, beside the other's version.
  - A toggle in one tab then goes to its drawing in what the other did. Saved drawings have no names, so the page goes by their pieces and their order, and assumes that as little was done as possible. **It can't always tell.** The other tab may have removed one of two drawings that are alike, or left the last drawing with none of its pieces, as removing it and adding another would. Then, or if the drawing has gone, the page says that the toggle wasn't kept, until that's dismissed. A replacement that looks like an edit does get the toggle: one that shares a piece with the old drawing, or that was moved into its place.
  - For as long as a tab has changes to its drawings that aren't saved, it says so, and that a reload will lose them. The warning is in the header, or at the window's edge once that's scrolled away, and can't be dismissed. On a scrolled phone, a notice can lie over it, until that goes or is dismissed.
  - Each later change tries again, and the warning goes when one is saved. But such a tab never writes over another's drawings, so if another tab has saved meanwhile, this one can't until it's reloaded. Copy link still takes its lines.
- **Copy link** sends them to a friend, who sees each one first in the rain, and only then in the list. A press on a link's water only pauses or plays it. The link holds the drawings' lines, but not their pieces, your Keep sharp choices or your limit on drops. It can have up to 5,000 strokes in all, a dot being a stroke. With more it isn't copied or opened, and the page says that it holds too much to rain. Your own saved drawings are never refused.

The water never shifts during a press, even on a phone that's scrolled down.

Ctrl+Z does just what the **Undo** button does, and Ctrl+Shift+Z or Ctrl+Y what **Redo** does, wherever the focus is. While the button is disabled, they do nothing. ⌘ can stand in for Ctrl, and the Undo in the browser's own menus takes the same step.

In the text field, other keys only edit the text, and Enter makes it rain. Elsewhere N starts a new drawing, R makes it rain, P plays or pauses, and these arrange:

| Keys | What they do |
|-|-|
| D, A | Choose Draw or Arrange |
| S, Shift+S | Select the next piece, as the **Next** button does, or the previous one |
| M, Shift+M | Add one more piece to the selection, or swap the last one that was added for the next |
| Ctrl+A or ⌘A, Escape | Select everything, or nothing |
| Arrows | Move the selection a hundredth of the water's height |
| -, + or = | Smaller, Larger |
| Delete or Backspace | Remove the selection |

## How it works

Line is measured in evenly spaced *marks*. For each mark, the planner tries a few rings of different sizes that just touch the line there. A ring's center says where its drop must land, and its size says how long before the moment. Drops are then picked one at a time from these *candidates*. The *plan* is all of the picks, in order, and is what falls with No limit.

The water's height is the sum of all the rings, each a crest between two troughs. Jumbled rings mostly cancel, and rings that line up make a ridge that's high enough to catch the lamp.

## The rules

**Everything visible on the water comes from rings spreading at one shared speed.**

- Proved: a ring's radius is the shared speed times its age, and its center stays where its drop landed. Whenever a frame is painted, it's given one ring for each of the shower's drops that has landed and not yet faded, and no other. The painter passes on the picture of those rings untouched, and nothing else. The compiler lets only screen.stet use a canvas, and only the painter give it a picture.
- Only tested: turning those rings into pixels, the few lines of screen.stet that copy them, and keeping the canvas up to date. At each size that's painted, every pixel's height, glow and color are compared with plain versions. Still water is one smooth fade from top to bottom, and a ring shows only near itself and looks the same anywhere. Page tests compare a sample of the canvas's pixels with the rings that should be there.
- Only tested, by `stet test --scripts` and not by a plain `stet test`: that nothing is laid over the canvas or changes its colors. Screenshots of the water are compared with the picture of its rings, exactly and at every pixel. They show the sample at picture 2, held and then playing under the pointer, in each of the three layouts. In the widest, they also show a line being sketched, which has to be all that differs from still water, and a drawing of one's own in the rain, both as it arrived and after arranging.
- That check can't see the water's outermost pixel or its rounded corners. Nor can it see a style that applies only in another state, window size or browser, or partway through an animation. Notices, tooltips, the link's dialog and the invitation to sketch can lie over the water, and none is up in those screenshots.

**The shower uses no more than the allowed number of drops.**

- Proved: a shower never holds more drops than it was allowed, and no frame is given more rings than that. The limit is for all the drawings together. Sharp drawings get their drops first, and the rest go in the order that they were picked.
- Proved: the number that you ask for becomes the limit, and that many drops fall, or all of them if fewer are needed. Asking while the sample or a link is shown leaves your own limit as it was.
- Proved: each picture's counts of drops and of covered line are about just the drops that fall. A percentage of line drawn is given unless there's so much line that its marks were spread out.
- Only tested: that the slider and the switch ask for their numbers, that the limit outlasts a change to the drawings, a reload and a visit to a link, that the sample and links open with none, and adding up and showing the figures. On some zigzags, the percentage is compared with the line itself, to within two points.

**A drawing's drops are always the first of those that it gets with No limit, in the same places and at the same times. With No limit, or with nothing kept sharp, they're just the plan's first drops, under one light.**

- Proved: each picture's drops are the first of the plan's for that picture, unchanged. If the limit has room for all the sharp drawings, each gets all of its drops. If it hasn't, the other drawings get none. With no limit, or with nothing sharp, the drops are the plan's first, in its order.
- Proved: toggling changes nothing in the list but that drawing's choice. Sketching on a drawing, arranging, clearing or moving it keeps the choice. But a drawing that's left blank is dropped, and its choice goes with it.
- Only tested: the light, that each switch makes the right picture sharp, holding the picture, Undo and saving.

**Each drop is picked for how much still uncovered line it supplies.**

- Proved: each drop in a plan supplies some line that the drops before it left uncovered, and no candidate that's left supplies more. A new coat (see below) begins only when none could add to this one, and the plan ends only when none could add to the last, or at 3,000 drops. Every ring that's tried is a candidate until it's picked, unless it hugs the line.
- Proved: each of a plan's drops is timed for one picture, and credited once with each of that picture's marks that its ring covers at that moment, and with no others. Its ring isn't on the water at any other picture's moment, or when the shower begins or ends.
- Only tested: placing the marks, the geometry of "covers" and "hugs", which rings are tried and that they're enough to draw the line, and that the page plays the plan for its drawings. A real plan of about 1,500 drops is also recounted from scratch. A drop is the best of the candidates that were tried, and not of every possible drop.

**Moving or resizing changes only the selected pieces, and only their place and size. They stay whole, in proportion and on the water.**

- Proved: a piece is always wholly on the water. Its lines are every point of the strokes that it arrived with, at one scale across and down, to the nearest unit. A move, a resize or a drag leaves the other pieces as they were, and keeps each selected one's strokes and text. A move or a resize scales the selected pieces and the distances between them by one factor, which is 1 for a move. A move goes all the way if there's room. A resize's factor never takes the selection's frame or any text's letters past their limits.
- Proved: deleting keeps every piece that isn't selected, and typing keeps every piece but a text that's selected alone. A box selects just the pieces whose boxes are inside it.
- Only tested: that a piece's box and the frame fit their lines closely, that a resize goes as far as it may and about the right place, where a retyped text goes, which piece or handle a press takes, that each button, key and drag asks for the right change, and what's one Undo. Random moves and resizes are compared with plain geometry.

**The rain, a reload and a link get just the lines that were arranged. Frames and handles show only while you sketch.**

- Proved: nothing is selected but with Arrange on, and that's only while a drawing is open. Asking for rain changes nothing while a text is refused.
- Only tested: all the rest. The sketch, the rain and a link take their lines from the pieces by one function. Page tests compare the sketch with a link's lines and with a reload's, point for point, and with the rain by a screenshot.

**Changing one drawing keeps the others, and two tabs keep each other's work.**

- Proved: the list holds one to six drawings, and only the one being sketched can be blank. Adding, sketching on, moving or removing one keeps the others.
- Proved: asking to edit a drawing leaves it open and unchanged, even if it's blank. That Edit and the preview ask for their own drawing is only tested.
- Proved: when two tabs' changes cross, joining their lists keeps each new drawing, even one that's just like an old one. One that both added may be there just once. If one tab has only toggled Keep sharp, the other's drawings are all kept, in their order, and none is doubled.
- Only tested: fitting the joined list into six, saving it, and that a toggle reaches its drawing or is said not to be kept. That's tried after every two steps on up to four drawings that differ, and after every step on three that may be alike. Any change from another tab also clears this tab's Undo, so what you had cleared or removed here can't then be brought back.

**While your drawings have failed to save, the page says so.**

- Only tested: in random sessions with full storage and another tab, the warning is up just when a reload would show other drawings. In six window sizes, scrolled or not, it's in sight and clear of the water.

**Undo and Redo only bring back drawings that you had.**

- Only tested: after random work, the keys do just what the buttons do, from the field and from other controls. The browser's own menus were only tried by hand.

**A link opens only if it has at most 5,000 strokes.**

- Proved: a link's drawings are shown only if they pass that check. Nothing limits how long a stroke is, so a made-up link can still stall the page.
- Only tested: counting the strokes, and all else about links.

Sketching, lettering, playback, saving, how bright the light is and the painter's changes of resolution are only tested. The tests of slow frames and of a clipboard that refuses use fakes.

The proofs are about calls that return, and don't rule out a panic. Those about frames and about asking for drops also rely on Stet's model of a page, which is experimental.

## Where the brief was silent

The owner has settled these.

- **Line is covered in coats.** With one ring on each bit of line, the picture can't be told from the rain. So once no drop can supply any bare line, the line counts as uncovered again wherever it has fewer than two rings, and so on up to eight. The shower stops there or at 3,000 drops, which sets the top of the slider. The sample's first coat takes about 180 of its 1,550 drops.
- **Rings that hug a curve aren't tried.** They'd be the cheapest way to draw it, but their drops would land in a huddle that doesn't look like rain. So a small circle takes about a dozen drops to cover, where one would do.
- **Drops land only on the water.** So no ring can lie along the very end of a line that runs straight into a corner, and the figures count that bit as not drawn. Everywhere else, by an edge too, a mark is tried with eight rings.
- **Drawing freehand needs a pointer,** and the keyboard has only texts, figures and arranging.
- **The clock slows and the lamp comes up for each picture,** which would otherwise last a twentieth of a second. Both apply to all the water alike. Turn off **Slow and light each picture** to see it at full speed under a steady lamp.
- **Your own lines show only while you sketch,** on a layer above still water, and are gone before the first drop lands.

Three more choices were made along the way.

- **The limit outranks Keep sharp,** since the shower may never use more drops than are allowed. A limit that's too low for the sharp drawings thins them too, and isn't raised.
- **A great deal of line is measured more coarsely.** Past about 19 pond widths of it in all, not counting line that's gone over again, the marks of every drawing are spread out. The pictures get rougher, and counting marks would overstate how much line is drawn. So the page then gives no percentage, and says why.
- **The light is set for lines,** so a colored-in blot glares and doesn't dim them.

## The code

It's all in site/src, but for test/screen.sh and the reader of screenshots in test-helpers.

| Part | Files |
|-|-|
| Planning | pond, rings, marks, cover, planner, schedule, shower, and the lemmas in proofs/cover |
| Painting | waves, light, blur and water, which run as Wasm, painter, which lowers the resolution if frames are slow, and screen |
| Pieces | piece, collage (a drawing's pieces and its selection), drag |
| Other rules | lineup, tracing, timeline, packing, saving, outline, lettering, figures |
| State | studio, player, keys |
| Views | app, puddle, tools, arranging, transport, weather, gallery, sharing, unsaved, lines |

The page uses Stet's look, icons, sortable list, undo, dialog, toasts, tooltips and shortcuts. It leaves out extra/zoomable, since a drag on the water has to draw or arrange, extra/gestures, which pans and pinches a whole picture and holds back the start of a drag, and widgets/range_slider, since each slider here has one thumb.
