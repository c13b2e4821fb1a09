# Rain That Draws

This is a web page where you draw on a puddle, and it times a shower of raindrops whose spreading rings briefly line up into your picture. What looks like ordinary rain gathers into a word or a figure, and then scatters. You can hold that moment still, see how few drops the picture can survive on, or send it to a friend.

## Run it, and make a shower

The page is written in Stet, and needs Node 22.15 or later. Stet's pages are experimental, and this one has been tried only in Chromium. Run this in the project's folder:

    stet run --watch

1. Open http://127.0.0.1:8080. On a first visit, a sample shower draws an umbrella, the word RAIN and a fish.
2. Press **Draw your own**, and then the heart under the water. A heart appears on the still puddle.
3. Press **Make it rain**. The heart vanishes, and drops begin to fall. After four or five seconds the rain slows, its rings line up into a shining heart, and they scatter again.
4. Press the **1** above the slider under the water. The heart holds still, and the page says "Lined up", with 383 drops and 100% of its line drawn.
5. Drag **Drops allowed** down to about 100. The heart is still there, but it's rougher, and you can see the single rings that make it.

You can also draw on the water by hand, or type a text.

## What's proved, and what's only tested

Stet's compiler proves these for every input:

- Every ring spreads at one shared speed, and each frame is given the rings of the shower's drops and no others.
- A shower never has more drops than you allow.
- Each drop supplies at least as much uncovered line as any other that the page considers.
- Moving or resizing part of a drawing keeps it whole, in proportion and on the water, and leaves the rest alone.
- Changing one drawing keeps the others, and joining two tabs' lists keeps each new drawing.

The rest is only tested. That includes turning rings into pixels, the geometry of when a ring covers a line, that each control asks for the right change, lettering, playback, Undo, saving, fitting two tabs' drawings into one shower and nearly all about links.

The proofs are about calls that return, and don't rule out a panic. Those about frames, asking for drops and asking for rain also rely on Stet's model of a page, which is experimental. These commands run the checks:

    stet prove           # proves the claims
    stet test            # runs the tests, which need Chromium
    stet test --scripts  # also checks what's on the screen, as test/screen.sh does alone

## The rules

A rule that's marked **Proved** is proved just as far as it says. The others are only tested, but for what older tabs do and a notice that covers the warning, which have no tests.

### Drawing

- A drawing is made of *pieces*: texts, figures and single strokes. A new text or figure arrives in the middle, selected, and keeps what's there.
- A drawing opens with the **Draw** tool, and **Clear** goes back to it.
- A stroke ends where the pen lifts or is interrupted, or at the nearest place on the water. A press that doesn't move is a dot. Drawing by hand needs a pointer, so the keyboard has only texts, figures and arranging.
- The water never shifts during a press, even on a phone that's scrolled down.
- Your lines, frames and handles show only while you sketch, on a layer above still water. They're gone before the first drop lands.
- The rain, a reload and a link get just the lines that were arranged.

### Text

- Text breaks at spaces into three centered lines at most, each with as many words as fit in twelve characters. It can have A to Z, ÀÁÂÃÄÅÇÈÉÊËÌÍÎÏÑÒÓÔÕÖÙÚÛÜÝ, digits and `! ? . , ' - +`, in either case.
- Selecting one text alone puts it in the field to retype, and emptying the field removes it. It keeps the center of its frame and the size of its letters. If it would leave the water it's pushed inward, and it's made smaller only if it can't fit anywhere. With anything else selected, or nothing, typing adds a new text.
- Text that doesn't fit, or has an unknown character, is refused with the reason. Meanwhile the drawing is as it was before the typing. Doing anything else to the drawings drops the refused text.
- **Proved:** typing keeps every piece but a text that's selected alone. Asking for rain changes nothing while a text is refused.

### Arranging

- With the **Arrange** tool, a press selects the piece whose line is nearest, within 20 pixels, and the newest in a tie. The selection stays if that piece is in it, or if no line is near and the press is inside its frame. Any other press deselects, and dragging from there draws a box that selects.
- Dragging moves the selection as far as the water's edge. A corner handle resizes it from the opposite corner, and takes a press that's on it, or that's close by and nearer to it than to any line.
- **Smaller** and **Larger** scale it by 4/5 and 5/4 about its center. Growing past an edge pushes it inward, until it spans the water. A dot by itself has no size to change.
- **Proved:** a resize's factor never shrinks a text's letters below a tenth of the water's height, or the selection's longer side below a fifth of it. What's already smaller doesn't shrink.
- **Proved:** a piece is always wholly on the water. Its lines are every point of the strokes that it arrived with, at one scale across and down, to the nearest unit.
- **Proved:** a move, a resize or a drag leaves the other pieces as they were, and keeps each selected one's strokes and text. A move or a resize scales the selected pieces and the distances between them by one factor, which is 1 for a move. A move goes all the way if there's room.
- **Proved:** a box selects just the pieces whose own boxes are wholly inside it, and deleting keeps every piece that isn't selected. Nothing is selected unless Arrange is on, and that's only while a drawing is open.

It's only tested that a piece's box and the frame fit their lines closely, and that a resize goes as far as it may, about the right place.

### The list

- One shower can line up several drawings. Pressing on the rain starts another, and the list lets you edit, move or remove them.
- A blank drawing is dropped when you leave it for another or make it rain.
- **Proved:** the list holds one to six drawings, and only the one being sketched can be blank. Adding, sketching on, moving or removing one keeps the others.
- **Proved:** asking to edit a drawing leaves it open and unchanged, even if it's blank. Its Edit and its preview both ask for that, which is only tested.

### Undo

- Undo and Redo only bring back drawings that you had, and Undo keeps the last 200 steps.
- Each drag, resize, arrow, deletion, toggle of Keep sharp or spell of typing is one step, unless it changes nothing. Holding an arrow, - or + is one from press to release. A hold or a spell of typing ends when you do something else to the drawings.
- A step brings back the tool and the selection too, unless it opens another drawing.
- Ctrl+Z does just what the **Undo** button does, and Ctrl+Shift+Z or Ctrl+Y what **Redo** does, wherever the focus is. While the button is disabled, they do nothing. ⌘ can stand in for Ctrl. The Undo in the browser's own menus takes the same step, which was only tried by hand.
- Any change from another tab clears this tab's Undo, so what you had cleared or removed here can't then be brought back.

### Keys

In the text field, Enter makes it rain, and all other keys but Undo's and Redo's only edit the text. Elsewhere these work:

| Keys | What they do |
|-|-|
| N, R, P | Start a new drawing, make it rain, or play and pause |
| D, A | Choose Draw or Arrange |
| S, Shift+S | Select the next piece, as the **Next** button does, or the previous one |
| M, Shift+M | Add one more piece to the selection, or swap the last one that was added for the next |
| Ctrl+A or ⌘A, Escape | Select everything, or nothing |
| Arrows | Move the selection a hundredth of the water's height |
| -, + or = | Make the selection smaller or larger |
| Delete or Backspace | Remove the selection |

### The water

Everything visible on the water comes from rings spreading at one shared speed. Its height is the sum of all the rings, each a crest between two troughs. Jumbled rings mostly cancel, and those that line up make a ridge that catches the lamp.

- The slider under the water scrubs through the shower, and a number above it holds that picture still.
- The clock slows and the lamp comes up for each picture, which would otherwise last a twentieth of a second. Both apply to all the water alike. Turn off **Slow and light each picture** to see it at full speed under a steady lamp.
- The light is set for lines, so a colored-in blot glares and doesn't dim them.
- **Proved:** a ring's radius is the shared speed times its age, and its center stays where its drop landed.
- **Proved:** a frame is given one ring for each of the shower's drops that has landed and not yet faded, and no other. The painter passes on the picture of those rings untouched, and nothing else. The compiler lets only screen.stet use a canvas, and only the painter give it a picture.

Turning those rings into pixels, copying them to the canvas and keeping it up to date are only tested. Still water is one smooth fade, and a ring shows only near itself and looks the same anywhere.

Only `stet test --scripts` checks that nothing is laid over the canvas or changes its colors. It compares every pixel of some screenshots with the rings: the sample in all three layouts, and one's own drawing in the widest. It can't see the water's outermost pixel or rounded corners, or a style that applies only in another state, window size or browser, or partway through an animation. Notices, tooltips, the link's dialog and the invitation to sketch can lie over the water, and none is up in those screenshots.

### Picking the drops

Line is measured in evenly spaced *marks*. For each mark, the planner tries eight rings of different sizes that just touch the line there. A ring's center says where its drop must land, and its size says how long before the moment. Drops are picked one at a time from these *candidates*, so each is the best that was tried, and not the best possible. The *plan* is all of the picks, in order, and is what falls with No limit.

- Line is covered in *coats*, since one ring on each bit of line can't be told from the rain. After the first coat, line counts as uncovered again wherever it has fewer than two rings, and so on up to eight. The sample's first coat takes about 180 of its 1,550 drops.
- Rings that hug a curve aren't candidates, since their drops would land in a huddle that doesn't look like rain. So a small circle takes about a dozen drops to cover, where one would do.
- Drops land only on the water. So no ring can lie along the very end of a line that runs straight into a corner, and the figures count that bit as not drawn. By an edge, a mark still gets its eight tries.
- Past about 19 pond widths of line in all, not counting line that's gone over again, every drawing's marks are spread out. The pictures get rougher, and the page says why it gives no percentage of line drawn.
- **Proved:** each drop supplies some line that the drops before it left uncovered, and no candidate that's left supplies more. A new coat begins only when none could add to this one, and the plan ends only when none could add to the last, or at 3,000 drops. Every ring that's tried is a candidate until it's picked, unless it hugs the line.
- **Proved:** each drop is timed for one picture, and credited once with each of that picture's marks that its ring covers at that moment, and with no others. Its ring isn't on the water at any other picture's moment, or when the shower begins or ends.

It's only tested where the marks go, what "covers" and "hugs" mean, which rings are tried and that they're enough to draw the line, and that the page plays the plan for its drawings.

### The limit

- **Drops allowed** goes up to the whole plan. Every number on it is a real limit, which stays the same when the drawings change. If they need fewer, the page says how many. **No limit** lifts it, and turning that off allows just the number that now falls.
- The limit on your own drawings is kept in your browser, and every tab takes the one that was set last. If none was saved, or it can't be read, there's no limit. One that can't be saved holds until you reload, and the page says that it couldn't save.
- The sample and each link open with no limit, and one that you set on them lasts only while they're shown.
- **Proved:** a shower never holds more drops than it was allowed, for all of its drawings together, and no frame is given more rings than that.
- **Proved:** the number that you ask for becomes the limit, and that many drops fall, or all of them if fewer are needed. Asking while the sample or a link is shown leaves your own limit as it was.
- **Proved:** each picture's counts of drops and of covered line are about just the drops that fall. The percentage is given unless the marks were spread out.

Adding up the figures and showing them are only tested. On some zigzags, the percentage is within two points of the truth.

### Keep sharp

**Keep sharp** is a switch on each of your own drawings, and is off in a new one. The sample and links have none.

- **Proved:** sharp drawings get their drops first, and the rest go in the order that they were picked. If the limit has room for all the sharp drawings, each gets all the drops that it gets with No limit. If it hasn't, the other drawings get none.
- The limit is never raised for sharp drawings. If they need more, they share all of it, and the page says how many they need.
- **Proved:** each picture's drops are the first of the plan's for that picture, in the same places and at the same times. With no limit, or with nothing sharp, the drops are just the plan's first, in its order.
- Each picture is lit as it would be if a plain limit gave it those drops, and the light changes gradually from one picture's moment to the next. With no limit, or with nothing sharp, there's one light for all.
- Toggling it in the rain holds that picture, once the drops are timed.
- **Proved:** toggling changes nothing in the list but that drawing's choice. Sketching on a drawing, arranging, clearing or moving it keeps the choice. But a drawing that's left blank is dropped, and its choice goes with it.

### Saving

- Your drawings are kept in your browser, with their pieces and their Keep sharp choices. Drawings from before there were pieces open with each stroke as one, and those from before Keep sharp aren't sharp.
- For as long as a tab has changes to its drawings that aren't saved, it warns that a reload will lose them. Each later change tries again, and the warning goes when one is saved. Copy link still takes the unsaved lines.
- The warning can't be dismissed. It's in the header, or at the window's edge once that's scrolled away, and is clear of the water. On a scrolled phone, a notice can lie over it, until the notice goes or is dismissed.
- A tab that has failed to save never writes over another's drawings. So if another tab has saved meanwhile, this one can't until it's reloaded, even if there's room.
- A tab that still has the page from before there were pieces can't read them, and has to be reloaded before it's drawn in. One from before Keep sharp reads them all, but can't save over a sharp drawing until it's reloaded, and says so.

### Two tabs

Each tab takes up the drawings and the Keep sharp choices that another saves. If two change them at once, their lists are joined.

- **Proved:** joining keeps each new drawing, even one that's just like an old one. One that both added may be there just once. If one tab has only toggled Keep sharp, the other's drawings are all kept, in their order, and none is doubled.
- If both add the very same drawing, there's one copy. If both did more than toggle, a drawing that the later one edited comes last, beside the other's version. If that makes more than six, what this tab drew is left for Undo.
- A toggle in one tab goes to its drawing in what the other did. Saved drawings have no ids, so the page goes by their pieces and their order, and assumes that as little was done as possible.
- The page can't always tell which drawing that is. The other tab may have removed one of two that are alike, or left the last drawing with none of its pieces, as removing it and adding another would. Then, or if the drawing has gone, the page says that the toggle wasn't kept, until that's dismissed.
- A replacement that looks like an edit does get the toggle: one that shares a piece with the old drawing, or that was moved into its place.

Where a toggle goes is tested after every two steps on up to four drawings that differ, and after every step on three that may be alike.

### Links

- **Copy link** sends your drawings to a friend, who sees each one first in the rain, and only then in the list. A press on a link's water only pauses or plays it.
- A link holds the drawings' lines, but not their pieces, your Keep sharp choices or your limit.
- It can have up to 5,000 strokes in all, a dot being a stroke. With more it isn't copied or opened, and the page says that it holds too much to rain. Your own saved drawings are never refused.
- **Proved:** a link's drawings are shown only if they pass that check. Counting the strokes is only tested.
- Nothing limits how long a stroke is, so a made-up link can still stall the page.

## The code

It's all in site/src, but for test/screen.sh and the reader of screenshots in test-helpers. `stet release` writes the site to site/dist.

| Part | Files |
|-|-|
| Planning the drops | pond, rings, marks, cover, planner, schedule, and the lemmas in proofs/cover |
| The drops that fall | shower, made of ration (sharing them out), coverage (the figures) and exposure (the light) |
| Painting | waves, light, blur and water, which run as Wasm, painter, which lowers the resolution if frames are slow, and screen |
| Drawings | piece, collage (one drawing's pieces and selection), drag, lineup (the list), outline, lettering, figures |
| Joining two tabs | merging, and tracing, which tells which drawing is which |
| Other rules | timeline, packing (the form of a link), saving (the saved form) |
| State | own (your drawings and Undo), input (what's under way), guests (the sample or a link), allowance (the limit), studio (commands), syncing (saving and other tabs), player, keys |
| Views | app, puddle, tools, arranging, transport, weather, gallery, sharing, unsaved, lines |

A file's tests are beside it, under the same name. Those that span several files are in undo.tests, two_tabs.tests and sharp.tests, and what the tests share is in helpers.tests and sketches.tests. The tests of slow frames and of a clipboard that refuses use fakes.

The page uses Stet's look, icons, sortable list, undo, dialog, toasts, tooltips and shortcuts. It leaves out extra/zoomable, since a drag on the water has to draw or arrange, extra/gestures, which pans and pinches a whole picture and holds back the start of a drag, and widgets/range_slider, since each slider here has one thumb.
