# Reviews

The bugs in these two reviews have since been fixed, and their questions settled. README.md says what holds now.

## 2027-01-09, at 8ce551a

I drove the built page in headless Chromium, without a GPU. I tried:

- Keep sharp with Undo, Redo, Clear and the keys, at limits from 1 to the whole plan, and in six window sizes.
- About 1,400 random steps of drawing, typing, arranging, toggling, moving and removing. Each change was undone, redone and compared with a second tab, and now and then with a reload. Nothing differed, no line left the water, and no shower passed its limit.
- A second tab while the first was frozen, away and brought back with Back, or out of storage.
- 5,000 packed dots, six blots, the water's edge and corner, and very long strokes.

### Bugs, worst first

**1. Edit on a blank drawing removes it, with its place in the list and its Keep sharp.**

- Input: make Umbrella, the text RAIN and Fish. Make it rain, allow 800 drops and keep RAIN sharp. Press Edit on drawing 2, then Clear, then Edit on drawing 2 again.
- Right answer: drawing 2 stays open, blank and sharp. Edit asks to sketch on that drawing, and the ticket says that the choice "stays through edits, Clear".
- What it did: the row vanished, and the rain started with two drawings, on 367 and 433 drops. A replacement that I then drew went last in the list, and wasn't sharp. Undo, straight after the press, brings back RAIN.
- Pressing the blank row's preview does the same. So does Add a drawing followed by Edit on the new row.

**2. When two tabs' changes cross, a new drawing or a toggle can be lost without a word.** This needs a tab that hasn't heard of the other's save. I staged that by writing the other tab's list into storage unheard, as the tests do. Two real tabs never missed a save.

- Input A: both tabs have Heart. The other adds Fish. This one, unaware, adds a second Heart.
  - Right answer: Heart, Fish and Heart, since README.md says that "what each drew is kept".
  - What it did: Heart and Fish, with Undo disabled, and the same after a reload.
- Input B: both tabs have Heart. The other adds a Star to that drawing, and Fish as a second drawing. This one, unaware, keeps drawing 1 sharp.
  - Right answer: drawing 1 is sharp, since README.md says that "a toggle in one is joined to what the other did".
  - What it did: it showed the other tab's two drawings, with both switches off.

### For the owner to decide

- **Should a toggle in another tab cost this one its Undo?** Clear a drawing in one tab, and flip any Keep sharp switch in a second. The first tab closes the blank drawing and disables Undo, so what was cleared is gone for good. The same goes for a drawing that was just removed. It's deliberate, but the toggle drew nothing that Undo could erase.
- **Should a link's points be limited, as its strokes are?** A made-up link of 800 KB, with one stroke through 150,000 random points, opened in 5 seconds. After Hold picture 1, the next screenshot took over three minutes. With 30,000 points it took 4 seconds. No hand would draw this: a wandering scribble of 36,000 points took half a second.
- **Should N put away a friend's shower?** A press on its water is kept from doing so, but N starts a drawing and takes the link out of the address. Back doesn't return to it.
- **Should Ctrl+Y redo?** README.md promises "the usual" keys, and only Ctrl+Shift+Z works.

## 2027-01-09, a second look, at 91efaee

I drove the released page in headless Chromium, without a GPU, and looked where the review above didn't. I didn't retry its findings. I tried:

- Undo and Redo by key past both ends of the history, with and without the text field. This found the bug below.
- Odd text, dead keys and Caps Lock. Both sliders by key, moving a drawing by pointer and by key, double taps, and strokes with a second button or off the window.
- A press on the scrolled rain in 217 window sizes, by mouse or touch. The water never shifted.
- Links with characters added or cut off, a refused clipboard, blocked storage, no worker and no network.
- Six texts of three lines, circles, a grid and a spiral, and six drawings of 300 strokes each, which rained in about a second.
- Tabs that still had the page from before pieces, or from before Keep sharp. Neither harmed the saved drawings, and each said that it couldn't save. README.md says that the second turns the switches off, but it didn't.

### Bug

**Pressing the key for Undo or Redo too often types a text into the drawing, and can lose the work that was undone.** The focus is outside the text field when this happens. Each input starts in a fresh browser, with Draw your own.

- Input A: type `hi` in the field, and erase it with Backspace. Draw three strokes. Press Ctrl+Z four times.
  - Right answer: the fourth press does nothing, and Redo brings back the strokes. The Undo button is disabled by then, and README.md says that a spell of typing that changes nothing is no Undo.
  - What it did: the text HI appeared, the focus jumped to the field, and Redo was disabled. I pressed the Undo button to be rid of HI. Redo then brought back only HI, and the three strokes were gone for good. Erasing HI in the field instead does get Redo back.
- Input B: type `anna`, and press Heart. Press Ctrl+Z four times, and Ctrl+Shift+Z three times.
  - Right answer: ANNA and the heart, as they were, since there are only two steps to redo.
  - What it did: the last press added a second text, AANNA, which nobody had typed. It was saved, and was there after a reload. Ctrl+Y, straight after the four undos, also writes AANNA, and disables Redo.
- The same keys can garble a text from inside the field. Type `anna`, press Smaller, and add `s` at the end of the field. Ctrl+Z four times, and then Ctrl+Shift+Z, gives ANNAAANNA.

### For the owner to decide

- **Should a tab that can't save keep saying so?** With storage full, I added a Star and dismissed the notice. Then I made room by removing two drawings in a second tab, and added a Heart to the Star in the first. It didn't save that either, and gave no new notice. A reload lost both. README.md allows the loss, but someone who has made room would think that the trouble was over.
- **Should holding an arrow use up Undo?** It keeps 200 steps, which README.md doesn't say, and each repeat of the key is one. I removed a drawing, then slid an umbrella to the left edge, the right and the left again. Undo could no longer reach the removed drawing.
- **Should Keep sharp help when the shower is at its 3,000 drops?** HAPPY BIRTHDAY TO YOU MY gets 1,129 drops alone. Beside five more texts of that length it gets 424, sharp or not, since that's all that it gets with No limit. This follows the ticket, but the switch can't make a message crisp there.
