# Reviews

## 2027-01-09, at 8ce551a

I drove the built page in headless Chromium, without a GPU. I tried:

- Keep sharp with Undo, Redo, Clear and the keys, at limits from 1 to the whole plan, and in six window sizes.
- About 1,400 random steps of drawing, typing, arranging, toggling, moving and removing. Each change was undone, redone and compared with a second tab, and now and then with a reload. Nothing differed, no line left the water, and no shower passed its limit.
- A second tab while the first was frozen, away and brought back with Back, or out of storage.
- 5,000 packed dots, six blots, the water's edge and corner, and very long strokes.

### Bugs, worst first

**1. Edit on a blank drawing removes it, with its place in the list and its Keep sharp.**

- Input: make Umbrella, the text RAIN and Fish. Make it rain, allow 800 drops and keep RAIN sharp. Press Edit on drawing 2, then Clear, then Edit on drawing 2 again.
- Right answer: drawing 2 stays open, blank and sharp. Edit asks to sketch on that drawing, and the ticket says that the choice "stays through edits, Clear".
- What it did: the row vanished, and the rain started with two drawings, on 367 and 433 drops. A replacement that I then drew went last in the list, and wasn't sharp. Undo, straight after the press, brings back RAIN.
- Pressing the blank row's preview does the same. So does Add a drawing followed by Edit on the new row.

**2. When two tabs' changes cross, a new drawing or a toggle can be lost without a word.** This needs a tab that hasn't heard of the other's save. I staged that by writing the other tab's list into storage unheard, as the tests do. Two real tabs never missed a save.

- Input A: both tabs have Heart. The other adds Fish. This one, unaware, adds a second Heart.
  - Right answer: Heart, Fish and Heart, since README.md says that "what each drew is kept".
  - What it did: Heart and Fish, with Undo disabled, and the same after a reload.
- Input B: both tabs have Heart. The other adds a Star to that drawing, and Fish as a second drawing. This one, unaware, keeps drawing 1 sharp.
  - Right answer: drawing 1 is sharp, since README.md says that "a toggle in one is joined to what the other did".
  - What it did: it showed the other tab's two drawings, with both switches off.

### For the owner to decide

- **Should a toggle in another tab cost this one its Undo?** Clear a drawing in one tab, and flip any Keep sharp switch in a second. The first tab closes the blank drawing and disables Undo, so what was cleared is gone for good. The same goes for a drawing that was just removed. It's deliberate, but the toggle drew nothing that Undo could erase.
- **Should a link's points be limited, as its strokes are?** A made-up link of 800 KB, with one stroke through 150,000 random points, opened in 5 seconds. After Hold picture 1, the next screenshot took over three minutes. With 30,000 points it took 4 seconds. No hand would draw this: a wandering scribble of 36,000 points took half a second.
- **Should N put away a friend's shower?** A press on its water is kept from doing so, but N starts a drawing and takes the link out of the address. Back doesn't return to it.
- **Should Ctrl+Y redo?** README.md promises "the usual" keys, and only Ctrl+Shift+Z works.
