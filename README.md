# Rain That Draws

Draw on a puddle, and the page times a shower of raindrops whose spreading rings briefly line up into your picture.

It's written in Stet. Stet's pages are experimental, and this one has been tried only in Chromium.

    stet run --watch    # serves it at http://127.0.0.1:8080
    stet prove          # proves the claims
    stet test           # runs the tests, which need Node 22.15 or later, and Chromium
    stet release        # writes the site to site/dist

## Using it

- **Draw** on the water, type a word of up to eight letters, or choose a figure. Then press **Make it rain**.
- **Scrub** through the shower with the slider under the water. A number above it holds that picture still.
- **Allow fewer drops,** and see how few the picture can survive on.
- **Line up** as many as six drawings. Pressing on the rain starts another, and the list lets you edit, move or remove them. They're kept in your browser.
- **Copy link** sends them to a friend, who sees each one first in the rain. The link holds the drawings, but not your limit on drops.

The keys are N for a new drawing, R to make it rain, P to play or pause, and the usual ones for undo and redo.

## How it works

Line is measured in evenly spaced *marks*. For each mark, the planner tries a few rings of different sizes that just touch the line there. A ring's center says where its drop must land, and its size says how long before the moment. Drops are then picked one at a time.

The water's height is the sum of all the rings, each a crest between two troughs. Jumbled rings mostly cancel, and rings that line up make a ridge that's high enough to catch the lamp.

## The rules

**Everything visible on the water comes from rings spreading at one shared speed.**

- Proved: a ring's radius is the shared speed times its age, and its center stays where its drop landed. The list of rings at any time has the ring of every drop that has landed and not yet faded, and no other.
- Only tested: the painting. Each pixel's height is compared with a plain sum over the rings, and page tests read the canvas at, before and after a picture's moment. The painting code is given the rings and two numbers for the light, and never the sketch.

**The shower uses no more than the allowed number of drops.**

- Proved: a shower never holds more drops than it was allowed. They're the plan's first picks, and as many of those as are allowed. The allowance is for all the drawings together.
- Only tested: that the slider sets that allowance, that the water shows that shower, and the figures beside it.

**Each drop is picked for how much still uncovered line it supplies.**

- Proved: each pick supplies some uncovered line, and no candidate that's waiting supplies more. What counts as covered comes from the drops that were picked before, and nothing else. A new coat (see below) begins only when no waiting candidate could add to this one. A candidate is credited with just the marks that its ring covers at its picture's moment.
- Only tested: placing the marks, the geometry of "covers", making the candidates, and a whole run of picks, which is compared with a plain recount. A drop is the best of the candidates that were tried, and not of every possible drop.

It's also proved that a ring of a size that the planner tries is on the water at its own picture's moment and at no other's, and that a lineup holds one to six drawings, of which only the one being sketched can be blank. Sketching, lettering, playback, saving and links are only tested. The proofs are about calls that return, and don't rule out a panic.

## Where the brief was silent

- **Line is covered in coats.** With one ring on each bit of line, the picture can't be told from the rain. So once no drop can supply any bare line, the line counts as uncovered again wherever it has fewer than two rings, and so on up to eight. The shower stops there or at 3,000 drops, which sets the top of the slider.
- **Rings that hug a curve aren't tried.** They'd be the cheapest way to draw it, but their drops would land in a huddle that doesn't look like rain.
- **The clock slows and the lamp comes up for each picture,** which would otherwise last a twentieth of a second. Both apply to all the water alike. Turn off **Slow and light each picture** to see it at full speed under a steady lamp.
- **Your own lines show only while you sketch,** on a layer above still water, and are gone before the first drop lands.

## The code

It's all in site/src.

| Part | Files |
|-|-|
| Planning | pond, rings, marks, cover, planner, schedule, shower |
| Painting | waves, light, blur and water, which run as Wasm, and painter, which lowers the resolution if frames are slow |
| Other rules | lineup, timeline, packing, outline, lettering, figures |
| State | studio, player, keys |
| Views | app, puddle, tools, transport, weather, gallery, sharing, lines |

The page uses Stet's look, icons, sortable list, undo, dialog, toasts, tooltips and shortcuts. It leaves out extra/zoomable, since a drag on the water has to draw, and widgets/range_slider, since each slider here has one thumb.
