# The Plume Brush

A web page on which each stroke grows into a feather with hundreds of barbs. You can split them, ruffle them and zip them back together, and then gather your feathers into a fan and whirl it.

It's written in Stet, whose pages are experimental, and it has only been tried in Chromium. It needs Node 22.15 or later to build, and Chromium to test.

    stet run --watch    # serves the page, and prints its address
    stet prove          # proves the rules
    stet test           # runs the tests, and with --scripts those in test/ too
    stet release        # writes the site to site/dist

## Using it

Use a mouse, a pen or a finger. Press `?` for the keyboard's shortcuts. Tab shows the focus by a ring that crosses no text, and a shortcut after a stroke shows none.

| Tool | What it does |
|-|-|
| Draw | Draw a shaft from base to tip, in one of nine dyes. A quick stroke makes a sleek quill, a slow one an ostrich plume, and one in between a soft feather. A rest doesn't slow a stroke, even if the hand trembles, and a tap or a shake on the spot grows nothing. |
| Preen | Stroke toward the tip to mend every feather under your finger, or backward to ruffle them. |
| Split | Tap a vane, or drag along it, to open gaps. |
| Bend | Pull a feather aside. Gaps open on the outside of a tight bend, and stay until they're preened. |
| Move | Lay a feather somewhere else. |
| Copy | Tap a feather to lay a copy of it on top of the pile, 40 units to the right, in the chosen dye. |
| Pluck | Take a feather away. |

The label counts the barbs, clumps and gaps of the feather that you point at, and charts its clumps. A gap is a hook that has come apart. Down has few hooks to begin with, so preening smooths a plume but never turns it into a quill, and even a quill has a few small clumps at its base.

**Fan** repeats your feathers in mirrored tiers. A long fan, or one of tight curls, is drawn smaller, so that it fits. Drag it, fling it or press Whirl. The download button saves either view as a picture.

The fan's panel has three tiers, Back, Middle and Front, and a place called Aside. A feather's buttons send it to another tier, where it goes last, move it earlier or later, or set it aside. Its handle takes it straight to any place, by a drag or by Space and the arrow keys. Below them is the list of feathers to buy, which can be saved as plume-list.csv. Arrange folds the panel away, and brings it back.

| Setting | Whole numbers | When automatic |
|-|-|-|
| A tier's ribs | Up to 47. For k feathers at least 2k − 1, and for none at least 1 | 11, or as many as it needs |
| Its spread | 20° to 180°, between the outermost ribs | 150° |
| Its length | 15 to 90 cm | 50, 39 and 30 for the tiers in use, from the back, and 30 for an empty one |
| Fans | 1 to 99, which multiplies the list | 1 |

The table holds 24 feathers, and is kept in your browser. If another tab changes it, this one follows. Undo keeps 200 steps, and another tab's change ends them, after a Clear too.

## The rules

- **A pen outranks a touch.** When a pen comes down, anywhere on the page, a touch's gesture is dropped whole and leaves no Undo step. In the Fan view, the touch loses the fan, or the row that it was dragging. A touch that has been down together with a pen does nothing more, anywhere on the page, even once the pen has lifted, and whatever has appeared, gone or moved under it. A palm that lands and lifts with no pen can't be told from a finger, and acts as one. One that's already scrolling the panel when the pen lands belongs to the browser, and goes on.
- **A hand that trembles within 3 pixels of one spot is at rest,** at the start of a stroke, on the way or at the end. A rest of 0.12 seconds or more doesn't slow the stroke, and the shaft passes through the middle of the tremble. That's a real bend if it's off the stroke's line, so in a small view it can open a gap. A hand that keeps going slowly for about 30 pixels is creeping, and that time counts, so it makes a plume.
- **With Preen, a slip backward of up to 8 pixels ruffles nothing,** as the finger lands, on the way or as it lifts. A longer one may ruffle, and one of 20 does, from where it began. Backward is measured along the shaft, and slips with little way made between them add up.
- **A stroke that stays within 32 pixels of where it began grows nothing,** however long it goes on. Like a tap, it leaves no Undo step, and keeps Redo. In these three rules pixels are the window's, however far the view has drawn back.
- **The view draws back if none of a feather's barbs is left in sight,** but never during a gesture. Once it has, it comes in again after each Undo, Redo, Clear, Move or Pluck: as close as shows every feather whole, but no closer than it was before it first drew back. A view that hasn't drawn back, or has come all the way in, holds still. A resize or a reload fits the view to the feathers, and one that's still drawn back can then come in to the usual size. But if a feather was only partly off the table, the view may then stay far away until the next resize, even after Undo or Clear.
- **An open gap slackens the seven hooks on each side,** whatever opened it, and a bend opens the most strained of the rest. So a split vane gains fewer gaps from a bend, and a ruffled one may gain none.
- **Any drag with Bend reopens the gaps of a preened crook that's still tight,** even a drag that eases it.
- **Down takes a bend's strain.** Where the greatest strain falls between two barbs that were never hooked, no hook has to open, so a plume may bend with no gap.
- **Preening doesn't guess on a hairpin.** Where two stretches run opposite ways under the finger it does nothing, so a stroke along a narrow hairpin leaves some of it unmended.
- **A copy differs from its original only in its dye and its place,** though its wisps stray in their own way. A press makes one copy, of the uppermost feather there, and is one Undo step. The label turns to the copy, until you point at another feather. On a full table a press on a feather says why there's no copy, and a press on the bare table never does anything.
- **Choosing a dye chooses Draw,** unless Copy is chosen.
- **Clear asks first,** and says how many feathers would go. Cancel has the focus. Cancel or Escape changes nothing, and keeps Redo, and confirming is one Undo step. Shortcuts do nothing while it asks, and a gesture that's under way is finished first. If another tab changes the design meanwhile, the question closes and clears nothing.
- **If a saved design can't be read, the page says so,** and that these are the samples. The message stays until it's dismissed or the table is changed. A first visit shows none, and nor does a table that was saved empty. Erasing the saved design takes it from an open page as well, which shows the message. One that's erased while the page is closed can't be told from a first visit. Damage is only announced at the next load.
- **The fan is automatic until you change it.** Plumes are then in Back, soft feathers in Middle and quills in Front, with the uppermost on the table first. Your first change keeps everything else as it stands. After that a drawn feather goes last in its kind's tier, a copy comes right after its original, in a tier or aside, a plucked one leaves, and no other tool alters the arrangement. Automatic and Clear forget it, but plucking the last feather doesn't. Each change is one Undo step. Typing the value that a field already has is no change, so it leaves the fan automatic.
- **A tier's first feather takes the middle rib,** or the innermost pair if the count is even. The next ones take mirrored pairs outward, and then the order repeats. Ribs are evenly spaced, and a lone one stands upright. They rise if a feather that joins needs them to, and never fall by themselves. An empty tier has none in the fan, but keeps its settings.
- **A typed value counts on Enter, or on leaving its field.** One that isn't allowed changes nothing, and the page gives the range: by the field, and in a message that stays for ten seconds even if the panel has gone, or until that field is put right. The press that left the field still happens. Typing sets off no shortcut.
- **The list to buy has a row for each dye, kind and length.** The longest come first, and then they go alphabetically by dye, and by kind.
- **The fan keeps clear of the panel,** which is beside it, or below it in an upright window. The panel lies over the canvas, so opening it doesn't move the view of the table. With every feather aside, there's nothing to whirl and no list to save.
- **The arrangement is saved with the design.** An older save opens as automatic, and one whose arrangement breaks these rules counts as a design that can't be read.
- **The seven tools need a pointer.** The keyboard can choose a tool, undo, clear, save a picture, and arrange and whirl the fan, but it can't use a tool or choose the feather for the label.

## What's proved, and what's only tested

The proofs are about the rules behind the page. For every rule below, it's only tested that the page finds the feather and the barbs under the pointer, passes on what you chose, and then shows and saves the result. No proof rules out an error that stops a step partway. A unit is about a pixel on a laptop.

| Rule | What's proved | What else is only tested |
|-|-|-|
| Barbs keep their order along the shaft. | The barbs' roots are always in order, and preening, splitting, bending and moving shift none along the shaft. In any air, each barb is laid out once, in that order. | That a later root lands further up the shaft, on feathers that are curled, ruffled, fluttering or growing. |
| Each barb belongs to exactly one clump. | All of it. Also, a clump is hooked all the way through, and isn't hooked to the next. | The label's counts and chart. |
| Only neighboring barbs can hook together. | All of it, since a vane has nowhere to put a hook but between two neighbors. | |
| A bend opens gaps where the strain is greatest. | As a feather grows or bends, a hook that can bear its strain holds. One that can't opens, unless an opening within seven barbs relieves it. That's an older gap, or else a new gap or unhooked down that's under at least as much strain. | Working out the strains from the shaft's shape, and that the Draw and Bend tools follow this rule. |
| No bend shreds a vane. | A gap that opens as a feather grows, or during a drag with Bend, is more than seven barbs from every other gap. Bending closes none. Splitting and ruffling may put gaps closer. | |
| Preening never changes the number of barbs. | All of it, for each feather, through a whole stroke. | |
| Preening only changes what it touches. | It leaves the shaft and the down as they were. A step of a stroke only changes barbs that it finds within 26 units of the finger, or that an earlier step found there and held back as a possible slip, and the hooks beside them. | That it does change them. |
| Mending closes gaps, and ruffling never does. | Mending a barb lays it flat and closes the gaps beside it. Ruffling one stands it up, and can only open its hook. Neither touches another barb. | That a stroke toward the tip mends and a backward one ruffles, that a slip doesn't, and that ruffling breaks a vane into tufts. |
| A copy starts with just its original's barbs, clumps, gaps and ruffles. | All of it, and it has the same shape and softness. A press on a feather adds exactly one copy, however the drag goes on: on top, 40 units to the right, in the chosen dye. It's only refused on a full table, or ten million units from the table's middle. | The label and the markings. |
| Copying changes no feather that's already on the table. | All of it, and they keep their order in the pile. A press that finds no feather changes nothing. | That it's one Undo step. |
| A copy comes right after its original. | All of it, in a fan that you've arranged, in a tier or aside. Every other feather keeps its place and its order, and an automatic fan stays automatic. | That the ribs only rise if they must, and that the other settings stay. |
| A tool does nothing but its own job. | Draw adds one feather at most, on top, with a shaft of 35 units or more. Split only opens hooks. Bend and Move change only the feather that's held, and keep its length. Bend keeps its base too, and Move its shape and its vanes. Pluck takes that feather and no other. Preen, Split, Bend and Move leave a fan that you've arranged as it was. | That Draw, Split, Bend and Move do anything. Where a drawn feather goes in the fan, and that Draw and Pluck keep the rest of your arrangement. |
| A shake on the spot grows nothing. | A drawing leaves the design as it was until the hand has been over 32 pixels from its press. | That the page gives the right size for a pixel, that Undo and Redo stay as they were, and that a longer stroke does grow a feather. |
| The table holds 24 feathers. | It never holds more, no two share an id, and a drawing never starts on a full table. | That it takes the 24th, and says why it won't take more. |
| No tool makes a design that loading would refuse. | Every design is within the limits that loading checks. Draw, Bend, Move and Copy skip a step that would pass one. | That a saved design reads back the same. |
| Every feather is in exactly one tier or aside. | All of it, automatic or not, and nothing else is in those places. | Which place a feather goes to, and its order there. |
| Each feather in a tier gets a rib, and every rib off the middle has its mirror image. | All of it. Also, a feather that's aside gets none, and the fan's total of ribs is the sum of the Ribs settings of the tiers in use. | How many ribs each feather gets, and their angles and lengths. |
| The list counts exactly the ribs in the fan, times the number of fans. | All of it, in total and for each dye, kind and length. | That the fan has the right ribs to count, as in the row above. That like ribs share one row, the rows' order, and the total and the file that the panel gives. |
| Arranging never changes a feather, or where it lies. | All of it, and the pile keeps its order. | That each control makes the right change, and no other. |
| A setting stays in its range. | All of it, for every tier and for Fans. The rule for setting a value takes just those in range, and changes no other setting. The rule for moving a feather in the fan raises ribs only as far as it must, and never lowers them. | That the panel follows those two rules. Reading what's typed, giving the range, and the automatic settings. |
| A pen outranks a touch. | Only which touches count as palms, and who has the canvas. A touch that's down together with a pen is a palm until it lands afresh, and one that lands with no pen down isn't. A pen takes the canvas from a touch, and a palm never has it. | That a palm then does nothing: its gesture or drag is dropped, and it doesn't press buttons or scroll. The palm scripts in [test/](test) try that with an emulated pen, and not on a real tablet, whose own answer to a long press is untried. |
| The view comes in no closer than it was. | Coming in never passes a limit, and neither it nor drawing back alters that limit. A view that hasn't drawn back doesn't come in. | That the limit is the view's earlier size, since a resize or a reload sets it. That the view does come in, how far, and when. |
| Clear asks first. | The step that clears the table only runs after a yes to a question. | That nothing else clears it. The question's words and focus, Cancel, the shortcuts, and another tab's change. |

The claims are in [app.stet](site/src/app.stet), [vane.stet](site/src/vane.stet), [strain.stet](site/src/strain.stet), [feather.stet](site/src/feather.stet), [preening.stet](site/src/preening.stet), [slip.stet](site/src/slip.stet), [design.stet](site/src/design.stet), [arrangement.stet](site/src/arrangement.stet), [fan.stet](site/src/fan.stet), [shopping.stet](site/src/shopping.stet), [gesture.stet](site/src/gesture.stet) with [jobs.stet](site/src/jobs.stet), [pointers.stet](site/src/pointers.stet), [framing.stet](site/src/framing.stet) and [pose.stet](site/src/pose.stet).

A saved design is checked each time that it's read: for the order of its barbs, a place for a hook between each two, the limit of 24, distinct ids, sizes that can be drawn, and an arrangement that has each feather once and every setting in range.

Stroking along a shaft toward its tip never harms that feather, and stroking backward along it never mends it. That's only tested, on generated curls and strokes in [grain.tests](site/src/grain.tests).

- A finger that follows a shaft toward the tip, within 10 units of it, ruffles no barb and opens no gap. One such stroke from base to tip leaves none of either. Backward, it ruffles once that's more than a slip, closes no gap and lays no barb flat.
- A finger that touches the shaft, within 26, takes the way to the tip from the stretch that it's on, for every barb that it touches. So does one that has run off an end, until another stretch is nearer. Further out on the vane, each barb goes by the place where it grows, so a stroke midway between the arms of a wide hairpin mends one and ruffles the other. A stroke across the shaft does nothing.
- Where a shaft crosses itself, doubles back to within 40 of itself, or hooks round by over 135 degrees within 40, the way to the tip is a guess, and the first point may not hold. The finger goes by the nearest stretch and any others within 15, so a stroke that strays or leaps may ruffle some barbs there. A finger that keeps right on the shaft, in steps of up to 8, still never harms it going up or mends it going down.

The rest is only tested too: how pace becomes softness, and that a trembling rest doesn't count, the fan's framing and its whirling, keeping feathers in sight, Undo, saving and the message about a design that can't be read, and the page itself, whose tests draw with a pointer and read pixels back from the canvas and from saved pictures. They see a whirl sweep the plumes back on the canvas, but the barbs' fluttering is only tested before it's painted. [One script](test/focus_rings.mjs) measures the focus rings, [one](test/colors.mjs) reads the colors of the dialogs and the messages, and [another](test/lost_release.mjs) sees that a stroke is kept if the page never hears the button being let go, as when a context menu opens. Two more [draw](test/unsteady_drawing.mjs) and [preen](test/unsteady_preening.mjs) with an unsteady hand, whose trembles and slips are emulated.

## The code

It's all in site/src, with each file's tests beside it. A tool works through many files, so the tests that try one on the page are in a file of its own, such as tool_draw.tests. The tests' helpers are hand, arranging, workbench and png, and proofs/ has what the prover saved from its longer searches.

| Part | Files |
|-|-|
| The rules | vane, strain, feather, shaft, stroke, tremble, pace, preening, grain, slip, design, arrangement, shopping, gesture, jobs, pointers |
| Shape and movement | posture, pose, motion, fan, whirl, layout, camera, framing |
| Painting | dye, paint, handle, sprite, scene, picture |
| State | studio for the design, and dancer for the fan |
| Views | app, top_bar, stage, label, dock, keys, presses, palms |
| The fan's panel | panel, settings, rows, buying |

Each feather is painted on a canvas of its own, and a slow device repaints fewer of them in each frame.

The page uses Stet's look, icons, tabs, dialog, toasts, tooltips, shortcuts, extra/undo, extra/sortable and extra/data_table. It leaves out extra/zoomable and extra/gestures, since a drag here has to draw and not pan, and the table fits itself to the window. It has no menus, since every tool, dye and tier fits in view. The panel isn't one of extra/panes, since a pane would resize the canvas, and so move the view of the table.
