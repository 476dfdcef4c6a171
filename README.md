# The Plume Brush

The Plume Brush is a web page on which a costume designer can sketch a feather fan. Each stroke that you draw grows into a feather with hundreds of barbs, which are its fine side branches. You can split them, ruffle them and zip them back together. Then you can gather your feathers into a fan, whirl it, and save a list of the feathers to buy.

## Make a fan

You need Stet, whose pages are experimental, and Node 22.15 or later. Start the page from this folder:

    stet run --watch

1. Open the address that it prints, http://127.0.0.1:8080. At a first visit, five sample feathers lie on the table.
2. Choose Ember, the fourth round dye. On the bare table at the far left, flick a straight line upward, nearly half as tall as the window. A sixth feather grows, and the label at the top right calls it a sleek quill.
3. Choose Preen, and drag down the new feather's shaft from its tip to its base. The barbs break into tufts, and the label counts the gaps.
4. Drag back up from the base to the tip. The barbs zip together, and the label says "0 gaps".
5. Press Fan, and your feathers gather into a fan of three tiers. Press Whirl to see it spin and flutter.
6. Scroll to the foot of the panel, and press "Save the list". You get plume-list.csv:

```
Count,Dye,Kind,Length (cm)
11,Flamingo,Ostrich plume,50
11,Swan,Soft feather,39
2,Blue jay,Sleek quill,30
3,Ember,Sleek quill,30
4,Peacock,Sleek quill,30
2,Pheasant,Sleek quill,30
```

The download button saves either view as a picture, and `?` lists the keyboard's shortcuts.

## What's proved, and what's only tested

**No real pen, tablet or phone has been tried.** The page has only run in Chromium, where pens, palms, trembles and slips were emulated. So a tablet's own answer to a long press is untried.

The proofs cover every input, but only of the rules behind the page. It's only tested that the page finds what's under the pointer, passes on what you chose, and then shows and saves the result. No proof rules out an error that stops a step partway.

| This is proved | This is only tested |
|-|-|
| Barbs keep their order, and no tool shifts one along the shaft. In any air, each is laid out once, in that order. | A later barb is drawn further up the shaft. |
| Each barb is in exactly one clump, which is hooked all the way through and isn't hooked to the next. Only neighbors can hook together. | The label's counts and chart are right. |
| As a feather grows or bends, a hook that can bear its strain holds. One that can't opens, unless an opening within seven barbs relieves it. That's an older gap, or else a new gap or down that's under at least as much strain. Each gap that opens is over seven barbs from every other, and none closes. | The strains follow from the shaft's shape, and Draw and Bend open gaps by those strains. |
| Preening keeps each feather's number of barbs, its shaft and its down. A step only changes the barbs that it finds within 26 units of the finger, those held back as a possible slip, and the hooks beside them. Mending a barb lays it flat and closes the gaps beside it. Ruffling one stands it up, and can only open its own hook. | A stroke toward the tip mends, a backward one ruffles the vane into tufts, and a slip does no harm. |
| Draw adds one feather at most, on top, with a shaft of 35 units or more. It changes nothing until the hand has been over 32 pixels from its press. | A longer stroke does grow a feather, its pace sets its softness, and a rest doesn't count. The page gives the right size for a pixel. |
| Split only opens hooks. Bend and Move change only the feather that's held, and keep its length. Bend keeps its base too, and Move its shape and its vanes. Pluck takes that feather and no other. | Split, Bend and Move do anything at all. |
| Copy adds exactly one feather, on top, and changes no other. That differs from the one that's held only in its dye, and in lying 40 units to the right. Copy is only refused on a full table, or ten million units from the middle. In a fan that you've arranged, the copy comes right after its original. | The copy is one Undo step and has its own dye's markings. The fan's ribs only rise for it if they must, and its other settings stay. |
| The table never holds over 24 feathers, and no two share an id. No tool makes a design that's beyond the limits that loading checks, since it skips a step that would. | The table takes a 24th feather, and a saved design reads back the same. |
| Every feather is in exactly one tier or aside. Arranging changes no feather, and Preen, Split, Bend and Move don't alter a fan that you've arranged. | Each control makes the right change, and each feather goes to the right place. |
| Each feather in a tier gets a rib, and none that's aside does. Every rib off the middle has its mirror image, and the ribs add up to the settings of the tiers in use. | Each feather gets its share of the ribs, at the right angles and lengths. |
| A setting takes just the values in its range, and changes no other setting. Moving a feather in the fan raises ribs only as far as it must, and never lowers them. | The panel reads what's typed and gives the range, and the automatic settings are right. |
| The list counts exactly the fan's ribs times the number of fans, for each dye, kind and length. | Like ribs share a row, the rows are in order, and the total and the file agree with them. |
| A touch that's down together with a pen is a palm until it lands afresh, and one that lands with no pen down isn't. A pen takes the canvas from a touch, and a palm never has it. | A palm then does nothing, anywhere on the page. |
| The view never comes in past its limit, and one that hasn't drawn back doesn't come in. | That limit is the view's earlier size, and the view moves when and as far as it should. |
| The step that clears the table only runs after a yes to a question. | Nothing else clears it, and the question behaves as its rule says. |

Everything else is only tested, including Undo, saving, whirling, the keyboard and the painting. The tests read pixels back from the canvas and from saved pictures, but the barbs' fluttering is only tested before it's painted.

## The rules

A *vane* is the row of barbs on one side of a shaft, and a *clump* is a run of barbs that are hooked together. A *gap* is a hook that has come apart, while *down* never had hooks. A *unit* is a length on the table, and is about a pixel on a laptop. A *pixel* is the window's, however far the view has drawn back.

### Barbs

The first four rules are [SPEC.md](SPEC.md)'s.

- **Barbs keep their order along the shaft, and each belongs to exactly one clump.**
- **Only neighboring barbs can hook together.**
- **A bend opens gaps where the strain is greatest,** on the outside of the curve, and they stay until they're preened. Any open gap slackens the seven hooks on each side, so a split or ruffled vane gains fewer, or none. Down takes the strain too, so a plume may bend with no gap.
- **Preening never changes the number of barbs.** Nor does it hook down together, so it smooths a plume but never turns it into a quill. Even a quill has a few small clumps of down at its base.
- **The label** counts the barbs, clumps and gaps of the feather that you point at, and charts its clumps.

### Drawing

- **Draw a shaft from base to tip,** in one of nine dyes. Choosing a dye chooses Draw, unless Copy is chosen.
- **A stroke has to be 70 units long, and it stops at 1,200.** It also has to get over 32 pixels from its press, and leave a shaft of 35 units once its shaking is smoothed away. Otherwise it grows nothing, leaves no Undo step and keeps Redo.
- **A quick stroke makes a sleek quill,** a slow one an ostrich plume, and one in between a soft feather.
- **A rest doesn't slow a stroke.** A hand is at rest if it stays within 3 pixels of a spot for 0.12 seconds or more, anywhere in the stroke. The shaft passes through the middle of its tremble, which can bend it enough to open a gap in a small view. A hand that keeps going slowly for about 30 pixels is creeping, and that time counts.

### Preening

- **Stroking toward the tip mends every feather under your finger, and stroking backward ruffles them.** The finger reaches 26 units, and a stroke across the shaft does nothing. Unless a shaft is knotted, following it within 10 units never harms that feather going up, or mends it going down, and one stroke from base to tip leaves no gap or ruffled barb.
- **The way to the tip is taken from the stretch of shaft that the finger touches,** or from an end that it has run off, until another stretch is nearer. Further out on the vane, each barb goes by the place where it grows. So a stroke midway between the arms of a wide hairpin mends one and ruffles the other.
- **A knotted shaft leaves that way in doubt.** That's one that crosses itself, doubles back to within 40 units of itself, or hooks round by over 135 degrees within 40. The finger goes by the nearest stretch and any others within 15, and does nothing where they run opposite ways. So some barbs may stay unmended there, and a stroke that strays or leaps may ruffle some. One that keeps right on the shaft, in steps of up to 8, never goes the wrong way.
- **A slip backward of up to 8 pixels ruffles nothing,** anywhere in a stroke. A longer one may ruffle, and one of 20 does, from where it began. Backward is measured along the shaft, and slips with little way made between them add up.

### The other tools

Each of these needs a feather under the pointer.

- **Split** opens gaps where you tap a vane or drag along it.
- **Bend** pulls a feather aside. Any drag reopens the gaps of a preened crook that's still tight, even a drag that eases it.
- **Move** lays a feather somewhere else, on top of the pile, and **Pluck** takes one away.
- **Copy** lays one copy of the uppermost feather under a press on top of the pile, 40 units to the right, in the chosen dye. It has the same shape, softness, barbs, gaps and ruffles, though its wisps stray in their own way. It's one Undo step, and the label turns to it until you point at another feather.

### The table

- **The table holds 24 feathers.** When it's full, Draw says so, and so does Copy if it's pressed on a feather.
- **The view draws back if none of a feather's barbs is in sight,** but never during a gesture. It then comes in again after each Undo, Redo, Clear, Move or Pluck, as close as shows every feather whole, but no closer than it was at first. A resize or a reload fits the view to the feathers, and one that's still drawn back can then come in to the usual size. But if a feather was only partly off the table, the view may stay far away until the next resize, even after Undo or Clear.
- **Undo keeps 200 steps.** Another tab's change ends them, even after a Clear.
- **Clear asks first,** says how many feathers would go, and gives Cancel the focus. Cancel or Escape keeps Redo, and confirming is one Undo step. A gesture that's under way is finished first, and shortcuts do nothing while it asks. If another tab changes the design meanwhile, the question closes and clears nothing.
- **The design is saved in your browser,** with its arrangement, and other tabs follow it. An older save with no arrangement opens as automatic.
- **If a saved design can't be read, the page says so and shows the samples.** That includes one that breaks a rule of the barbs, the table or the fan. The message stays until it's dismissed or the table is changed. Damage is only announced at the next load, but erasing the design takes it from an open page at once, with the message. A first visit has no message, and nor has a table that was saved empty, or erased while the page was closed.

### The fan

- **The fan repeats your feathers in three mirrored tiers,** called Back, Middle and Front. You can drag it, fling it or press Whirl. It shrinks to fit, and keeps clear of the panel, which is beside it, or below it in an upright window. Arrange folds the panel away and brings it back.
- **A feather's buttons** move it earlier or later, or send it last in another tier or Aside. Its handle takes it to any place, by a drag or by Space and the arrow keys. With every feather aside, there's nothing to whirl and no list to save.
- **The fan is automatic until you change it.** Plumes are then in Back, soft feathers in Middle and quills in Front, with the uppermost on the table first. Your first change keeps the rest as it stands, and each change is one Undo step. After that a drawn feather goes last in its kind's tier, a copy comes right after its original, and a plucked feather leaves. Automatic and Clear forget the arrangement, but plucking the last feather doesn't.
- **A tier's first feather takes the middle rib,** or the innermost pair if the count is even. The next ones take mirrored pairs outward, and then the order repeats. Ribs are evenly spaced, and a lone one stands upright. Their number rises if a feather that joins needs it to, and never falls by itself. An empty tier has none in the fan, but keeps its settings.
- **The list to buy has a row for each dye, kind and length.** The longest come first, and then they go alphabetically by dye, and by kind.
- **A typed value counts on Enter, or on leaving its field,** and the press that left the field still happens. Typing the value that's already there is no change, so the fan stays automatic. A value outside the table below is refused, and the page gives the range by the field. It gives it in a message too, for ten seconds or until that field is put right, even if the panel has gone.

| Setting | Whole numbers | When automatic |
|-|-|-|
| A tier's ribs | Up to 47. For k feathers at least 2k − 1, and for none at least 1 | 11, or as many as it needs |
| Its spread | 20° to 180°, between the outermost ribs | 150° |
| Its length | 15 to 90 cm | 50, 39 and 30 for the tiers in use, from the back, and 30 for an empty one |
| Fans | 1 to 99, which multiplies the list | 1 |

### Pointers and keys

- **The seven tools need a mouse, a pen or a finger.** The keyboard can choose a tool, undo, clear, save a picture, and arrange and whirl the fan, but it can't use a tool or choose the label's feather. Typing in a field sets off no shortcut. Tab shows the focus by a ring that crosses no text, and a shortcut after a stroke shows none.
- **A gesture is kept if the page never hears its release,** as when a context menu opens.
- **A pen outranks a touch.** When a pen comes down anywhere on the page, a touch loses its gesture, with no Undo step, or the fan or the row that it was dragging. A touch that has been down together with a pen is a palm. It does nothing more, even once the pen has lifted, and whatever has changed under it. A palm with no pen down acts as a finger, and one that's already scrolling the panel when the pen lands goes on.

## Working on the code

    stet prove            # proves the claims
    stet test --scripts   # runs the tests and the scripts in test/, which need Chromium
    stet release          # writes the site to site/dist

The code is in site/src. Each claim is beside the code that it's about, and proofs/ has what the prover saved from its longer searches.

| Part | Files |
|-|-|
| Feathers and designs | vane, strain, feather, shaft, design, arrangement, shopping, samples |
| The tools | gesture, with jobs for what each tool may do |
| Drawing | stroke for the path and its limits, tremble for the hand's steps, and pace for rests and softness |
| Preening | preening, with grain for the way to the tip, and slip |
| Pointers | presses from a press to its release, pointers for which one counts, and palms |
| Shape and movement | posture, pose, motion, fan, whirl, layout, camera, framing |
| Painting | dye, paint, handle, sprite, scene, picture |
| State | studio for the design, and dancer for the fan |
| Views | app, top_bar, stage, label, dock, keys, panel, settings, rows, buying |

A file's tests are beside it. A tool works through many files, so the tests that try one on the page have a file of their own, such as tool_copy.tests. The tests' helpers are hand, arranging, workbench and png. The scripts in [test/](test) do what a page test can't, such as hold a pen or measure a focus ring, and a palm's case goes in the palm_on script for the place where it lies.

Each feather is painted on a canvas of its own, and a slow device repaints fewer of them in each frame.

The page uses Stet's look, icons, tabs, dialog, toasts, tooltips, shortcuts, extra/undo, extra/sortable and extra/data_table. It leaves out extra/zoomable and extra/gestures, since a drag here has to draw and not pan, and the table fits itself to the window. It has no menus, since every tool, dye and tier fits in view. The panel lies over the canvas and isn't one of extra/panes, since a pane would resize the canvas, and so move the view of the table.
