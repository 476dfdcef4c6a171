# Reviews

The four bugs below have since been fixed, and README.md gives the owner's answers to the questions.

## 2027-01-08, of 49c36b2

Two bugs. I tried the built page in headless Chromium, with its emulated pen and touches, and no real device.

### Bugs, worst first

**1. A palm presses a button, and can undo a feather, if the pen closes a dialog or changes the view while the palm rests.** The window is 1280 by 800.

- Input: draw a sixth feather, and press Clear. While it asks, rest a touch outside the question, on the spot where Undo is. Tap Cancel with the pen, and then lift the touch.
- Right answer: 6 feathers, as with the pen alone. README.md says that a touch that has been down with a pen does nothing more, on a button too, and that Cancel changes nothing.
- What it did: the palm pressed Undo. There were 5 feathers, on the table and in the saved design, with no message. The next stroke took away Redo, so the sixth was gone for good.

These went wrong too, each time, whether the palm lifted at once or 1.5 seconds later:

| The palm rests on | The pen taps | What the palm did as it lifted |
|-|-|-|
| Undo's spot, while Clear asks | Clear, to confirm | Undid the Clear |
| Pluck's spot, while Clear asks | Cancel | Chose Pluck in place of Draw |
| Arrange, in the Fan view | Feathers | Chose Move |
| Whirl | Feathers | Chose Split |
| The foot of the panel, at (935, 753) | Feathers | Chose the Pheasant dye |
| Copy | Fan | Folded the panel away |

**2. A setting can be refused with no word of its range.**

- Input: in the samples' fan, type 48 in Back's Ribs. Without pressing Enter, tap the swan's Back button with a finger.
- Right answer: the swan moves, the ribs stay 11, and the page gives the range. README.md says that a value counts on leaving its field, and that the page gives the range for one that isn't allowed.
- What it did: the swan moved and the field went back to 11, but the range wasn't on the page in any frame. With a mouse there's none after the click either, nor if the field is left by pressing Feathers.

### For the owner to decide

- **Should Clear promise less, or Undo keep more?** The question says "You can undo this until the page is closed or reloaded". But after Clear, one stroke in another tab left nothing to undo. So did 200 more changes in the same tab, since Undo keeps 200 steps, which README.md doesn't say. Either way the cleared design was gone.
- **Should an open page keep its design when the saved one is erased?** With 6 feathers open, erasing the site's storage from another tab gave the samples and the message, with nothing to undo. The page had the only copy left. If the design is erased while the page is closed, the samples come with no message, as README.md says.
- **Should an open page say when the saved design is damaged?** It keeps its feathers and says nothing, and the next reload gives the samples and the message.

Two limits that you've already accepted are as README.md says. A palm with no pen plucked the flamingo. On a hairpin 24 wide, a stroke toward the tip that strayed 20 toward the other arm ruffled all 560 barbs.

### Tried, and sound

- About 580 random steps with all seven tools, the panel, Undo and Redo, up to a full table. I compared the tiers, the list to buy, Undo and Redo with a model of my own, and checked the proved rules on copies, roots, shredding and arranging against the saved design.
- Odd numbers in a field, a typed value left for a drag or a button, and Undo while a row is lifted by the keyboard.
- Drawing, Clear, Cancel and Undo with storage that's full, blocked or damaged. Two tabs, and a reload.
- A palm while the pen taps a row into place, and one that lands and lifts while the pen holds the question's Clear.
- Ruffling and mending hairpins 12, 30 and 60 wide, right along the shaft.
- 23 windows, from 320 by 568 to 1920 by 1080: every tool, dye and command is in sight, and the canvas is the same size in both views.
- The largest design, of 24 plumes, 13,440 barbs, 141 ribs and 99 fans. The list and its file gave 13,959, and the saved picture was whole, in under 6 seconds.

## 2027-01-08, a second review, of 6ee655c

Two more bugs, both in Draw. The code is the same as above, so that review's bugs are still open. I tried the built page in headless Chromium, with its emulated pen and touches, and no real device. Places are pixels of the window, and each case starts from the five samples.

### Bugs, worst first

**3. A rest turns a quick stroke into a soft feather, if the hand trembles by a pixel.** The window is a phone's, 390 by 844.

- Input: with a finger, draw from (200, 650) to (200, 500) in a quarter of a second. Rest there for a second before lifting, while the touch flickers between x = 200 and x = 201, moving ten times.
- Right answer: a sleek quill of 16 clumps and no gaps, as when the finger is perfectly still. README.md says that a rest doesn't slow a stroke.
- What it did: it grew a soft feather of about 160 clumps, with a gap. That went in Middle in place of Front, so the fan changed too. No tool can turn it into a quill.

At 1280 by 800, a pen's quick stroke from (100, 600) to (100, 200) went soft in the same way, with a tremor of 2 pixels, 20 times in the second. A tremor of 1 did no harm there.

**4. A shake on the spot grows a feather.** The window is 390 by 844.

- Input: with Draw, shake a finger between (200, 620) and (210, 620), 20 moves in 1.6 seconds. That's under 2 mm on a phone.
- Right answer: 5 feathers. README.md says that a shake on the spot grows nothing.
- What it did: it grew and saved a sixth, of 200 barbs and 6 gaps, and took away Redo. A shake 16 wide grew a burst of 252 barbs with next to no shaft to be seen, labeled "Sleek quill".

A shake 8 wide grew nothing. At 1280 by 800, one 20 wide grew nothing, and one 30 wide grew a feather.

### For the owner to decide

- **Should Preen forgive a finger that slips as it lifts?** At 390 by 844, I stroked the peacock toward its tip, from (175, 492) to (168, 351), and slipped back 3 pixels. That ruffled 63 barbs and opened 12 gaps in a feather that had none. A slip of 2 did nothing. At 1280 by 800 it took 7.
- **Should a resize or a reload leave the view far away?** At 1280 by 800, Move the peacock from (585, 640) to (585, 250), and narrow the window by 10 pixels. The view shrinks to 46%, and stays there after Undo has put the samples back. After Redo and a reload, it stays there even once the table is cleared. Another resize cures it. README.md allows this, but it's much like the fault that you reported about the view.
- **Should straightening a feather open gaps?** Preen the jay until it has none, and then with Bend drag it from (268, 277) to (298, 227), which eases its curve from 54° to 36°. It has 5 gaps again. So it does after a nudge of 3 pixels.

### Tried, and sound

- 40 random curled feathers, and 280 strokes on them with Bend, Preen and Split. I checked where gaps open against the strains, worked out apart from the page, and the label's counts and chart against the saved vanes. No tool moved a root, or changed the down or a shaft's length or base.
- Preening each sample to its tip and beyond, without harm to its neighbors. Quick and slow strokes on a processor slowed six times.
- A ring, a spiral, a hairpin, a tiny plume and a stroke that leaves the canvas: on the table, in its saved picture and in the fan. At rest the fan is whole and clear of the panel. In a whirl its tips just pass under a phone's panel, or off a laptop's canvas.
- Shortcuts, a second finger and the right button in the middle of a stroke. Double clicks on Undo, Clear and a row's buttons. A row's drag that's cut short by Escape, by F or by another tab plucking that feather.
- A typed value that's left for Save the list, Undo, Redo, Automatic or Arrange. A list of 24 rows for 99 fans, which adds up in three window sizes.
- Coming back to the page by the browser's Back, after another tab's change, and with full storage. A frozen tab, and a second tab that changes nothing.
- High contrast, and shrinking the window to a pixel and back.
