# Reviews

## 2027-01-08, of 49c36b2

Two bugs. I tried the built page in headless Chromium, with its emulated pen and touches, and no real device.

### Bugs, worst first

**1. A palm presses a button, and can undo a feather, if the pen closes a dialog or changes the view while the palm rests.** The window is 1280 by 800.

- Input: draw a sixth feather, and press Clear. While it asks, rest a touch outside the question, on the spot where Undo is. Tap Cancel with the pen, and then lift the touch.
- Right answer: 6 feathers, as with the pen alone. README.md says that a touch that has been down with a pen does nothing more, on a button too, and that Cancel changes nothing.
- What it did: the palm pressed Undo. There were 5 feathers, on the table and in the saved design, with no message. The next stroke took away Redo, so the sixth was gone for good.

These went wrong too, each time, whether the palm lifted at once or 1.5 seconds later:

| The palm rests on | The pen taps | What the palm did as it lifted |
|-|-|-|
| Undo's spot, while Clear asks | Clear, to confirm | Undid the Clear |
| Pluck's spot, while Clear asks | Cancel | Chose Pluck in place of Draw |
| Arrange, in the Fan view | Feathers | Chose Move |
| Whirl | Feathers | Chose Split |
| The foot of the panel, at (935, 753) | Feathers | Chose the Pheasant dye |
| Copy | Fan | Folded the panel away |

**2. A setting can be refused with no word of its range.**

- Input: in the samples' fan, type 48 in Back's Ribs. Without pressing Enter, tap the swan's Back button with a finger.
- Right answer: the swan moves, the ribs stay 11, and the page gives the range. README.md says that a value counts on leaving its field, and that the page gives the range for one that isn't allowed.
- What it did: the swan moved and the field went back to 11, but the range wasn't on the page in any frame. With a mouse there's none after the click either, nor if the field is left by pressing Feathers.

### For the owner to decide

- **Should Clear promise less, or Undo keep more?** The question says "You can undo this until the page is closed or reloaded". But after Clear, one stroke in another tab left nothing to undo. So did 200 more changes in the same tab, since Undo keeps 200 steps, which README.md doesn't say. Either way the cleared design was gone.
- **Should an open page keep its design when the saved one is erased?** With 6 feathers open, erasing the site's storage from another tab gave the samples and the message, with nothing to undo. The page had the only copy left. If the design is erased while the page is closed, the samples come with no message, as README.md says.
- **Should an open page say when the saved design is damaged?** It keeps its feathers and says nothing, and the next reload gives the samples and the message.

Two limits that you've already accepted are as README.md says. A palm with no pen plucked the flamingo. On a hairpin 24 wide, a stroke toward the tip that strayed 20 toward the other arm ruffled all 560 barbs.

### Tried, and sound

- About 580 random steps with all seven tools, the panel, Undo and Redo, up to a full table. I compared the tiers, the list to buy, Undo and Redo with a model of my own, and checked the proved rules on copies, roots, shredding and arranging against the saved design.
- Odd numbers in a field, a typed value left for a drag or a button, and Undo while a row is lifted by the keyboard.
- Drawing, Clear, Cancel and Undo with storage that's full, blocked or damaged. Two tabs, and a reload.
- A palm while the pen taps a row into place, and one that lands and lifts while the pen holds the question's Clear.
- Ruffling and mending hairpins 12, 30 and 60 wide, right along the shaft.
- 23 windows, from 320 by 568 to 1920 by 1080: every tool, dye and command is in sight, and the canvas is the same size in both views.
- The largest design, of 24 plumes, 13,440 barbs, 141 ribs and 99 fans. The list and its file gave 13,959, and the saved picture was whole, in under 6 seconds.
