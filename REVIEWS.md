# Reviews

## 2027-01-09, of 91f249b

One bug was found. No wrong sheet, join, name or cover was seen.

### Bug: Open a copy promises that Undo will bring her book back, and it may not

- **Input.** From the sample, press Save a copy, and change the title to Mine. Open that copy. The
  question says "Until you leave this page, Undo will bring yours back." Press Replace my book. Then,
  without leaving the page, do either of these:
  1. Open the page in a second tab, and make any one change there, such as Put on the cover.
  2. Make 200 changes, such as pressing Surprise me. Each press of an arrow key on a dial counts too.
- **Right answer.** Undo leads back to Mine, or else she isn't told that it will. She gives up what may
  be her only copy on that promise, and README.md says that work isn't lost.
- **What it did.** After 1, Undo is off in the first tab. After 2, it goes back 200 steps and stops at
  the opened copy, though after 199 changes it does reach Mine. Either way there's no warning, and Mine
  is no longer in the browser's local storage. README.md says that another tab's change ends Undo, but
  the page doesn't, and neither mentions a limit of 200.

### For the owner to decide

Each of these was seen, and could be what you want.

- **A failed save is reported only once.** With the browser's storage full, the page says "Your changes
  couldn't be saved on this device." Once that's dismissed, the next change fails with no message.
  What wasn't saved is gone at a reload.
- **One press puts an unread book out of her reach.** With the message about it showing, press Put on the
  cover and then Undo. The sample is now her book, and Save the unread text has gone. The message does warn
  her first. The text stays in the browser's storage, but the page no longer offers it.
- **She can't choose the creature that's on the usual cover.** Turn to Bublebop, and the button reads
  On the cover and is off, as the ticket asks. Nothing was chosen, so dragging the hen to the end then
  makes the cover Bubbibop. To keep Bublebop, she has to put another creature there first.
- **A double-click on Take out of the book takes out two characters.** From the sample, the skeleton and
  the diver both go, with no message. It takes two Undos, before any reload, to get them back.
- **A crash can lose the choice of printer.** Choose both sides on the long edge, and kill the browser a
  second or two later. The book comes back, but the instructions for folding are the one-sided ones.

### What was tried

All of it was on the built page in Chromium, mostly by real mouse and key events. No printer, real phone
or other browser was tried.

- 376 random steps through books of every size from 2 to 12. After each, the cover and its name, the
  order of the one-sided sheets, the four joins and the room around every limb were checked. Undo and
  Redo were compared with a list of the books so far, and a copy was saved and opened every 25 steps.
- All twelve kinds at the ends of the dials, in borrowed hats and props. Also 32 odd names, a name typed
  through an input method, and the longest words in wide letters, emoji and Hebrew.
- Files that were empty, doubled, nested, 50 MB long or in UTF-16, or had a byte order mark, huge or
  negative ids, or a cover that was whole, partial or called for a stranger.
- Printing with a picker, a drag, a message or a question open, in dark mode, and with margins.
- Storage that's blocked, full or damaged, a crash just after a change, and tabs that were frozen or
  left and brought back. Those tabs caught up at once. Only a tab whose events were blocked by hand stayed
  behind, and it put a new octopus on the cover in place of the old one that it showed. That isn't counted.
- Two slips, planted in a scratch copy: leaving out a borrowed hat and prop, and changing a letter of a
  typed name before it's split. Every claim still proved, so README.md now calls those only tested.

## 2027-01-09, of 4196a31

A second review of the same code, which looked where the first didn't. Two more bugs were found, and
both are small. The one above is still open.

### Bug: Ctrl+Z puts one character's words into another's

- **Input.** From the sample, go to Make characters. In the skeleton's head words, select everything,
  press Backspace, and type Grandad Joe. Click Cluckledoo, and press Ctrl+Z.
- **Right answer.** The hen's words stay as they are, since she never touched them. The key should
  either bring back the skeleton's words or do nothing.
- **What it did.** The hen's words became "This terribly fussy henThis rattly old skeleton", and the
  skeleton kept Grandad Joe. That's saved, outlasts a reload, and is on the sheets. The page's own Undo
  mends it, if she presses that before a reload.
- **Also.** With Bubbleglug in place of the hen, the field shows both lines while the book keeps only
  the diver's, and Ctrl+Y then saves "This daring deep-sea diverGrandad JoeGrandad Joe". If she stays on
  the skeleton, and presses Undo and then Ctrl+Z, it gets its old line twice over. Ctrl+Z did no harm to
  another character when the first line had been typed over, added to, or deleted a letter at a time.

### Bug: in a book of two, Mix them up may never mix them

- **Input.** Take out all but Skelibop and Bubbleglug. In Flip through, press Match the head, and then
  press Mix them up twenty times.
- **Right answer.** Mixtures, as the button says. This book has six, and README.md allows a book of two.
- **What it did.** It showed Bubbleglug and Skelibop in turn, each of them whole, and never a mixture.
  Starting from Skeliglug, it only ever goes between that and Bubblebop.

### For the owner to decide

- **Scrolling by touch can turn a dial.** On a phone's screen, swipe upward from the right end of the
  Head dial's track. The page scrolls, and Head goes from 0 to 8 and is saved. Undo brings it back. That's
  how Chromium's sliders work, but there are nine of them to scroll past.
- **With high contrast turned on, the colors can't be told apart.** Every button under Color but the
  chosen one is an empty ring, with no name showing. The pictures and sheets keep their colors.

### What was tried

All of it was on the released page in Chromium. Touch, phone screens and high contrast were emulated.
Apart from what's above, none of it went wrong.

- The browser's own undo and redo keys in the words, the name and the title, and an input method that
  runs past the dedication's 40 letters.
- A book of twelve on screens from 320 pixels wide. A drag by touch, 30 moves by keyboard, and 30 drags
  by mouse in a row that wraps. Double-clicks in the gallery and the pickers.
- Each kind beside eleven characters that pull the common neck or waist to an extreme. Three sets of 24
  such pictures were looked at, and no limb or hat had come loose.
- Three earlier releases, built from the history. Their books opened in this one, and so did copies made
  from them, with old names such as Schwartzschmidtdoo. A tab that still ran one couldn't spoil the new
  book. The two later ones said that they couldn't save, but the first release's change went unseen.
- Names with each of 2,900 letters that have a case, typed and then retyped with their hyphens. Copies
  whose titles had slashes, control characters, half an emoji or 40 Chinese characters.
- Undo, Redo and Save a copy with the storage full. After a crash, the sample stood in for her book for
  under 0.1 s.
- PDFs of twelve characters from a phone's screen, which had 14 pages on A3, A4, A5, Letter and Legal.
  With the processor slowed six times, no step in that book took more than about a second.
