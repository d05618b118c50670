# Reviews

The four bugs in these two reviews have since been fixed, and a hole now keeps 1 mm of paper with
every tool. The other questions for the owner are still open.

## 2027-01-09, at 07d4fd1

Two bugs, both in the page and neither in the rules. Games are written as they're saved.

### Bugs

1. **The table vanishes in a small window that's wider than it's tall.**
   - Input: open the page at 412 x 400, as in a phone's split screen. Or use 427 x 240 or 320 x 180,
     which are a window of 1280 x 720 zoomed to 300% and 400%.
   - Right answer: a table that can be seen and aimed on, even if the page has to scroll. It's the
     whole game, and at 400 x 412 it's 231 px wide.
   - What it did: the table is 3.5 px wide at 412 x 400, 18 px at 427 x 240, and 0 px at 320 x 180
     and 360 x 350. Shoot still works, unseen. At 412 x 400 a target's result hangs off the left of
     the screen, and covers some of the controls.
2. **A double click on a result's button also takes a shot, which can go into the saved flake.**
   - Input: with `plate-4-240` saved, open `/?dare=9.star-2-30` and match it. Double-click Grow your
     own, with up to 0.3 s between the clicks. A double tap does the same.
   - Right answer: free play opens with the flake as it was, 1 shot and 132 edges. The player only
     pressed a button, and never aimed.
   - What it did: it shot, and saved `plate-4-240_star-2-1800`, which has 168 edges. That stays
     until the player notices and presses Undo.
   - The other two buttons do it too. After `star-1-30` on First Frost, a double click on Try again
     spends the new attempt's only shot. After a match, one on Next target plays Crown, and records
     a star for it.

### For the owner to decide

README.md allows each of these, and each was seen.

- **With Every point, a hole can all but cut off its tip.** The page's opening shot, `star-4-75`, at
  9 cm leaves 0.001 mm of paper on each side of a hole. `needle-1-0` leaves under 0.2 mm at every size
  from 7 to 15 cm. Thread would tear straight out, and the only sign is "The narrowest place is
  0.00 mm". Should a hole keep some paper with every tool?
- **A second Start over loses a flake for good.** Sweep away a long game, click the table once, and
  press Start over to clear that shot. Undo then brings back only the one shot.
- **A save that can't be read is set aside without a word.** One bad shot in the swept-away flake,
  as in `…/hail-1-1`, also hides the good one on the table. The page opens as on a first visit.
- **A link in the first form that's cut short opens another target.** `/?dare=star-2-3` gives no warning.
- **Two tabs that shoot in the same instant lose one shot.** That took a timer, and happened 10 times in 10.
- **Sheets only fit one page with the usual margins.** On US Letter, margins of an inch make two pages
  of the 16 cm disc and of the 40 cm template. So does landscape, for the template.

### Tried, with nothing found

All but the first were on the built site, in Chromium.

- 576,960 shots of 12 bounces, on 320 flakes of up to 40 shots, half of them grown by aiming at
  multiples of 15°. No speck melted early, and each stopped at the edge that it's said to have struck.
- 160 pairs of downloads with holes on, from games of 1 to 99 shots, with every tool. A separate
  script checked the size, the limit, the holes' sides, that the cut and the notch unfold to the
  outline's file, and the dialog's figures and offer. Printing from a phone's screen keeps its scale.
- All twelve levels, with their hints. Links that are padded, escaped, doubled or garbled.
- Keys behind both dialogs, held keys, drags that leave the table, Back and Forward, another tab's
  change under an open pattern, and full storage.
- A flake of 99 shots loads in about half a second, and aiming on it keeps up.

### What's called proved

In a scratch copy, `stet prove` still passed with four slips at once: going back to free play saved
the attempt over the player's flake, a target used only its first shot, a pattern kept only its first
point, and holes were 0.5 mm. The program does none of these. README.md now says beside each rule
which part is only tested.

## 2027-01-09, a second review, at f560699

Two more small bugs, each under a setting of the browser's, and none in the rules. The code hasn't
changed since the review above, so its two bugs are still open.

### Bugs

1. **With Background graphics on, a folding sheet prints in a black frame.**
   - Input: with `star-2-30` saved, open Cutting pattern, and print with Chromium's Background
     graphics on and its usual margins. This was a PDF, made with `printBackground`.
   - Right answer: the sheet on white paper, as it is with that setting off. The downloaded sheet
     prints on white with it on, too.
   - What it did: all four margins are solid near-black (#121212), 1 cm wide, which is about a sixth
     of the page. It's so for the disc and the template, on A4 and US Letter. The scale is still true.
2. **In a high-contrast theme, every result shows three full stars, and so do levels never played.**
   - Input: turn on forced colors, as Windows' contrast themes do. This was Chromium's emulation,
     in both light and dark. On a first visit, open Targets and shoot `plate-1-30`.
   - Right answer: no stars, since a star takes a 50% match, and none on the levels not yet played.
   - What it did: "0% match" is under three solid stars, and the other eleven levels each show three.
     A level with one star looks just like one with none. Only the open level's own button is right.
     What's saved and what a screen reader is told are right too.

### For the owner to decide

Each was seen, and each could fairly be meant.

- **One click on Free play loses a dare's attempt and its link.** README.md says that attempts are
  short, but a dare can be long: one here had 46 shots. Targets then opens First Frost, and Back
  doesn't return to the dare. After a click on the Targets tab, the Left arrow does the same, though
  the player may only mean to aim.
- **After a click on Undo, Space undoes again.** Click Undo, adjust the aim with an arrow, and press
  Space to retake the shot. A second shot comes off instead, and the first one's aim is forgotten.
- **A pinch on the table shoots.** Two fingers, spread to zoom in on a phone, saved a new shot.
- **The guide can run off the screen.** After `star-1-3559`, line up `needle-11-961`. At 1280 x 800
  and at 390 x 800, its points spill past the window's edge and over some controls.

### Tried, with nothing found

All on the built site, in Chromium.

- Flakes grown until 1,500 random shots in a row sprouted nothing. The largest had 2,724 edges, where
  the 99 shots in test/printing.py make 1,068. Padded to 99 shots, it loads in under a second, and
  the dialog answers within 0.2 s. It opens as a dare, too.
- 2,380 patterns with holes, from 17 flakes, most of them grown out like that, at every size and with
  every tool. A separate script found the holes' place from the preview's outline, and agreed on all.
  In 491 the holes went further in, and in 11 there was no room.
- Printing from a scrolled dialog, with a toast or the storage notice showing, and with a very large
  font. Printing the downloaded sheets, which are one page with a bar of 50 mm.
- Blocked storage, a refused clipboard, and Dare a friend over plain HTTP.
- Double clicks that open or close a dialog, a click outside one, both mouse buttons at once, and
  Ctrl+Z with Caps Lock or a Cyrillic keyboard.
