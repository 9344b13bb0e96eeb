# Reviews

## 2027-01-08, of c7930cb

**No bug found.**

**Tried,** on the built page in Chromium:

- About 6,000 random steps on small and standard boxes, with 1,600 refusals among them. After each, a
  separate program checked the sums, pins, listed losses, offers, reasons and repeats. On small boxes
  it also tried every arrangement and every plan. None differed.
- 280 jobs of 4 to 12 lengths, each typed in three orders and planned. Where one order needed more
  sittings than another, the page had said that fewer might do.
- 26 lengths at a limit of 10, a box of 200, and a repeat in 12 sittings. Nothing took over a second
  and a half, except with measured sizes, which took up to 5.4 seconds a choice.
- Odd figures, double clicks, the keyboard, a phone, two tabs, full storage, Undo and the print styles.

**For the owner to decide.** Each starts from an empty sheet, with the 87 metric blocks and a limit of
5. The first three are gaps that README.md names.

1. **The search can run out on a small job,** costing her a wait that she didn't need. The page does
   say that it ran out.
   - Add "45.5 5.1 46.4 41.1 35.6". E is marked "No stack found", and its first offer is a new sitting.
     But "Plan the sittings" builds all five in one, from 20 blocks.
   - Add "44.5 57.3 43.4 96.2 51.1 31.7", and plan. It takes 2 sittings, even after planning again.
     Typed as "44.5 31.7 96.2 43.4 51.1 57.3", all six are built at once.
2. **A repeat can't be given to just a later sitting.** Add "2.125 2.375 25", take B's offer of a new
   sitting, and repeat C, which makes D = 5 + 20. Add 2.495 and plan, and the new sitting 3 has no
   repeat. Repeating C again is refused. Going ahead leaves two 25s in sitting 2, and D, which she
   knows as the repeat, is now 7 + 8 + 10. She has to remove D first, which the page doesn't suggest.
3. **"1.000,5" is added as the two lengths 1 and 5,** with no warning. So is "1.000 5", the way that a
   certificate may print 1.0005.
4. **Undo says little of a sitting that isn't shown.** Undoing a pin or an added length there gives no
   message. Undoing a change of D from 40 to 50 says only "Stack D was rearranged in sitting 2."
5. **"Clear the sheet" clears every sitting without asking,** and a reload then takes Undo away.
6. **On a phone, messages can hide a refusal's buttons.** At 375 by 667, add "2.125 2.375 25", take B's
   offer of a new sitting, and repeat C and then A, all within five seconds. Three messages cover "Go
   ahead anyway" and "Leave it as it was" until they go. One message doesn't.

## 2027-01-08, of ea740fd

**No bug found.** This review looked where the one above didn't.

**Tried,** on the built page in Chromium, with the seven standard boxes and six typed ones, such as an
inch set with sixty-fourths and a metric one with long blocks:

- About 1,000 jobs made from a known answer in one to three sittings. None that fits one sitting had a
  length marked "Can't be made". Five were planned with a sitting too many, and the page said each time
  that fewer might do.
- About 9,800 waiting lengths, at limits from 2 to 10, against an exact table of every sum. The nearest
  lengths, the counts of blocks, the offers of a new sitting and a sample of "It needs" were all right.
  Planning built every length that could be made alone.
- 300 sheets saved by two builds from before there were sittings. Each opened as it had been.
- Printouts as PDFs, a tab brought back by Back or woken after another had saved, blocked storage, a
  save cut short, a killed browser, columns pasted as from a spreadsheet, Escape and Ctrl+Z in menus and
  dialogs, forced colours, and a phone on its side. No other browser was tried.

**For the owner to decide,** besides the six above. Each starts from an empty sheet, with the 87 metric
blocks and a limit of 5. README.md names the gaps in 1 and 6.

1. **A crash can bring a struck block back, with no warning.** Add 50 and strike out 50, so that A is
   20 + 30. Kill the browser 30 seconds later, and open the page again. A is the 50 block once more.
2. **Ctrl+Z does nothing straight after "Clear the sheet" or adding a length by Enter,** though
   README.md says that it undoes a choice. The cursor is then in the empty field for lengths. The Undo
   button works, but she may take a cleared sheet for lost.
3. **In forced colours, as with a high-contrast theme, a struck block looks like a free one.** Strike
   out 50. The count says that a block is struck out, but nothing in the box shows which.
4. **On a phone on its side, a refusal can seem to cost one stack when it costs two.** At 667 by 375,
   add "2.125 17.6" and lower the limit to 1. Only A's loss is in sight, and B's has to be scrolled to.
   The losses are only counted when there are three or more. "Go ahead anyway" costs both.
5. **A sitting's box can be printed on a page that doesn't name the sitting.** Add "2.5 5.1 7.7 10.3 12.9
   15 17.6 20.2 22.8 25 2.125 2.375 0.1", plan, and print on A4. Page 2 has sitting 1's box alone,
   headed "Metric, 87 blocks". No sum was split between pages.
6. **A length can wait though the free blocks make it.** This was seen once in some 2,200 sheets, and
   never with a standard box. Add the rows "0.991 to 0.999 by 0.001" and "125 150 175 200 250 300 400
   500" to the box, strike out 1.07, 1.15 and 1.36, and allow 8 blocks. Add "87.72 102.03 106.23 87.69
   89.17 51.47 94.3 86.29 113.28 107.14 83.8 62.97 15.55 28.9 8.13 17.94 63.59 101.99 29.23 20.74 50.99
   1.52 89.59 40.59 35.69 85.46". P (17.94) is marked "No stack found", though eight free blocks make it.
