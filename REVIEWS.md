# Reviews

## 2027-01-08, of c7930cb

**No bug found.**

**Tried,** on the built page in Chromium:

- About 6,000 random steps on small and standard boxes, with 1,600 refusals among them. After each, a
  separate program checked the sums, pins, listed losses, offers, reasons and repeats. On small boxes
  it also tried every arrangement and every plan. None differed.
- 280 jobs of 4 to 12 lengths, each typed in three orders and planned. Where one order needed more
  sittings than another, the page had said that fewer might do.
- 26 lengths at a limit of 10, a box of 200, and a repeat in 12 sittings. Nothing took over a second
  and a half, except with measured sizes, which took up to 5.4 seconds a choice.
- Odd figures, double clicks, the keyboard, a phone, two tabs, full storage, Undo and the print styles.

**For the owner to decide.** Each starts from an empty sheet, with the 87 metric blocks and a limit of
5. The first three are gaps that README.md names.

1. **The search can run out on a small job,** costing her a wait that she didn't need. The page does
   say that it ran out.
   - Add "45.5 5.1 46.4 41.1 35.6". E is marked "No stack found", and its first offer is a new sitting.
     But "Plan the sittings" builds all five in one, from 20 blocks.
   - Add "44.5 57.3 43.4 96.2 51.1 31.7", and plan. It takes 2 sittings, even after planning again.
     Typed as "44.5 31.7 96.2 43.4 51.1 57.3", all six are built at once.
2. **A repeat can't be given to just a later sitting.** Add "2.125 2.375 25", take B's offer of a new
   sitting, and repeat C, which makes D = 5 + 20. Add 2.495 and plan, and the new sitting 3 has no
   repeat. Repeating C again is refused. Going ahead leaves two 25s in sitting 2, and D, which she
   knows as the repeat, is now 7 + 8 + 10. She has to remove D first, which the page doesn't suggest.
3. **"1.000,5" is added as the two lengths 1 and 5,** with no warning. So is "1.000 5", the way that a
   certificate may print 1.0005.
4. **Undo says little of a sitting that isn't shown.** Undoing a pin or an added length there gives no
   message. Undoing a change of D from 40 to 50 says only "Stack D was rearranged in sitting 2."
5. **"Clear the sheet" clears every sitting without asking,** and a reload then takes Undo away.
6. **On a phone, messages can hide a refusal's buttons.** At 375 by 667, add "2.125 2.375 25", take B's
   offer of a new sitting, and repeat C and then A, all within five seconds. Three messages cover "Go
   ahead anyway" and "Leave it as it was" until they go. One message doesn't.
