# Gauge Block Stacks

A page that chooses gauge blocks for several test lengths at once, from one box, so that every stack
can be built together and left to settle. It runs in the browser, with no server.

It's written in Stet, whose pages are experimental, and has been tried only in Chromium.

    stet run --watch    # serves the page
    stet prove          # proves its claims
    stet test           # runs its tests
    stet release        # writes the site to site/dist

## Using it

- **Type your lengths,** with spaces or commas between them. Each becomes a lettered sum.
- **Press a block in the box** to strike it out, put it back, or pin it in a stack.
- **Press a figure in a sum** to pin that block, or the total to change the length. Once you've built
  a stack, the pin above it keeps the whole of it in place.
- **Limit the blocks per stack.** After any choice, the blocks that moved are highlighted.
- **Change the box** to one of seven standard metric and inch sets, or list your own sizes.

A length that can't be made waits on the sheet. The page says what's in its way, and offers the
nearest shorter and longer lengths that the free blocks make, leaving out any that you already have.
It's built as soon as there's room. A choice that would cost a stack or a pin is refused, and you can
then leave it, take an offer, or go ahead anyway.

The sheet is saved in the browser and can be printed. Ctrl+Z or ⌘Z undoes a choice.

## The rules, and how they're kept

These are **proved** of every bench that the page can hold ([bench.stet](site/src/bench.stet)):

- Every stack adds up exactly to its length. Lengths are whole numbers of millionths.
- No block is used twice, in one stack or in two.
- No stack has a block that's struck out, or that isn't in the box.
- No stack is over the limit, and each has all of its pinned blocks.

These are **proved** of the function that makes or refuses a choice
([choice.stet](site/src/choice.stet)):

- A refused choice changes nothing.
- An accepted choice loses no length, stack or pin, except where it removes, replaces, resizes or
  unpins that very one.
- An accepted strike or limit takes effect. A block stays struck until it's put back or the box is
  changed.

The search itself isn't proved. The bench's rules, and the rule that nothing is lost, hold because
its answer is **checked on every call**. An answer that broke the bench's rules would stop that one
action with an error, and change nothing. "Go ahead anyway" keeps the bench's rules, and gives up just
what the refusal listed, which is only tested.

These are **only tested** too:

- The search finds an arrangement whenever there is one, and uses the fewest blocks, so a choice is
  refused only when it has to be. That's compared with trying every arrangement, on small boxes.
- The reasons are right, every offer works, and no free blocks come closer than the first offer.
- Adding, resizing, pinning and changing the box do what was asked.
- Lengths are read and shown exactly.
- All that the page draws, and saving, Undo, and two tabs at once.

Printing has no test.

## Limits, and what the brief left open

- The search has a budget of steps, so that the page always answers. When the lengths need nearly all
  that a box has, it can run out. The length is then marked "No stack found" and not "Can't be made".
  On a crowded sheet, the stacks may also have more blocks than they need.
- When lengths compete, a stack that's standing comes first, and then the one that was typed first.
- A waiting length may have several ways to be made. The page names what's in the way of one of them.
- A sheet holds 26 lengths, a stack 10 blocks, and a box 200, with one of each size. So a pair of wear
  blocks has to be left out, and taken off the lengths by hand.
- A length is under 10000, with up to six decimal places. "2,5" is refused, since it could be one
  length or two.
- A struck size stays struck in a new box that has it. A box in the other unit clears the lengths and
  the strikes.

## The code

It's all in site/src, with each file's tests beside it.

| Files | What they have |
|-|-|
| length, block_set, stack, bench | The values, and the rules that they keep |
| supply, sharing, shortage, budget | The search for one stack, and for several at once |
| choice, arrange, losses | Making a choice, or refusing it |
| obstacles, offers, news, wording | What the page has to say |
| session | The state, saving and Undo |
| app, views/ | What's drawn, with each view's styles |

The page uses Stet's look, icons, dialog, menus, toasts, tooltips, shortcuts and extra/undo. It leaves
extra/data_table, since neither a sum nor the box is a table of records to sort or filter. It leaves
combobox's MultiSelect, since the sums already show the lengths, and one length may be wanted twice.
It leaves extra/sortable, since the stacks are built together and have no order to choose.
