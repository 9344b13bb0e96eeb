# Gauge Block Stacks

A page that chooses gauge blocks for several test lengths at once, from one box, so that every stack
can be built together and left to settle. If they don't all fit, it plans the job in several sittings.
It runs in the browser, with no server.

It's written in Stet, whose pages are experimental, and has been tried only in Chromium.

    stet run --watch    # serves the page
    stet prove          # proves its claims
    stet test --scripts # runs its tests
    stet release        # writes the site to site/dist

## Using it

- **Type your lengths,** with spaces between them, or commas as below. Each becomes a lettered sum.
- **Press a block in the box** to strike it out, put it back, or pin it in a stack.
- **Press a figure in a sum** to pin that block, or the total to change the length. Once you've built
  a stack, the pin above it keeps the whole of it in place.
- **Limit the blocks per stack.** After any choice, the blocks that moved are highlighted.
- **With a high-contrast theme,** a struck block is crossed out, and one that moved has a dashed outline.
- **Change the box** to one of seven standard metric and inch sets, or list your own sizes. Unless you
  press Cancel, the editor asks before it discards what you've typed.
- **Plan the sittings** when the lengths don't fit one box, or move a length by the arrows above it.
- **Repeat a stack in every sitting,** to see whether the micrometer drifts between them.

**Commas.** A comma with a digit straight after it could be a decimal mark. So it's refused, unless the
figure straight before it, with no space between, already has a decimal point or ends in its unit. Any
other comma separates lengths. So ",5", "2.5 ,5" and "10,20,30" are refused, while "10, 20", "17.6,15",
"40mm,50mm" and "40 mm,50 mm" are each two lengths. The message quotes the word that has the comma,
nothing changes, and your typing stays to be corrected. The rule is the same when you add lengths,
change one, or list a box's sizes.

A length that can't be made waits on the sheet. The page says what's in its way, and offers the
nearest shorter and longer lengths that the free blocks make, leaving out any that its sitting already
has. It's built as soon as there's room. With nominal sizes, no choice leaves a length waiting that its
pins and its sitting's free blocks make within the limit, however crowded the sheet. A choice that
would cost a stack, a pin or a strike is refused, and you can then leave it, take an offer, or go ahead
anyway.

**"It needs"** is said of a held or struck block only when every way to make the length uses it. A way
is any stack from the whole box, held and struck blocks included, that has the length's pins and is
within the limit. If none is within the limit, the ways are those with the fewest blocks. The needed
blocks come first. The other held or struck blocks of one way follow in one sentence, which begins "One
way needs", or "One way also needs" after an "It needs". A block goes there too if the page can't tell
in time whether it's needed. A refusal uses the same words.

The sheet is saved in the browser and can be printed. A choice that's five seconds old outlasts a crash
of the browser.

Ctrl+Z undoes a choice and Ctrl+Shift+Z redoes it, or ⌘ in place of Ctrl. They do that in the field for
lengths too, while it's empty. When it has typing in it, or in any other text field, they edit only the
text. They don't reach the sheet behind a dialog.

### Sittings

A sitting is the stacks that are built and settle together, and are then taken apart before the next.
Each length is in one. They share the box, the strikes, the limit and the 26 letters. The rules above
hold within each, but two sittings may use the same block. An emptied sitting goes, unless it's the only
one, and the rest keep their order, numbered from 1.

- **The page shows one sitting,** and the box shows that one's holders. With several, a tab for each has
  its letters, and says which are waiting. New lengths join the one that's shown. "Clear the sheet"
  clears them all.
- **"Plan the sittings"** builds every length that could be made alone with its pins, in the fewest
  sittings, and then with the fewest blocks. Lengths keep their letters and pins, and a built stack with
  a pin stays in its sitting. A length that can't be made even alone still waits, and adds no sitting
  unless its pins force one. The page then shows sitting 1, and says how many there are. If the search
  runs out, it takes the best plan that it found, and says so when fewer sittings might do. If it finds
  nothing better than your sheet, nothing changes, and it says that. Either way, it takes away the
  messages about earlier choices.
- **A length moves with its pins,** to another sitting or a new one, and both are then arranged. The
  stacks and pins that are already there come first, so a move that would cost its own stack or a pin is
  refused. The page stays on the sitting that's shown, unless that has gone.
- **A waiting length's first offer** is "Build it in sitting 2", for the earliest other sitting whose
  free blocks make it with its pins. Failing that it's "Build it in a new sitting", if it can be made
  alone. A refusal has this offer too, for a stack that would be lost. The reason and the other offers
  are about the length's own sitting.
- **"Repeat in every sitting"** is on each built stack when there are several. A sitting that already has
  that length in exactly those blocks gains nothing, and its stack keeps its letter and place. Each other
  sitting gains the length at its end, in the very same blocks, even if it has it in others. All of those
  blocks are pinned, in the original too. The new repeats take the first free letters, in the order of
  the sittings. The page stays where it is, and names them and the stacks that were already there. If
  too few letters are left, or there's nothing to add or pin, nothing changes, and it says why. Otherwise
  a repeat is one step of Undo, moves no length and changes no total. Afterwards they're ordinary
  lengths, and a sitting that's made later gets none until you repeat the stack again.
- **A repeat takes its blocks as a pin does.** Where they're free, no other stack changes. Otherwise that
  sitting is arranged around them, and if that would cost a stack or a pin in any sitting, the whole
  repeat is refused. Going ahead anyway makes it in every sitting. The refusal has the usual offers,
  except "Build it in a new sitting", since that sitting would lack the repeat.
- **Strikes, the limit and the box reach every sitting.** Such a choice is refused if it would cost a
  stack or a pin in any, and the refusal lists them all with their sittings. When stacks change in a
  sitting that isn't shown, the page says which. Any other choice but planning and clearing leaves the
  sittings that it doesn't involve exactly as they were.
- **A length changes sitting** only when you plan, move it or take that offer. A plan or a move is one
  step of Undo, and switching is none.
- **In print,** each of several sittings starts a page, headed as in "Sitting 1 of 2", with its own sums
  and box. Sittings are saved, and a sheet that was saved before there were any opens as one.

## The rules, and how they're kept

### Proved

Three things apply to all of these rules:

- **Keeping a stack means that it's still built,** with its pinned blocks. Its other blocks may change,
  so pin a stack once you've built it.
- **The proofs don't say that the search finds anything.** That a stack, a plan or an offer is found
  when there is one is only tested.
- **They cover what's worked out, and not what's drawn.** That the page shows it rightly, and that each
  control makes the choice that it names, is only tested.

**Of every sitting that the page can hold,** including one that's loaded
([bench.stet](site/src/bench.stet), [block_set.stet](site/src/block_set.stet),
[job.stet](site/src/job.stet)):

- Every built stack adds up exactly to its length, is within the limit, and has all its pinned blocks.
- No block is in its sums twice, and none there is struck out or missing from the box. That includes a
  waiting length's pins.
- The box has from 1 to 200 blocks, and one of each size.
- It has the same box, strikes and limit as the other sittings, and shares no letter with them. It's
  only empty if it's the only one.

**Of making a choice, a move or a repeat** ([request.stet](site/src/request.stet), in the terms of
[meaning.stet](site/src/meaning.stet)):

- An accepted choice leaves the lengths, pins, strikes, limit and box just as you asked, though an
  added length may have to wait.
- It keeps every length, built stack, pin and strike that you didn't ask to give up.
- Strikes, the limit, the box and clearing reach every sitting, even through an offer. A sitting that a
  choice doesn't involve is exactly as it was. An emptied one goes, and the rest keep their order.
- Planning aside, a length leaves its sitting only if you move it, remove it or clear the sheet.
- A moved length keeps its letter, and every pin that a refusal didn't list as lost. The sitting that it
  joins keeps its own stacks and pins, even if you go ahead anyway.
- After a repeat, every sitting has that length in exactly the original's blocks, all pinned. No sitting
  comes or goes, no length moves, and no total changes. That holds if you go ahead anyway, but an offer
  that you take in the refusal may then move or change a length.
- A sitting that already has that stack, as the original's does, gains no length and loses nothing, and
  only that stack's pins change. A repeat changes no other stack in a sitting where its blocks were free.
- Repeating a stack again at once isn't refused, and changes nothing. If you took an offer in the first
  one's refusal, that's only tested.

**Of refusals** (the same files, and [losses.stet](site/src/losses.stet)):

- A refused choice changes nothing, in any sitting.
- A refusal lists every stack, pin and strike that going ahead would cost. If the sheet would be
  cleared, it says that in place of the stacks and pins. It lists at least one loss, and none that
  wouldn't happen.
- "Go ahead anyway" does what you asked, and costs just what was listed.
- Taking an offer there costs nothing more, beyond what the offer itself gives up. No offer undoes the
  strike, limit or pin that you asked for.

**Of planning** ([plan.stet](site/src/plan.stet)):

- It keeps every length, letter, pin and built stack. The box, the strikes and the limit don't change.
- Built stacks that have pins are never parted, or brought together from different sittings. Their
  sittings keep their order.
- Nothing changes unless the plan is better. Fewer waiting lengths count first, then fewer sittings,
  and then fewer blocks.

**Of advice** ([offers.stet](site/src/offers.stet), [obstacles.stet](site/src/obstacles.stet)). In a
refusal, it's about the sheet as going ahead would leave it.

- Only an offer of another length changes the length. An offer to put blocks back or to allow more of
  them keeps the pins too.
- An offer of another sitting is for that length, and never for the sitting where it waits.
- Once an offer is accepted, its stack is built. For an offer of another sitting, that's only tested.
- A stack that's blamed is another one in the same sitting, and holds the blocks that are named. A block
  that's said to be struck out really is. That those blocks are in the way is only tested.

**Of figures** ([length.stet](site/src/length.stet), [block_set.stet](site/src/block_set.stet)):

- If what you type is accepted, every figure in it is read exactly, and in order. That it's accepted
  whenever it should be is only tested.
- A box has just the rows that you typed, and a series runs from its first figure to its last by its
  step.
- A comma with a digit straight after it is refused when its figure has only digits before it, as in
  "2,5" or ",5".
- The figure that's written for a length stands for exactly that length, with or without the zeros that
  line it up.

**Of saving** ([app.stet](site/src/app.stet)), which rests on Stet's experimental model of a page:

- The page saves only when it makes a change by the rules above, or on Undo or Redo. That the change
  starts from the sheet you see, and that what's saved is its result, is only tested.

### Checked as the page runs

The search isn't proved, and only proposes blocks and sittings. So these of the rules above hold because
its answer is **checked on every call**:

- The rules of a sitting, apart from the box's own.
- That a move keeps the stacks of the sitting that it joins.
- That a plan loses nothing, and leaves pinned stacks where they were.
- That an offer taken in a refusal costs nothing more, and that the sheet hasn't changed since the
  refusal.

If one of those checks failed, the action would stop with an error, and change nothing. That none ever
does is only tested. Whether a choice leaves your stacks built is checked on every call too, and if it
doesn't, the choice is refused.

A saved sheet is checked as it's loaded. If it breaks a rule, the page says that it couldn't be read,
and shows the examples.

### Only tested

- The search finds an arrangement whenever there is one, and uses the fewest blocks, so a choice is
  refused, or a length waits, only when it has to. That's compared with trying every arrangement, on
  small boxes. With a real box, rearranging and planning can both run out, as the limits below say.
- With nominal sizes, no choice, move, repeat or plan leaves a length waiting that the free blocks make.
  That's compared with a search that has no budget, on crowded sheets from a metric box of 104 and an
  inch box of 157.
- A plan builds every length that can be made alone, in the fewest sittings and then the fewest blocks.
  That's compared with trying every grouping, for six lengths on a small box with strikes and pins.
- A move is refused only when no arrangement has room for the stack and its pins, and the sitting that's
  offered is the earliest whose free blocks make the length. Both are compared with trying every stack.
- A repeat is refused only when a pin is in its way or no arrangement has room for it. That's compared
  with trying every stack. Every sitting still has it after any offer in its refusal.
- Which letters the repeats get, that the page declines when there are too few, and that it makes no
  step of Undo when there's nothing to add or pin.
- A waiting length gets a reason and an offer, every offer works, and no free blocks come closer than
  the first length that's offered.
- There's no way to make a length without a block that "It needs", and the blocks that a reason names
  are all the held or struck ones of one way. That's compared with trying every stack, on a small box.
- An offer puts back no struck block that it could do without, unless that search runs out.
- A well-formed list or box is accepted, with every comma that the rule allows. A mistake gets the right
  message, and a box's listing in the editor reads back as that box.
- Each control makes the choice that it names, in the sitting that's shown.
- Which sitting is shown, the number that a sitting is given, what the page says has changed, and that
  planning takes the earlier messages away.
- All that the page draws, such as which figure goes where, and the words of a refusal or an offer.
- Saving, opening an older sheet, Undo, two tabs at once, and keeping what's typed in the box's editor.
- The keys for Undo and Redo work after every way of making a choice.
- A choice outlasts a crash. That's tried by killing Chromium five seconds later, and not by cutting the
  power.
- In forced colours, light and dark, each state of a block, a figure and a sitting's tab looks different
  in black and white, and a strike leaves the size clear. That's in Chromium's emulation of them.
- With its print styles, the page has each sitting's unit, sums, reasons and box, has no controls, and
  fits the width of A4. The Print button is tested as far as the call to the browser.

No test sees a printout's colours, or where its pages break. That each sitting starts a page was checked
by hand, in Chromium's PDF.

## Limits, and what the brief left open

- The search for ways to rearrange the stacks has a budget of steps, so that the page always answers.
  When the lengths compete for a box's longer blocks, it can run out with as few as five of them. A length
  that the free blocks don't make is then marked "No stack found" and not "Can't be made", and "Plan the
  sittings" may still fit it in. On such a sheet, the stacks may also have more blocks than they need, or
  a possible choice be refused. There's no "Search longer" button.
- Planning has a budget too, of a second or two on a desktop. A large job may be given a few more blocks
  than it needs, which the page doesn't mention, and planning again may then save some. Even six lengths
  may be given a sitting too many, and the page then says that fewer might do.
- Blocks are listed at their nominal sizes. With measured ones, such as 1.00505, the page may be slow, or
  find no stack though the free blocks make one, even after planning. A size counts as measured if it has
  over five significant figures, unless they end in 25 or 75, as a sixty-fourth's do. A box of many
  irregular sizes, in no series, may have the same trouble. The search of the free blocks has over three
  times the steps that it needed to find a stack in any nominal box that was tried.
- An earlier release may have left a length waiting that the free blocks make. Its sheet opens as it was,
  and that length is built at the next choice that involves its sitting. A repeat doesn't count unless it
  has to rearrange that sitting.
- A box has one block of each size, so a pair of wear blocks can't be listed.
- When lengths compete, a stack that's standing comes first, and then the one that was typed first. A
  length that's moved goes after those that are already there.
- A moved length takes a pinned block from a stack that's already there only if that stack can be built
  without it, and hasn't pinned it. Otherwise it's the moved length that loses the pin.
- When the sitting that's shown goes, the page shows the one that its length moved to, or else its
  neighbour. A reload shows sitting 1.
- A refusal gives sittings the numbers that they have now, though going ahead may empty one. A refused
  move may offer the sitting that the length came from.
- The page knows a repeat only by its length and blocks. So one that you've since rebuilt from other
  blocks is an ordinary length, and its sitting gains another if you repeat the stack again.
- A repeat pins a stack in each sitting, so planning won't merge those sittings while the pins stay.
- An offer that's taken with a refused repeat is your own choice, and moves or changes the one length
  that it names. After going ahead, a length that waits is offered a new sitting as usual.
- Planning leaves the message under a list that wasn't added, since that typing is still to be corrected.
- A release from before saves outlasted a crash keeps its sheet in another place. This one opens that
  sheet, but from your first choice on, the two go their own ways. So reload any tab that still has the
  earlier release.
- An offer uses only the free blocks, though moving other stacks might allow a nearer length.
- A sheet holds 26 lengths, a stack 10 blocks, and a box 200.
- A length is under 10000, with up to six decimal places. A point is always a decimal point, and never
  marks thousands, so "1.000,5" is the two lengths 1 and 5.
- A struck size stays struck in a new box that has it, and is forgotten in one that doesn't. A box in
  the other unit clears the lengths and the strikes. The page asks before it loses any of them.
- A crash may cost the choices of its last five seconds, strikes included. On a sheet that takes seconds
  to work out, count them from when the page shows the choice. After a crash, the page may show an older
  sheet for a moment as it opens, and a choice that's made in that moment is made on that sheet. Nothing
  is saved if the browser's storage is full or blocked, and the page says so.

## The code

It's all in site/src, with each file's tests beside it. The scripts in test/ drive the built page in
Chromium, for what those tests can't do to a browser.

| Files | What they have |
|-|-|
| length, block_set, stack, bench, job | The values, and the rules that they keep. A bench is one sitting |
| supply, sharing, shortage, budget | The search for one stack, and for several at once |
| choice, moves, repeats, arrange, losses | What a choice, a move or a repeat makes of one sitting |
| request | Making it in all of them, or refusing it |
| plan, grouping | Planning the sittings, and the search for them |
| meaning | What each choice, move, repeat and plan has to do, which only the proofs use |
| obstacles, offers, news, wording | What the page has to say |
| messages | Showing it in toasts that can be taken away |
| session, place, keys | The state, the sitting that's shown, saving, and Undo with its keys |
| app, views/ | What's drawn, with each view's styles |

The page uses Stet's look, icons, dialog, menus, tabs, toasts, tooltips, shortcuts and extra/undo. It
leaves extra/data_table, since neither a sum nor the box is a table of records to sort or filter. It
leaves combobox's MultiSelect, since the sums already show the lengths, and one length may be wanted
twice. It leaves extra/sortable, since a sitting's stacks have no order to choose, and with one sitting
in sight there's no second list to drag a length to.
