# Gauge Block Stacks

Before checking a micrometer, a technician builds stacks of gauge blocks, and waits for the warmth of
her hands to leave them. If two lengths need the same block, she has to rebuild and wait again. This
page chooses the blocks for all of her lengths at once, from one box, so that every stack can be built
together. If they don't all fit, it plans the job in several sittings.

The page runs in the browser, with no server. It's written in Stet, whose pages are experimental, and
it has been tried only in Chromium. To start it, run the first of these commands, and open the address
that it prints.

    stet run --watch    # serves the page
    stet prove          # proves its claims
    stet test --scripts # runs its tests
    stet release        # writes the site to site/dist

## One job, from start to end

A first visit shows some examples, with the metric box of 87 blocks and a limit of five to a stack.

1. Press **Clear the sheet**, type `7.7 50 2.125 2.375`, and press **Add**. Each length becomes a
   lettered sum.

       A            B            C            D
         1.2          50           1.005          ?
       + 6.5          --         + 1.120      -----
       -----          50         -------      2.375
         7.7                       2.125

   D has to wait, and is marked "Can’t be made". The page says "It needs 1.005, which stack C (2.125)
   holds."

2. Suppose that your 50 block is scratched. Press **50** in the box, and then **Strike out 50**. The
   page says "Stack B was rearranged."

       A            B            C            D
         1.2          20           1.005          ?
       + 6.5        + 30         + 1.120      -----
       -----        ----         -------      2.375
         7.7          50           2.125

3. D is offered 2.374 or 2.376, but you want 2.375 itself. So press **Build it in a new sitting**. The
   sheet now has A, B and C, and says "3 stacks to build." Build them, let them settle, check the
   micrometer, and take them apart.

4. Press the tab **Sitting 2**. The 1.005 is free again there, and the 50 is still struck out.

       D
         1.005
       + 1.370
       -------
         2.375

5. Press **Print** for a page of sums and blocks for each sitting.

## The rules, and how they're kept

Each rule is given once, under its subject, and is kept in one of three ways.

- A **proved** rule holds for every input. The proofs cover what's worked out, and not what's drawn.
  They don't say that the search finds anything, so that a stack, a plan or an offer is found when there
  is one is only tested.
- A **checked** rule is proved too, but only because the page checks it on every call. The search isn't
  proved, and just proposes blocks and sittings. If a check failed, the action would stop with an error
  and change nothing. That none ever does is only tested.
- Everything else is **only tested**. That includes all that the page draws and says, and that each
  control makes the choice that it names, in the sitting that's shown.

Keeping a stack means that it's still built, with its pinned blocks. Its other blocks may change, so pin
a stack once you've built it.

### The brief's rules

These come from [SPEC.md](SPEC.md), and hold in every sitting, including one that's loaded.

**Checked**

- Every built stack adds up exactly to its length, is within the limit, and has all its pinned blocks.
- No block is in a sitting's sums twice, and none there is struck out or missing from the box. That
  includes a waiting length's pins.

**Proved**

- A refused choice changes nothing, in any sitting.

### Typing lengths

Type your lengths with spaces or commas between them, and press a total to change one. A sheet holds 26
lengths. Each is under 10000, with up to six decimal places.

A comma with a digit straight after it could be a decimal mark. So it's refused, unless the figure
straight before it, with no space between, already has a decimal point or ends in its unit. Any other
comma separates lengths. So ",5", "2.5 ,5" and "10,20,30" are refused, while "10, 20", "17.6,15",
"40mm,50mm" and "40 mm,50 mm" are each two lengths. The message quotes the word that has the comma,
nothing changes, and your typing stays to be corrected. The rule is the same when you add lengths,
change one, or list a box's sizes. A point is always a decimal point, and never marks thousands, so
"1.000,5" is the two lengths 1 and 5. So is "1.000 5", though a certificate may print 1.0005 that way.

**Proved**

- If what you type is accepted, every figure in it is read exactly, and in order.
- Such a comma is refused when its figure has only digits before it, as in "2,5" or ",5".
- The figure that's written for a length stands for exactly that length, with or without the zeros that
  line it up.

**Only tested**

- A well-formed list or box is accepted, with every comma that the rule allows, and a mistake gets the
  right message.

### The box

Press a block in the box to strike it out, put it back, or pin it in a stack. "Change the box" offers
seven standard metric and inch sets, or you can list your own blocks at their nominal sizes.

**Proved**

- A box has from 1 to 200 blocks, and one of each size, so a pair of wear blocks can't be listed.
- It has just the rows that you typed, and a series runs from its first figure to its last by its step.

**Only tested**

- A box's listing in the editor reads back as that box.
- Unless you press Cancel, the editor asks before it discards what you've typed.

### Choices and refusals

Press a figure in a sum to pin that block, or the pin above a stack to keep the whole of it in place.
You can limit a stack to as few as 1 block, or allow it up to 10. The other stacks rearrange around each
choice, and the blocks that moved are highlighted.

A choice that would cost a stack, a pin or a strike is refused. You can then leave it, take an offer, or
go ahead anyway. A struck size stays struck in a new box that has it. A box that lacks it forgets the
strike, and a box in the other unit clears the lengths and the strikes, so those count as losses too.

**Proved**

- An accepted choice leaves the lengths, pins, strikes, limit and box just as you asked, though an added
  length may have to wait.
- It keeps every length, built stack, pin and strike that you didn't ask to give up. Whether it leaves
  your stacks built is checked on every call, and if it doesn't, it's refused.
- A refusal lists every stack, pin and strike that going ahead would cost. If the sheet would be
  cleared, it says that in place of the stacks and pins. It lists at least one loss, and none that
  wouldn't happen.
- "Go ahead anyway" does what you asked, and costs just what was listed.
- No offer in a refusal undoes the strike, limit or pin that you asked for.

**Checked**

- Taking an offer there costs nothing more, beyond what the offer itself gives up.
- The sheet that you go ahead with hasn't changed since the refusal.

**Only tested**

- The search finds an arrangement whenever there is one, and uses the fewest blocks, so a choice is
  refused, or a length waits, only when it has to. That's compared with trying every arrangement, on
  small boxes. With a real box, the search can run out, as [its limits](#limits-of-the-search) say.
- When lengths compete, a stack that's standing comes first, and then the one that was typed first.

### Waiting lengths

A length that can't be made waits on the sheet, and is built as soon as there's room. The page says
what's in its way, and offers the nearest shorter and longer lengths that the free blocks make, leaving
out any that its sitting already has. An offer uses only the free blocks, though moving other stacks
might allow a nearer length. A refusal gives the same advice, in the same words, about the sheet as
going ahead would leave it.

"It needs" is said of a held or struck block only when every way to make the length uses it. A way is
any stack from the whole box, held and struck blocks included, that has the length's pins and is within
the limit. If none is within the limit, the ways are those with the fewest blocks. The needed blocks
come first. The other held or struck blocks of one way follow in one sentence, which begins "One way
needs", or "One way also needs" after an "It needs". A block goes there too if the search runs out
before it can tell whether it's needed.

A waiting length's first offer is "Build it in sitting 2", for the earliest other sitting whose free
blocks make it with its pins. Failing that it's "Build it in a new sitting", if it can be made alone.
The reason and the other offers are about the length's own sitting.

**Proved**

- Only an offer of another length changes the length. An offer to put blocks back or to allow more of
  them keeps the pins too.
- An offer of another sitting is for that length, and never for the sitting where it waits.
- Once an offer is accepted, its stack is built. For an offer of another sitting, that's only tested.
- A stack that's blamed is another one in the same sitting, and holds the blocks that are named. A block
  that's said to be struck out really is.

**Only tested**

- With nominal sizes, no choice, move, repeat or plan leaves a length waiting that its pins and its
  sitting's free blocks make within the limit, however crowded the sheet. That's compared with a search
  that has no budget, on crowded sheets from a metric box of 104 and an inch box of 157.
- A waiting length gets a reason and an offer, every offer works, and no free blocks come closer than
  the first length that's offered.
- The blocks that a reason names are in the way as it says, and are all the held or struck ones of one
  way. That's compared with trying every stack on a small box, and so is which sitting is offered.
- An offer puts back no struck block that it could do without, unless that search runs out.

### Sittings

A sitting is the stacks that are built and settle together, and are then taken apart before the next.
So two sittings may use the same block. The page shows one sitting, and the box shows that one's
holders. With several, a tab for each has its letters, and says which are waiting. New lengths join the
one that's shown.

**Checked**

- The sittings share the box, the strikes, the limit and the 26 letters, and each length is in just one
  of them. A sitting is only empty if it's the only one.

**Proved**

- An emptied sitting goes, and the rest keep their order.
- Strikes, the limit, the box and "Clear the sheet" reach every sitting, even through an offer. So such
  a choice is refused for a loss in any of them.
- A sitting that a choice doesn't involve is exactly as it was.
- Planning aside, a length leaves its sitting only if you move it, remove it or clear the sheet. Taking
  an offer of another sitting is a move.

**Only tested**

- The sittings are numbered from 1. A refusal names the sitting of each loss by the number that it has
  now, though going ahead may empty one.
- When stacks change in a sitting that isn't shown, the page says which.
- When the sitting that's shown goes, the page shows the one that its length moved to, or else its
  neighbour. A reload shows sitting 1.

### Moving a length

The arrows above a length move it, with its pins, to another sitting or a new one. Both sittings are
then arranged. It goes after the lengths that are already there, and their stacks and pins come first.
So it takes a block that it has pinned from another stack only if that stack can be built without it,
and hasn't pinned it. A move that would cost its own stack or a pin is refused.

**Proved**

- A moved length keeps its letter, and every pin that a refusal didn't list as lost.
- The sitting that it joins keeps its own pins, even if you go ahead anyway.

**Checked**

- That sitting keeps its own stacks too.

**Only tested**

- A move is refused only when no arrangement has room for the stack and its pins. That's compared with
  trying every stack.
- The page stays on the sitting that's shown, unless that has gone.
- A refused move may offer the sitting that the length came from.

### Planning

"Plan the sittings" regroups the lengths when they don't fit one box.

**Proved**

- Nothing changes unless the plan is better. Fewer waiting lengths count first, then fewer sittings, and
  then fewer blocks.

**Checked**

- A plan keeps every length, letter, pin and built stack. The box, the strikes and the limit don't
  change.
- Built stacks that have pins stay in their sittings. That is, they're never parted, or brought together
  from different sittings, and their sittings keep their order.

**Only tested**

- A plan builds every length that could be made alone with its pins, in the fewest sittings, and then
  with the fewest blocks. That's compared with trying every grouping, for six lengths on a small box
  with strikes and pins.
- A length that can't be made even alone still waits, and adds no sitting unless its pins force one.
- The page then shows sitting 1, and says how many there are. If the search runs out, it takes the best
  plan that it found, and says so when fewer sittings might do. If it finds nothing better than your
  sheet, it says that.
- Either way, planning takes away the messages about earlier choices. It leaves the one under a list
  that wasn't added, since that typing is still to be corrected.

### Repeating a stack

When there are several sittings, each built stack has "Repeat in every sitting". That lets you see
whether the micrometer drifts between them. A repeat takes its blocks as a pin does, so a sitting where
they aren't free is arranged around them. If that would cost a stack or a pin in any sitting, the whole
repeat is refused.

Afterwards the repeats are ordinary lengths, and a sitting that's made later gets none until you repeat
the stack again. The page knows a repeat only by its length and blocks. So if you've rebuilt one from
other blocks, its sitting then gains another. Since a repeat pins a stack in each sitting, planning
won't merge those sittings while the pins stay.

**Proved**

- After a repeat, every sitting has that length in exactly the original's blocks, all pinned. No sitting
  comes or goes, no length moves, and no total changes. That holds if you go ahead anyway. An offer that
  you take in the refusal is your own choice, and may then move or change the one length that it names.
- A sitting that already has that stack, as the original's does, gains no length and loses nothing. The
  stack keeps its letter and place, and only its pins change.
- Each other sitting gains the length at its end, even if it has it in other blocks. Where the repeat's
  blocks were free, no other stack changes.
- Repeating a stack again at once isn't refused, and changes nothing.

**Only tested**

- A repeat is refused only when a pin is in its way, or no arrangement has room for it. That's compared
  with trying every stack.
- The refusal has the usual offers, except "Build it in a new sitting", since that sitting would lack
  the repeat. After you go ahead, a length that waits is offered a new sitting as usual.
- After any offer in the refusal, every sitting still has the repeat, and repeating it again changes
  nothing.
- The new repeats take the first free letters, in the order of the sittings. The page stays where it is,
  and names them and the stacks that were already there.
- If too few letters are left, or there's nothing to add or pin, the page says why. Nothing changes, and
  there's no step to undo.

### Undo

A choice, a move, a plan or a repeat is one step of Undo, and switching sittings is none. Undo is only
tested, and its keys are tried after every way of making a choice.

Ctrl+Z undoes a step and Ctrl+Shift+Z redoes it, or ⌘ in place of Ctrl. They do that in the field for
lengths too, while it's empty. When it has typing in it, or in any other text field, they edit only the
text. They don't reach the sheet behind a dialog.

Undo has two limits.

- It says little of a sitting that isn't shown. Undoing a pin or an added length there may give no
  message, and undoing a changed length says only that the stack was rearranged.
- A reload takes it away. "Clear the sheet" doesn't ask first, so a sheet that's cleared is then lost.

### Saving

The sheet is saved in the browser, with its sittings. Nothing is saved if the browser's storage is full
or blocked, and the page says so. A saved sheet is checked as it's loaded. If it breaks a rule, the page
says that it couldn't be read, and shows the examples.

**Proved,** on Stet's experimental model of a page

- The page saves only when it makes a change by the rules above, or on Undo or Redo.

**Only tested**

- A change starts from the sheet that you see, and what's saved is its result, even with two tabs open.
- A choice that's five seconds old outlasts a crash of the browser. That's tried by killing Chromium,
  and not by cutting the power.

A crash may cost the choices of its last five seconds, strikes included. On a sheet that takes seconds
to work out, count them from when the page shows the choice. After a crash, the page may show an older
sheet for a moment as it opens, and a choice that's made in that moment is made on that sheet.

### Sheets from earlier releases

These still open, which is only tested.

- A sheet that was saved before there were sittings opens as one.
- A release from before saves outlasted a crash keeps its sheet in another place. This one opens that
  sheet, but from your first choice on, the two go their own ways. So reload any tab that still has the
  earlier release.
- An earlier release may have left a length waiting that the free blocks make. Its sheet opens as it
  was, and that length is built at the next choice that involves its sitting. A repeat doesn't count
  unless it has to rearrange that sitting.

### Printing, high contrast and phones

In print, each of several sittings starts a page, headed as in "Sitting 1 of 2". It's tested that the
print styles give each sitting's unit, sums, reasons and box, have no controls, and fit the width of A4.
The Print button is tested as far as the call to the browser. No test sees a printout's colours, or
where its pages break, so that each sitting starts a page was checked by hand, in Chromium's PDF. After
many sums, a sitting's box may be printed on a page that doesn't name the sitting.

With a high-contrast theme, a struck block is crossed out, and one that moved has a dashed outline. It's
tested that each state of a block, a figure and a sitting's tab looks different in black and white, and
that a strike leaves the size clear. That's in Chromium's emulation of forced colours, light and dark.

On a phone, three messages at once can cover a refusal's buttons until they go. With the phone on its
side, a refusal's second loss may be out of sight, and the losses are only counted when there are three
or more.

## Limits of the search

- The search for ways to rearrange the stacks has a budget of steps, so that the page always answers.
  When the lengths compete for a box's longer blocks, it can run out with as few as five of them. A
  length that the free blocks don't make is then marked "No stack found" and not "Can't be made", and
  "Plan the sittings" may still fit it in. On such a sheet, the stacks may also have more blocks than
  they need, or a possible choice be refused. There's no "Search longer" button.
- Planning has a budget too, of a second or two on a desktop. A large job may be given a few more blocks
  than it needs, which the page doesn't mention, and planning again may then save some. Even six lengths
  may be given a sitting too many, though they fit one when they're typed in another order.
- With measured sizes, such as 1.00505, a choice may take several seconds, or the page may find no stack
  though the free blocks make one, even after planning. A size counts as measured if it has over five
  significant figures, unless they end in 25 or 75, as a sixty-fourth's do. A box of many irregular
  sizes, in no series, may have the same trouble. The search of the free blocks has over three times the
  steps that it needed to find a stack in any nominal box that was tried.

## The code

It's all in site/src. To follow a choice from a button to the saved sheet, start at `ask` in
[session.stet](site/src/session.stet).

| Files | What they have |
|-|-|
| length, block_set, stack, bench, job | The values, with the claims on figures, the box and sittings. A bench is one sitting |
| supply, completion, stock, budget | The search for one stack, around its pins, and the blocks and steps that it may use |
| sharing, shortage, arrange | The search for all of a sitting's stacks |
| choice, moves, repeats, losses | What a choice, a move or a repeat makes of each sitting, and what it costs |
| request | Making one in the whole job, or refusing it |
| plan, proposal, grouping | Taking a plan, proposing one, and the search for its sittings |
| meaning, guarantees | What each request and plan has to do, and what follows from that. Neither runs |
| obstacles, offers | Why a length waits, and the ways out |
| wording, news, repeat_wording | The words on the sheet and in a refusal, the messages, and all that's said of a repeat |
| session | What the controls do |
| saved, example | The job as the browser keeps it, and the one that a first visit shows |
| history, keys | Undo and Redo, and their keys |
| shown, place | The sitting that's shown, and finding it again after a change |
| messages | Showing the news in toasts that can be taken away |
| app, views/ | What's drawn, with each view's styles. The claims on saving are in app |

A file that has tests of its own has them beside it, under the same name, and the rest are tested
through their callers. Two sets span many files: random_sessions.tests makes long runs of random
requests, and waiting.tests looks for lengths that wait needlessly. What the tests share is in
helpers.tests and page_helpers.tests. The scripts in test/ drive the built page in Chromium, for what
those tests can't do to a browser.

The page uses Stet's look, icons, dialog, menus, tabs, toasts, tooltips, shortcuts and extra/undo. It
leaves extra/data_table, since neither a sum nor the box is a table of records to sort or filter. It
leaves combobox's MultiSelect, since the sums already show the lengths, and one length may be wanted
twice. It leaves extra/sortable, since a sitting's stacks have no order to choose, and with one sitting
in sight there's no second list to drag a length to.
