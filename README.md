# Explain It Before Using It

A book outline that knows where each idea is introduced, and shows how far a section can move before
readers meet something unexplained. It's a web page with no server, written in Stet. Stet's pages are
experimental, and this one has only been tried in Chromium.

    stet run --watch    # serves the page, and prints its address
    stet test           # runs the tests
    stet prove          # proves the claims
    stet release        # writes the site to site/dist

## Using it

The page opens on a sample book, which has three problems to mend.

- **Click a section** to list the ideas that it introduces and relies on, or to mark its branch as
  optional reading. A green bar shows its room to move, and the panel says what stops it.
- **Type an idea's name,** and Enter, a comma or leaving the field adds that name. So does a pasted tab or
  line break. Quotation marks and semicolons are ordinary characters. To take a suggestion instead, click
  it, or go to it with the arrow keys and press Enter. A suggestion is shaded only when Enter would take
  it. Picking a section up adds the name first, and closing the section by Escape drops it.
- **Drag a section,** and its safe landing places light up. Drag sideways to nest it. You can also
  click its handle and then a place, or use the arrow keys and Enter. Escape puts it back.
- **Fold a branch** to see only what it needs from outside itself.
- **Each problem** says why it's one, and has a button that mends it. If a late introduction is part of
  a circle of needs, which no order can explain, its problem shows the shortest such circle.
- **If a name is half typed** when you press a problem's button or link, the name is added, and then the
  button does what it said. If its problem has gone, it does nothing more. If its move is no longer safe,
  nothing moves, and a message says so.
- **"Reorder…"** is beside each problem whose first introduction comes later. It shows two plans, which move
  the introduction earlier or the use later, along with whatever has to follow. Nothing changes until you
  press a plan's button, and one Undo takes it all back. If a plan leaves headings empty, its card has a
  tick box that names them, and they're removed unless you untick it.
- **Threads** in the margin join each use to its introduction. With more than 40 rows showing, only the
  dashed ones are drawn, and those that enter or leave the carried branch, or else the selected one.
- **Ideas** is an index of where each idea is introduced and used. Rename or merge them there. If that
  moves the rows, you still get the name or link that you pressed, and a double click selects that whole name.
- **Contents** has a prerequisite note for each chapter, to print or to copy as Markdown.
- **Book** starts your own, from nothing or from a pasted outline, and downloads or opens a copy.
  The browser keeps one book, and saves each change where a crash won't undo it. Undo lasts until the
  page is reloaded, or another tab changes the book. An outline that's been pasted or typed is kept
  until it's used.
- **Ctrl+Z** takes back typing in the field that has the cursor. If there's none, as when a name has just been
  entered or the book has changed since, it does what the Undo button does. In a title that's the whole spell
  of typing. Ctrl+Shift+Z and Ctrl+Y do the same for Redo. In a dialog, they never change the book.
- **If a change can't be saved,** a warning stays until one is, and the browser asks before you leave.
- **In a pasted outline,** end a section's line with "(optional)", in any capitals, to mark it as
  optional reading. "History (Optional)" becomes an optional section titled "History". The word
  anywhere else is only part of the title. Any kind of space can indent a line or follow its bullet,
  and a tab counts as four.
- **A pasted `#` heading is the book's title** if it's the first line and the outline's only `#` heading,
  and the next line is a `##` heading. Blank lines don't count. To keep such a heading as a chapter, put a
  "Title:" line above it.
- **Pasting drops bold marks and the outline's own numbers.** Each pair of `**` on a line goes, from
  the left, before the line is read. A list number, such as "1." or "12)", counts as a bullet. A title
  loses its first word if that's the very number that the page gives the section, with or without a
  final dot, and more words follow. "(optional)" isn't one of those words.

## Limits

- "Reorder…" tries only its two plans. If both are refused, some other order may still mend the problem.
- An idea with several introductions never counts in a circle, even if no order could explain its uses.
- In a pasted outline, an unpaired `**` stays, and so does all other markup.
- Any other number stays in a pasted title, and numbers never nest sections, since "3.5 mm cord" could
  be a title.
- A saved book that can't be read isn't offered as a download. There's a warning until the first change.
- Correcting a chip whose name has a comma splits it, so correct such a name in Ideas.
- Capitals never tell two ideas apart, and ß counts as ss. Invisible characters do tell them apart.
- A pasted list of ideas goes to the section just above it, is split at every comma, and has to be on its
  label's line.
- An indented `#` is still a heading, and "Copy as Markdown" isn't for pasting back.
- Escape doesn't cancel a rename in Ideas.
- "Room to move" may give the reason of a place further off than the nearest.
- Pressing "Optional reading" or a button below it adds a half-typed name first. If that moves the button,
  the press does nothing more. A tap on another row can be lost in the same way.

## The rules

1. A landing place is safe exactly when no reader would meet an unexplained use that they didn't meet
   unexplained before. A reader may skip any of the sections marked optional, each with its branch.
2. An idea introduced only in optional reading never satisfies a required section.
3. A chapter's prerequisites exclude whatever it explains in time itself.
4. A section never gains an idea that the author neither typed nor chose for it, by Ctrl+Z or otherwise.
5. A book spells each idea one way.
6. A problem's button never puts a section inside optional reading that it wasn't in.
7. After a plan, its problem is mended, and no reader meets an unexplained use that they didn't before.
8. A plan moves just what it listed, and puts nothing inside optional reading that it wasn't in.
9. A plan is never carried out on a book that has changed since it was shown.
10. A circle is reported only if no order could explain all of its uses.
11. A plan removes just the headings that its box named, and none if the box is unticked.
12. One Undo after a plan brings back the whole book as it was.
13. After a plan, every idea is still introduced and relied on by the same sections.
14. A button, a name or a link acts on what it showed when it was pressed, or on nothing.

SPEC.md leaves some things open, which were decided like this.

- An optional branch explains things only inside itself. It doesn't satisfy another optional branch,
  since a reader may choose one and skip the other.
- A section may rely on an idea that it introduces. A parent is read before its children.
- A new unexplained use makes a place unsafe, even if the move mends others. So does one that's already
  listed, if a new reader would meet it. The warning names it, and afterwards it counts as made worse.
- An unsafe move is allowed, with a warning, since it may be the first of several.
- A move into or out of optional reading can be safe. The page names the outermost optional branch that
  it leaves, and then the outermost that it joins: while you aim, beside a problem's button, and afterwards.
- For a late introduction, a problem's button makes the first of these moves that's safe and mends the
  problem, and otherwise offers "Introduce…". The introduction goes just before the use, or if it would
  join optional branches there, just before the outermost of them. Or else the use goes just after the
  introduction, unless it would join an optional branch there.
- "Make “History” required" is offered even if History has a problem of its own, which everyone then meets.
- An idea that a chapter explains too late is still a prerequisite. If nothing before the chapter
  explains it, the note says "not yet explained".
- Names that differ only in their capitals or spacing are the same idea, and any kind of space counts.
  The marks ', ’ and ‘ count as one, in suggestions and the index's search too. If an opened copy or a
  saved book has two spellings, both become the one that comes first, with no notice. Blank and repeated
  names are dropped.

### Plans

A section's *block* is the outermost optional branch around it that doesn't hold the problem's
introduction, or else its own branch.

| Plan | Starts with | Lands | For a use that would lose its explanation, it adds |
|-|-|-|-|
| Move the introduction earlier | the introduction's branch | just before the use's block, at its level | the branch of the first section that explains that use now |
| Move the use later | the use's block | just after the introduction's branch, at its level | the block of the section that has that use |

A plan grows in rounds, until one adds nothing. Its branches land side by side, in the book's order. One
that's inside another travels with it, and isn't listed. If several ideas bring a branch in during one
round, the list names that of the earliest use. A plan is refused for the first of these that applies.

1. It would land in optional reading that the use isn't in. The outermost is named.
2. Going earlier it would carry the use's section, or going later the introduction's.
3. It wouldn't mend the problem, or wouldn't be safe by rule 1. The problem's own use is named if it
   would remain, and otherwise the first that a new reader would meet unexplained.

If the book changes while the plans are showing, the dialog closes and says so. After a plan, whatever hid
its branches is unfolded, each keeps its own fold, and the first one's handle has the focus.

### Empty headings

A plan leaves a heading empty if it had sections inside it before, and has none afterwards, at any level,
optional or not. If removing one leaves its parent empty, the parent goes too. A heading that lists any idea,
introduced or relied on, isn't empty. It stays, with the headings around it, and the box doesn't name it.

Each card's box is ticked whenever the dialog opens. It gives today's numbers, in the book's order, and the
card's numbers for afterwards follow it. Removed headings don't count as moved.

### Circles

A section *needs* another if it relies on an idea that only that other one introduces. A problem's circle
begins with the problem's own idea. Among the shortest, it takes the earliest section at each step, and
then the first idea that the section lists.

## What's proved

A *branch* is a section with all that's inside it. A *reader* may skip any of the optional branches.

The proofs cover the page's calculations, for every book. Three gaps apply to all of them.

- They start from the book as it's recorded. That it records what you typed, pasted or clicked is only
  tested.
- They stop at the answer. That the page asks about the right book, shows the answer, puts it into words
  and does what a button says is only tested.
- They say that an answer is right, but not that there will be one. Only finding the room to move is proved
  not to stop with an error, unless sections nest more than 2^56 deep.

| About | Proved | Only tested |
|-|-|-|
| Problems (rule 2) | A use is a problem exactly when no introduction is sure to have been read by then. No reader meets anything else unexplained. A problem names the idea's first introduction, and calls it optional only if it is. | The order of the list. |
| Safe places (rule 1) | A place is safe exactly when no reader would meet a new unexplained use. After a safe move, a use that followed an introduction still follows one, and a book with no problems still has none. | Which problems a move is said to add, worsen or mend. |
| A problem's button (rules 1 and 6) | If it moves a section, the move is safe, and puts nothing inside optional reading that it wasn't in. | Whether it offers a move, which one, and that it mends the problem. All that "Introduce…" and "Make … required" do. They aren't checked for safety. |
| Plans (rules 7 and 8) | A plan that's offered mends its problem, and no reader meets a new unexplained use. It puts nothing inside optional reading that it wasn't in. Its branches land whole, side by side and in order. The move leaves the other sections' order, levels and ideas alone. | Whether a plan is offered or refused, and why. Which branches it takes, and where they land. That its card and its message describe it correctly. |
| Empty headings (rules 7, 11 and 13) | Just the headings that are picked for removal go, and none if you keep them. Each lists no idea, had sections inside it before the plan, and has none that stay. Every such heading is picked. No other section changes parent. Every idea is introduced and relied on by the same sections as before. The problem's section stays, its use is explained, and no reader meets a new unexplained use. | That the box names the headings that were picked, and that the card follows the box. That no moved section is removed. |
| Circles (rule 10) | Each section in a circle really needs the next, and the last needs the first. In any order of the sections, one of those uses would come before every introduction. | That every circle is noticed, and that the shortest is shown. How ties are settled. |
| Into and out of optional reading | If moving one branch takes it out of optional reading, or into it, the outermost such branch is found. Otherwise none is. | The same for a plan. |
| Moves | A branch lands whole and in order, at the place and level that were asked for. The other sections keep their order, levels, parents and ideas. | The place's name, such as "after Flour". |
| The places offered | Every place where a branch could go is offered once, unless a fold hides it. A folded branch offers one place inside itself, at its end. If you aim at a level that a gap doesn't have, you get the nearest. | Where the pointer and the arrow keys aim. |
| Room to move | The earliest and latest places are safe, and none beyond them is. The panel explains a limit by an unsafe place beyond it, unless the book ends there. It warns about the places in between exactly when one is unsafe. The green bar covers the branch, and just the sections that it could pass on the way to a safe place. | Which level is chosen at a limit, and which place beyond it. The bar beside a folded row. |
| Prerequisites (rule 3) | They're exactly the ideas that a branch uses without explaining them in time itself, once each. Someone who knows them can open the book there. One is set apart exactly when only the branch's optional parts need it. | Their order. |
| Where a prerequisite is explained | It's the first earlier introduction that's sure to have been read, so a chapter's note never cites optional reading. It's "not yet explained" exactly when the branch has a problem with that idea. | The section's number. |
| Spelling (rule 5, and part of rule 4) | No book spells an idea two ways, however it was opened or edited. Given a list of names, a section gets just those ideas, and no other section changes. Opening a book loses no idea, and adds none. | The rest of rule 4: that those names are the ones that you typed or chose. Which names count as one idea, which every claim in this row depends on. Which spelling wins, and that renaming loses no idea. |
| The outline | No edit skips a level, or gives two sections the same id. Deleting takes just one branch, and adding leaves the other sections as they were. A section is hidden exactly when it's inside a folded branch. | Where a new section goes. |

## What's checked as it runs

- A saved book or an opened copy is refused if it skips a level or repeats an id.
- A problem's move is judged again when its button is pressed, with any name that the press has added.
- A move is checked to fit the book just before it's made, and a plan when its card is drawn.
- Before a plan is offered, it's checked against rule 7, and for going inside optional reading. One that
  fails is refused. What's proved is that no bad plan passes, and not that a good one is found.
- Just before a plan is carried out, the saved book is read again, and must be the one that the plan was
  shown for (rule 9).
- Before the room to move is found, the book is checked to skip no level.

## What's only tested

Besides the gaps and the last column above:

- The threads and the index.
- That a plan is only carried out on an unchanged book (rule 9).
- Which suggestion is highlighted. That the pointer doesn't shade one was only checked by eye.
- That a half-typed idea is in the book before a drag's places are judged.
- That a button, a name or a link acts on what it showed (rule 14).
- Where a typed name ends, and how a pasted outline is read.
- Saving, undo (rule 12), Ctrl+Z, the focus and working in two tabs. A real crash was only tried by hand.

Each place is judged by checking the whole book as it would be after the move. With 300 sections, 60 of
them optional branches, picking one up took about half a second, in a browser with no GPU. With some 900
problems as well, it took one or two seconds.

With 300 sections, "Reorder…" opened in 0.2 to 0.4 seconds, even for a plan of 299 branches, and in 0.4 to
0.95 seconds with hundreds of problems listed. The extreme for circles is 299 problems that each show all
300 sections, which adds about 0.1 seconds to an edit. With 149 headings to remove it opened in 0.3 seconds,
and with 298 inside one another in 0.5. Ticking the box took under 0.05.

## The code

It's all in site/src. Start with outline.stet, reading.stet, moves.stet, new_readers.stet, room.stet,
prerequisites.stet and spelling.stet, which have the rules, and promises.stet, which says what must never
happen. plans.stet grows a plan, group_moves.stet makes its move, rearranged.stet judges that,
empty_headings.stet removes what it leaves empty, and circles.stet finds circles. desk.stet, carrying.stet,
reordering.stet and typing.stet hold the page's state, and app.stet puts the views together. A button whose
meaning a half-typed name could change is a `SteadyButton`.

The page uses Stet's look, icons, data table, combobox, dialogs, menus, tabs, toasts, tooltips,
shortcuts, file button, undo history and drag gesture. It leaves these parts:

- extra/tree_view and its `Movable` report a move only at the drop, so they can't light places during
  a drag. extra/sortable's lists don't nest. The outline uses the gesture that both are built on.
- The combobox's `MultiSelect` also ends a name at a semicolon, and reads quotation marks as quoting, with
  no way to turn that off. idea_field.stet draws the same chips, over the combobox's list.
- extra/panes fills the window and scrolls inside it. This page scrolls as a whole, and its side panel
  becomes a sheet on a phone. That isn't `dialog.Sheet`, since the outline has to stay usable.
