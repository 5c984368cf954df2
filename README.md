# Explain It Before Using It

A book outline that knows where each idea is introduced, and shows how far a section can move before
readers meet something unexplained. It's a web page with no server, written in Stet. Stet's pages are
experimental, and this one has only been tried in Chromium.

    stet run --watch    # serves the page, and prints its address
    stet test           # runs the tests
    stet prove          # proves the claims
    stet release        # writes the site to site/dist

## A question for the owner

Should a heading that lists ideas of its own ever count as empty? For now it does, and it's removed with
its ideas, unless that would break rule 7 or undo what the plan mends (see "Empty headings"). So one can go
that only relies on ideas, or whose idea is unused, is explained elsewhere, or still comes too late to help.

## Using it

The page opens on a sample book, which has three problems to mend.

- **Click a section** to list the ideas that it introduces and relies on, or to mark its branch as
  optional reading. A green bar shows its room to move, and the panel says what stops it.
- **Type an idea's name,** and Enter, a comma or leaving the field adds that name. To take a
  suggestion instead, click it, or go to it with the arrow keys and press Enter. A suggestion is
  shaded only when Enter would take it. Picking a section up adds the name first, and closing the
  section by Escape drops it.
- **Drag a section,** and its safe landing places light up. Drag sideways to nest it. You can also
  click its handle and then a place, or use the arrow keys and Enter. Escape puts it back.
- **Fold a branch** to see only what it needs from outside itself.
- **Each problem** says why it's one, and has a button that mends it. If a late introduction is part of
  a circle of needs, which no order can explain, its problem shows the shortest such circle.
- **"Reorder…"** is beside each problem whose first introduction comes later. It shows two plans, which move
  the introduction earlier or the use later, along with whatever has to follow. Nothing changes until you
  press a plan's button, and one Undo takes it all back. If a plan leaves headings empty, its card has a
  tick box that names them, and they're removed unless you untick it.
- **Threads** in the margin join each use to its introduction. With more than 40 rows showing, only the
  dashed ones are drawn, and those that enter or leave the carried branch, or else the selected one.
- **Ideas** is an index of where each idea is introduced and used. Rename or merge them there.
- **Contents** has a prerequisite note for each chapter, to print or to copy as Markdown.
- **Book** starts your own, from nothing or from a pasted outline, and downloads or opens a copy.
  The browser keeps one book, and saves each change where a crash won't undo it. Undo lasts until the
  page is reloaded, or another tab changes the book. An outline that's been pasted or typed is kept
  until it's used.
- **If a change can't be saved,** a warning stays until one is, and the browser asks before you leave.
- **In a pasted outline,** end a section's line with "(optional)", in any capitals, to mark it as
  optional reading. "History (Optional)" becomes an optional section titled "History". The word
  anywhere else is only part of the title. Any kind of space can indent a line or follow its bullet,
  and a tab counts as four.
- **Pasting drops bold marks and the outline's own numbers.** Each pair of `**` on a line goes, from
  the left, before the line is read. A list number, such as "1." or "12)", counts as a bullet. A title
  loses its first word if that's the very number that the page gives the section, with or without a
  final dot, and more words follow. "(optional)" isn't one of those words.

## Limits

- "Reorder…" tries only its two plans. If both are refused, some other order may still mend the problem.
- An idea with several introductions never counts in a circle, even if no order could explain its uses.
- In a pasted outline, an unpaired `**` stays, and so does all other markup.
- Any other number stays in a pasted title, and numbers never nest sections, since "3.5 mm cord" could
  be a title.
- A saved book that can't be read isn't offered as a download. There's a warning until the first change.
- Correcting a chip whose name has a comma splits it, so correct such a name in Ideas.

## The rules

1. A landing place is safe exactly when no reader would meet an unexplained use that they didn't meet
   unexplained before. A reader may skip any of the sections marked optional, each with its branch.
2. An idea introduced only in optional reading never satisfies a required section.
3. A chapter's prerequisites exclude whatever it explains in time itself.
4. A section never gains an idea that the author neither typed nor chose.
5. A book spells each idea one way.
6. A problem's button never puts a section inside optional reading that it wasn't in.
7. After a plan, its problem is mended, and no reader meets an unexplained use that they didn't before.
8. A plan moves just what it listed, and puts nothing inside optional reading that it wasn't in.
9. A plan is never carried out on a book that has changed since it was shown.
10. A circle is reported only if no order could explain all of its uses.
11. A plan removes just the headings that its box named, and none if the box is unticked.
12. One Undo after a plan brings back the whole book as it was.

SPEC.md leaves some things open, which were decided like this.

- An optional branch explains things only inside itself. It doesn't satisfy another optional branch,
  since a reader may choose one and skip the other.
- A section may rely on an idea that it introduces. A parent is read before its children.
- A new unexplained use makes a place unsafe, even if the move mends others. So does one that's already
  listed, if a new reader would meet it. The warning names it, and afterwards it counts as made worse.
- An unsafe move is allowed, with a warning, since it may be the first of several.
- A move into or out of optional reading can be safe. The page names the outermost optional branch that
  it leaves, and then the outermost that it joins: while you aim, beside a problem's button, and afterwards.
- For a late introduction, a problem's button makes the first of these moves that's safe and mends the
  problem, and otherwise offers "Introduce…". The introduction goes just before the use, or if it would
  join optional branches there, just before the outermost of them. Or else the use goes just after the
  introduction, unless it would join an optional branch there.
- "Make “History” required" is offered even if History has a problem of its own, which everyone then meets.
- An idea that a chapter explains too late is still a prerequisite. If nothing before the chapter
  explains it, the note says "not yet explained".
- Names that differ only in their capitals or spacing are the same idea, and any kind of space counts.
  The marks ', ’ and ‘ count as one, in suggestions and the index's search too. If an opened copy or a
  saved book has two spellings, both become the one that comes first, with no notice. Blank and repeated
  names are dropped.

### Plans

A section's *block* is the outermost optional branch around it that doesn't hold the problem's
introduction, or else its own branch.

| Plan | Starts with | Lands | For a use that would lose its explanation, it adds |
|-|-|-|-|
| Move the introduction earlier | the introduction's branch | just before the use's block, at its level | the branch of the first section that explains that use now |
| Move the use later | the use's block | just after the introduction's branch, at its level | the block of the section that has that use |

A plan grows in rounds, until one adds nothing. Its branches land side by side, in the book's order. One
that's inside another travels with it, and isn't listed. If several ideas bring a branch in during one
round, the list names that of the earliest use. A plan is refused for the first of these that applies.

1. It would land in optional reading that the use isn't in. The outermost is named.
2. Going earlier it would carry the use's section, or going later the introduction's.
3. It wouldn't mend the problem, or wouldn't be safe by rule 1. The problem's own use is named if it
   would remain, and otherwise the first that a new reader would meet unexplained.

If the book changes while the plans are showing, the dialog closes and says so. After a plan, whatever hid
its branches is unfolded, each keeps its own fold, and the first one's handle has the focus.

### Empty headings

A plan leaves a heading empty if it had sections inside it before, and has none afterwards, at any level,
optional or not. If removing one leaves its parent empty, the parent goes too. Rule 7 comes first, so two
kinds of heading stay, along with those around them, and the box doesn't name them.

- One that some reader needs: without it they'd meet a use unexplained, which the move alone leaves
  explained for them. Headings are tried from the end of the book, so of two that would do, the first stays.
- The section that has the plan's own problem, since deleting a use doesn't mend it.

Each card's box is ticked whenever the dialog opens. It gives today's numbers, in the book's order, and the
card's numbers for afterwards follow it. Removed headings don't count as moved, and a problem that only
goes because its heading does isn't counted as mended.

### Circles

A section *needs* another if it relies on an idea that only that other one introduces. A problem's circle
begins with the problem's own idea. Among the shortest, it takes the earliest section at each step, and
then the first idea that the section lists.

## What's proved

These hold for every book, whenever the call returns. They're about values, and no claim says what the
page draws.

| About | Proved | Where the proof stops, and tests take over |
|-|-|-|
| Problems (rule 2) | The uses that are found are exactly those with no introduction in time. Whichever optional branches a reader skips, they meet nothing else unexplained. A problem's cause names the first introduction, and calls it optional only if it is. | Their order. Which sections get the optional mark, from the switch or from a pasted line. |
| Safe places (rule 1) | A place is judged safe exactly when no reader, whatever they skip, would meet an unexplained use that they didn't meet unexplained before. A safe move leaves an introduction ahead of each use that had one, optional or not. A book with no problems has none after a safe move. | Which uses a move is said to break, worsen or mend. |
| A problem's button (rules 1 and 6) | A move that it offers is safe, and puts no section inside an optional branch that it wasn't in. | Whether it offers a move, which one, and that it mends the problem. The buttons that move nothing. |
| Plans (rules 7 and 8) | After a plan that's offered, its problem is mended, and no reader, whatever they skip, meets an unexplained use that they didn't before. It puts no section inside an optional branch that it wasn't in. Its branches land whole, side by side and in order, and the move leaves the other sections their order, depths and contents. | Whether a plan is offered or refused, and why. Which branches it gathers, and which section they land beside. The numbers, ideas, optional branches and counts in its list and its message. |
| Empty headings (rules 7 and 11) | Keeping them gives just the moved book. Removing them gives that book less exactly the headings that are reported. Each had sections inside it before, and none that stays was inside it after the move. What stays is inside just what it was. The problem's section stays, its use is explained, and no reader meets an unexplained use that they didn't before, or wouldn't after the move alone. No emptied heading that introduces nothing is left, but for the problem's own section. | That a heading which introduces something goes whenever no reader needs it, and which of two stays. That no moved section is removed. The box's words, and that the card's numbers and its button follow the box. |
| Circles (rule 10) | Each step of a circle that's found is a real need, and the last leads back to the first. In any order of the sections, one of its uses would come before every introduction. | That a circle is found whenever there is one, that it's the shortest, and the ties. |
| Into and out of optional reading | The branch that's found is the outermost optional one that the move leaves, or joins, and none is found only if there's none. | The two sentences, and their order. The branch that's named for a plan. |
| Moves | The branch lands whole and in order, at the gap and depth that were named. The other sections keep their order, depths and contents. Only the branch's head changes parent. | The place's name, such as "after Flour". |
| The places offered | Every place that the outline allows is listed once. Those at the top, or just under a visible row and at most one level inside it, are offered. An aim takes the nearest depth in its gap. | Turning the pointer and the arrow keys into an aim. |
| Room to move | Both limits are safe, and no safe place lies beyond them. What's said to be in the way is an unsafe place past the limit, and there's none only at an end of the book. The warning about places in between is given exactly when one is unsafe. The bar spans the branch, and just the sections that it can safely pass. | Which depth is chosen at a limit, and which place past it. The bar beside a folded row. |
| Prerequisites (rule 3) | They're exactly the ideas that a branch uses without explaining them in time itself, once each. Someone who knows them can open the book there. One is set apart exactly when only the branch's optional parts need it. | Their order, and putting them into a note's words. |
| Citations | Each is of the first earlier section that's sure to have been read, so a chapter's note never cites optional reading. An idea has none exactly when the branch has a problem with it. | The section's number. |
| Spelling (rules 4 and 5) | No book has two spellings of an idea, however it was opened or edited. Setting a section's ideas gives it just those that were named, and changes no other section. Mending an opened book's spellings leaves each section just the ideas that it named. | Which names count as alike, since the claims and the code share `tidy` and `key_of`. Which spelling wins, and that renaming loses no idea. Which names a field passes on. |
| The outline | No edit skips a level, or gives two sections the same id. Deleting takes just one branch, and adding leaves the other sections as they were. A section has a row exactly when it isn't inside a folded branch. | Where a new section goes. |

Finding the room to move, which judges every place, is also proved not to panic, unless a depth passes
2^56. That isn't proved of the rest of the page.

## What's checked as it runs

- A saved book or an opened copy is refused if it skips a level or repeats an id.
- A move is checked to fit the book just before it's made, and a plan when its card is drawn.
- Each plan is checked against rule 7, and for optional reading that it would join, before it's offered.
  One that fails is refused. What's proved is that those checks let nothing through.
- The saved book is read again and compared with the one that a plan was shown for, just before the plan
  is carried out (rule 9).
- The room is found from a copy of the book without its titles, which is checked to skip no level.

## What's only tested

Besides the table's last column:

- That the page passes those functions the right book and rows, draws their answers, and makes the move
  that was aimed at.
- The threads and the index.
- That a plan's button carries out the plan that's listed, and only on an unchanged book (rule 9).
- Which suggestion is highlighted. That the pointer doesn't shade one was only checked by eye.
- That a half-typed idea is in the book before a drag's places are judged.
- Pasting, saving, undo (rule 12), the focus and working in two tabs. A real crash was only tried by hand.

Each place is judged by checking the whole book as it would be after the move. With 300 sections, 60 of
them optional branches, picking one up took about half a second, in a browser with no GPU. With some 900
problems as well, it took one or two seconds.

With 300 sections, "Reorder…" opened in 0.2 to 0.4 seconds, even for a plan of 299 branches, and in 0.4 to
0.95 seconds with hundreds of problems listed. The extreme for circles is 299 problems that each show all
300 sections, which adds about 0.1 seconds to an edit. With 149 headings to remove it opened in 0.3 seconds,
and with 298 inside one another in 0.5. Ticking the box took under 0.05.

## The code

It's all in site/src. Start with outline.stet, reading.stet, moves.stet, new_readers.stet, room.stet,
prerequisites.stet and spelling.stet, which have the rules, and promises.stet, which says what must never
happen. plans.stet grows a plan, group_moves.stet makes its move, rearranged.stet judges that,
empty_headings.stet removes what it leaves empty, and circles.stet finds circles. desk.stet, carrying.stet
and reordering.stet hold the page's state, and app.stet puts the views together.

The page uses Stet's look, icons, data table, combobox, dialogs, menus, tabs, toasts, tooltips,
shortcuts, file button, undo history and drag gesture. It leaves these parts:

- extra/tree_view and its `Movable` report a move only at the drop, so they can't light places during
  a drag. extra/sortable's lists don't nest. The outline uses the gesture that both are built on.
- extra/panes fills the window and scrolls inside it. This page scrolls as a whole, and its side panel
  becomes a sheet on a phone. That isn't `dialog.Sheet`, since the outline has to stay usable.
