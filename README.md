# Explain It Before Using It

This page is for the author of a handbook who keeps rearranging chapters, and using terms before they're
explained. You list the ideas that each section introduces and relies on. The page flags every use that a
reader would meet unexplained, shows where a section can safely move, and writes a note of each chapter's
prerequisites.

It runs in the browser, with no server, and keeps your book there. It fits a phone that's 360 pixels wide. It's
written in Stet, whose pages are experimental, and has only been tried in Chromium.

    stet run --watch    # serves the page, and prints its address
    stet test           # runs the tests, which take about a quarter of an hour
    stet prove          # proves the claims
    stet release        # writes the site to site/dist

## A first outline

The page opens on a sample book. Click "Book" and then "Paste or open an outline…", paste these lines, and
click "Use this outline".

```
Rope
  Introduces: bight
Rescue
  Relies on: bowline
The bowline
  Introduces: bowline
  Relies on: bight
```

One problem appears.

> 2 Rescue relies on bowline, which isn’t introduced until 3 The bowline.

Click the handle at the left of The bowline, and its safe landing places light up in green. The start of the
book isn't one, since the chapter needs bight. Click the long green line between Rope and Rescue.

> “The bowline” is now after “Rope”. 1 problem mended.

Now click "Contents". Rescue has become chapter 3, and has this note.

> This chapter builds on bowline (2).

## What else it does

A *branch* is a section with all that's inside it. A *reader* may skip any branch that's marked optional.

- **Click a section** to list its ideas, or to mark its branch as optional reading. A green bar shows its room
  to move, and the panel says what stops it.
- **Drag a section** to move it, and drag sideways to nest it. An unsafe move is allowed, with a warning, since
  it may be the first of several.
- **Fold a branch** to see only what it needs from outside itself.
- **Each problem** says why it's one, and has a button that mends it. If its introduction comes later,
  "Reorder…" offers two plans, which also move whatever has to follow. If it's part of a circle of needs, which
  no order can explain, it shows the shortest such circle.
- **Threads** in the margin join each use to its introduction. With more than 40 rows showing, only the dashed
  ones are drawn, and those that enter or leave the carried branch, or else the selected one.
- **Ideas** is an index, in which you can rename or merge them.
- **Contents** can be printed, or copied as Markdown.
- **Book** starts an empty book, and downloads or opens a copy. The browser keeps one book, and saves each change
  where a crash won't undo it. If it can't, a warning stays until it can, and it asks before you leave.

## The rules that always hold

1. A landing place is safe exactly when no reader would meet an unexplained use that they didn't meet
   unexplained before.
2. An idea introduced only in optional reading never satisfies a required section.
3. A chapter's prerequisites exclude whatever it explains in time itself.
4. A section never gains an idea that the author neither typed nor chose for it, by Ctrl+Z or otherwise.
5. A book spells each idea one way.
6. Neither a problem's button nor a plan puts a section inside optional reading that it wasn't in.
7. A plan mends its problem, and is safe by rule 1. It moves just what it listed, and removes just the headings
   that its box named, or none if that's unticked. Every idea is still introduced and relied on by the same
   sections.
8. A plan is never carried out on a book that has changed since it was shown, and one Undo brings back the whole
   book as it was.
9. A circle is reported only if no order could explain all of its uses.
10. A button, a name or a link acts on what it showed when it was pressed, or on nothing.

## What's proved, and what's only tested

The proofs cover the page's calculations, for every book. They start from the book as it's recorded, and stop at
the answer. So all that you see and touch is only tested: typing, pasting, dragging, the focus, the wording,
saving, undo and working in two tabs. That includes rules 8 and 10, the threads and the index. A real crash and
the shading of suggestions were only tried by hand.

A proof says that an answer is right, but not that there will be one. Only finding the room to move is proved
not to stop with an error, unless sections nest more than 2^56 deep. The page also checks as it runs that a
book that's opened skips no level and repeats no id, and that a move or a plan fits the book.

| About | This is proved | This is only tested |
|-|-|-|
| Problems (rule 2) | A use is a problem exactly when no introduction is sure to have been read by then. No reader meets anything else unexplained. A problem names the idea's first introduction, and calls it optional only if it is. | The list is in reading order. |
| Safe places (rule 1) | A place is safe exactly when no reader would meet a new unexplained use. Every place is offered once, unless a fold hides it, and a folded branch offers one at its end. If you aim at a level that a gap doesn't have, you get the nearest. | The pointer and the keys aim at the right place. A move is said to add, worsen and mend the right problems. |
| Moves | A branch lands whole and in order, where it was asked to. The other sections keep their order, levels, parents and ideas. The outermost optional branch that it leaves or joins is found. | The place's name, such as "after Flour", is right. |
| Room to move | The earliest and latest places are safe, and none beyond them is. A limit is explained by an unsafe place beyond it, unless the book ends there. The panel warns exactly when a place in between is unsafe. The green bar covers the branch, and just what it could pass on the way to a safe place. | The right level and reason are chosen at a limit. The bar is right beside a folded row. |
| A problem's button (rule 6) | If it moves a section, the move is safe, and puts nothing inside optional reading that it wasn't in. | It offers the right move, and mends the problem. "Introduce…" and "Make … required" do what they say, though they aren't checked for safety. |
| Plans (rules 6 and 7) | Each plan is checked before it's offered, and no bad one passes. So it mends its problem, is safe, and puts nothing inside optional reading. Its branches land whole, side by side and in order, and the other sections keep their order, levels and ideas. | A good plan is found, with the right branches and landing place, or else the right refusal. Its card and its message describe it. |
| Empty headings (rule 7) | All the headings that a plan leaves empty go, and no others, or none if you keep them. No other section changes parent, and every idea stays with the same sections. The plan is still safe, and still mends its problem. | The box names those headings. No moved section is removed. |
| Circles (rule 9) | Each section in a circle really needs the next. In any order, one of those uses would come before every introduction. | Every circle is noticed, and the shortest is shown. |
| Prerequisites (rule 3) | They're exactly the ideas that a branch uses without explaining them in time, once each. One is set apart exactly when only optional parts need it. Each cites the first earlier introduction that's sure to have been read, and is "not yet explained" exactly when the branch has a problem with it. | Their order and the sections' numbers are right. |
| Spelling (rules 4 and 5) | No book spells an idea two ways. Given a list of names, a section gets just those ideas, and no other section changes. Opening a book loses no idea, and adds none. | Those names are the ones that you typed or chose. The right names count as one idea, which these proofs depend on. The first spelling wins, and renaming loses no idea. |
| The outline | No edit skips a level or repeats an id. Deleting takes just one branch, and adding leaves the other sections alone. A section is hidden exactly when it's inside a folded branch. | A new section goes in the right place. |

## The fine print

### Reading and moving

- An optional branch explains things only inside itself, so it doesn't satisfy another optional branch.
- A section may rely on an idea that it introduces. A parent is read before its children.
- A new unexplained use makes a place unsafe, even if the move mends others. So does one that's already listed,
  if a new reader would meet it. The warning names it, and afterwards it counts as made worse.
- A move into or out of optional reading can be safe. The page names the outermost optional branch that it
  leaves, and then the outermost that it joins: while you aim, beside a problem's button, and afterwards.
- For a late introduction, a problem's button makes the first of these moves that's safe and mends the problem,
  and otherwise offers "Introduce…". The introduction goes just before the use, or before the outermost optional
  branch that it would join there. Or else the use goes just after the introduction, unless it would join one.
- "Make “History” required" is offered even if History has a problem of its own, which everyone then meets.
- An idea that a chapter explains too late is still a prerequisite. If nothing before the chapter explains it,
  the note says "not yet explained".

### Names and keys

- Enter, a comma or leaving the field adds a name, and so does a pasted tab or line break. Quotation marks and
  semicolons are ordinary characters. To take a suggestion, click it, or use the arrow keys and Enter. It's
  shaded only when Enter would take it.
- Names that differ only in their capitals or spacing are one idea, and any kind of space counts. The marks
  ', ’ and ‘ count as one, in searches too. If a book that's opened has two spellings, the first wins, with no
  notice. Blank and repeated names are dropped.
- A half-typed name is added before you pick a section up, or press a problem's button or link. The button then
  does nothing if its problem has gone, and says so if its move is no longer safe. Closing the section by Escape
  drops the name.
- If a rename moves the rows in Ideas, you still get the name or link that you pressed, and a double click
  selects that whole name.
- Once you've pressed a section's handle, the arrow keys aim, Enter puts it down, and Escape puts it back.
- Ctrl+Z takes back typing in the field that has the cursor. If there's none since a name was entered or the
  book changed, it does what Undo does. In a title, that's the whole spell of typing. Ctrl+Shift+Z and Ctrl+Y do
  the same for Redo. In a dialog, they never change the book.
- Undo lasts until the page is reloaded, or another tab changes the book.

### Pasting

- Each line is a section, nested by its indent or by Markdown headings. Any kind of space can indent a line or
  follow its bullet, and a tab counts as four. What you've pasted or typed is kept until it's used.
- A line that ends in "(optional)", in any capitals, is optional reading. Elsewhere, the word is part of the title.
- A "Title:" line at the top names the book. So does a first line that's the only `#` heading, if the next is a
  `##` heading. Blank lines don't count. To keep such a heading as a chapter, put a "Title:" line above it.
- Each pair of `**` on a line is dropped first, from the left. A list number, such as "1." or "12)", is a bullet.
- A title loses its first word if that's the very number that the page gives the section, with or without a
  final dot, and more words follow. "(optional)" isn't one of those words.

### Plans

Nothing changes until you press a plan's button. A section's *block* is the outermost optional branch around it
that doesn't hold the problem's introduction, or else its own branch.

| Plan | Starts with | Lands | For a use that would lose its explanation, it adds |
|-|-|-|-|
| Move the introduction earlier | the introduction's branch | just before the use's block, at its level | the branch of the first section that explains that use now |
| Move the use later | the use's block | just after the introduction's branch, at its level | the block of the section that has that use |

A plan grows in rounds, until one adds nothing. Its branches land side by side, in the book's order. One that's
inside another travels with it, and isn't listed. If several ideas bring a branch in during one round, the list
names that of the earliest use. A plan is refused for the first of these that applies.

1. It would land in optional reading that the use isn't in. The outermost is named.
2. Going earlier it would carry the use's section, or going later the introduction's.
3. It wouldn't mend the problem, or wouldn't be safe. The problem's own use is named if it would remain, and
   otherwise the first that a new reader would meet unexplained.

If the book changes while the plans are showing, the dialog closes and says so. After a plan, whatever hid its
branches is unfolded, each keeps its own fold, and the first one's handle has the focus.

### Empty headings

A plan leaves a heading empty if it had sections inside it before, has none afterwards, and lists no idea. If
removing one leaves its parent empty, the parent goes too. The plan's card has a box that names them by today's
numbers, in order, and is ticked whenever the dialog opens. The card's numbers for afterwards follow the box.
Removed headings don't count as moved.

### Circles

A section *needs* another if it relies on an idea that only that other one introduces. A problem's circle begins
with the problem's own idea. Among the shortest, it takes the earliest section at each step, and then the first
idea that the section lists.

## Limits

- With 300 sections, picking one up, selecting one or opening its plans takes about half a second. With some 900
  problems as well, those take up to two seconds, and drawing the list of problems up to five. With 1,000
  sections, even selecting one takes several seconds.
- "Reorder…" tries only its two plans. If both are refused, some other order may still mend the problem.
- An idea with several introductions never counts in a circle, even if no order could explain its uses.
- "Room to move" may give the reason of a place further off than the nearest.
- While a name is half typed, a tap on another row can be lost. So can a press on "Optional reading" or a button
  below it, if adding the name moves the button. The name is still added.
- Capitals never tell two ideas apart, and ß counts as ss. Invisible characters do tell them apart.
- Correcting a chip whose name has a comma splits it, so correct such a name in Ideas.
- Escape doesn't cancel a rename in Ideas.
- A pasted list of ideas goes to the section just above it, is split at every comma, and has to be on its
  label's line.
- In a pasted outline, an unpaired `**` stays, and so does all other markup. An indented `#` is still a heading,
  and "Copy as Markdown" isn't for pasting back.
- Any other number stays in a pasted title, and numbers never nest sections, since "3.5 mm cord" could be a title.
- A saved book that can't be read isn't offered as a download. There's a warning until the first change.

## The code

It's all in site/src. A file's tests are beside it, steps.tests has the page tests' helpers, and readme.tests
follows the example above.

- The rules start in outline.stet and reading.stet. safety.stet states rule 1, and names its two judges.
  promises.stet says what must never happen.
- plans.stet grows a plan, group_moves.stet makes its move, and empty_headings.stet removes what it leaves empty.
- desk.stet holds the book and its history, and field_history.stet a field's. carrying.stet and reordering.stet
  hold a move or a plan that's under way, and app.stet puts the views together.
- Read half_typed.stet before you add a control that can be pressed while a name is half typed.

The page uses Stet's look, icons, data table, combobox, dialogs, menus, tabs, toasts, tooltips, shortcuts, file
button, undo history and drag gesture. It leaves these parts:

- extra/tree_view and its `Movable` report a move only at the drop, so they can't light places during a drag.
  extra/sortable's lists don't nest. The outline uses the gesture that both are built on.
- The combobox's `MultiSelect` always ends a name at a semicolon, and reads quotation marks as quoting.
  idea_field.stet draws the same chips, over the combobox's list.
- extra/panes scrolls inside the window, but this page scrolls as a whole. On a phone its side panel isn't a
  `dialog.Sheet`, since the outline has to stay usable.
