# Explain It Before Using It

A book outline that knows where each idea is introduced, and shows how far a section can move before
readers meet something unexplained. It's a web page with no server, written in Stet. Stet's pages are
experimental, and this one has only been tried in Chromium.

    stet run --watch    # serves the page, and prints its address
    stet test           # runs the tests
    stet prove          # proves the claims
    stet release        # writes the site to site/dist

## Using it

The page opens on a sample book, which has three problems to mend.

- **Click a section** to list the ideas that it introduces and relies on, or to mark its branch as
  optional reading. A green bar shows its room to move, and the panel says what stops it.
- **Type an idea's name,** and Enter, a comma or leaving the field adds that name. To take a
  suggestion instead, click it, or go to it with the arrow keys and press Enter. A suggestion is
  shaded only when Enter would take it.
- **Drag a section,** and its safe landing places light up. Drag sideways to nest it. You can also
  click its handle and then a place, or use the arrow keys and Enter. Escape puts it back.
- **Fold a branch** to see only what it needs from outside itself.
- **Each problem** says why it's one, and has a button that mends it.
- **Ideas** is an index of where each idea is introduced and used. Rename or merge them there.
- **Contents** has a prerequisite note for each chapter, to print or to copy as Markdown.
- **Book** starts your own, from nothing or from a pasted outline, and downloads or opens a copy.
  The browser keeps one book, and saves each change. Undo lasts until the page is reloaded, or
  another tab changes the book.
- **In a pasted outline,** end a section's line with "(optional)", in any capitals, to mark it as
  optional reading. "History (Optional)" becomes an optional section titled "History". The word
  anywhere else is only part of the title.

## The rules

1. A landing place is marked safe only if it creates no new use before an introduction.
2. An idea introduced only in optional reading never satisfies a required section.
3. A chapter's prerequisites exclude whatever it explains in time itself.
4. A section never gains an idea that the author neither typed nor chose.

SPEC.md leaves some things open, which were decided like this.

- An optional branch explains things only inside itself. It doesn't satisfy another optional branch,
  since a reader may choose one and skip the other.
- A section may rely on an idea that it introduces. A parent is read before its children.
- A use that's already unexplained doesn't make a place unsafe. A new one does, even if the move
  mends others.
- An unsafe move is allowed, with a warning, since it may be the first of several.
- An idea that a chapter explains too late is still a prerequisite. If nothing before the chapter
  explains it, the note says "not yet explained".
- Typed names that differ only in their capitals or spacing are the same idea.

## What's proved

These hold for every outline, whenever the call returns. It isn't proved that nothing panics.

- The uses that are found to be unexplained are exactly those with no introduction in time. So rule 2
  holds, and whichever optional branches a reader skips, they meet nothing unexplained that wasn't
  found.
- A landing place is judged safe exactly when the move adds no unexplained use. A book with no
  problems has none after a safe move.
- A branch's prerequisites are exactly the ideas that it uses without explaining them in time itself.
  Someone who knows them can open the book there.
- A move loses and repeats no section, and changes nothing in one but its depth.
- No edit makes the outline skip a level, or gives two sections the same id.

## What's only tested

- That the page draws those answers, offers every place, and makes the move that was aimed at.
- That a move puts its branch in the place that it names, and changes no other section's parent.
- The room to move, the threads, the index, and each problem's cause and remedy.
- The section that a note cites, which prerequisites are flagged as unexplained, and which are set
  apart as needed only by optional reading.
- Rule 4, and which suggestion is highlighted. That the pointer doesn't shade one was only checked by
  eye.
- Which pasted lines get the optional mark. Rule 2's proof begins from those marks.
- Matching typed names, numbering, folding, pasting, saving, undo and working in two tabs.

Each place is judged by checking the whole book as it would be after the move. With 300 sections,
selecting or picking one up took about half a second, in a browser with no GPU.

## The code

It's all in site/src. Start with outline.stet, reading.stet, moves.stet and prerequisites.stet, which
have the rules, and promises.stet, which says what must never happen. desk.stet and carrying.stet hold
the page's state, and app.stet puts the views together.

The page uses Stet's look, icons, data table, combobox, dialogs, menus, tabs, toasts, tooltips,
shortcuts, file button, undo history and drag gesture. It leaves these parts:

- extra/tree_view and its `Movable` report a move only at the drop, so they can't light places during
  a drag. extra/sortable's lists don't nest. The outline uses the gesture that both are built on.
- extra/panes fills the window and scrolls inside it. This page scrolls as a whole, and its side panel
  becomes a sheet on a phone. That isn't `dialog.Sheet`, since the outline has to stay usable.
