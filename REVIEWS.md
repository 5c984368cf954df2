# Reviews

## 2027-01-08, at a0085fd

Two bugs were found. Both were seen in the built page, in Chromium.

### Bugs

**1. With an idea half typed, a problem's button does something other than what it said.** Paste this:

    Rescue
      Relies on: bowline
    First aid
      Relies on: casualty
    Bights
      Introduces: bight
    The bowline
      Introduces: bowline
      Relies on: bight

Click Rescue, and type `casualty` in Introduces without pressing Enter. Click the button below, which says
"Put “Rescue” after “The bowline”".

- **Right:** Rescue gains casualty and no other idea (rule 4). The button makes the move that it named, or
  does nothing if that's no longer safe.
- **Seen:** nothing moves, and Rescue now introduces both casualty and **bowline**, with no message. The
  problem is hidden, and the page says "Nothing is used before it’s explained".

It can also act on another problem. Paste `Rescue` and `Relies on: sling, harness` as two lines, click
Rescue, type `sling` in Introduces, and click "Introduce sling in 1". Rescue should introduce just sling,
but it introduces **harness** too. A tap on an emulated phone does the same.

**2. Two different words that are spelled with ß and ss become one idea.** Paste this, where Maße means
dimensions and Masse means mass:

    Abmessungen
      Introduces: Maße
    Wiegen
      Relies on: Masse

- **Right:** Wiegen relies on Masse, which is never introduced. README.md only joins names that differ in
  their capitals, spacing or apostrophes, and these differ in their lowercase letters.
- **Seen:** Wiegen relies on **Maße**, against rule 4, and the page says "Nothing is used before it’s
  explained". Typing `Masse` in the field does the same, and the contents then say "This chapter builds on
  Maße (1)."

### For the owner to decide

Each of these was seen, and may be deliberate, but could hurt an author.

- **A plan can delete an idea's only introduction.** This is README.md's open question. Paste the lines
  below, open Rescue's "Reorder…", and go earlier. The box is ticked, and says only "Remove what this leaves
  empty: 3 Loops". Afterwards loop is "never introduced", and standing part is gone from the book. Neither
  the box nor the message mentions them, and Undo doesn't outlast a reload.

      Safety
        Relies on: loop
      Rescue
        Relies on: bowline
      Loops
        Introduces: loop, standing part
        The bowline
          Introduces: bowline

- **A pasted list of ideas goes to the section just above it, however it's indented.** Here History gets
  the use that's indented under Knots, so no problem is shown. README.md doesn't give this rule.

      Knots
        History (optional)
          Introduces: lay
        Relies on: lay

- **Capitals can't tell two ideas apart.** Introducing σ explains a use of Σ, and mA explains MA, with no
  notice. That's as README.md says, but a technical handbook may need both.
- **A pasted name is split at every comma.** `Introduces: f(x, y)` and `Relies on: g(x, y)` share an idea
  called "y)", and `1,000 m` becomes "1" and "000 m".
- **A damaged save can't be got back from the page.** With its last five characters cut off, the sample
  opens, and the warning goes at the first change. The old text is still in the browser's storage, but
  nothing says so or offers it.
- **Large books are slow.** With 1,000 sections and 352 problems, pasting took 6 seconds and selecting a
  section 4.5. With 1,657 problems they took 15 and 12. With 300 sections, each took about a second.

### Tried, with nothing found

- 320 random books of up to nine sections were pasted into the page, and compared with a separate model
  that tries every reader. That covered 3,278 landing places, 800 problems' buttons, 794 chapters'
  prerequisites and 447 plans, 158 of them with a tick box. Each plan's safety, numbers, removed headings
  and Undo were checked, with the box ticked and unticked.
- Double clicks and taps on a problem's button, "Reorder…", a plan's button and a chip's ×, and Enter held
  on a problem's button.
- Replacing a book and undoing that, reloading, downloading and opening a copy, a copy that's cut short,
  and a second tab's change while the plans were showing.
- A pasted outline with a byte order mark, Windows line ends and tabs, and Ctrl+Z in the paste dialog.

No other browser was tried, and no real phone.

## 2027-01-08, at 1ed3e9c

A second review of the same code, which looked where the first didn't. Four more bugs were found, all seen
in the built page, in Chromium. The two above haven't been fixed.

### Bugs

**1. After a merge in Ideas, a click on the next name renames a different idea.** Paste this:

    Rope
      Introduces: line, rope
    Loops
      Introduces: bight
    Care
      Introduces: coil

In Ideas, change line to `rope`, without pressing Enter. Click bight, select all, type `loop`, and press Enter.

- **Right:** bight, which was clicked, becomes loop. Care still introduces coil.
- **Seen:** the rows shift at the click, and the cursor is in **coil**. So Care introduces loop, coil is gone
  from the book, and bight is unchanged, with no message. A tap on an emulated phone does the same.

It can happen with no merge. In the same book, sort by Idea, change bight to `turn` without pressing Enter,
double-click line, type `cord`, and press Enter. That renames **rope**, and not line.

**2. Ctrl+Z after a merge seems to undo it, but gives the old name to both ideas.** Paste this, which has
one problem:

    Rope
      Introduces: bight
    Splicing
      Relies on: eye

In Ideas, select all of bight, type `eye`, and press Enter. Press Ctrl+Z, and the field says bight again.
Click Outline.

- **Right:** the merge is undone, so Splicing relies on eye and the problem is back. Or else Ctrl+Z does
  nothing, and both have eye.
- **Seen:** the two are still merged, and Splicing relies on **bight**, which was never typed or chosen for
  it (rule 4). The page says "Nothing is used before it’s explained". It takes two presses of the Undo
  button to get eye back.

**3. An inch mark or a semicolon changes which ideas are typed.** README.md says that Enter, a comma or
leaving the field adds the name. Paste this:

    Fixings
      Introduces: 2" nail, glue, TL;DR
    Joints

Click Joints. In Relies on, type `2" nail, glue` and Enter, and then `TL;DR` and Enter.

- **Right:** Joints relies on the three ideas that Fixings introduces, and there's no problem.
- **Seen:** it relies on one idea called **2" nail, glue**, and on **TL** and **DR**, none of which is
  introduced. Correcting Fixings' chip to `TL;DR box` splits that too, though README.md only warns of commas.

**4. "Room to move" can give a false reason for its limit.** Paste this, and click Eye splice:

    Old ropes (optional)
      Introduces: lay, strand
    Care
    Splicing (optional)
      Eye splice
        Introduces: eye
        Relies on: lay, strand
      Back splice
        Relies on: eye

- **Right:** README.md says that "the panel says what stops it". That's Eye splice's own use of lay and
  strand, which new readers would meet, as the page says when you aim one place up.
- **Seen:** "Any earlier, and “Back splice” would use eye unexplained." That's only true inside Old ropes.
  Moving Eye splice after Care, for one, gives Back splice no problem. The limit itself is right.

### For the owner to decide

Each of these was seen, and may be deliberate, but could hurt an author.

- **Ctrl+Z in an empty field changes another field.** Add to the book's title, click "Add a chapter", and
  press Ctrl+Z. The chapter stays, and the book's title loses what was typed. After adding an idea, a few
  presses leave the idea, and start to erase the section's title.
- **Escape doesn't cancel a rename in Ideas.** The typed name stays, and the next click applies it, or
  merges two ideas, with no message.
- **Pasted ideas that are bullets become sections.** With `- rope` on its own line under `Relies on:`, the
  "Relies on:" line vanishes, rope is a section, and no use is recorded.
- **A pasted `# Book title` above `##` chapters makes the whole book one chapter.** The page's own "Copy as
  Markdown" pastes back that way, with its notes as sections and its numbers in the titles.
- **An indented `# starts a comment` is read as a chapter,** and the plain lines after it all go inside it.
- **Names that look the same can be two ideas,** if one was pasted with a soft hyphen or a zero-width space.

### Tried, with nothing found

- 799 random books of up to ten sections, with random folds, were compared in the page with a separate model
  that tries every reader. That covered 75 circles, 407 folded rows, the threads, the index and the room's
  limits. Each book also had a mouse drag, with its verdict, landing, message and Undo checked.
- Correcting chips, taking suggestions, and composing text with an input method. A half-typed idea followed
  by a chip's ×, another row, a fold, the optional switch, "Add inside", "Reorder…" or "Show places", by
  mouse and by touch.
- Double clicks on links, rows and Delete, a drag by touch, and nine levels of nesting on a phone.
- Printing in dark mode, killing the browser just after a change, and another tab emptying the book under
  the index.
- Opened copies with a byte order mark, bad UTF-8, huge or negative ids, and markup in their titles.
- With 300 sections and 900 ideas, pasting took about 7 seconds. Selecting, typing, folding, Ideas and
  Contents each took under one.

No other browser was tried, and no real phone.
