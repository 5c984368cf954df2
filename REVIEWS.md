# Reviews

## 2027-01-08, at a0085fd

Two bugs were found. Both were seen in the built page, in Chromium.

### Bugs

**1. With an idea half typed, a problem's button does something other than what it said.** Paste this:

    Rescue
      Relies on: bowline
    First aid
      Relies on: casualty
    Bights
      Introduces: bight
    The bowline
      Introduces: bowline
      Relies on: bight

Click Rescue, and type `casualty` in Introduces without pressing Enter. Click the button below, which says
"Put “Rescue” after “The bowline”".

- **Right:** Rescue gains casualty and no other idea (rule 4). The button makes the move that it named, or
  does nothing if that's no longer safe.
- **Seen:** nothing moves, and Rescue now introduces both casualty and **bowline**, with no message. The
  problem is hidden, and the page says "Nothing is used before it’s explained".

It can also act on another problem. Paste `Rescue` and `Relies on: sling, harness` as two lines, click
Rescue, type `sling` in Introduces, and click "Introduce sling in 1". Rescue should introduce just sling,
but it introduces **harness** too. A tap on an emulated phone does the same.

**2. Two different words that are spelled with ß and ss become one idea.** Paste this, where Maße means
dimensions and Masse means mass:

    Abmessungen
      Introduces: Maße
    Wiegen
      Relies on: Masse

- **Right:** Wiegen relies on Masse, which is never introduced. README.md only joins names that differ in
  their capitals, spacing or apostrophes, and these differ in their lowercase letters.
- **Seen:** Wiegen relies on **Maße**, against rule 4, and the page says "Nothing is used before it’s
  explained". Typing `Masse` in the field does the same, and the contents then say "This chapter builds on
  Maße (1)."

### For the owner to decide

Each of these was seen, and may be deliberate, but could hurt an author.

- **A plan can delete an idea's only introduction.** This is README.md's open question. Paste the lines
  below, open Rescue's "Reorder…", and go earlier. The box is ticked, and says only "Remove what this leaves
  empty: 3 Loops". Afterwards loop is "never introduced", and standing part is gone from the book. Neither
  the box nor the message mentions them, and Undo doesn't outlast a reload.

      Safety
        Relies on: loop
      Rescue
        Relies on: bowline
      Loops
        Introduces: loop, standing part
        The bowline
          Introduces: bowline

- **A pasted list of ideas goes to the section just above it, however it's indented.** Here History gets
  the use that's indented under Knots, so no problem is shown. README.md doesn't give this rule.

      Knots
        History (optional)
          Introduces: lay
        Relies on: lay

- **Capitals can't tell two ideas apart.** Introducing σ explains a use of Σ, and mA explains MA, with no
  notice. That's as README.md says, but a technical handbook may need both.
- **A pasted name is split at every comma.** `Introduces: f(x, y)` and `Relies on: g(x, y)` share an idea
  called "y)", and `1,000 m` becomes "1" and "000 m".
- **A damaged save can't be got back from the page.** With its last five characters cut off, the sample
  opens, and the warning goes at the first change. The old text is still in the browser's storage, but
  nothing says so or offers it.
- **Large books are slow.** With 1,000 sections and 352 problems, pasting took 6 seconds and selecting a
  section 4.5. With 1,657 problems they took 15 and 12. With 300 sections, each took about a second.

### Tried, with nothing found

- 320 random books of up to nine sections were pasted into the page, and compared with a separate model
  that tries every reader. That covered 3,278 landing places, 800 problems' buttons, 794 chapters'
  prerequisites and 447 plans, 158 of them with a tick box. Each plan's safety, numbers, removed headings
  and Undo were checked, with the box ticked and unticked.
- Double clicks and taps on a problem's button, "Reorder…", a plan's button and a chip's ×, and Enter held
  on a problem's button.
- Replacing a book and undoing that, reloading, downloading and opening a copy, a copy that's cut short,
  and a second tab's change while the plans were showing.
- A pasted outline with a byte order mark, Windows line ends and tabs, and Ctrl+Z in the paste dialog.

No other browser was tried, and no real phone.
