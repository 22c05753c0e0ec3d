# Quoted Email Untangler

A web page that unpicks a deeply quoted email into who said what, with each inline answer under the
sentence it responds to. It has no server. What you paste stays in your browser's storage until you
press **Start over**.

It's written in Stet, whose pages are experimental. This one has been tried only in Chromium.

    stet run --watch    # serves it at http://127.0.0.1:8080
    stet test
    stet prove
    stet release        # writes the site to site/dist

## Using it

Paste an email, drop a .eml or mbox file, or press **Try an example**. Add any related replies, since
they can fill in words that were trimmed and names that were lost.

- **Conversation** has a card for each exchange. Click a name to correct it. The doubtful ones are
  listed, each with the reason.
- **Stages** shows what each step did: quote markers, attributions, rewrapping, signatures, code and
  repeats. Click a line to give it to someone else, call it prose or code, or leave it out.
- **Reply** quotes just the passages that you ticked, with room to answer each, as plain text to copy.

## Its rules

Reading email takes guesses: what's a marker, an attribution, a spilled word, a signature, code or a
repeat. **Those guesses are only tested, and can be wrong,** which is why Stages shows them. The proofs
are about single steps, and that the steps fit together is tested.

**A repeated quotation appears once, under its original speaker, or is marked unattributed.**
- Proved: the conversation has every passage exactly once. Given what was found about a message, your
  correction wins, then its header, then its attribution. If attributions disagree, or nothing names
  the speaker, it's unattributed and doubtful. A name from a signature alone is doubtful.
- Only tested: recognizing the repeats, and finding the evidence for each name.

**No speaker's words are reordered or reworded.**
- Proved: a line of prose is split into exactly its words, unless rewrapping strewed `>` signs through
  it. Cutting a message into passages, and wrapping those into rows, keeps every word in order. The
  conversation never swaps two passages of one message.
- Only tested: putting a message together from several partial copies, and placing each answer.

**Lines recognized as code keep their spacing exactly.**
- Proved: a line's marker and text together are the line, and a marker takes at most one space after
  its last `>`. A line of code becomes one unit with exactly that text, and when a passage is written
  out, each such unit is there byte for byte.
- Only tested: recognizing code, and drawing it.

**A line of a patch is never dropped as a signature.**
- Proved: the signature stage leaves alone every line that has been recognized as a patch's.
- Only tested: recognizing those lines.

**A reply quotes only what you picked.**
- Proved: the reply's plan has just the picked passages, in the conversation's order.
- Only tested: the text that's written from that plan, with its attributions and depths.

The widest tests invent arguments in which every word says who wrote it, then trim and rewrap them
and check the first three rules on the result (thread/rules.tests). Others untangle the page's own
replies (writing/reply.tests), mangle the example (thread/damage.tests), and use the page as a person
would. All the test emails are invented.

## Where the brief was silent

- Order is kept within each message. Someone's later message can appear between two passages of their
  earlier one, since that's what putting answers under their sentences means.
- If someone answered points out of order, their order wins, and the answer says "going back to" with
  a link to its sentence.
- If no copy shows which of two trimmed pieces came first, the fuller copy's goes first.
- Words that a quoter changed or added are set apart as unattributed, if a better copy shows it.
- A few words such as "Yes." can honestly occur twice, so they're folded only where their place or
  their writer agrees too.
- If a new email cuts a ticked passage in two, the tick and your answer stay with the first part.
- Dates are shown as they were written, so they may be in different time zones.

## Kernel list mail

These rules are only tested, and each has inputs that it can't settle.

- **A From line and a Date line** with no other field, above a quotation, are its attribution. If they
  open the paste or follow an mbox's separator they're a header, so paste such a reply with its own
  header. A second email in a paste that has only those two fields, and begins with a quotation, is
  taken for part of the first.
- **The same remark under several passages** is shown under each, if one email quotes it each time
  directly under a different passage that it quotes just once. Otherwise it's folded as a repeat: say,
  if it's under two identical lines, or is also quoted by itself, or its writer's own email has it once.
- **A wrapped line that lost its markers** goes back to its quotation, however long it is, if another
  pasted copy has all of its words straight after the quoted ones. So does an answer that happens to be
  those very words, unless it's a trailer such as Acked-by. With no other copy it's a guess, which is
  made only for up to three lines of at most 30 characters each, whose first word would have taken the
  quoted line past column 68.
- **A patch** is code from the start of its diff or hunk, and never part of a signature. Words between a
  signature and a short patch go with the signature. Once a quoter has trimmed a hunk, two dashes are
  judged by the lines next to them: they can be lost if the hunk's `@@` line was cut too, and an indented
  signature can be kept as code.
- **Git's header** in the middle of a message, from its line `From HASH Mon Sep 17 00:00:00 2001`, is shown
  there as code. An attached patch that has one is read too. Only a paste that begins with that line is
  split at it, so paste a series by itself. Where a quoter cut that line out, the rest of the header is
  taken for an attribution.

## What it reads

It reads `>` quoting up to 200 layers deep, Outlook's quoted headers, and attributions in English and a
few other languages. It doesn't read HTML-only email, or quoting by `|` or initials. A megabyte of
email takes two to five seconds, and up to twice that if another copy has to repair its wrapped lines.

## The code

| In site/src | |
|-|-|
| reading/ | The stages that read one email |
| thread/ | Matching copies, ordering words, linking answers and naming speakers |
| writing/ | The reply, the transcript, and the paragraphs that the page draws |
| desk/ | The page's saved state |
| views/ | The page |
| list_mail/ | Tests of each rule for kernel list mail, on examples and on drawn emails |

The first three have no vars or views, and hold all the claims.

The page uses Stet's look, dialogs, toasts, tabs, menus, tooltips, combobox, uploads, avatars, icons and
code_view. These parts might have fitted, and were left:

- **code_view's CodeField:** the paste box is for pasting, and Tab should leave it.
- **code_view, for Stages and the reply's preview:** lines there need their own rails, menus or shading.
- **diff_view:** a quoted patch is scraps of hunks, with answers in between.
- **tree_view:** its rows are labels to select, and a turn is paragraphs to read.
- **data_table:** the sidebar's lists are short, and have nothing to sort or filter.
- **panes, shortcuts and undo:** the columns have natural widths, there are few commands, and each
  correction has its own way back, which doesn't take a half-written answer with it.
