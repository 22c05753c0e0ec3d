# Quoted Email Untangler

A web page that unpicks a deeply quoted email into who said what, with each inline answer under the
sentence it responds to. It has no server. What you paste stays in your browser's storage until you
press **Start over**, which keeps only your name, your address and the width of your replies.

It's written in Stet, whose pages are experimental. This one has been tried only in Chromium.

    stet run --watch    # serves it at http://127.0.0.1:8080
    stet test
    stet prove
    stet release        # writes the site to site/dist

## Guesses, and their limits

The owner has settled these rules. They're kept simple, so each has inputs that it gets wrong. All of them
are only tested.

**A line that you type goes out exactly** if it opens with `>`, even after an indent, or if it would be code
in a pasted email, as in a patch or a fence. It keeps the spaces at its end, and a patch keeps its last lines
of context even if they're empty. If it's over the width, it's counted.
- Each field is read by itself, so a patch or a fence that you split between two answers may be wrapped.
- Prose can pass for code, and then isn't wrapped: say, if it has a tab or four spaces in a row, or opens
  with "struct". Code that looks like prose, such as a bare command, is wrapped unless you fence it or indent
  it by four. So is an indented line in your signature.
- A quotation that you type isn't refilled, and a line of it that has no `>` is your prose.

**A file is split** only at an mbox's separators, or at git's line in a series. **A paste is split** at each
header that has a From with a Date or a Subject, unless it's under a scissors line such as `-- >8 --`, or it
lacks a Message-ID and the paste opens with a header that has one. Four kinds never split: a header with
"Sent:", one under a banner such as "Forwarded message", a From and a Date above a quotation, and git's header
in a message.
- A file is an mbox or a series only if it opens with a separator. So emails that were just run together in
  a file read as one that quotes the rest, and a header counts as the file's own only at its very top. A
  separator opens with "From ", and has a time with seconds and a year. An mbox must escape any in a body.
- Paste an email by itself if it has no Message-ID and the one above has, even in an mbox or a series, or if
  the one above ends with scissors. If the first has none, or a quoted header has one, a paste is still split
  there, so open the file instead.
- Scissors are a line that has `>8` or `8<`, and starts and ends with that or a dash. Only empty lines may
  come between them and the header.

**Apart from those four, a header in a body is a patch's** if it's under scissors, or has a subject that opens
with "[PATCH" and no To. It's shown in place as code, and the words below stay the writer's. One with only
From and Date gives those words to the person named, in doubt. Any other introduces a quotation, as Outlook's
does.
- So a patch's description is under the name of whoever sent it, and not its author's. A patch with a To, or
  with "[RFC PATCH", and no scissors is a quotation. So is all that its sender wrote below it.
- A quoted header is read the same way, but a patch's still names a quotation if it's the first thing that's
  quoted at that depth and there's no attribution. A From or a Subject by itself is prose.
- An attached email is a quotation too.
- If you saved an email that was split under the older rule, your ticks, answers and corrections below the
  inner header no longer apply.

**Two versions of a patch** are two messages, each with its own answers, if their times disagree and a line
of their code differs, even just in spacing or a sign. Where the times agree or one is missing, the copies
are folded, and only the better one's spacing is shown. In code, a lone `>` or `>>` counts like any other
word.
- A line that was only trimmed doesn't differ. That's one that was cut out, cut short with a mark such as
  `[...]`, or stripped of the spaces at its end. So if the next version only adds lines, or has the faulty
  line further down, a review of the first can pass for a trimmed copy of it.
- If neither version was pasted, a line differs only where the other quotation has one in its stead: with
  the same letters and digits, or beside the same line and with the same first character. Silent trimming
  can look like that, and two lines that changed places aren't noticed.
- A review that quotes only what both versions have may go under either.
- A date with no time of day counts as missing. A time with no zone agrees with any that's a whole number
  of half hours away, up to 26 hours.
- If a quoter's clock is wrong and her program respaced or wrapped the code, one email is shown as two.

**A quotation directly under a writer's line that ends in a colon** keeps its name, but in doubt, until that
writer's next words. There's no doubt if another copy shows whose it is. Correcting it renames no other
passage. Under "says:", "reads:" and the like, it's a citation that names nobody.
- An ordinary quotation under "Two comments:" is doubted too, and a log under "I get this." isn't. What has
  its own attribution is believed.
- A copy settles just the words that it has, and not if it only quotes the email with the colon. It moves
  them to someone else only if it has the whole quotation, and that's seven words or more.
- It counts as a message of its own, and keeps the date of the one that it was quoted with. If you correct
  that one, it takes the new name, still in doubt. A name that you gave the quotation itself is set aside
  for as long as another copy settles it.

**If a writer quotes one person, then another under a new attribution, and then answers,** her later
quotations with no attribution could be either's, at any depth. If another copy shows which of them wrote a
paragraph, it's that person's, and appears once. Otherwise it keeps the second name, in doubt. Each such
quotation is listed and corrected by itself, as one under a colon is, and keeps the second one's date.
- They're doubted even if she never goes back. With three people or more, any of them may have written it.
  The first needs no attribution, but what's under a colon isn't a person, and two emails of one are one.
- A copy has to name the person, or be a pasted email that has the start of what she first quoted. It needs
  the whole paragraph, or half of it and six words. If it's a quotation itself, twelve words will do, or
  just that all of it is in the paragraph. Under four words count only as a whole sentence.
- If both have the words, the rest of the quotation decides, and then they're the second person's. That one
  of them lacks the words shows nothing, but words that the second's own email lacks are unattributed.
- There's no doubt in a copy whose quoter cut the first quotation or the answer. Such a copy settles nothing,
  but it can show the words again under the second name.

**An email with no markers that opens with an attribution** keeps its words, but in doubt. There's no doubt
if a cut mark such as `[...]` comes first, or another copy settles it.
- A copy settles it by naming the sender and having the first words as hers. One that has them as someone
  else's leaves the doubt, and they're then usually shown twice.

**An oops, a setting and a footnote are code,** quoted or not, and whatever their indent. That's every line
of a paragraph in which a line opens with "BUG:", "RIP:", "Call Trace:" or "Call trace:", a line that's only
a setting such as `CONFIG_FOO=y` or `# CONFIG_FOO is not set`, and one that's only a footnote's number and a
link, such as `[2] https://example.org/b`.
- Prose in an oops's paragraph is code too. The paragraph goes on past `[...]`, but ends at an empty line or
  an answer, so registers below those are prose unless a better copy has them as code.
- A setting's name starts with `CONFIG_`, and its value is one word or number, or is in quotation marks. A
  config's comments are prose, and so is a footnote with other words, or with no `://` in its link.
- Under a signature's dashes, all of these go with the signature.

**A piece** is a line of code or a sentence. A sentence ends at a word that ends in `.`, `?` or `!`, even
inside a closing quotation mark or parenthesis, and at a line break that looks meant, as before a list item.
- "e.g.", "i.e.", "vs.", "cf.", "Mr." and "Dr." end none, but "etc.", an initial and a list's "1." do. A stop
  with no space after it, as in Chinese, ends none, and nor does one before a `>` on the same line.
- If a new email or a correction puts a cut or an answer inside a sentence, that sentence is two pieces.

**Whatever cuts a ticked passage,** every part with a kept piece stays ticked, and the passage's own answer
goes under the last of them. Cuts and answers stay with their words. If those go, they come back only when you
undo the removal or the correction, and not if you paste the email again.
- Words that join a trimmed passage start left out, unless you had kept them. A passage that you haven't
  trimmed is quoted whole, with any words that join it. So is one that a new email moves its words to.
- If a correction or a removal moves some kept words into an unticked passage, only those are quoted.
- A line of code can't be split. So if you make code of a line that's partly left out, all of it is left out
  until you bring it back or undo that. An answer from inside such a line goes under the line.
- A part with no kept piece is unticked, and ticking it brings all of it back.
- Undoing a removal puts your earlier ticks back as they were.

**A reply has `[...]` above a quoted answer,** at its depth, if it would stand directly under another quoted
passage and the one that it answers isn't quoted.
- There's none where an attribution or your own answer comes between them, or where the passage that it
  answers is quoted further up.

**Two people's same remark of eight words or more** can be shown once, under one of them, if it's about the
same passage or a copy doesn't show which. A wrong attribution looks the same, and is far commoner.

## Using it

Paste an email, drop a .eml or mbox file, or press **Try an example**. Add any related replies, since
they can fill in words that were trimmed and names that were lost.

- **Conversation** has a card for each exchange. Click a name to correct it. The doubtful ones are
  listed, each with the reason.
- **Stages** shows what each step did: quote markers, attributions, rewrapping, signatures, code and
  repeats. Click a line to give it to someone else, call it prose or code, or leave it out.
- **Reply** quotes just the passages that you ticked. Trim and answer them, and then copy the text or
  download it as an email.

### Trimming and answering

Untick a piece to leave it out, or give a range by its numbers. One piece always stays. Each run that's left
out becomes one `[...]`, unless it comes directly after your answer, and marks of one depth with only blank
lines between them become one. You can answer under any kept piece, and that answer is hidden while its
piece is left out. The passage's own answer goes under its last kept piece. Opening and closing words go
first and last, less any empty lines around them.

### Wrapping

**Wrap at** starts at 76, and takes a whole number from 50 to 120. Anything else is pointed out, and counts
as 76. If it's empty or only spaces, quotations get 76 columns, what you type isn't wrapped, and no long
lines are reported. It's saved as you typed it, and Start over keeps it.

- The whole body is wrapped, and the preview, the copy and both downloads have the same lines. The preview
  scrolls sideways if it has to. The fields that you type in keep your text as it was.
- Width is counted in characters, markers included. A tab counts as one, and so does a wide character or an
  accent that's typed separately. A line can break at a space or a tab, but not at a no-break space.
- A line breaks at the last space that fits, but never before a word that starts with `>`, since the next
  line would pass for a quotation, or a deeper one. The word before that one goes down with it.
- Quotations are refilled, and a deep one gets 40 columns after its markers, whatever the width.
- Each line of prose that you type is wrapped by itself. The spaces at a new break go, and all others stay.
  So an indent stays with its first word, and isn't repeated below. Spaces at the end of a line that don't
  fit go as at a break, and leave no empty line.
- A word, an attribution, a line of code and a quotation that you type are never split. Nor is a tag that you
  type, which is a line that opens with `Fixes:`, `Link:`, `Closes:`, `Cc:` or a word ending in `-by:`, in
  just those capitals and with no indent. A quoted tag is refilled like other prose.
- The page says how many lines are over the width, whatever the reason. That stops no copy or download.

### Addressing

- **From** is your name and address, which Start over keeps.
- You reply to the email that you chose, or else the latest by true time. An undated one counts as earliest,
  a time with no zone as UTC, and a tie goes to the first pasted.
- **To** is its Reply-To, or else its From, or its To if you sent it. **Cc** is its To, its Cc, and then the
  senders of the other pasted emails whose own words you quote. Bcc is never read.
- An address appears once, as first written, and yours never does. That goes for those that you type, too.
- **Subject** has one "Re: " in front. Other prefixes, such as "AW:" and "Fwd:", stay.
- **In-Reply-To** is its Message-ID. **References** is its References, or else its In-Reply-To, and then that
  ID. An ID counts only if it's printable ASCII in angle brackets, and fits on a line of an email.
- Editing To, Cc or Subject chooses that email. The field then stays as you left it, whatever you tick, until
  you choose another email or edit a reply to one. It's set aside while its email is removed.
- Editing To or Cc adds nobody to the other. An address that you remove stays out of both, whatever you tick,
  until you type it again, choose another email under **Replying to**, or start over. It stays out even if
  you remove the email, and the reply falls back to the latest. So to move someone from To to Cc, remove the
  address first, and then type it.
- An entry that isn't an address stops the download, even if it was pasted, as a sender's bare name is. Rare
  forms with quotation marks, `%` or `!` before the `@` don't count as addresses. A missing From, To or
  Message-ID only brings a warning.
- The .eml also has a Date and the fields that declare plain UTF-8. Its lines end in CR LF, as an email's
  must. A body with a line of over 998 bytes is declared `binary`, which some mail servers refuse.

## Its rules

Each rule in bold is what the page aims for, and only part of it is proved. REVIEWS.md has inputs that break
some of them. These gaps are common to all:

- **Reading email takes guesses, which are only tested and can be wrong.** They decide what's a marker, an
  attribution, a wrapped line, a signature, code or a repeat, and Stages shows them. The proofs say what
  holds whatever was guessed.
- The proofs start from an email's body. Finding the headers, splitting a paste into emails and decoding
  them are only tested, and so is all that the page draws, saves or copies. That a file of one email is read
  as one, whatever its body says, is tested on drawn bodies.
- Where a rule is proved "step by step", it's only tested that the steps fit together.
- That the page never crashes or hangs is only tested, except that repairing wrapped lines is proved to end.

**No word is lost or made up.** This covers speech, which is the text that's taken for prose or code. It
doesn't cover what's wrongly taken for a header, a marker, an attribution or a signature.
- Proved: every word that's shown was pasted with that exact text, and isn't shown more often than it was
  pasted.
- Proved: a word is dropped as a repeat only if an equal word is shown somewhere in the conversation. A line
  of code is dropped only if it was matched with the same words in the same order, and each of them is shown.
- Only tested: that the equal word is in a copy of the same passage. So the proofs alone wouldn't stop a
  sentence from losing its "not" while another sentence has one.
- Words count as equal whatever their spacing and the curl of their quotation marks, and that comparison is
  only tested. A mark such as `[...]` that stands by itself isn't compared, and nor is a lone `>` in prose,
  so those can be lost or gained when two copies are folded into one.

**A repeated quotation appears once, under its original speaker, or is marked unattributed.**
- Proved, step by step: each word that isn't dropped as a repeat is in just one message, and is shown once.
  A message that names a speaker has only words from the copies that were matched with it.
- Proved, given the names that were found for a message: your correction wins, then its header, then its
  attribution. If there's no correction or header, and attributions disagree or nothing names the speaker,
  it's unattributed and doubtful.
- Proved: until you correct it, a name from a signature alone is doubtful. So is one whose words were found
  to have no marker, to be under a colon, to be either of two people's, or to be under an attribution that
  opens an email with no markers.
- Only tested: that the speaker is the right one, and that repeats are folded at all. That covers matching
  copies with messages, finding the names and the doubts, which passages a correction covers, and telling
  which names are one person's, which can replace a header's name with another form of it.

**No speaker's words are reordered or reworded.**
- Proved: a line of prose is split into exactly its words. Repairing a wrapped line leaves its text as it
  was, and the only words that go are `>` signs that were taken for stray markers.
- Proved, step by step: within one message, words that are shown from the same copy stay in order, and so do
  the passages.
- Only tested: the order of words from different copies, the order of messages, placing each answer, and
  the conversation's copy and download. So an email that's wrongly taken for two can be shown out of order.
- Only tested: finding the stray markers. That can take a writer's own `>` late in a paragraph's last line,
  and leaves the markers near one.

**Lines recognized as code keep their spacing exactly.**
- Proved: no stage or correction changes a line's characters, and a marker takes at most one space after its
  last `>`. A line of code is written out or quoted byte for byte, on a line of its own.
- That leaves out blank lines, which lose any spaces, even in a patch. And where two copies of a line are
  folded, only the better one's spacing is shown.
- Proved: if a line that you type is recognized as code, or starts with `>`, wrapping leaves it as a line of
  its own, byte for byte. That the spaces at the very end of a field stay is only tested.
- Only tested: keeping all that's inside a fence of backticks, and keeping a line that a reviewer typed again
  with other spacing or signs.

**A line of a patch stays code.**
- Proved: once a line has been recognized as a patch's, only your correction of that line can set it aside
  or make it prose. It can still be folded into another copy, like any repeat.
- That covers a diff, and a header under git's own line. For any other header of a patch, it's only tested.

**A reply quotes every word that you kept, and none that you left out or didn't pick.**
- Proved, given which passages are ticked and which words are left out or answered: the reply has just those
  passages, in the conversation's order. Each kept word is there once, in order, and under the name that the
  page has for its message.
- Proved: an answer under a piece comes straight after the word that it's tied to, and only if that's kept.
  A passage's own answer comes last. There's nothing else but attributions, markers, blank lines and `[...]`.
- Proved: a trim that's accepted does just what its button says, and leaves some word kept.
- Only tested: keeping your ticks, cuts and answers with their words when you add or remove an email, or
  make or undo a correction. That can change what's quoted, so read the reply again afterward.
- Only tested: adding opening or closing words, and that the rest of the reply stays whole when you do.
- Only tested: splitting a passage into pieces, how deep it's quoted and inside whose emails, where `[...]`
  goes, and that a name or a date has no line break in it.

**Wrapping loses, adds and reorders no word.**
- Proved: an answer has the same words in the same order once it's wrapped, and so does a quotation, at
  every width. With no width, an answer isn't wrapped.
- Opening and closing words go through the same proved wrapping, but handing them to it is only tested.

**No line that can be wrapped is over the width.** A line can't be wrapped if it's one word, or all its words
after the first start with `>`. A quoted line of code counts as one word.
- Proved: each line of a wrapped answer fits, or can't be wrapped, or is just as you typed it and is a tag or
  was found to be code or a quotation. Such a line, or one that fits, isn't broken. That your prose isn't
  taken for one of those is only tested.
- Proved: unless the field is empty, each line of quoted words fits with its markers, or can't be wrapped, or
  has at most 40 characters after its markers.
- Only tested: that the width is the one in the field, that a break is at the last space that fits, which
  of your spaces and line breaks stay, that no new line starts with `>`, and counting the long lines.

**The email goes only to the addresses that the page shows, and nothing can add a field to its header.**
- Proved, of the To and Cc that the page works out: no address is there twice, and yours isn't there. Until
  you edit either field, each entry is from the From, Reply-To, To or Cc that was read, or is a sender who
  was found to be quoted.
- Proved: no line of the download's header has a line break in it, and each opens one of the page's ten
  fields or carries on the line above.
- Only tested: that the download has just the addresses that the page shows, and each field once. So are
  reading addresses and ignoring their case, finding the quoted senders, that nobody is missed, the subject
  and the IDs, and joining the header to the body.

**The reply never goes to an address that you removed from it, unless you put it back.**
- Proved, step by step: an edit of To or Cc marks each address that it takes out, and the mark lasts through
  later edits that don't have that address, and while the email is removed. The To and Cc that the page works
  out have no such address, whatever you quote and whoever you are.
- Only tested: handing each edit to those steps and saving it, that an edit adds nobody to the other field,
  that typing an address brings it back, and edits that an older version of the page saved. Another address
  of the same person, or a list that she's on, is a different address.

The widest tests invent threads whose truth is known, and check the result against it. Some trim and
rewrap arguments (thread/rules.tests), and some mix the habits of list mail (list_mail/mixed.tests).
Others untangle the page's own replies (writing/reply.tests), mangle the example (thread/damage.tests),
add and remove emails around a trimmed reply (views/shuffles.tests), and use the page as a person would.
All the test emails are invented.

## Where the brief was silent

- Order is kept within each message. Someone's later message can appear between two passages of their
  earlier one, since that's what putting answers under their sentences means.
- If someone answered points out of order, their order wins, and the answer says "going back to" with
  a link to its sentence.
- If no copy shows which of two trimmed pieces came first, the fuller copy's goes first.
- Words that a quoter changed or added are set apart as unattributed, if a better copy shows it.
- A few words such as "Yes." can honestly occur twice, so they're folded only where their place or
  their writer agrees too.
- Words directly under a passage that has the same words are an answer, and not a repeat.
- Where no marker shows that the words under an attribution were quoted, they go to the person named, in
  doubt. So do those under just a From and a Date, further down a paste. Another copy can settle it.
- One address is one person, unless the names have nothing in common. So "Wei Wang" and "Wei Zhang" are
  taken for one if a bug tracker sends both. A first name stands for a full one unless their
  addresses differ.
- An attribution that opens with its date may be wrapped after an initial. One that opens with the name
  isn't joined there, since "Plan B." above "Lee writes:" looks the same.
- An attribution's time with no zone may be up to three minutes after the header's.
- An answer follows its words if you give them all to someone else, but a corrected name doesn't.
- Dates are shown as they were written, so they may be in different time zones.

## Kernel list mail

Recognizing these habits is only tested, and each rule has inputs that it can't settle.

- **A From line and a Date line** with no other field, above a quotation, are its attribution. If they
  open the paste or follow an mbox's separator they're a header, so paste such a reply with its own
  header. A second email in a paste that has only those two fields, and begins with a quotation, is
  taken for part of the first. Inside a quotation they're an attribution even if what they introduced
  has been cut.
- **The same remark under several passages** is shown under each, if one email quotes it each time
  directly under a different passage that it quotes just once. Otherwise it's folded as a repeat: say,
  if it's under two identical lines, or is also quoted by itself, or its writer's own email has it once.
  If the attributions name two people or two times, it's enough that each is directly under a different
  passage.
- **A wrapped line that lost its markers** goes back to its quotation, however long it is, if another
  pasted copy has all of its words straight after the quoted ones. So does an answer that happens to be
  those very words, unless it's a trailer such as Acked-by. With no other copy it's a guess, which is
  made only for up to three lines of at most 30 characters each, whose first word would have taken the
  quoted line past column 68.
- **A patch** is code from the start of its diff or hunk, and never part of a signature. Words between a
  signature and a short patch go with the signature. Once a quoter has trimmed a hunk, two dashes are
  judged by the lines next to them: they can be lost if the hunk's `@@` line was cut too, and an indented
  signature can be kept as code.
- **A changelog** under two dashes is kept if it opens with a version such as "v2", or with "Changes" or
  "Changelog". A short one that opens any other way goes as a signature. A signature that follows one with
  no dashes of its own is kept with it.
- **Git's header** in the middle of a message, from its line `From HASH Mon Sep 17 00:00:00 2001`, is shown
  there as code. An attached patch that has one is read too. Only a paste that begins with that line is
  split at it, so paste a series by itself. Where a quoter cut that line out, the rest is read like any other
  header in a body.

## What it reads

It reads `>` quoting up to 200 layers deep, Outlook's quoted headers, and attributions in English and a
few other languages. It doesn't read HTML-only email, or quoting by `|` or initials, and doesn't rejoin
a word that flowed text split. A megabyte of email takes two to five seconds, and up to twice that if
another copy has to repair its wrapped lines, or it has dozens of versions of one patch.

A From line with no address, no other field and more than five words after the colon is speech. So a
shorter sentence that opens a paste with "From:" is still taken for a name, and so is one with an address
in it, or with a line such as "Note: …" directly below.

A file's base64 or quoted-printable is decoded as its header says. In any other file, a line that's valid as
UTF-8 is read as that, whatever charset is named, so iso-2022-jp in 7bit comes out garbled.

A pasted body is decoded as its header says, unless it isn't valid in that encoding, or in
UTF-8 where that's named. Then all of it, or of that part of a multipart email, is left as pasted. Decoded
text that happens to be valid is still decoded again: with no other `=` in it, "maxcpus=16" becomes
"maxcpus" and a control character. An email that was saved before this rule is decoded as a file if it ends
with a line break, and is always split as a paste.

## The code

| In site/src | |
|-|-|
| reading/ | The stages that read one email |
| thread/ | Matching copies, telling versions apart, ordering words, linking answers, naming speakers, and keeping cuts with their words |
| writing/ | The reply, its wrapping, its header and its .eml, the transcript, and the paragraphs that the page draws |
| desk/ | The page's saved state |
| views/ | The page |
| list_mail/ | Tests of each rule for kernel list mail, on examples and on drawn emails, alone and mixed |

The first three have no vars or views, and hold all the claims. Those about untangling as a whole are on
`untangle` in thread/thread.stet. The top folder proofs/ has proofs that took Stet a long search.

The page uses Stet's look, dialogs, toasts, tabs, menus, tooltips, combobox, uploads, avatars, icons and
code_view. These parts might have fitted, and were left:

- **code_view's CodeField:** the paste box is for pasting, and Tab should leave it.
- **code_view, for Stages and Reply:** lines there need their own rails, menus, checkboxes or shading.
- **range_slider:** a thumb can't be put on one line among thousands, so a range is typed.
- **diff_view:** a quoted patch is scraps of hunks, with answers in between.
- **tree_view:** its rows are labels to select, and a turn is paragraphs to read.
- **data_table:** the sidebar's lists are short, and have nothing to sort or filter.
- **panes, shortcuts and undo:** the columns have natural widths, there are few commands, and each
  correction has its own way back, which doesn't take a half-written answer with it.
