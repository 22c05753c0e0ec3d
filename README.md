# Quoted Email Untangler

This web page unpicks a deeply quoted email into who said what, with each inline answer under the sentence
that it responds to. It's for someone who has been copied into a long argument, such as a kernel maintainer.
You can read the argument as a conversation, and then write a reply that quotes only the parts you choose.

The page has no server. What you paste stays in your browser's storage until you press **Start over**, which
keeps only your name, your address and the width of your replies.

## Using it

Run this in the project's folder, and open http://127.0.0.1:8080.

    stet run --watch

The page is written in Stet, whose pages are experimental, and it has been tried only in Chromium.

### A first reply

Paste this email, and press **Untangle**.

```
From: Bo Chen <bo@example.org>
Date: Mon, 2 Mar 2026 11:00:00 +0000
Subject: Re: Locks
Message-ID: <2@example.org>

Ann Lee wrote:
> Bo Chen wrote:
> > Why does the reader take no lock?
>
> It doesn't need one. I tested that
> on arm64. Shall I merge it?

Not before Maren has seen it.

Thanks,
Bo
```

The page finds three messages in it, and **Copy the conversation** gives you this:

```
[Bo Chen]
Why does the reader take no lock?

[Ann Lee, answering Bo Chen]
It doesn't need one. I tested that on arm64. Shall I merge it?

[Bo Chen, answering Ann Lee]
Not before Maren has seen it.
```

Tick **Quote** beside Ann's words, and press **Write the reply**. Untick her first sentence, and type "Please
test it on x86 first." where it says "Answer here…". Then **Copy the reply** gives you this:

```
Ann Lee wrote:
> [...]
> I tested that on arm64. Shall I merge it?

Please test it on x86 first.
```

**Download as email** gives you the same reply as a .eml file that's addressed to Bo.

### The three screens

You can also drop a .eml or mbox file on the page, or press **Try an example**. Add any related replies, since
they can fill in words that were trimmed and names that were lost.

- **Conversation** has a card for each exchange. Click a name to correct it. A name that's in doubt has a
  question mark, and is listed with the reason.
- **Stages** shows what each step did with quote markers, attributions, rewrapping, signatures, code and
  repeats. Click a line to give it to someone else, call it prose or code, or leave it out.
- **Reply** quotes just the passages that you ticked. Trim and answer them, and then copy the text or download
  it as an email.

In the rules below, a *marker* is the `>` before a quoted line, and an *attribution* is a line such as "Ann
Lee wrote:". A *message* is what one person wrote in one email, and a *copy* is that email or any quotation of
it. A *passage* is a part of a message that's shown and ticked as one.

## The rules that must always hold

Each rule in bold is what the page aims for, and only part of it is proved. The limits in the next section
include inputs that break some of them. All of the rules have these gaps:

- Reading email takes guesses, which are only tested and can be wrong. They decide what's a marker, an
  attribution, a wrapped line, a signature, code or a repeat, and Stages shows them. The proofs say what holds
  whatever was guessed.
- The proofs start from an email's body. Finding the headers, splitting a paste into emails and decoding them
  are only tested, and so is all that the page draws, saves or copies. Tests on generated bodies check that a
  file of one email is read as one, whatever its body says.
- Where a rule is proved "step by step", it's only tested that the steps fit together.
- It's only tested that the page never crashes or hangs, except that repairing wrapped lines is proved to end.

**No word is lost or made up.** This covers speech, which is the text that's taken for prose or code. It
doesn't cover what's wrongly taken for a header, a marker, an attribution or a signature.
- It's proved that every word that's shown was pasted with that exact text, and isn't shown more often than it
  was pasted.
- It's proved that a word is dropped as a repeat only if an equal word is shown somewhere in the conversation.
  A line of code is dropped only if it was matched with the same words in the same order, and each is shown.
- It's only tested that the equal word is in a copy of the same passage. So the proofs alone wouldn't stop a
  sentence from losing its "not" while another sentence has one.
- Words count as equal whatever their spacing and the curl of their quotation marks, and that comparison is
  only tested. A mark such as `[...]` that stands by itself isn't compared, and nor is a lone `>` in prose, so
  those can be lost or gained when two copies are folded into one.

**A repeated quotation appears once, under its original speaker, or is marked unattributed.**
- It's proved, step by step, that each word that isn't dropped as a repeat is in just one message, and is
  shown once. A message that names a speaker has only words from the copies that were matched with it.
- Given the names that were found for a message, it's proved that your correction wins, then its header, and
  then its attribution. If there's no correction or header, and attributions disagree or nothing names the
  speaker, it's unattributed and doubtful.
- It's proved that a name from a signature alone is doubtful until you correct it. So is one whose words were
  found to have no marker, to be under a colon, to be either of two people's, or to be under an attribution
  that opens an email with no markers.
- It's proved that a doubtful quotation takes the name that you gave the message around it, and stays in
  doubt, unless you corrected the quotation itself. Finding that message is only tested.
- It's only tested that the speaker is the right one, and that repeats are folded at all. That covers matching
  copies with messages, finding the names and the doubts, which passages a correction covers, and telling
  which names are one person's, which can replace a header's name with another form of it.

**No speaker's words are reordered or reworded.**
- It's proved that a line of prose is split into exactly its words. Repairing a wrapped line leaves its text
  as it was, and the only words that go are `>` signs that were taken for stray markers.
- It's proved, step by step, that within one message the words that are shown from the same copy stay in
  order, and so do the passages.
- The order of words from different copies, the order of messages, placing each answer, and the conversation's
  copy and download are only tested. So an email that's wrongly taken for two can be shown out of order.
- Finding the stray markers is only tested. It can take a writer's own `>` late in a paragraph's last line,
  and it leaves the markers near one.

**Lines recognized as code keep their spacing exactly.**
- It's proved that no stage or correction changes a line's characters, and that a marker takes at most one
  space after its last `>`. A line of code is written out or quoted byte for byte, on a line of its own.
- That leaves out blank lines, which lose any spaces, even in a patch. And where two copies of a line are
  folded, only the better one's spacing is shown.
- It's proved that if a line that you type is recognized as code, or starts with `>`, wrapping leaves it as a
  line of its own, byte for byte. It's only tested that the spaces at the very end of a field stay.
- It's only tested that all that's inside a fence of backticks is kept, and so is a line that a reviewer typed
  again with other spacing or signs.

**A line of a patch stays code.**
- It's proved that once a line has been recognized as a patch's, only your correction of that line can set it
  aside or make it prose. It can still be folded into another copy, like any repeat.
- That covers a diff, and a header under git's own line. For any other header of a patch, it's only tested.

**A reply quotes every word that you kept, and none that you left out or didn't pick.**
- Given which passages are ticked and which words are left out or answered, it's proved that the reply has
  just those passages, in the conversation's order. Each kept word is there once, in order, and under the name
  that the page has for its message.
- It's proved that an answer under a sentence or a line comes straight after the word that it's tied to, and
  only if that's kept. A passage's own answer comes last. There's nothing else but attributions, markers,
  blank lines and `[...]`.
- It's proved that a trim that's accepted does just what its button says, and leaves some word kept.
- It's only tested that your ticks, cuts and answers stay with their words when you add or remove an email, or
  make or undo a correction. That can change what's quoted, so read the reply again afterward.
- Adding opening or closing words is only tested, and so is keeping the rest of the reply whole when you do.
- Splitting a passage into sentences and lines is only tested. So are how deep it's quoted and inside whose
  emails, where `[...]` goes, and that a name or a date has no line break in it.

**Wrapping loses, adds and reorders no word.**
- It's proved that an answer has the same words in the same order once it's wrapped, and so does a quotation,
  at every width. With no width, an answer isn't wrapped.
- Opening and closing words go through the same proved wrapping, but handing them to it is only tested.

**No line that can be wrapped is over the width.** A line can't be wrapped if it's one word, or all its words
after the first start with `>`. A quoted line of code counts as one word.
- It's proved that each line of a wrapped answer fits, or can't be wrapped, or is just as you typed it and is
  a tag or was found to be code or a quotation. Such a line, or one that fits, isn't broken. It's only tested
  that your prose isn't taken for one of those.
- It's proved that, unless **Wrap at** is empty, each line of quoted words fits with its markers, or can't be
  wrapped, or has at most 40 characters after its markers.
- It's only tested that the width is the one in that field, that a break is at the last space that fits, and
  that no new line starts with `>`. So are which of your spaces and line breaks stay, and counting long lines.

**The email goes only to the addresses that the page shows, and nothing can add a field to its header.**
- It's proved that the To and Cc that the page works out have no address twice, and don't have yours. Until
  you edit either field, each entry is from the From, Reply-To, To or Cc that was read, or is a sender who was
  found to be quoted.
- It's proved that no line of the download's header has a line break in it, and that each opens one of the
  page's ten fields or carries on the line above.
- It's only tested that the download has just the addresses that the page shows, and each field once. So are
  reading addresses and ignoring their case, finding the quoted senders, that nobody is missed, the subject
  and the IDs, and joining the header to the body.

**The reply never goes to an address that you removed from it, unless you put it back.**
- It's proved, step by step, that an edit of To or Cc marks each address that it takes out, and that the mark
  lasts through later edits that don't have that address, and while the email is removed. The To and Cc that
  the page works out have no such address, whatever you quote and whoever you are.
- It's only tested that each edit is handed to those steps and saved, that an edit adds nobody to the other
  field, and that typing an address brings it back. Another address of the same person, or a list that she's
  on, is a different address.

## The other rules, and their limits

These rules are kept simple, so there are inputs that they get wrong. They're only tested, except where the
section above says otherwise.

### What the page reads

The page reads `>` quoting up to 200 layers deep, Outlook's quoted headers, and attributions in English and a
few other languages. It doesn't read HTML-only email, or quoting by `|` or initials, and it doesn't rejoin a
word that flowed text split. It reads an attached email as a quotation, and an attached patch as part of the
message if that patch has git's header. An attached diff with no such header, or an HTML-only email in an
mbox, is left out with no notice.

A file of over 3 MB is refused. A megabyte of email takes two to five seconds, and up to twice that if another
copy has to repair its wrapped lines, or it has dozens of versions of one patch.

**A body in base64 or quoted-printable is decoded as its header says.**
- A pasted body is the exception if it isn't valid in that encoding, or in UTF-8 where that's named. Then all
  of it, or all of that part of a multipart email, is left as it was pasted.
- Decoded text that happens to be valid is still decoded again. With no other `=` in it, "maxcpus=16" becomes
  "maxcpus" and a control character.

**A file in 7bit or 8bit isn't always read in the charset that it names,** since any line that's valid as
UTF-8 is taken for that. So iso-2022-jp in 7bit comes out garbled, unless it's a part of a multipart email.
A short line in 8bit can too, as "谢谢" in gb2312 is shown as "лл".

### Where one email ends and the next begins

An mbox's *separator* is a line that opens with "From ", and has a time with seconds and a year. *Git's line*
is `From HASH Mon Sep 17 00:00:00 2001`, which separates the patches of a series.

**A file is split only at an mbox's separators, or at git's line in a series.**
- A file is an mbox or a series only if it opens with a separator. So emails that were just run together in a
  file read as one that quotes the rest, and a header counts as the file's own only at its very top.
- An mbox must escape any separator that's in a body.

**A paste is split at each header that has a From with a Date or a Subject.** There are these exceptions:
- It isn't split at a header with "Sent:", or at one under a banner such as "Forwarded message".
- It isn't split under scissors, such as `-- >8 --`. Those are a line that has `>8` or `8<`, and starts and
  ends with that or a dash. Only empty lines may come between them and the header. So paste an email by itself
  if the one above it ends with scissors.
- If it opens with a header that has a Message-ID, it isn't split at one that has none, even in an mbox or a
  series. So paste such an email by itself. If the first header has no ID, or a quoted header has one, the
  paste is still split at the quoted header, so open the file instead. The same goes for a patch's header
  with no scissors, which then gives the sender's later words to the patch's author.
- It isn't split at git's line unless it begins with that line, so paste a series by itself.
- It isn't split at just a From and a Date above a quotation, unless they follow an mbox's separator. So a
  second email that has only those two fields, and begins with a quotation, is taken for part of the first.

**A From line that opens a paste is its header,** unless it has no address, no other field and more than five
words after the colon, which makes it speech. So a shorter sentence that opens with "From:" is still taken for
a name, and so is one with an address in it, or with a line such as "Note: …" directly below.

**A field with a dot in its name ends the header,** unless the name opens with "X-". It and the fields below
it are then shown as speech, so any Cc, Subject, Message-ID or encoding among them is ignored.

### Headers inside an email

These rules are for a header that doesn't start an email. A From or a Subject by itself is prose.

**Just a From and a Date are an attribution.**
- Above a quotation, they name its writer. If they open the paste or follow a separator they're the email's
  header instead, so paste such a reply with its own header.
- Inside a quotation, they're an attribution even if what they introduced has been cut.
- Above words with no marker, they give those words to the person named, in doubt, until another copy settles
  it. That's so even where they start an email further down a paste.

**A patch's header is shown in place as code,** and the words below it stay the writer's. A header is a
patch's if it's under git's line or scissors, or if it has a subject that opens with "[PATCH" and no To.
- So a patch's description is under the name of whoever sent it, and not its author's.
- A patch with a To, or with "[RFC PATCH", is a quotation unless it's under git's line or scissors. So is all
  that its sender wrote below it.
- A quoted header is read the same way, and one whose quoter cut git's line out is read like any other.
  Without that line, a patch's header still names a quotation if it's the first thing that's quoted at that
  depth and there's no attribution.

**Any other header introduces a quotation,** as Outlook's does.
- Prose can pass for one. "From: the user buffer" above "To: the bounce page" makes up a speaker, who gets the
  words below with no sign of doubt.
- A line such as Mutt's "End forwarded message" ends nothing, so the sender's words below it go to the writer
  of the forwarded email, with no sign of doubt.

### Who wrote what

**An attribution names the writer of the quotation under it.**
- One that opens with its date may be wrapped after an initial. One that opens with the name isn't joined
  there, since "Plan B." above "Lee writes:" looks the same.
- Where no marker shows that the words under it were quoted, they go to the person named, in doubt. Another
  copy can settle that.
- An unusual end to its date, such as "[+0100]", "JST" or "Central European Standard Time", becomes part of
  the name. That makes up a speaker, and the quotation can be shown twice. "a.m." does the same, or leaves the
  attribution as prose.

**An email with no markers that opens with an attribution keeps its words, but in doubt.** There's no doubt if
a cut mark such as `[...]` comes first, or if another copy names the sender and has the first words as hers. A
copy that has them as someone else's leaves the doubt, and they're then usually shown twice.

**One address is one person, unless the names have nothing in common.** So "Wei Wang" and "Wei Zhang" are
taken for one if a bug tracker sends both. A first name stands for a full one unless their addresses differ.

**One name is one person, even with different addresses.** So one Wei Wang's NAK of another reads as his
answer to himself, and if both send an undated "Looks good.", only one is shown.

**A name that you correct covers its whole message,** even words that arrive later. So if you guess at a
quotation's writer and then paste the email that it's from, your guess overrules its header, with no doubt.

### Doubtful quotations

There are two places where a quotation may not be from the person whose name it stands under. In both, it
keeps that name, in doubt, and the date of the message that it was quoted with. It counts as a message of its
own, so it's listed by itself, and correcting it renames no other passage. If you correct the message that it
was quoted with, it takes the new name, still in doubt. A name that you gave the quotation itself is set aside
for as long as another copy settles it.

**A quotation directly under a writer's line that ends in a colon is in doubt** until that writer's next
words, unless another copy shows whose it is. Under "says:", "reads:" and the like, it's instead a citation
that names nobody.
- An ordinary quotation under "Two comments:" is doubted too, and a log under "I get this." isn't. What has
  its own attribution is believed.
- A copy settles just the words that it has, and not if it only quotes the email with the colon. It moves them
  to someone else only if it has the whole quotation, and that's seven words or more.

**If a writer quotes one person, then another under a new attribution, and then answers, her later quotations
with no attribution are in doubt,** at any depth, since they could be either's. If another copy shows which of
them wrote a paragraph, it's that person's, and appears once. Otherwise it stays with the second.
- They're doubted even if she never goes back. With three people or more, any of them may have written it. The
  first needs no attribution, but what's under a colon isn't a person, and two emails of one person count once.
- A copy has to name the person, or be a pasted email that has the start of what she first quoted. It needs
  the whole paragraph, or half of it and six words. If it's a quotation itself, twelve words will do, or just
  that all of it is in the paragraph. Under four words count only as a whole sentence.
- If both people have the words, the rest of the quotation decides, and failing that they're the second's.
  That one of them lacks the words shows nothing, but words that the second's own email lacks are unattributed.
- There's no doubt in a copy whose quoter cut the first quotation or the answer. Such a copy settles nothing,
  but it can show the words again under the second name.
- If such a quotation is also under a colon, it's listed once, with the colon as the reason.

### Markers and wrapped lines

**A `>` that opens a line is usually taken for a marker.**
- So a writer's own line such as ">4096 on arm64." goes to the person quoted above, with no doubt and no sign.
- A quoted line of a patch whose text starts with `>` can be shown twice, once as nobody's, if an answer
  interrupts its hunk above it.
- Where a program quotes with a bare `>` and no space, a patch's context can lose its indent and be run
  together as prose. A line that opens with ">From " can be taken for the quoter's own answer.

**A wrapped line that lost its markers goes back to its quotation,** however long it is, if another pasted
copy has all of its words straight after the quoted ones.
- So does an answer that happens to be those very words, unless it's a tag such as Acked-by.
- With no other copy it's a guess, which is made only for up to three lines of at most 30 characters each,
  whose first word would have taken the quoted line past column 68. A short answer such as "why not" between
  two quoted lines can fit that, and then goes to the quoted writer with no sign of doubt.

### Code and signatures

**Lines that aren't recognized as code are run together as prose,** in the reply too. A line of code that's
only dots and brackets, such as `...)`, is dropped as a cut mark if it's next to a quotation.

**A patch is code from the start of its diff or hunk, and is never part of a signature.**
- Words between a signature and a short patch go with the signature.
- Once a quoter has trimmed a hunk, two dashes are judged by the lines next to them. They can be lost if the
  hunk's `@@` line was cut too, and an indented signature can be kept as code.

**An oops, a setting and a footnote are code,** quoted or not, and whatever their indent. An oops is every
line of a paragraph in which a line opens with "BUG:", "RIP:", "Call Trace:" or "Call trace:". A setting is a
line that has only something like `CONFIG_FOO=y` or `# CONFIG_FOO is not set`. A footnote is a line that has
only a number and a link, such as `[2] https://example.org/b`.
- Prose in an oops's paragraph is code too. The paragraph goes on past `[...]`, but ends at an empty line or
  an answer, so registers below those are prose unless a better copy has them as code.
- A setting's name starts with `CONFIG_`, and its value is one word or number, or is in quotation marks. A
  config's comments are prose, and so is a footnote with other words, or with no `://` in its link.
- Under a signature's dashes, all of these go with the signature.

**Whatever looks like a signature, a sign-off or a footer is left out,** and only Stages shows it.
- That takes a P.S. under `-- ` and a name, and all that follows the first `--` in a short `grep` output.
- It takes an answer that's just the first name of someone in the email, and "Thanks!" above "Rejected".
- It takes a short paragraph that opens with "Sent from my", such as "Sent from my laptop, the packet arrives."

**A changelog under two dashes is kept** if it opens with a version such as "v2", or with "Changes" or
"Changelog". A short one that opens any other way goes as a signature. A signature that follows one with no
dashes of its own is kept with it.

### Repeats and versions

**Copies are compared by their words, which end at spaces.** So a quotation in Chinese isn't folded if it was
trimmed or rewrapped, and is shown twice.

**Words that are alike aren't always a repeat.**
- A few words such as "Yes." can honestly occur twice, so they're folded only where their place or their
  writer agrees too.
- Words directly under a passage that has the same words are an answer, and not a repeat.
- Words that a quoter changed or added are set apart as unattributed, if a better copy shows it.

**The same remark under several passages is shown under each,** if one email quotes it each time directly
under a different passage that it quotes just once.
- Otherwise it's folded as a repeat. That happens if it's under two identical lines, or is also quoted by
  itself, or its writer's own email has it once.
- If the attributions name two people or two times, it's enough that each is directly under a different
  passage.
- Two people's same remark of eight words or more can be shown once, under one of them, if it's about the same
  passage or a copy doesn't show which. A wrong attribution looks the same, and is far commoner.

**Two versions of a patch are two messages,** each with its own answers, if their times disagree and a line of
their code differs, even just in spacing or a sign. Where the times agree or one is missing, the copies are
folded. In code, a lone `>` or `>>` counts like any other word.
- A line that was only trimmed doesn't differ. That's one that was cut out, cut short with a mark such as
  `[...]`, or stripped of the spaces at its end. So if the next version only adds lines, or has the faulty
  line further down, a review of the first can pass for a trimmed copy of it.
- If neither version was pasted, a line differs only where the other quotation has one in its stead. That one
  has the same letters and digits, or is beside the same line and has the same first character. Silent
  trimming can look like that, and two lines that changed places aren't noticed.
- A review that quotes only what both versions have may go under either.
- If a quoter's clock is wrong and her program respaced or wrapped the code, one email is shown as two.

### Order and dates

**Order is kept within each message.**
- Someone's later message can appear between two passages of their earlier one, since that's what putting
  answers under their sentences means.
- If someone answered points out of order, their order wins, and the answer says "going back to" with a link
  to its sentence.
- If no copy shows which of two trimmed parts came first, the fuller copy's goes first.

**Dates are shown as they were written,** so they may be in different time zones. When two are compared, a
date with no time of day counts as missing. A time with no zone agrees with any that's a whole number of half
hours away, up to 26 hours. An attribution's time with no zone may be up to three minutes after the header's.

### Trimming and answering

**You trim a passage by its pieces, each of which is a line of code or a sentence.** A sentence ends at a word
that ends in `.`, `?` or `!`, even inside a closing quotation mark or parenthesis, and at a line break that
looks meant, as before a list item.
- "e.g.", "i.e.", "vs.", "cf.", "Mr." and "Dr." end none, but "etc.", an initial and a list's "1." do. A stop
  with no space after it, as in Chinese, ends none, and nor does one before a `>` on the same line.
- If a new email or a correction puts a cut or an answer inside a sentence, that sentence is two pieces.

**Untick a piece to leave it out,** or give a range by its numbers. One piece always stays. Each run that's
left out becomes one `[...]`, unless it comes directly after your answer, and marks of one depth with only
blank lines between them become one.

**You can answer under any kept piece,** and that answer is hidden while its piece is left out. The passage's
own answer goes under its last kept piece. Opening and closing words go first and last, less any empty lines
around them.

**A reply has `[...]` above a quoted answer,** at its depth, if it would stand directly under another quoted
passage and the one that it answers isn't quoted. There's none where an attribution or your own answer comes
between them, or where the passage that it answers is quoted further up.

### When the emails change under your reply

**Cuts and answers stay with their words,** for as long as some copy has them. If those words go, undoing the
removal or the correction brings the cuts and answers back. Pasting a removed email again doesn't, and the
page doesn't warn you of that. Undoing a removal also puts your earlier ticks back as they were.
An answer follows its words if you give them all to someone else, but a corrected name doesn't.

**Whatever cuts a ticked passage, every part with a kept piece stays ticked,** and the passage's own answer
goes under the last of them.
- A part with no kept piece is unticked, and ticking it brings all of it back.
- Words that join a trimmed passage start left out, unless you had kept them. A passage that you haven't
  trimmed is quoted whole, with any words that join it. So is one that a new email moves its words to.
- If a correction or a removal moves some kept words into an unticked passage, only those are quoted.
- A line of code can't be split. So if you make code of a line that's partly left out, all of it is left out
  until you bring it back or undo that. An answer from inside such a line goes under the line.

**Some changes alter the reply in ways that nothing points out.**
- If a new email adds a question to the end of an untrimmed passage, your answer moves under that question.
- If a removal joins an unticked passage to a ticked one, an answer that you had taken out with it comes back.
- Leaving a line out in Stages and then undoing that can leave the line in the reply, though you never ticked
  it.

### Wrapping

**The whole body is wrapped at the width in "Wrap at".** That starts at 76, and takes a whole number from 50
to 120. Anything else is pointed out, and counts as 76. If it's empty or only spaces, quotations get 76
columns, what you type isn't wrapped, and no long lines are reported. It's saved as you typed it.
- The preview, the copy and both downloads have the same lines. The preview scrolls sideways if it has to. The
  fields that you type in keep your text as it was.
- Width is counted in characters, markers included. A tab counts as one, and so does a wide character or an
  accent that's typed separately. A line can break at a space or a tab, but not at a no-break space.
- A line breaks at the last space that fits, but never before a word that starts with `>`, since the next line
  would pass for a quotation, or a deeper one. The word before that one goes down with it.
- Quotations are refilled, and a deep one gets 40 columns after its markers, whatever the width.
- Each line of prose that you type is wrapped by itself. The spaces at a new break go, and all others stay. So
  an indent stays with its first word, and isn't repeated below. Spaces at the end of a line that don't fit go
  as at a break, and leave no empty line.
- A word, an attribution and a line of code are never split. Nor is a tag that you type, which is a line that
  opens with `Fixes:`, `Link:`, `Closes:`, `Cc:` or a word ending in `-by:`, in just those capitals and with
  no indent. A quoted tag is refilled like other prose, and counts as a tag only with a space after its colon.
- Wrapping can make a tag. If a sentence of yours mentions "Reviewed-by:", that can land at the start of a
  line, where a tool would take it as given.
- The page says how many lines are over the width, whatever the reason. That stops no copy or download.

**A line that you type goes out exactly** if it opens with `>`, even after an indent, or if it would be code
in a pasted email, as in a patch or a fence. It keeps the spaces at its end, and a patch keeps its last lines
of context even if they're empty.
- Each field is read by itself, so a patch or a fence that you split between two answers may be wrapped.
- Prose can pass for code, and then isn't wrapped. That happens if it has a tab or four spaces in a row, or
  opens with "struct", say. Code that looks like prose, such as a bare command, is wrapped unless you fence it
  or indent it by four. So is an indented line in your signature.
- A quotation that you type isn't refilled, and a line of it that has no `>` is your prose.

### Addressing

**You reply to the email that you chose, or else to the latest by true time.** An undated one counts as
earliest, a time with no zone counts as UTC, and a tie goes to the first that was pasted.
- From is your name and address.
- To is that email's Reply-To, or else its From, or its To if you sent it. Cc is its To, its Cc, and then the
  senders of the other pasted emails whose own words you quote. Bcc is never read.
- An address appears once, as first written, and yours never does. That goes for those that you type, too.
- Subject has one "Re: " in front. Other prefixes, such as "AW:" and "Fwd:", stay.
- In-Reply-To is that email's Message-ID. References is its References, or else its In-Reply-To, and then that
  ID. An ID counts only if it's printable ASCII in angle brackets, and fits on a line of an email.

**Editing To, Cc or Subject chooses that email.** The field then stays as you left it, whatever you tick,
until you choose another email or edit a reply to one. It's set aside while its email is removed.

**An address that you remove stays out of both To and Cc,** whatever you tick, until you type it again, choose
another email under **Replying to**, or start over. It stays out even if you remove the email, and the reply
falls back to the latest. Editing one of the two fields adds nobody to the other. So to move someone from To
to Cc, remove the address first, and then type it.

**An entry that isn't an address stops the download,** even if it was pasted, as a sender's bare name is. Rare
forms with quotation marks, `%` or `!` before the `@` don't count as addresses. A missing From, To or
Message-ID only brings a warning.

**The .eml also has a Date and the fields that declare plain UTF-8.** Its lines end in CR LF, as an email's
must. A body with a line of over 998 bytes is declared `binary`, which some mail servers refuse.

### Data that older versions saved

What an older version of the page saved still opens, with these differences:

- Early versions didn't save whether a text was a file. Such a text is always split as a paste, and is decoded
  as a file if it ends with a line break.
- Some emails that were once split at a header in their body are now read as one. Your ticks, answers and
  corrections below that header no longer apply.
- An "X-" field with a dot in its name once ended the header. In an email that has one, your choices can
  shift by a few lines.
- An address that you removed from a reply in an older version stays out too, but that's only tested.

## Working on the code

    stet test
    stet prove
    stet release        # writes the site to site/dist

| In site/src | What it holds |
|-|-|
| reading/ | It has the stages that read one email. headers.stet decides what each From line is, and decoding.stet does all the decoding. |
| thread/ | It matches copies, tells versions apart, orders words, links answers and names speakers, starting from thread.stet. causes.stet notices doubtful quotations. anchors.stet, cuts.stet and notes.stet find saved choices again. |
| writing/ | It writes the reply, its header and its .eml, the transcript, and the paragraphs that the page draws. |
| desk/ | It has the page's saved state. changes.stet carries the reader's choices through a change to the emails. |
| views/ | It draws the page. |
| list_mail/ | It tests each rule for kernel list mail, on examples and on generated emails, alone and mixed. |
| testing/ | It has the emails, the helpers and the steps on the page that tests share. |

The first three have no vars or views, and hold all the claims. Those about untangling as a whole are on
`untangle` in thread/thread.stet. The top folder proofs/ has proofs that took Stet a long search.

The widest tests invent threads whose truth is known, and check the result against it. Some trim and rewrap
arguments (thread/rules.tests), and some mix the habits of list mail (list_mail/mixed.tests). Others untangle
the page's own replies (writing/reply.tests), mangle the example (thread/damage.tests), add and remove emails
around a trimmed reply (views/shuffles.tests), and use the page as a person would. readme.tests has a copy of
the first reply above. All the test emails are invented.

The page uses Stet's look, dialogs, toasts, tabs, menus, tooltips, combobox, uploads, avatars, icons and
code_view. These parts might have fitted, and were left:

- The paste box isn't code_view's **CodeField**, since it's for pasting, and Tab should leave it.
- Stages and Reply don't use **code_view**, since their lines need their own rails, menus, checkboxes or shading.
- A range is typed, since a **range_slider**'s thumb can't be put on one line among thousands.
- A quoted patch doesn't suit **diff_view**, since it's scraps of hunks with answers in between.
- The conversation isn't a **tree_view**, whose rows are labels to select and not paragraphs to read.
- The sidebar's lists need no **data_table**, since they're short and have nothing to sort or filter.
- There are no **panes**, **shortcuts** or **undo**. The columns have natural widths, there are few commands,
  and each correction has its own way back, which doesn't take a half-written answer with it.
