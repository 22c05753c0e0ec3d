# Reviews

## 9 January 2027, of commit 3080c32

I read the code and used the built page in Chromium. I tried kernel list mail, MIME files, six charsets, one
email inside another, odd addresses, two tabs and full storage. I also ran 72 random sessions that trim and
answer the example, and then remove or correct something and undo that.

These held. Wrapping agreed with a separate model on 150 random answers, as did the count of long lines, the
preview and both downloads. No odd name or subject added a field to the header. Full storage brings a
warning. A paste of 600 emails (1.3 MB), and a review of a 10,000-line patch, took under three seconds for
any step. Nothing panicked.

### Bugs, worst first

`BO` stands for these two lines:

    From: Bo Chen <bo@example.org>
    Date: Mon, 2 Mar 2026 11:00:00 +0000

**1. A patch's From and Subject in an email's body take the rest of the email from its writer.** Open this as
a .eml file:

    BO

    This is the patch.

    From: Ann Lee <ann@example.org>
    Subject: [PATCH] mm: scale

    Scale the size first.

    I think that Ann is wrong, so NAK.

- Right: one email, in its order, with the NAK as Bo's or at least in doubt. SPEC.md has words under their
  own speaker or unattributed, and never reordered.
- Seen: "2 emails". The NAK is Ann Lee's, with no sign of doubt, and stands above "This is the patch."
  It's the same inside an mbox.
- If the inner From is Bo's own, as in the usual patch under `-- >8 --`, his words change places: the patch
  comes first, and the words that introduce it come last.

**2. Below such lines a file isn't decoded, so its patch is corrupted.** Open this as a .eml file:

    BO
    Content-Transfer-Encoding: quoted-printable

    Try this.

    -- >8 --
    From: Bo Chen <bo@example.org>
    Subject: [PATCH] mm: scale

    @@ -1 +1 @@
    -n =3D size;
    +n =3D size >> shift;

- Right: `+n = size >> shift;`. README.md says "A file is decoded as its header says."
- Seen: `+n =3D size >> shift;`, with no warning. A reply quotes such lines the same way.
- A multipart file goes wrong too, if its text quotes a header with From, Date, To and Subject, or it has an
  email attached. The later MIME boundaries, the raw HTML and the base64 of other attachments are all shown
  as the inner sender's words.

**3. Prose with a From line and a To line makes up a speaker.** Paste this:

    BO

    It copies like this.

    From: the user buffer
    To: the bounce page

    So it is safe.

- Right: all of it is Bo's. There's no address, date, subject or marker to suggest anyone else.
- Seen: the two lines are gone. "So it is safe." is by "the user buffer", with no sign of doubt, and Bo's
  first sentence is shown below it as a reply.

**4. Undoing a correction leaves a line in the reply that was never picked.** Press Try an example, and tick
only "It has survived two days of xfstests." In Stages, click line 32, `return entry;`, and choose Leave it
out. Then choose Undo my correction.

- Right: the reply is as it was, with only the ticked passage. SPEC.md has it quote only what she selects.
- Seen: it also quotes `[...]` and `return entry;`, from the patch that she never ticked.

**5. An answer that was taken out of the reply comes back.** Paste these two emails, one at a time:

    From: Ann Lee <ann@example.org>

    One is bad. Two is good.

and

    From: Bo Chen <bo@example.org>

    Ann Lee wrote:
    > One is bad.

    Yes.

Tick both of Ann's passages, and answer the second with "Withdrawn." Press its Leave out button, which takes
it and the answer out of the reply. Then remove Bo's email.

- Right: the answer stays out. README.md lets Ann's words join a ticked passage, but says nothing of
  sending an answer that was withdrawn.
- Seen: the reply ends with "Withdrawn.", and nothing points that out.

**6. A field with a dot in its name ends the header.** RFC 5322 allows such names. Open this as a .eml file:

    BO
    X-example.org-MailScanner: Found to be clean
    Cc: cy@example.org
    Subject: Locks
    Message-ID: <1@example.org>

    Hello.

- Right: Bo says "Hello.", and the reply has Cy in Cc, a subject and an In-Reply-To.
- Seen: the four fields are shown as Bo's words. The reply has no Cc, subject or In-Reply-To, and only the
  last of those brings a warning. An encoding that's named below such a field is ignored too.

**7. Some files aren't read in the charset that they name.** Each has `BO` and a
`Content-Type: text/plain; charset=…` for its header.

- Right: the text as it was written, since "A file is decoded as its header says." Both come out right in
  base64.
- Seen: "日本語です。" in `iso-2022-jp`, sent as `7bit`, is shown as `$BF|K\8l$G$9!#(B` with escape
  characters. The line "谢谢" in `gb2312`, sent as `8bit`, is shown as "лл".

**8. A quoted line of a patch that starts with `>` is shown twice, once as nobody's.** Paste these two
emails, one at a time:

    From: Ann Lee <ann@example.org>

    @@ -1,2 +1,2 @@
    -old
    +new
     > note

and

    BO

    Ann Lee wrote:
    > @@ -1,2 +1,2 @@
    > -old

    Why?

    > +new
    >  > note

    Fine.

- Right: ` > note` once, in Ann's patch, with "Fine." under it. SPEC.md has a repeated quotation appear once.
- Seen: the conversation also opens with an unattributed "note". Ann's patch is shown as a reply to that, and
  so is "Fine."

### For the owner to decide

Each of these falls in a gap that README.md names. I saw them all, and they could hurt.

- **Words vanish as a signature,** and only Stages shows it. That took a "P.S. Do not merge before rc2" under
  `-- ` and a name, and all that followed the first `--` in a short piece of `grep` output. It also took the
  answer "Ann" to "Who should take this patch?", and the whole of "Thanks!", a blank line and "Rejected".
- **A writer's own line that starts with `>` changes speaker.** Under a quotation of Ann, Bo's "It fails for
  any size" and ">4096 on arm64." give Ann the words "4096 on arm64.", with no doubt and no sign.
- **Lines that aren't recognized as code are run together,** in the reply too. That happened to an oops's
  registers, to `CONFIG_B=m` above `# CONFIG_C is not set`, and to footnotes, where "[2]" ended up after the
  first link and not before its own.
- **A patch that you type into an answer is wrapped,** which breaks it, and nothing is reported. You have
  to empty or widen "Wrap at". A quotation that you type has no `>` on the lines that wrapping adds.
- **Wrapping can make a tag.** At width 50, "I cannot give you my tag yet, so do not add any Reviewed-by:
  Maren Holt <maren@example.org>" puts the tag on a line of its own, where a tool would take it as given.
- **A line of only spaces inside code loses them,** as a patch's empty line of context does.

## 9 January 2027, a second look, of commit 36aa5c5

The code is the same as above, and I left that review's cases alone. In the built page in Chromium, I tried
44 forms of attribution, forwards, other mail programs' quoting, Chinese, editing the recipients, and adding
an email after a correction or an answer.

These held. In 238 random sessions of jumbled emails, corrections, trims and removals, nothing panicked, a
reload kept the conversation and the reply, and undoing a removal brought the conversation back. Quoted
logs and tables of 4,000 like lines took about half a second. A typed address was kept without pressing
Enter.

### Bugs, worst first

They're numbered on from those above. `BO` is as it was, and `ANN` stands for:

    From: Ann Lee <ann@example.org>
    Date: Mon, 2 Mar 2026 09:00:00 +0000

**9. Quoting a second person gives that person the rest of the first one's words.** Paste these two emails,
one at a time:

    ANN

    The reader takes no lock.

    The error path leaks.

and

    BO

    Ann Lee wrote:
    > The reader takes no lock.

    That was settled.

    Cy Diaz wrote:
    > Readers need none.

    So no.

    > The error path leaks.

    Yes.

- Right: "The error path leaks." once, as Ann's, with "Yes." under it. Her own email has it, and SPEC.md has
  a repeated quotation appear once, under its original speaker.
- Seen: it's shown as Cy Diaz's, and again as Ann's, and "No speakers are in doubt." A reply quotes it under
  "Cy Diaz wrote:", and has all three of Bo's answers under Ann's first sentence.

**10. A recipient who's removed from To still gets the email.** Paste this, and tick it:

    From: Ann Lee <ann@example.org>
    Reply-To: list@example.org
    To: list@example.org

    Hi.

To answer Ann in private, remove the list from To, and type her address there.

- Right: the email goes only to Ann. README.md says where Cc starts from, but no owner would want removing an
  address to add it to another field.
- Seen: the list appears in Cc, which was empty, and the download has `Cc: list@example.org`. Nothing points
  that out. The same happens to anyone whom you remove from To in a reply to your own email.

**11. A quoted header with a Date is taken for a pasted email, and can decide who gets the reply.** Outlook
for Mac quotes like this. Open it as a .eml file, and tick both passages:

    From: Bo Chen <bo@example.org>
    Date: Mon, 2 Mar 2026 11:00:00 +0800
    To: Ann Lee <ann@example.org>
    Message-ID: <2@example.org>

    No.

    From: Ann Lee <ann@example.org>
    Date: Monday, March 2, 2026 at 10:00 AM
    To: Bo Chen <bo@example.org>, list@example.org
    Subject: Locks

    Merge it?

- Right: one email, with "No." as a reply to "Merge it?". The reply is to Bo, and in his thread. README.md
  says that it reads "Outlook's quoted headers".
- Seen: two emails with no link, and the answer above its question. The reply is to Ann, has no In-Reply-To,
  and has the list that Bo dropped in Cc. So his private "No." would go to the list.
- This is akin to bug 1, but here the words below the header really are a quotation.

**12. Words after the end of a forwarded message go to its writer.** Mutt forwards like this:

    BO

    ----- Forwarded message from Ann Lee <ann@example.org> -----

    ANN
    Subject: Locks

    Merge it.

    ----- End forwarded message -----

    NAK from me.

- Right: the NAK is Bo's, since the text says where Ann's words end.
- Seen: Ann says "Merge it.", the end line and "NAK from me.", with no doubt. Bo says only the first line.

**13. Quoting with a bare `>` can damage a patch, or change a speaker.** Paste this:

    BO

    Ann Lee wrote:
    >@@ -1,5 +1,5 @@
    > int a;
    > int b;
    >-int c;
    >+long c;
    > int d;
    > int e;

    Why?

- Right: the hunk's seven lines, with their spacing. SPEC.md has code keep it, and README.md has a patch be
  code from the start of its hunk.
- Seen: the context loses its indent and is run together, as `int a; int b;`, in the reply too.
- With the two lines `>It is safe.` and `>From what I can tell, nobody calls it.` in place of the hunk, the
  second is shown as Bo's answer to the first, with no doubt.

**14. The end of an attribution's date becomes part of the name, which makes up a speaker.** Paste `ANN`
with the body "Please merge this before the release.", and then:

    BO

    On 2026-03-02 10:00:00 [+0100], Ann Lee wrote:
    > Please merge this before the release.

    No.

- Right: the sentence once, as Ann Lee's, with "No." under it.
- Seen: it's there twice, and Bo answers "Ann Lee [+0100]", with no doubt. The reply uses that name.
- Dates that end in "6:00 PM JST,", "9:00 a.m." and "10:00:00 Central European Standard Time" do the same.
  They give "Ann Lee JST", "a.m. Ann Lee" and "Central European Standard Time Ann Lee".

**15. A quotation in Chinese isn't folded if it was trimmed or rewrapped.** Paste `ANN` with the body
"这个补丁修复了竞争条件。我们已经测试过了。", and then:

    BO

    Ann Lee wrote:
    > 这个补丁修复了竞争条件。

    Ok.

- Right: one message of Ann's, with each sentence once, as SPEC.md says of a repeat.
- Seen: two messages of Ann's, both with the first sentence. A whole quotation is shown twice too, if a line
  of it breaks at another character.

**16. A line of code is dropped as a cut mark.** Paste this:

    BO

    Make it variadic.

        int log(const char *fmt,
                ...)

    > Is that all?

    Yes.

- Right: both lines of Bo's code. `...)` isn't a mark that stands by itself.
- Seen: the second is missing from the conversation and the reply, with no `[...]` in its place.

### For the owner to decide

I saw each of these. README.md allows them or names the gap, but they could hurt.

- **An answer can move under another question.** Bo quotes only Ann's "Can I drop the lock?", and you answer
  it with "Yes, do that." Then you add Ann's email, which goes on "Can I also delete the tests?". The reply
  now quotes both, with your answer under the second, and nothing points that out.
- **A guess at a name overrules a header that's pasted later.** You name an unattributed quotation "Cy Diaz",
  and then paste the email that it's from, which is Ann's. All of that email is now Cy's, even words that you
  hadn't seen, and "No speakers are in doubt."
- **Removing an email takes your answers to it,** and the message doesn't say so. Only its Undo button brings
  them back. Pasting the email again doesn't, though README.md says that answers wait for words that are gone.
- **Parts of a file vanish with no notice.** That took an HTML-only "NAK" in an mbox, and an attached diff
  that had no git header. The page also drops a short paragraph that opens "Sent from my laptop, the packet
  arrives.", as a signature.
- **A short answer inside a quotation goes to the quoted writer.** Bo's "why not", between two quoted lines of
  which the first is full, became part of Ann's paragraph with no doubt.
- **Two people with one name are one person,** even with different addresses. One Wei Wang's NAK of the other
  reads as his answer to himself. If both send an undated "Looks good.", only one is shown.
