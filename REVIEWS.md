# Reviews

## 9 January 2027, of commit 3080c32

I read the code and used the built page in Chromium. I tried kernel list mail, MIME files, six charsets, one
email inside another, odd addresses, two tabs and full storage. I also ran 72 random sessions that trim and
answer the example, and then remove or correct something and undo that.

These held. Wrapping agreed with a separate model on 150 random answers, as did the count of long lines, the
preview and both downloads. No odd name or subject added a field to the header. Full storage brings a
warning. A paste of 600 emails (1.3 MB), and a review of a 10,000-line patch, took under three seconds for
any step. Nothing panicked.

### Bugs, worst first

`BO` stands for these two lines:

    From: Bo Chen <bo@example.org>
    Date: Mon, 2 Mar 2026 11:00:00 +0000

**1. A patch's From and Subject in an email's body take the rest of the email from its writer.** Open this as
a .eml file:

    BO

    This is the patch.

    From: Ann Lee <ann@example.org>
    Subject: [PATCH] mm: scale

    Scale the size first.

    I think that Ann is wrong, so NAK.

- Right: one email, in its order, with the NAK as Bo's or at least in doubt. SPEC.md has words under their
  own speaker or unattributed, and never reordered.
- Seen: "2 emails". The NAK is Ann Lee's, with no sign of doubt, and stands above "This is the patch."
  It's the same inside an mbox.
- If the inner From is Bo's own, as in the usual patch under `-- >8 --`, his words change places: the patch
  comes first, and the words that introduce it come last.

**2. Below such lines a file isn't decoded, so its patch is corrupted.** Open this as a .eml file:

    BO
    Content-Transfer-Encoding: quoted-printable

    Try this.

    -- >8 --
    From: Bo Chen <bo@example.org>
    Subject: [PATCH] mm: scale

    @@ -1 +1 @@
    -n =3D size;
    +n =3D size >> shift;

- Right: `+n = size >> shift;`. README.md says "A file is decoded as its header says."
- Seen: `+n =3D size >> shift;`, with no warning. A reply quotes such lines the same way.
- A multipart file goes wrong too, if its text quotes a header with From, Date, To and Subject, or it has an
  email attached. The later MIME boundaries, the raw HTML and the base64 of other attachments are all shown
  as the inner sender's words.

**3. Prose with a From line and a To line makes up a speaker.** Paste this:

    BO

    It copies like this.

    From: the user buffer
    To: the bounce page

    So it is safe.

- Right: all of it is Bo's. There's no address, date, subject or marker to suggest anyone else.
- Seen: the two lines are gone. "So it is safe." is by "the user buffer", with no sign of doubt, and Bo's
  first sentence is shown below it as a reply.

**4. Undoing a correction leaves a line in the reply that was never picked.** Press Try an example, and tick
only "It has survived two days of xfstests." In Stages, click line 32, `return entry;`, and choose Leave it
out. Then choose Undo my correction.

- Right: the reply is as it was, with only the ticked passage. SPEC.md has it quote only what she selects.
- Seen: it also quotes `[...]` and `return entry;`, from the patch that she never ticked.

**5. An answer that was taken out of the reply comes back.** Paste these two emails, one at a time:

    From: Ann Lee <ann@example.org>

    One is bad. Two is good.

and

    From: Bo Chen <bo@example.org>

    Ann Lee wrote:
    > One is bad.

    Yes.

Tick both of Ann's passages, and answer the second with "Withdrawn." Press its Leave out button, which takes
it and the answer out of the reply. Then remove Bo's email.

- Right: the answer stays out. README.md lets Ann's words join a ticked passage, but says nothing of
  sending an answer that was withdrawn.
- Seen: the reply ends with "Withdrawn.", and nothing points that out.

**6. A field with a dot in its name ends the header.** RFC 5322 allows such names. Open this as a .eml file:

    BO
    X-example.org-MailScanner: Found to be clean
    Cc: cy@example.org
    Subject: Locks
    Message-ID: <1@example.org>

    Hello.

- Right: Bo says "Hello.", and the reply has Cy in Cc, a subject and an In-Reply-To.
- Seen: the four fields are shown as Bo's words. The reply has no Cc, subject or In-Reply-To, and only the
  last of those brings a warning. An encoding that's named below such a field is ignored too.

**7. Some files aren't read in the charset that they name.** Each has `BO` and a
`Content-Type: text/plain; charset=…` for its header.

- Right: the text as it was written, since "A file is decoded as its header says." Both come out right in
  base64.
- Seen: "日本語です。" in `iso-2022-jp`, sent as `7bit`, is shown as `$BF|K\8l$G$9!#(B` with escape
  characters. The line "谢谢" in `gb2312`, sent as `8bit`, is shown as "лл".

**8. A quoted line of a patch that starts with `>` is shown twice, once as nobody's.** Paste these two
emails, one at a time:

    From: Ann Lee <ann@example.org>

    @@ -1,2 +1,2 @@
    -old
    +new
     > note

and

    BO

    Ann Lee wrote:
    > @@ -1,2 +1,2 @@
    > -old

    Why?

    > +new
    >  > note

    Fine.

- Right: ` > note` once, in Ann's patch, with "Fine." under it. SPEC.md has a repeated quotation appear once.
- Seen: the conversation also opens with an unattributed "note". Ann's patch is shown as a reply to that, and
  so is "Fine."

### For the owner to decide

Each of these falls in a gap that README.md names. I saw them all, and they could hurt.

- **Words vanish as a signature,** and only Stages shows it. That took a "P.S. Do not merge before rc2" under
  `-- ` and a name, and all that followed the first `--` in a short piece of `grep` output. It also took the
  answer "Ann" to "Who should take this patch?", and the whole of "Thanks!", a blank line and "Rejected".
- **A writer's own line that starts with `>` changes speaker.** Under a quotation of Ann, Bo's "It fails for
  any size" and ">4096 on arm64." give Ann the words "4096 on arm64.", with no doubt and no sign.
- **Lines that aren't recognized as code are run together,** in the reply too. That happened to an oops's
  registers, to `CONFIG_B=m` above `# CONFIG_C is not set`, and to footnotes, where "[2]" ended up after the
  first link and not before its own.
- **A patch that you type into an answer is wrapped,** which breaks it, and nothing is reported. You have
  to empty or widen "Wrap at". A quotation that you type has no `>` on the lines that wrapping adds.
- **Wrapping can make a tag.** At width 50, "I cannot give you my tag yet, so do not add any Reviewed-by:
  Maren Holt <maren@example.org>" puts the tag on a line of its own, where a tool would take it as given.
- **A line of only spaces inside code loses them,** as a patch's empty line of context does.
