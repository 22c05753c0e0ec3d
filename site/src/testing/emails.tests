// The emails, and parts of emails, that more than one file of tests uses.
import ./helpers { quote }

// Each header ends with a line break, so more fields can follow, or an empty line and a body.
pub const ann_header = "From: Ann Lee <ann@example.org>\nDate: Mon, 2 Mar 2026 09:00:00 +0000\n"
pub const bo_header = "From: Bo Chen <bo@example.org>\nDate: Mon, 2 Mar 2026 11:00:00 +0000\n"

pub const ann_wrote = "On Mon, 2 Mar 2026 10:00:00 +0000, Ann Lee wrote:"

// Ann asks two things, and Bo quotes and answers the first.
pub const lock_question =
  "From: Ann\nSubject: Re: RE: Locks\n\nThe reader takes no lock. Is that bad?\n\nShall I fix it?"

pub const lock_answer = "From: Bo\n\nAnn wrote:\n> The reader takes no lock. Is that bad?\n\nVery."

pub const headless =
  "Ann Lee wrote:\n> The reader takes no lock. The writer takes two of them.\n\nWhy?"

// Ann sends a patch, and Bo reviews it. Both have full headers.
pub const patch_email = """
  From: Ann Lee <ann@example.org>
  To: Maren Holt <maren@example.org>
  Cc: mm@example.org
  Date: Mon, 2 Mar 2026 10:00:00 +0000
  Subject: [PATCH] mm: scale the size
  Message-ID: <1@example.org>

  Large requests overflow. Scale the size first. It was tested on arm64.

  @@ -1,2 +1,4 @@
   \tint n;
  +\tn = size > shift;
  +\tn += 1;
   \treturn n;
  """

pub const review_email = """
  From: "Chen, Bo" <bo@example.org>
  To: Ann Lee <ann@example.org>
  Cc: MAREN@example.org, mm@example.org,
   =?UTF-8?Q?Zo=C3=AB_Roy?= <zoe@example.org>, Ann@example.org
  Date: Mon, 2 Mar 2026 06:00:00 -0500
  Subject: RE: Re: [PATCH] mm: scale the size
  Message-ID: <2@example.org>
  In-Reply-To: <1@example.org>

  On Mon, 2 Mar 2026 10:00:00 +0000, Ann Lee wrote:
  > It was tested on arm64.

  Which board? I have none here.
  """

// How the page labels Ann's first passage there, and Bo's.
pub const patch_start = "Large requests overflow. Scale the …"
pub const review_start = "Which board? I have none …"

// Bo pastes a patch into his message together with git's header, and Cy quotes it.
pub const git_line = "From 0123456789abcdef0123456789abcdef01234567 Mon Sep 17 00:00:00 2001"

pub const git_patch_body = """
  Does this help?

  {git_line}
  From: Bo Chen <bo@example.com>
  Date: Mon, 2 Mar 2026 11:55:00 +0000
  Subject: [PATCH] foo: check for NULL

  Check the pointer before use.
  """

pub const git_patch_reply = "From: Cy Roy\n\nBo Chen wrote:\n{quote(git_patch_body)}\nYes it does."

pub const patch_below_signature = "From: Bo Chen\n\nTry this.\n\n-- \nBo\n\n"
  + "@@ -1,1 +1,2 @@\n     int a;\n+    check(p);\n-- \n2.43.0\n"

// Bo answers Ann in private, and Outlook for Mac quotes her header, which names a list.
pub const private_header = """
  From: Bo Chen <bo@example.org>
  Date: Mon, 2 Mar 2026 11:00:00 +0800
  To: Ann Lee <ann@example.org>
  Message-ID: <2@example.org>

  """

pub const private_body = """
  No.

  From: Ann Lee <ann@example.org>
  Date: Monday, March 2, 2026 at 10:00 AM
  To: Bo Chen <bo@example.org>, list@example.org
  Subject: Locks

  Merge it?
  """

// Bo makes the same remark about two lines.
pub const remark = "Please check the return value here, it can fail."

pub const two_remarks = """
  From: Ann Lee

  Bo Chen wrote:
  > Ann Lee wrote:
  > > +    ret = a();
  >
  > {remark}

  Will do.

  > > +    ret = b();
  >
  > {remark}

  This one can't.
  """

// Bo's mail program wraps a line of Ann's, and its end loses its marker.
pub const spill_start = "The probe path leaks the clock if the reset line is missing, and the old"
pub const spill_end = "boards have no reset line at all, so they leak it at every probe."
pub const spill_original = "From: Ann Lee\n\n{spill_start} {spill_end}"

pub const spill_reply =
  "From: Bo Chen\n\nAnn Lee wrote:\n> {spill_start}\n{spill_end}\n\nFine by me."

// Bo quotes Ann, and then a log under a line that ends in a colon.
pub const boot_log = "BUG: sleeping function called from invalid context"

pub const colon_body =
  "{ann_wrote}\n> The call can't sleep.\n\nI get this on boot:\n\n> {boot_log}\n\nSo it can."

pub const colon_reply = "{bo_header}Subject: Re: locking\n\n{colon_body}"

// Bo's email opens with an attribution, and has no markers.
pub const unmarked_reply =
  "{bo_header}Subject: Re: locking\n\n{ann_wrote}\nThe call can't sleep.\n\nIt can."

// Bo quotes Ann and then Cy, and goes back to Ann without saying so.
pub const rivals_original = "{ann_header}\nThe reader takes no lock.\n\nThe error path leaks."

const rivals_body = """
  Ann Lee wrote:
  > The reader takes no lock.

  That was settled.

  Cy Diaz wrote:
  > Readers need none.

  So no.

  > The error path leaks.

  Yes.
  """

pub const rivals_reply = "{bo_header}\n{rivals_body}"
