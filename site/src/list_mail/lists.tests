// Invents threads on a mailing list, in which people have several habits at once, and keeps track
// of who wrote each paragraph.
import random
import ../testing/emails { git_line }

const people: List<Text> = ["Ann Lee", "Bo Chen", "Cy Roy", "Di Fox"]

const stock_remarks: List<Text> = [
  "Same here.",
  "This needs a check too.",
  "Please check the return value here, it can fail.",
  "Please check the return value here, it can fail. The old boards do that at every probe.",
]

// Lines of a file that other stages might take for their own.
const lookalikes: List<Text> = ["--", "-Bo", " ...", "+Thanks,", " From: Ann", "+Ann wrote:"]

pub type Habit =
  | bylines
  | tight_markers
  | patches
  | git_headers
  | signatures
  | wraps
  | snips
  | bare_attributions
  | repeated_remarks
  | shared_remarks
  // Remarks in the same words go anywhere, and are cut off from their passages. README.md says that
  // those may be folded into one.
  | confusable_remarks

pub type Kind = prose | remark | code | attribution | signature | snip

// Quoters keep or cut a paragraph whole. `id` is the same in every copy of it, and `under` is the
// id of the paragraph that it was written under.
pub data Paragraph {
  id: Int,
  message: Int,
  kind: Kind,
  lines: List<Text>,
  under: Int? = none,
  depth: Int = 0,
  // The words of the first line that a mail program pushed onto the next, and the depth they're at.
  spill: (Int, Int)? = none,
}

pub fn Paragraph.is_speech(self) -> Bool { @kind is :prose | :remark | :code }

// A line of code counts as one word.
pub fn Paragraph.words(self) -> List<Text> {
  if @kind == :code { return @lines }
  @lines.flat_map(line => line.words().list().map(word => "{word}"))
}

pub data Post { writer: Text, paragraphs: List<Paragraph>, text: Text }

type Inventor {
  rng: random.Rng,
  habits: List<Habit>,
  posts: List<Post> = [],
  next_id: Int = 0,
  // The stock remarks that have been made.
  made: List<Paragraph> = [],
}

pub fn invent(seed: Int, size: Int, habits: [Habit]) -> List<Post> {
  var inventor = Inventor { rng: random.new(seed), habits }
  for _ in 0..size { inventor.post() }
  inventor.posts
}

fn Inventor.does(edit self, habit: Habit) -> Bool { @habits.has(habit) and @rng.below(2) == 0 }

fn Inventor.is_one_in(edit self, chances: Int) -> Bool { @rng.below(chances) == 0 }

fn date(message: Int) -> Text { "Tue, 3 Mar 2026 10:{message.zero_pad(2)}:00 +0000" }

fn Inventor.post(edit self) {
  writer = people[@rng.below(people.size)]
  var paragraphs = if @posts.is_empty() { [@prose(), @prose()] } else { @reply() }
  signs_first = @is_one_in(2)
  if signs_first { @sign(edit paragraphs, writer) }
  if @does(:patches) { @add_patch(edit paragraphs, writer) }
  if not signs_first { @sign(edit paragraphs, writer) }

  sign = if @does(:tight_markers) { ">" } else { "> " }
  body = paragraphs.map(paragraph => render(paragraph, sign)).join("\n")
  text = "From: {writer}\nDate: {date(@posts.size)}\nSubject: foo\n\n{body}"
  @posts.push(Post { writer, paragraphs, text })
}

fn Inventor.paragraph(edit self, kind: Kind, take lines: List<Text>) -> Paragraph {
  @next_id += 1
  Paragraph { id: @next_id - 1, message: @posts.size, kind, lines }
}

// Every word is different, and says which paragraph it's from.
fn Inventor.prose(edit self) -> Paragraph {
  words = List.filled_by(7 + @rng.below(25), at => "p{@next_id}w{at}")
  var lines = words.chunks(16).list().map(row => row.join(" "))
  lines[lines.size - 1].add(".")
  @paragraph(:prose, lines)
}

fn Inventor.sign(edit self, edit paragraphs: List<Paragraph>, writer: Str) {
  if @does(:signatures) {
    paragraphs.push(@paragraph(:signature, ["-- ", writer, "Example Corp"]))
  }
}

fn Inventor.add_patch(edit self, edit paragraphs: List<Paragraph>, writer: Str) {
  if @does(:git_headers) {
    header: List<Text> = [
      git_line.replace("0123456789abcdef0", "a{@next_id.zero_pad(16)}"),
      "From: {writer}",
      "Date: {date(@posts.size)}",
      "Subject: [PATCH] p{@next_id}",
    ]

    paragraphs.push(@paragraph(:code, header))
  }

  for _ in 0..1 + @rng.below(2) {
    lookalike = lookalikes[@rng.below(lookalikes.size)]
    (before, after) = (2 - Int(lookalike.starts_with("+")), 2 - Int(lookalike.starts_with("-")))
    paragraphs.push(@paragraph(:code, [
      "@@ -{@next_id},{before} +{@next_id},{after} @@",
      "-\tret = old{@next_id}(dev);",
      lookalike,
      "+\tret  = new{@next_id}(dev, NULL); ",
    ]))
  }
}

fn Inventor.reply(edit self) -> List<Paragraph> {
  parent = if @is_one_in(3) { @rng.below(@posts.size) } else { @posts.size - 1 }
  var paragraphs = List<Paragraph>()
  if @is_one_in(3) { paragraphs.push(@prose()) }

  name = copy @posts[parent].writer
  kept = @trim(parent)

  // With words of its own next, a byline is just what a second email's header would be.
  quotes_first = kept.first() is some(first) and first.kind != :snip
  lines: List<Text> = if quotes_first and @does(:bylines) {
    ["From: {name}", "Date: {date(parent)}"]
  } else {
    ["On {date(parent)}, {name} wrote:"]
  }

  paragraphs.push(Paragraph { ..@paragraph(:attribution, lines), message: parent })
  for at, quoted in kept {
    paragraphs.push(@quote(quoted))
    has_room = @habits.has(:confusable_remarks) or kept.get(at + 1)?.kind != Kind.remark
    if quoted.is_speech() and has_room and @is_one_in(2) { paragraphs.push(@answer(quoted.id)) }
  }

  if @is_one_in(3) or not paragraphs.any(each => each.depth == 0 and each.is_speech()) {
    under = paragraphs.last_where(each => each.is_speech())?.id
    paragraphs.push(Paragraph { ..@prose(), under })
  }

  paragraphs
}

// Returns what a quoter keeps. That may be nothing of a message but its attribution.
fn Inventor.trim(edit self, parent: Int) -> List<Paragraph> {
  all = copy @posts[parent].paragraphs
  bare: Int? = if @does(:bare_attributions) { all[@rng.below(all.size)].message } else { none }
  var is_kept =
    all.map(each => each.kind == :attribution or (each.message != bare and not @is_one_in(4)))

  // Remarks in the same words are told apart by the passages above them.
  for at, each in reverse all {
    if each.kind != :remark or @habits.has(:confusable_remarks) { continue }
    if each.message == bare and not is_kept[at] { continue }
    is_kept[at] = true
    if all.find_where(above => above.id == each.under) is some(above) { is_kept[above] = true }
  }

  if not @habits.has(:bare_attributions) {
    for at, each in all {
      if each.is_speech()
          and not all[..at].any(above => above.is_speech() and above.message == each.message) {
        is_kept[at] = true
      }
    }
  }

  // With no marker left at all, the reply would be just what a webmail's screen gives.
  if not is_kept.has(true) { is_kept[0] = true }
  var kept = List<Paragraph>()
  for at, each in all {
    if is_kept[at] {
      kept.push(each)
    } else if @does(:snips) {
      kept.push(Paragraph { ..@paragraph(:snip, ["[...]"]), depth: -1 })
    }
  }

  kept
}

fn Inventor.quote(edit self, paragraph: Paragraph) -> Paragraph {
  var quoted = Paragraph { ..paragraph, depth: paragraph.depth + 1 }
  if paragraph.spill is some((size, depth)) {
    quoted.spill = (size, depth + 1)
  } else if paragraph.kind == :prose and paragraph.lines[0].count(" ") >= 12 and @does(:wraps) {
    quoted.spill = (1 + @rng.below(4), 0)
  }

  quoted
}

// Alike remarks go only where README.md says that they can be told apart: not under another remark,
// and under different passages unless they're short.
fn Inventor.answer(edit self, under: Int) -> Paragraph {
  words = stock_remarks[@rng.below(stock_remarks.size)]
  alike =
    @made.filter(other => other.lines[0].starts_with(words) or words.starts_with(other.lines[0]))
  is_allowed = @habits.has(:confusable_remarks) or alike.all(other => {
    if @made.any(remark => remark.id == under or remark.id == other.under) { return false }
    if other.message == @posts.size { return @habits.has(:repeated_remarks) }
    @habits.has(:shared_remarks) and (other.under != under or words.count(" ") < 7)
  })

  if not is_allowed or @is_one_in(3) { return Paragraph { ..@prose(), under } }
  remark = Paragraph { ..@paragraph(:remark, [words]), under }
  @made.push(remark)
  remark
}

fn render(paragraph: Paragraph, sign: Str) -> Text {
  var lines = paragraph.lines.map(line => "{marker(paragraph.depth, sign)}{line}\n")
  if paragraph.spill is some((size, depth)) {
    words = paragraph.lines[0].words().list().map(word => "{word}")
    (start, end) = (words[..words.size - size].join(" "), words[words.size - size..].join(" "))
    lines[0] = "{marker(paragraph.depth, sign)}{start}\n{marker(depth, sign)}{end}\n"
  }

  lines.join("")
}

fn marker(depth: Int, sign: Str) -> Text {
  if depth == 0 { "" } else { "{sign.repeat(depth - 1)}> " }
}
