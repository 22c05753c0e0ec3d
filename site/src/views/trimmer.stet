// A ticked passage, piece by piece, with the controls that trim and answer it.
import icons { Icon }
import widgets/toasts
import ../desk/draft
import ../desk/inbox
import ../desk/trims
import ../thread/word { Word }
import ../writing/blocks { excerpt }
import ../writing/pieces { Piece, Trim }
import ../writing/rows

// A passage with more pieces than this is drawn only where it's in view.
const max_drawn = 30

pub view Trimmer(passage: Int, words: [Word]) {
  live answered = Set.of(trims.notes_in(passage).keys())
  live all = pieces.split(words, trims.left_out(passage), @answered)

  if @all.size > 2 {
    <RangeBar passage={passage} all={@all} start={excerpt(words, 5)}/>
  }
  <div id="pieces-{passage}" class="pieces" on.keydown.escape={Window.focus("answer-{passage}")}>
    if @all.size <= max_drawn {
      for at, piece in @all key at {
        <PieceRow passage={passage} piece={piece} number={at + 1}/>
      }
    } else {
      for at, piece in @all key at row_height 28 {
        <PieceRow passage={passage} piece={piece} number={at + 1}/>
      }
    }
  </div>
}

fn trim(passage: Int, how: Trim, first: Piece, last: Piece) {
  if not draft.trim(passage, how, first.start, last.end) {
    toasts.show("Keep at least one piece, or leave out the whole passage.", kind: :warning)
  }
}

view PieceRow(passage: Int, piece: Piece, number: Int) {
  // The field stays while it's being emptied.
  var is_answering = false
  live note = copy trims.notes_in(passage).get(piece.end - 1) else ""

  fn start_answering() {
    @is_answering = true
    Window.focus("note-{passage}-{number}")
  }

  whole = inbox.thread.passages.get(passage) else return
  words = whole.words[piece.start..piece.end]
  name = "piece {number}: {excerpt(words, 5)}"

  <div class="piece" class.left-out={not piece.is_kept}>
    <label>
      <input
        type="checkbox"
        id="piece-{passage}-{number}"
        aria-label="Keep {name}"
        checked={piece.is_kept}
        on.change={trim(passage, if checked { :bring_back } else { :leave_out }, piece, piece)}
      />
      <span class="ordinal">"{number}"</span>
      <span class={if words[0].is_code { "code" } else { "prose" }}>
        {rows.text_of(words)}
      </span>
    </label>
    if piece.is_kept {
      <button
        class="ghost icon small"
        aria-label="Answer {name}"
        data-tip="Answer under this"
        on.click={start_answering()}
      >
        <Icon name={icons.reply}/>
      </button>
      if @is_answering or not @note.is_empty() {
        <textarea
          id="note-{passage}-{number}"
          aria-label="Under {name}"
          placeholder="Answer here…"
          rows="1"
          value={@note}
          on.focus={@is_answering = true}
          on.input={draft.set_note(passage, piece.end - 1, value)}
        ></textarea>
      }
    }
  </div>
}

// `start` has the passage's first words, which tell its controls from the others'.
view RangeBar(passage: Int, all: [Piece], start: Str) {
  var from = "", to = ""

  // An empty field stands for that end of the passage.
  live first = read_number(@from, 1, all.size)
  live last = read_number(@to, all.size, all.size)

  fn apply(how: Trim) {
    (some(one), some(other)) = (@first, @last) else return
    trim(passage, how, all[min(one, other) - 1], all[max(one, other) - 1])
    go_to_piece(passage, min(one, other))
  }

  <div class="range" role="group" aria-label="A range of pieces: {start}">
    <span>
      "Pieces"
      <input
        aria-label="From piece: {start}"
        inputmode="numeric"
        placeholder="1"
        value={edit @from}
      />
      "to"
      <input
        aria-label="To piece: {start}"
        inputmode="numeric"
        placeholder="{all.size}"
        value={edit @to}
      />
    </span>
    <span>
      for how in Trim.all {
        <button
          class="small"
          aria-label="{how.label} that range: {start}"
          disabled={@first is none or @last is none}
          on.click={apply(how)}
        >
          {how.label}
        </button>
      }
    </span>
    if @first is none or @last is none {
      <small class="danger" role="alert">"Give numbers from 1 to {all.size}."</small>
    }
  </div>
}

fn read_number(typed: Str, if_empty: Int, count: Int) -> Int? {
  number = if typed.is_blank() { if_empty } else { try typed.trim().to_int() }
  if 1 <= number <= count { number } else { none }
}

action go_to_piece(passage: Int, number: Int) {
  restart if running

  Window.scroll_to_row("pieces-{passage}", "{number - 1}", -56.0)
  await next_draw()
  Window.focus("piece-{passage}-{number}")
}
