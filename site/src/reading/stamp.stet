// When an email was sent, as a header or an attribution line gives it.
import zone

// `clock` is the time on the writer's wall, read as if it were UTC, since attribution lines seldom
// give a zone. `moment` is the true time where there's a zone, and the same as `clock` elsewhere.
pub data Stamp {
  written: Text,
  clock: Moment? = none,
  moment: Moment? = none,
  zone_minutes: Int? = none,
}

const max_zone_gap_minutes = 26 * 60
const max_delay_minutes = 3

pub fn Stamp.read(written: Str) -> Stamp? {
  if written.is_blank() { return none }
  plain = written.replace("\u{202f}", " ").replace(", at ", " ").replace(" at ", " ")
  parsed = zone.parse_email_date(plain) else parse_year_first(plain) else return Stamp { written }
  local = parsed.local_time()
  clock = local.date.start_of_day()
    + Duration.from_ms((local.time.hour * 60 + local.time.minute) * 60_000)
  Stamp {
    written,
    clock,
    moment: parsed.moment() else clock,
    zone_minutes: parsed.offset.map(seconds => seconds / 60),
  }
}

// As in "Tue, 2026-03-03 09:14 +0100" or "2026/03/03 09:14".
fn parse_year_first(text: Str) -> zone.ParsedTime? {
  dated = text.cut_text(", ").1 else text
  zone.parse_iso8601(dated.replace("/", "-").replace_first(" ", "T").replace(" ", ""))
}

// Each person's mail program gives the time in their own zone, so two stamps of one email can be
// hours apart. Their minutes still agree. This is none if there's no telling.
pub fn Stamp.agrees_with(self, other: Stamp) -> Bool? {
  if @written == other.written { return true }
  gap = (try @minutes()) - (try other.minutes())
  if @zone_minutes is some(ours) and other.zone_minutes is some(theirs) {
    return gap == ours - theirs
  }

  if gap.abs() > max_zone_gap_minutes { return false }
  if gap % 30 == 0 { return true }
  if @zone_minutes is none and other.zone_minutes is none { return false }

  // Webmail gives the time that an email arrived, with no zone. A few zones are off by a quarter.
  delay = (if @zone_minutes is none { gap } else { -gap }).floor_mod(15)
  if delay <= max_delay_minutes { none } else { false }
}

// A date with no time of day can't tell two emails apart.
fn Stamp.minutes(self) -> Int? {
  if @written.has(':') { (try @clock).ms().floor_div(60_000) } else { none }
}

pub fn Stamp.label(self) -> Text {
  clock = @clock else return @written
  zone.format(if @written.has(':') { "%-d %b %Y, %H:%M" } else { "%-d %b %Y" }, clock)
}
