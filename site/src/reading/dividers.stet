// The lines that can stand above a header, and tell what kind it is.

// An mbox puts a line such as "From ann@example.org Mon Mar  2 09:00:00 2026" above each email.
pub fn is_separator(text: Str) -> Bool {
  resembles_separator(text)
    and text.words().list().any(word => word.size == 4 and word.parse_digits(10) is not none)
}

// This needs no year, so it's also true of a sentence such as "From the log, at 10:30:15". That's
// enough to make a line part of the header below it, but not to split a file there.
pub fn resembles_separator(text: Str) -> Bool { text.starts_with("From ") and text.count(":") >= 2 }

// As in "From 0123abcd Mon Sep 17 00:00:00 2001". The year may have been wrapped onto the next
// line.
pub fn is_git_line(text: Str) -> Bool {
  (hash, some(date)) = (text.strip_prefix("From ") else return false).cut(' ') else return false
  hash.bytes.all(byte => byte is '0'..='9' | 'a'..='f')
    and date.trim_end() is "Mon Sep 17 00:00:00 2001" | "Mon Sep 17 00:00:00"
}

// An mbox may have escaped git's line with a ">".
pub fn starts_patch(line: Str) -> Bool { is_git_line(line.trim_prefix(">")) }

// As in "-- >8 --" or "---8<---", which tell git that a patch starts below.
pub fn is_scissors(text: Str) -> Bool {
  if not (text.contains("8<") or text.contains(">8")) or not text.has('-') { return false }
  dashed = text.trim().replace("8<", "-").replace(">8", "-")
  dashed.starts_with("-") and dashed.ends_with("-")
}

// As in "-----Original Message-----", or the rule of underscores that Outlook draws.
pub fn is_banner(text: Str) -> Bool {
  words = text.trim_chars(ascii_set(" -:")).lower_ascii()
  is_rule = text.size >= 20 and text.trim().bytes.all(byte => byte == '_') and not text.is_blank()
  is_rule or ["original message", "forwarded message", "begin forwarded message"].has(words)
}
