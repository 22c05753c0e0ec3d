// A tag is a line such as "Reviewed-by: Ngozi Okafor", which tools read from one line.

const tag_names: List<Text> = ["Fixes:", "Link:", "Closes:", "Cc:"]

// A pasted tag needs a space after its colon.
pub fn is_pasted_tag(line: Str) -> Bool {
  line.cut(' ') is (name, some(_)) and (credits_someone(name) or tag_names.has(name))
}

// One that the reader types doesn't, so "Link:https://example.org" counts.
pub fn is_typed_tag(line: Str) -> Bool {
  claim result == opens_with_tag(line)

  first_word = line.bytes[..line.bytes.find_where(byte => byte.is_space()) else line.size]
  credits_someone(first_word) or tag_names.any(name => line.starts_with(name))
}

fn credits_someone(name: [u8]) -> Bool { name.ends_with("-by:") }

pub spec fn opens_with_tag(line: [u8]) -> Bool {
  line[..line.word_end(0)].ends_with("-by:")
    or line.starts_with("Fixes:")
    or line.starts_with("Link:")
    or line.starts_with("Closes:")
    or line.starts_with("Cc:")
}
