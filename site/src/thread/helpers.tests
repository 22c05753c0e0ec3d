import ../reading/email { Email, Paste }

// Reads each text as a paste of its own.
pub fn read_emails(texts: [Text]) -> List<Email> {
  email.read_all(List.filled_by(texts.size, i => Paste { id: i, text: texts[i] }))
}
