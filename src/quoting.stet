import error

// Quotes a label or a word for a message. Control characters and direction marks are escaped, since
// on a terminal they'd be unseen, or would hide the text around them.
pub fn quoted(text: Str) -> Text { "\"{error.printable(text, Int.max_value())}\"" }
