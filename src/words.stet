// The kinds of text that callers send.
import unicode

// What people call an account, an item or a guide.
pub type Name = Text
  where it.char_count() <= 200 and not unicode.trim(it).is_empty(), "must have 1 to 200 characters"
