// The kinds of text that callers send.

// What people call an account, an item or a guide.
pub type Name = Text
  where it.char_count() <= 200 and not it.is_blank(), "must have 1 to 200 characters"

// How a test was done.
pub type Note = Text where it.char_count() <= 2000, "must have at most 2,000 characters"

// Why a moderator ruled as they did, or retired something.
pub type Reason = Note where not it.is_blank(), "can't be blank"

// What a path calls a patch, an item or a statistic. Each has just one spelling.
pub type Slug = Text
  where is_slug(it),
    "must be 1 to 64 of a-z, 0-9, '.', '_' and '-', and begin with a letter or digit"

fn is_slug(text: Str) -> Bool {
  text.size <= 64
    and text.bytes.first() is some('a'..='z' | '0'..='9')
    and text.bytes.all(byte => byte is 'a'..='z' | '0'..='9' | '.' | '_' | '-')
}

expect ["1.10b", "iron-sword", "x".repeat(64)].all(text => is_slug(text))
expect not ["", "..", "Sword", "a/b", "é", "x".repeat(65)].any(text => is_slug(text))
