// What markets, products and measures may be called.

// An id that an admin chooses. It has no capitals, so "Maize" can't become a second product.
pub type Slug = Text where is_slug(it), "must be 1 to 40 lower-case letters, digits or hyphens"

pub type Title = Text where 1 <= it.size <= 200

fn is_slug(text: Str) -> Bool {
  1 <= text.size <= 40 and text.bytes.all(byte => byte is 'a'..='z' | '0'..='9' | '-')
}

expect is_slug("sack-90")
expect not is_slug(each("", "Maize", "dry maize", "a".repeat(41)))
