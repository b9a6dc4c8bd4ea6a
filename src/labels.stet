// The short texts that the registrar gives to judges and types of case.

// A name that fits in a path, such as "small-claims".
pub type Slug = Text where is_slug(it), "must be 1 to 40 lower-case letters, digits or hyphens"

fn is_slug(text: Str) -> Bool {
  1 <= text.size <= 40 and text.bytes.all(byte => byte is 'a'..='z' | '0'..='9' | '-')
}

pub type Title = Text where 1 <= it.size <= 200
