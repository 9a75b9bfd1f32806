// The texts that clerks choose.

// Names a member, a rulebook, a meeting or a motion, and can be used in a path as it is.
pub type Id = Text
  where 1 <= it.size <= 40 and it.bytes.all(byte => byte is 'a'..='z' | '0'..='9' | '-' | '_'),
    "must be 1 to 40 lower-case letters, digits, hyphens or underscores"

// A person's name, a title or a reason.
pub type Label = Text
  where it.size <= 1_000 and not it.is_blank(), "must be 1 to 1,000 bytes of text"
