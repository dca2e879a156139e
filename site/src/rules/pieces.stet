// The group's members, and the stories and poems that they write.
import unicode

pub type MemberId = distinct Int
pub type PieceId = distinct Int

pub type Name = Text where not it.is_blank(), "This can't be blank."
pub type Count = Int where it >= 1, "Enter a whole number from 1 up."

// A story is measured in words, and a poem in lines.
pub table Kind | label: Str | unit: Str {
  story        | "Story"    | "word"
  poem         | "Poem"     | "line"
}

pub data Member { key id: MemberId, name: Name }

pub data Piece {
  key id: PieceId,
  author: MemberId,
  title: Name,
  kind: Kind,
  length: Count,
  // It had already appeared somewhere that the log doesn't know of, such as on a blog.
  was_published: Bool = false,
  // Its author has set it aside, and wants no suggestions for it.
  is_shelved: Bool = false,
}

pub fn is_same_name(a: Str, b: Str) -> Bool { name_key(a) == name_key(b) }

// A page draws a run of spaces as one, and a word processor curls the marks that a keyboard types.
fn name_key(name: Str) -> Text {
  spaced = unicode.words(name).join(" ")
  unicode.name_key(spaced.replace("‘", "'").replace("’", "'").replace("“", "\"").replace("”", "\""))
}

expect is_same_name("Zoë Park", " ZOË PARK ") and not is_same_name("Zoë Park", "Zoe Park")
