// A name is all that tells people who wrote a post, so nobody may take another's.
import unicode

// Names have the same key if they differ only in capitals, spaces at the ends or repeated spaces.
pub fn key_of(name: Str) -> Text { unicode.name_key(unicode.words(name).join(" ")) }
