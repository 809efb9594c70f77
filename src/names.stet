// A name is all that tells people who wrote a post, so nobody may take another's.
import calls
import unicode
import ./state { State, UserName }

// Names have the same key if they differ only in capitals, spaces at the ends or repeated spaces.
pub fn key_of(name: Str) -> Text { unicode.name_key(unicode.words(name).join(" ")) }

// Invited and disabled accounts have names too. Someone who already shares theirs may keep it.
pub fn set(edit db: State, id: Str, name: UserName) {
  claim if succeeds { db.names.row(id) == name }
  claim if fails {
    any other_id: Text {
      other_id != id
        and (old db).names.row(other_id) is some(other)
        and key_of(other) == key_of(name)
    }
  }

  key = key_of(name)
  is_own = db.names.get(id) is some(own) and key_of(own) == key
  if not is_own and db.names.all().values().any(other => key_of(other) == key) {
    fail calls.invalid("That name is taken.", field: "name")
  }

  db.names.put(id, name)
}
