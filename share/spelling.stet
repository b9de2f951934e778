// How the names of students and schools are compared.
import unicode

// Two names have the same key if they read the same. Pasted text often has doubled or no-break
// spaces, or invisible characters, and nobody could tell such names apart on a screen.
pub fn name_key(name: Str) -> Text {
  visible = unicode.split_where(name, unicode.is_default_ignorable).join("")
  unicode.name_key(unicode.words(visible).join(" "))
}
