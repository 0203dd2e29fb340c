// Which names an estimator could take for each other. Items with just the same name are namesakes,
// and items whose names are the same or alike are lookalikes.
import unicode

// What two names share if they're alike.
pub fn name_likeness(name: Str) -> Text {
  if name.is_ascii() { return unicode.name_key(name) }  // No ASCII character is ignorable.
  unicode.name_key(unicode.split_where(name, c => unicode.is_default_ignorable(c)).join(""))
}
