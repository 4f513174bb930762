// Titles and stories that say nothing. Earlier releases saved some, so this mustn't go in a saved
// type.
import error
import unicode

// Fails as an empty field does.
pub fn check(field: Str, text: Str) {
  _ = error.check_field(field, unicode.trim(text).get(0), "can't be only white space")
}
