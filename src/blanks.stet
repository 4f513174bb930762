// Titles and stories that say nothing. Earlier releases saved some, so this mustn't go in a saved
// type.
import error
import unicode

// Fails as an empty field does.
pub fn check(field: Str, text: Str) {
  if unicode.trim(text).is_empty() {
    fail error.with_field(error.bad_request("can't be only white space"), field)
  }
}
