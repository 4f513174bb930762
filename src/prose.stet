// What a new title or story has to have in it. Earlier releases saved blank ones, so this mustn't
// go in a saved type.
import error
import unicode

// Fails as an empty field does.
pub fn check_not_blank(field: Str, text: Str) {
  if unicode.trim(text).is_empty() {
    fail error.with_field(error.bad_request("can't be only white space"), field)
  }
}
