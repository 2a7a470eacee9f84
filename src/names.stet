import calls
import unicode

// Refuses a name that a reader would take for one of `taken`. `thing` is as in "a revision".
pub fn check_is_free(name: Str, taken: [Text], thing: Str) {
  if taken.any(other => unicode.name_key(other) == unicode.name_key(name)) {
    fail calls.invalid("There's already {thing} with that name.")
  }
}
