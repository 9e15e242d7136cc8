// Names and descriptions, as callers send them.
import error
import unicode

// A handler that takes one of these also calls `check_not_blank`.
pub type Name = Text where 1 <= it.char_count() <= 100
pub type Description = Text where 1 <= it.char_count() <= 2000

// Fails with 400 if this field of the body is all white space. That's no rule of the fields' types,
// since older builds saved such text. `is_blank` would also refuse zero-width characters.
pub fn check_not_blank(field: Str, text: Str) {
  _ = error.check_field(field, unicode.trim(text).bytes.first(), "can't be blank")
}
