// Why a blend was committed outside its limits, or why a lot was corrected.
import unicode

// A reason as it's saved. Older data has some that show as nothing, and it still has to open.
pub type Reason = Text where not it.is_blank()

// A reason in a request, which has to show a letter or a digit.
pub type VisibleReason = Reason where it.char_list().any(is_visible_letter_or_digit)

// Unicode counts the blank Hangul fillers as letters, but also marks them as ignorable.
fn is_visible_letter_or_digit(c: Char) -> Bool {
  (unicode.is_letter(c) or unicode.is_digit(c)) and not unicode.is_default_ignorable(c)
}
