// Guessing whether a spreadsheet would take a text for a date or a time.

const between_words = ascii_set_where(c => c is not 'a'..='z' | 'A'..='Z')

const months: List<Text> = [
  "january", "february", "march", "april", "may", "june", "july", "august", "september", "october",
  "november", "december",
]

// Whether it has words, and each could be part of a date or a time in English.
pub fn has_only_date_words(text: Str) -> Bool {
  var has_words = false
  for typed in text.split_in(between_words) {
    if typed.is_empty() { continue }
    word = typed.lower_ascii()
    is_month = word.size >= 3 and months.any(month => month.starts_with(word))
    is_time = (word == "am" or word == "pm") and text[0].is_digit()
    if not is_month and not is_time { return false }
    has_words = true
  }

  has_words and text.is_ascii()
}
