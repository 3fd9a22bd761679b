// Which surprise is meant, and the words for that in a command, a title or a save file.

pub const least_size = 4
pub const full_size = 16

pub type Count = Int where least_size <= it <= full_size

// Names one batch: the first `count` envelopes of a seed's surprise.
pub data Request { seed: Int, count: Count = full_size }

pub fn Request.title(self) -> Text {
  if @count == full_size { "Surprise {@seed}" } else { "Surprise {@seed} ({@count} envelopes)" }
}

// The command that deals it, which is also its heading in a save file.
pub fn Request.line(self) -> Text {
  if @count == full_size { "surprise {@seed}" } else { "surprise {@seed} {@count}" }
}

pub fn Request.cannot_be_sorted(self) -> Text {
  "The first {@count} envelopes of surprise {@seed} can't be sorted with its parts. "
    + "Try another count."
}

pub type Mistake = malformed | out_of_range

pub const count_range = "A surprise has from {least_size} to {full_size} envelopes."

// Reads the words after `surprise`, which are a seed and perhaps a count.
pub fn parse(words: [Str]) -> Request {
  if not 1 <= words.size <= 2 { fail Mistake.malformed }
  seed = words[0].to_int() else fail Mistake.malformed
  word = words.get(1) else return Request { seed }
  if word.to_int() is some(number) and Count.of(number) is some(count) {
    return Request { seed, count }
  }

  fail if is_whole_number(word) { Mistake.out_of_range } else { Mistake.malformed }
}

// It may be too long for an Int.
fn is_whole_number(word: Str) -> Bool {
  digits = word.strip_prefix("-") else word.trim_prefix("+")
  not digits.is_empty() and digits.bytes.all(byte => byte.is_digit())
}
