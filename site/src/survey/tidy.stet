// Puts answers into one spelling, so that they can be compared between versions.
import unicode
import ./codes { Answer, Code, decode, find, parts }
import ./digits
import ./words

// Enumerators and survey apps often write one of these where there's no answer.
pub const usual_blank_marks = "NA, N/A, -, ."

pub table Change | label: Str {
  digits         | "Devanagari digits"
  yes_or_no      | "Words for yes and no"
  code           | "Codes"
  blank_mark     | "Marks for a blank"
}

// `answer` is none for a blank. `change` is none if it's as it was written, apart from spaces.
pub data Entry { written: Text, answer: Answer?, change: Change? }

// How the answers in one column are to be read.
pub data Style {
  blank_marks: List<Text>,
  codes: List<Code> = [],
  is_yes_or_no: Bool = false,
  is_yes_or_no_decoded: Bool = false,
}

// Reads a list of marks, such as "NA, -".
pub fn blank_marks(list: Str) -> List<Text> { list.split(',').list().map(as_mark) }

fn as_mark(text: Str) -> Text { unicode.lower(digits.unify(unicode.trim(text))) }

pub spec fn is_number(written: Str) -> Bool {
  unicode.trim(written) != ""
    and not words.looks_empty(written)
    and words.number(as_mark(written)) is not none
}

// छ is both "yes" and "six", and छैन can be a count of none. So such words are only rewritten in
// a column where they make up most of the answers. What the codes mean counts towards that, except
// for a छ that was written out.
pub fn style_of(column: [Text], blank_marks: [Text], codes: [Code]) -> Style {
  claim result.blank_marks == blank_marks and result.codes == codes

  plain = Style { blank_marks }
  answers = column.filter_map(written => plain.tidy(written).answer?.text)
  Style {
    blank_marks,
    codes,
    is_yes_or_no: is_mostly_yes_or_no(answers),
    is_yes_or_no_decoded: not codes.is_empty()
      and is_mostly_yes_or_no(answers.map(answer => decode(answer, codes).text)),
  }
}

fn is_mostly_yes_or_no(answers: [Text]) -> Bool {
  answers.count(answer => words.yes_or_no(answer) is not none) * 2 > answers.size
}

pub fn Style.is_blank(self, written: Str) -> Bool {
  unicode.trim(written).is_empty()
    or words.looks_empty(written)
    or @blank_marks.has(as_mark(written))
}

pub fn Style.tidy(self, written: Str) -> Entry {
  claim result.written == written

  // Tidying never fills in a blank, and never wipes out an answer.
  claim (result.answer is none) == @is_blank(written)
  claim if written.is_empty() { result.answer is none }

  // No answer looks empty.
  claim result.answer is none
    or written.chars.list()
      .any(char => not char.is_space() and not unicode.is_default_ignorable(char))

  // The answer still says what was written.
  claim is_reading_of(written, result.answer, @blank_marks, @codes)

  // In a column that isn't mostly yes and no, even छ stays as it is.
  claim if not @is_yes_or_no and not @is_yes_or_no_decoded and result.answer is some(answer) {
    answer == decode(digits.unify(unicode.trim(written)), @codes)
  }

  // Nothing but spaces is changed without saying so.
  claim if result.change is none { (result.answer?.text else "") == unicode.trim(written) }

  trimmed = unicode.trim(written)
  if trimmed.is_empty() { return Entry { written, answer: none, change: none } }
  if @is_blank(written) { return Entry { written, answer: none, change: :blank_mark } }

  western = digits.unify(trimmed)
  decoded = decode(western, @codes)
  is_yes_or_no = if decoded.text == western {
    @is_yes_or_no or (@is_yes_or_no_decoded and not words.can_be_six(western))
  } else {
    @is_yes_or_no_decoded
  }

  text = if is_yes_or_no { as_yes_or_no(decoded.text) } else { decoded.text }
  change: Change? = if decoded.text != western {
    :code
  } else if text != western {
    :yes_or_no
  } else if western != trimmed {
    :digits
  } else {
    none
  }

  Entry { written, answer: Answer { ..decoded, text }, change }
}

// An entry is a blank if it looks empty or is a mark. Any other has what was written, with Western
// digits and its codes named.
pub spec fn is_reading_of(written: Str, answer: Answer?, marks: [Text], codes: [Code]) -> Bool {
  is_blank =
    unicode.trim(written) == "" or words.looks_empty(written) or marks.has(as_mark(written))
  tidied = answer else return is_blank
  said = decode(digits.unify(unicode.trim(written)), codes)
  not is_blank and tidied.coding == said.coding and says_the_same(tidied.text, said.text)
}

// A word for yes may become "yes", and a word for no may become "no". Any other text is the same.
spec fn says_the_same(tidied: Str, said: Str) -> Bool {
  tidied == said
    or (tidied == "yes" and words.yes_or_no(said) == some(true))
    or (tidied == "no" and words.yes_or_no(said) == some(false))
}

fn as_yes_or_no(answer: Str) -> Text {
  match words.yes_or_no(answer) {
    some(true) => "yes"
    some(false) => "no"
    none => answer
  }
}

// Naming a column's codes changes only an answer that is a code, or a list of choices, or else a
// word for yes or no, which can't be six, in a column that the codes make mostly yes and no.
pub proof fn keeps_other_answers(column: [Text], marks: [Text], codes: [Code], written: Str) {
  spec answer = digits.unify(unicode.trim(written))
  spec is_list = words.number(answer) is none
    and parts(answer).all(part => find(part, codes) is not none or words.is_digits(part))
  spec named = style_of(column, marks, codes).tidy(written)
  spec plain = style_of(column, marks, []).tidy(written)
  spec is_respelled = style_of(column, marks, codes).is_yes_or_no_decoded
    and words.yes_or_no(answer) is not none
    and not words.can_be_six(answer)
    and plain.answer is not none
  claim find(answer, codes) is not none
    or is_list
    or if is_respelled {
      named.answer?.text == if words.yes_or_no(answer) == some(true) { "yes" } else { "no" }
    } else {
      named.answer?.text == plain.answer?.text and named.change == plain.change
    }
}
