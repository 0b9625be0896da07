// The condition of a skip rule, such as `farms = yes and land > 0`. It can be true, false, or
// unknown for want of an answer.
import ./cell { Cell }
import ./codes { Answer, Code, decode, find, find_exactly, meaning_named }
import ./has { Search }
import ./words

pub type Verdict = holds | does_not_hold | unknown

pub table Comparison | wording: Str {
  equal              | "is"
  different          | "isn't"
  more               | "is more than"
  at_least           | "is at least"
  less               | "is less than"
  at_most            | "is at most"
  has                | "includes"
}

// What a column's codes make of a test's value, which depends on the comparison.
pub type Role =
  | plain           // It's compared with the answer's text.
  | on_scale        // For >, >=, < and <=: it's one of the codes, so it's compared with the code.
  | meaning         // For = and !=: it's what one of the codes means.
  | choice(Search)  // For `has`.

// Compares the answer in a column with a value.
pub data Test { column: Size, comparison: Comparison, value: Text, role: Role = :plain }

pub fn Test.with_codes(self, codes: [Code]) -> Test {
  claim result.column == @column and result.comparison == @comparison
  claim if codes.is_empty() { result.value == @value }

  if @comparison is :more | :at_least | :less | :at_most {
    number = words.number(@value)
    is_code = codes.any(code => words.number(code.written) == number)
    return Test { ..self, role: if is_code { :on_scale } else { :plain } }
  }

  // A rule may test for a code or for its meaning, and the answers will have the meaning.
  meaning = meaning_named(@value, codes)
  value = meaning else decode(@value, codes).text
  if @comparison == :has {
    return Test { ..self, value, role: :choice(Search(@value, value, meaning is not none, codes)) }
  }

  Test { ..self, value, role: if meaning is none { :plain } else { :meaning } }
}

// It's the same test whichever is named, unless the meaning is itself one of the codes.
pub proof fn code_or_meaning(one: Test, codes: [Code], code: Code) {
  require one.comparison is :equal | :different | :has
  require find_exactly(one.value, codes) == code and find_exactly(code.meaning, codes) is none
  claim one.with_codes(codes) == Test { ..one, value: code.meaning }.with_codes(codes)
}

// Naming a scale's codes doesn't change how any of them compares with one of their numbers.
pub proof fn scale_keeps_its_order(one: Test, codes: [Code], text: Str, code: Code) {
  require one.comparison is :more | :at_least | :less | :at_most
  require codes.any(it => words.number(it.written) == words.number(one.value))
  require find(text, codes) == code
  claim one.with_codes(codes).compare(decode(text, codes))
    == one.compare(Answer { text: code.written })
}

// An answer that's one code settles a rule about any code, whatever kind of thing each one means.
pub proof fn a_code_settles_it(one: Test, codes: [Code], sought: Code, given: Code, text: Text) {
  require one.comparison is :equal | :has and find_exactly(one.value, codes) == sought
  claim one.with_codes(codes).compare(Answer { text, coding: :one(given) })
    == if given.means(sought.meaning) { :holds } else { :does_not_hold }
}

// An answer that keeps its text has a code if, with no codes, it would have that or its meaning.
pub proof fn no_choice_is_hidden(one: Test, codes: [Code], sought: Code, answer: Answer) {
  require one.comparison == :has and find_exactly(one.value, codes) == sought
  require answer.coding is :uncoded | :among_words(_)
  claim every value in [sought.written, sought.meaning] {
    Test { column: one.column, comparison: :has, value }.compare(Answer { text: answer.text })
        != :holds
      or one.with_codes(codes).compare(answer) == :holds
  }
}

// It holds if all the tests of any one alternative do.
pub data Condition { alternatives: List<List<Test>> }

pub fn Condition.tests(self) -> List<Test> { @alternatives.flatten() }

pub spec fn Condition.looks_before(self, column: Int) -> Bool {
  every tests in @alternatives {
    every one in tests { one.column < column }
  }
}

// Each side of every `or` has something to test, so there's always an answer to go back to.
pub spec fn Condition.has_tests(self) -> Bool {
  @alternatives.size > 0 and every tests in @alternatives { tests.size > 0 }
}

// `earlier` has the interview's cells so far, which include every column that's tested.
pub fn Condition.verdict(self, earlier: [Cell]) -> Verdict {
  proved require @looks_before(earlier.size)

  // `or` needs one of its sides, and `and` needs them all.
  claim (result == :holds) == any tests in @alternatives {
    every one in tests { one.verdict(earlier[one.column]) == :holds }
  }

  // `or` fails once all its sides have, and `and` once any has, whatever else is unknown.
  claim (result == :does_not_hold) == every tests in @alternatives {
    any one in tests { one.verdict(earlier[one.column]) == :does_not_hold }
  }

  if @alternatives.any(tests => tests.all(it => it.verdict(earlier[it.column]) == :holds)) {
    :holds
  } else if @alternatives.all(tests => rules_out(tests, earlier)) {
    :does_not_hold
  } else {
    :unknown
  }
}

fn rules_out(tests: [Test], earlier: [Cell]) -> Bool {
  tests.any(it => it.verdict(earlier[it.column]) == :does_not_hold)
}

pub fn Test.verdict(self, cell: Cell) -> Verdict {
  // A blank never passes a test, so it can't count as a no, or as less than one.
  claim if cell.answer() is none { result != :holds }

  // An answer that shouldn't exist doesn't steer the interview.
  claim if cell is :off_path(_) { result == :does_not_hold }

  // Nothing is guessed about an answer that's missing.
  claim if cell is :missing | :declined | :undecided { result == :unknown }

  // A question that wasn't to be asked leaves no doubt, and a proper answer decides for itself.
  claim if cell is :skipped | :absent { result == :does_not_hold }
  claim if cell is :answered(answer) { result == @compare(answer) }
  claim if cell is :unconfirmed(answer) {
    result == if @compare(answer) == :does_not_hold { :does_not_hold } else { :unknown }
  }

  match cell {
    :answered(answer) => @compare(answer)
    :skipped | :absent | :off_path(_) => :does_not_hold
    :missing | :declined | :undecided => :unknown

    // A test that this answer fails would also fail if the question had been skipped.
    :unconfirmed(answer) if @compare(answer) == :does_not_hold => :does_not_hold
    :unconfirmed(_) => :unknown
  }
}

// An answer of the wrong kind, such as "a few" where a number is needed, decides nothing.
pub fn Test.compare(self, answer: Answer) -> Verdict {
  // Codes apart, a number is compared as a number, and nothing else is taken for one.
  claim if @role != :on_scale and words.number(@value) is some(limit) {
    if @comparison is :more | :at_least | :less | :at_most {
      result == match words.number(answer.text) {
        some(given) => if is_met(given, @comparison, limit) { :holds } else { :does_not_hold }
        none => :unknown
      }
    }
  }

  // Only a yes or a no settles `= yes` or `= no`, unless one code is compared with another.
  spec are_both_codes = @role == :meaning and answer.coding is :one(_)
  claim if @comparison == :equal
      and not are_both_codes
      and words.yes_or_no(@value) is some(wanted) {
    result == match words.yes_or_no(answer.text) {
      some(given) => if given == wanted { :holds } else { :does_not_hold }
      none => :unknown
    }
  }

  outcome = match @comparison {
    :equal => @is_same(answer)
    :different => @is_same(answer).map(same => not same)
    :more => @excess(answer).map(it => it > 0.0)
    :at_least => @excess(answer).map(it => it >= 0.0)
    :less => @excess(answer).map(it => it < 0.0)
    :at_most => @excess(answer).map(it => it <= 0.0)
    :has => some(@is_included(answer))
  }

  match outcome {
    some(true) => :holds
    some(false) => :does_not_hold
    none => :unknown
  }
}

spec fn is_met(given: F64, comparison: Comparison, limit: F64) -> Bool {
  match comparison {
    :more => given > limit
    :at_least => given >= limit
    :less => given < limit
    :at_most => given <= limit
    else => false
  }
}

// `!=` holds just where `=` fails, and an answer that one can't read, the other can't either.
pub proof fn different_is_not_equal(one: Test, answer: Answer) {
  spec equal = Test { ..one, comparison: :equal }.compare(answer)
  spec different = Test { ..one, comparison: :different }.compare(answer)
  claim (different == :holds) == (equal == :does_not_hold)
  claim (different == :unknown) == (equal == :unknown)
}

// Codes apart, an answer has whatever it equals.
pub proof fn equal_is_included(one: Test, answer: Answer) {
  require answer.coding == :uncoded
  claim Test { ..one, comparison: :equal }.compare(answer) != :holds
    or Test { ..one, comparison: :has }.compare(answer) == :holds
}

fn Test.is_same(self, answer: Answer) -> Bool? {
  match answer.coding {
    :one(code) if @role == :meaning => code.means(@value)

    // Rice and bean together aren't rice bean.
    :listed(_) if @role == :meaning and not words.is_yes_no_or_number(@value) => false
    else => words.are_same(answer.text, @value)
  }
}

fn Test.is_included(self, answer: Answer) -> Bool {
  if @role is :choice(search) {
    search.finds(@value, answer)
  } else {
    Search {}.finds(@value, answer)
  }
}

fn Test.excess(self, answer: Answer) -> F64? {
  compared = if @role == :on_scale and answer.coding is :one(code) {
    code.written
  } else {
    answer.text
  }

  (try words.number(compared)) - (try words.number(@value))
}

// Returns the tests that its verdict turns on, and none that made no difference.
pub fn Condition.deciding_tests(self, earlier: [Cell]) -> List<Test> {
  proved require @looks_before(earlier.size)
  claim if @has_tests() { result.size > 0 }
  claim every one in result {
    one.column < earlier.size and one.verdict(earlier[one.column]) == @verdict(earlier)
  }

  verdict = @verdict(earlier)
  relevant = @alternatives.filter(tests => match verdict {
    :holds => tests.all(it => it.verdict(earlier[it.column]) == :holds)
    :unknown => not rules_out(tests, earlier)
    :does_not_hold => true
  })

  flat = relevant.flatten()
  prove if @has_tests() { relevant.size > 0 }
  prove if @has_tests() {
    any one in relevant[0] { one.verdict(earlier[one.column]) == verdict }
  }

  prove if @has_tests() {
    every one in relevant[0] { flat.has(one) }
  }

  flat.filter(it => it.verdict(earlier[it.column]) == verdict)
}
