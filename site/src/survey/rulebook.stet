// Reads a version's skip rules, which have one of these on each line:
//
//     ask land to harvest if farms = yes
//     skip fees if children = 0 or school is public
//     in farms, toilet: 1 means yes, 2 means no
import unicode
import ./codes { Code }
import ./condition { Comparison, Condition, Test }
import ./digits
import ./header { Header }
import ./path { Effect, Rule }
import ./sheet { Problem }
import ./tokens { Mistake, Token, join, split_at }
import ./words

pub data Rulebook { rules: List<Rule> = [], codes: List<Code> = [], problems: List<Problem> = [] }

// Goes on past a line that it can't read, so that every mistake is reported at once.
pub fn parse(text: Str, names: [Text]) -> Rulebook {
  claim path.have_tests(result.rules)

  // No code has two meanings, of which an answer could only get one.
  claim codes.agree(result.codes)

  // No `ask` or `skip` is passed over in silence, or taken for the other.
  claim every index, line in text.lines() {
    result.problems.any(it => it.line == index + 1) or is_in(result.rules, index + 1, line)
  }

  columns = Header(names)
  var book = Rulebook {}
  for index, line in text.lines() {
    book.add_line(index + 1, line, columns) catch mistake {
      book.problems.push(Problem { line: index + 1, message: mistake.message })
    }
  }

  book
}

spec fn is_in(rules: [Rule], number: Int, line: Str) -> Bool {
  found = tokens.split(line) catch _ { return false }
  first = found.first() else return true
  first.is_one_of(["in"])
    or rules.any(it => it.line == number and first.is_one_of([it.effect.name]))
}

fn mistake(message: Str) -> Mistake { Mistake { message } }

fn Rulebook.add_line(edit self, number: Size, line: Str, columns: Header) fails Mistake {
  claim @problems == old @problems
  claim every rule in old @rules { @rules.has(rule) }
  claim every rule in @rules { (old @rules).has(rule) or rule.condition.has_tests() }
  claim if succeeds { is_in(@rules, number, line) }
  claim if codes.agree(old @codes) { codes.agree(@codes) }

  found = tokens.split(line)
  first = found.first() else return
  if first.is_one_of(["ask"]) {
    @rules.push(parse_rule(number, :ask, found[1..], columns))
  } else if first.is_one_of(["skip"]) {
    @rules.push(parse_rule(number, :skip, found[1..], columns))
  } else if first.is_one_of(["in"]) {
    for code in parse_codes(found[1..], columns) {
      if @codes.first_where(it => code.contradicts(it)) is some(earlier) {
        fail mistake(
          "In “{columns.names[code.column]}”, {code.written} already means “{earlier.meaning}”."
        )
      }

      @codes.push(code)
    }
  } else {
    fail mistake("Begin with “ask”, “skip” or “in”, as in: ask crops if farms = yes")
  }
}

fn parse_rule(line: Size, effect: Effect, rest: [Token], columns: Header) -> Rule fails Mistake {
  claim if succeeds {
    result.line == line and result.effect == effect and result.condition.has_tests()
  }

  pivot = rest.find_where(token => token.is_one_of(["if", "when"]))
    else fail mistake("Say when, with “if”, as in: ask crops if farms = yes")
  targets_end = if pivot > 0 and rest[pivot - 1].is_one_of(["only"]) { pivot - 1 } else { pivot }
  targets = parse_questions(rest[..targets_end], columns)
  condition = parse_condition(rest[pivot + 1..], columns)
  for tested in condition.tests() {
    early = targets.first_where(target => target <= tested.column) else continue
    fail mistake(
      "“{columns.names[tested.column]}” can't decide “{columns.names[early]}”, since it doesn't come before it in the export."
    )
  }

  Rule(line, effect, targets, condition)
}

// Reads a list such as `land to harvest, goats`.
fn parse_questions(list: [Token], columns: Header) -> List<Size> fails Mistake {
  var found = Set<Size>()
  for part in list.split_where(token => token.is_one_of([",", "and"])) {
    (first, last) = parse_range(part, columns)
    if last < first {
      fail mistake("“{columns.names[first]}” comes after “{columns.names[last]}” in the export.")
    }

    for column in first..=last { found.add(column) }
  }

  found.keys().sorted()
}

fn parse_range(part: [Token], columns: Header) -> (Size, Size) fails Mistake {
  // A name can have "to" in it, as "distance to school" does.
  if columns.find(join(part)).is_empty() and split_at(part, "to") is [from, to] {
    return (find_column(from, columns), find_column(to, columns))
  }

  column = find_column(part, columns)
  (column, column)
}

fn find_column(name: [Token], columns: Header) -> Size fails Mistake {
  if name.is_empty() { fail mistake("A question's name is missing.") }

  column = match columns.find(join(name)) {
    [only] => only
    [] => fail mistake("This export has no question called “{join(name)}”.")
    else => fail mistake("Several questions are called “{join(name)}”. Give the whole name.")
  }

  // A sign at either end has to be part of the column's name, as in "children <5".
  sign = tokens.leading_operator(name) else tokens.trailing_operator(name) else return column
  if not squeezed(columns.names[column]).contains(squeezed(join(name))) { fail stray(sign, name) }

  column
}

fn squeezed(name: Str) -> Text { unicode.lower(digits.unify(name)).replace(" ", "") }

// Names and values are compared without their punctuation, so if this weren't a mistake,
// `farms ~= no` would be read as `farms = no`.
fn stray(sign: Char, around: [Token]) -> Mistake {
  mistake(
    "The “{sign}” in “{join(around)}” can't be read. Compare with =, !=, >, >=, < or <=, and put any other sign in quotes."
  )
}

fn parse_condition(rest: [Token], columns: Header) -> Condition fails Mistake {
  // There's a side for each `or`, with a test for each of its `and`s.
  claim if succeeds {
    result.alternatives.size == split_at(rest, "or").size
      and every at, side in split_at(rest, "or") {
        result.alternatives[at].size == split_at(side, "and").size
      }
  }

  claim if succeeds { result.has_tests() }

  Condition {
    alternatives: split_at(rest, "or")
      .map(all_of => { split_at(all_of, "and").map(one => parse_test(one, columns)) }),
  }
}

table comparison_for(sign: Str) -> Comparison? {
  "=" or "==" or "is"                        => :equal
  "!=" or "<>" or "≠" or "is not" or "isn't" => :different
  ">" or "is more than" or "is over"         => :more
  ">=" or "≥" or "is at least"               => :at_least
  "<" or "is less than" or "is under"        => :less
  "<=" or "≤" or "is at most"                => :at_most
  "has" or "includes"                        => :has
  else                                       => none
}

const longest_sign = 3

// Returns the longest comparison that `rest` begins with, and how many tokens it takes up.
fn leading_comparison(rest: [Token]) -> (Comparison, Size)? {
  for size in reverse 1..=min(longest_sign, rest.size) {
    if rest[..size].any(token => token.is_quoted) { continue }
    if comparison_for(join(rest[..size]).lower_ascii()) is some(found) { return (found, size) }
  }

  none
}

fn parse_test(one: [Token], columns: Header) -> Test fails Mistake {
  // The search is from the end, since a name such as "has goats" may have a sign's word in it.
  for start in reverse 0..one.size {
    (comparison, size) = leading_comparison(one[start..]) else continue
    column = find_column(one[..start], columns)
    written = one[start + size..]
    value = parse_value(written)
    if words.number(value) is none and tokens.leading_operator(written) is some(sign) {
      fail stray(sign, written)
    }

    if comparison is :more | :at_least | :less | :at_most and words.number(value) is none {
      fail mistake(
        "“{join(one[start..start + size])}” needs a number after it, and “{value}” isn't one."
      )
    }

    return Test { column, comparison, value }
  }

  fail mistake("Each part of a condition compares a question with a value, as in: farms = yes")
}

fn parse_value(value: [Token]) -> Text fails Mistake {
  if join(value).is_blank() { fail mistake("A value is missing.") }
  if value.any(token => token.is_one_of([",", ":", "if", "when"])) {
    fail mistake("“{join(value)}” isn't one value. Join conditions with “or”, or put it in quotes.")
  }

  digits.unify(join(value))
}

fn parse_codes(rest: [Token], columns: Header) -> List<Code> fails Mistake {
  usage = "Write codes like this: in farms: 1 means yes, 2 means no"
  [questions, meanings] = split_at(rest, ":") else fail mistake(usage)

  var codes = List<Code>()
  for column in parse_questions(questions, columns) {
    for pair in split_at(meanings, ",") {
      [written, meaning] = split_at(pair, "means") else fail mistake(usage)
      codes.push(Code { column, written: parse_value(written), meaning: parse_value(meaning) })
    }
  }

  codes
}
