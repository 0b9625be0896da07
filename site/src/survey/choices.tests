import ./helpers { farm_survey, finding_in, make_form, question_named }

// Gives a mark for each interview, with a dot for a blank.
fn marks(combined: Dataset, name: Str, choice: Str) -> Text {
  found = ticks(combined, question_named(combined, name), choice)
  found.map(tick => Text(tick.map(it => if it { "1" } else { "0" }) else ".")).join("")
}

test "choices are trimmed and get Western digits, and empty or repeated ones are passed over" {
  expect read(" १,, 3 , 1") == ["1", "3"]
  expect read("rice, RICE") == ["rice"]
  expect read("Épi,\u{a0}rice bean\u{3000}, éPI, \u{200d}, धान") == ["Épi", "rice bean", "धान"]
  expect read("") == [] and read(" , ") == []
}

test "a list that's shown for changing reads back as it was" (parts: List<Text>) {
  found = read(parts.join(","))
  expect read(found.join(", ")) == found
}

test "a choice is a whole word, in any case" {
  combined = Dataset([make_form(1, "id,crops\nA,rice maize\nB,millet\nC,Rice\nD,ricebean")], [])
  expect ["rice", "maize", "barley"].map(it => marks(combined, "crops", it))
    == ["1010", "1000", "0000"]
  expect count_ticked(combined, combined.questions[0], "rice") == 2
}

test "a choice is read by the codes of each household's own version" {
  worded = make_form(1, "id,crops\nA,rice maize")
  coded = make_form(
    2,
    "id,Q4_crops\nB,१ ३\nC,3\nD,2 other",
    rules: "in Q4: 1 means rice, 2 means maize, 3 means rice bean",
  )
  recoded = make_form(3, "crops_id,goats,crops\nE,1,1\nF,2,2", rules: "in crops: 2 means rice")
  combined = Dataset([worded, coded, recoded], [])
  expect ["rice", "maize", "rice bean", "1"].map(it => marks(combined, "crops", it))
    == ["110001", "100100", "011000", "010010"]
}

test "with no codes, a number is a whole choice, however it's padded" {
  combined = Dataset([make_form(1, "id,crops\nA,1 3\nB,13\nC,०१")], [])
  expect ["1", "3"].map(it => marks(combined, "crops", it)) == ["101", "100"]
}

test "no kind of blank is ticked or unticked, and a flagged answer is" {
  // Crops is answered, skipped twice, undecided, unconfirmed and absent twice.
  expect marks(farm_survey(), "crops", "maize") == "0...1.."

  // C's land is off the path, and E's is missing.
  expect marks(farm_survey(), "land", "0") == "0.1..0."

  version = make_form(1, "id,crops\nA,\nB,NA")
  declined = version.with_findings([finding_in(version, "A", "crops", :nothing_new)])
  expect marks(Dataset([declined], []), "crops", "NA") == ".."
}

type Pick = Size where it < 12

const spelled = [
  "1", "०१", "2", "3", "7", "1,998", "rice", "Rice Bean", "ricebean", "maize", "हो", "yes",
]

test "a choice is ticked just where a rule that it has would ask the next question" (
  answers: List<List<Pick>>,
  sought: Pick,
  is_coded: Bool,
) {
  rows = answers.map(picks => "A\t{picks.map(at => Text(spelled[at])).join(" ")}\t")
  codes = if is_coded { "in crops: 1 means rice, 2 means maize, 3 means rice bean" } else { "" }
  rules = "{codes}\nask kg if crops has \"{spelled[sought]}\""
  version = make_form(1, "id\tcrops\tkg\n{rows.join("\n")}", rules: rules)
  asked = version.interviews.map(it => match it.cells[2] {
    :missing => "1"
    :skipped => "0"
    else => "."
  })

  expect marks(Dataset([version], []), "crops", digits.unify(spelled[sought])) == asked.join("")
}

test "a meaning with a comma is listed by its code, or without the comma" {
  version = make_form(1, "id,crops\nA,1\nB,2", rules: `in crops: 1 means "rice, red", 2 means rice`)
  expect marks(Dataset([version], []), "crops", each("1", "rice red")) == "10"
}

test "rice bean isn't counted as rice, or asked about as rice" {
  export_text =
    "id,crops,kg\nA,rice_bean sweet_potato,\nB,rice maize,\nC,rice_bean rice,\nD,rice bean,"
  version = make_form(1, export_text, rules: "ask kg if crops has rice")
  combined = Dataset([version], [])
  expect ["rice", "potato", "rice_bean", "sweet potato"].map(it => marks(combined, "crops", it))
    == ["0111", "0000", "1011", "1000"]
  expect version.interviews.map(it => it.cells[2]) == [:skipped, :missing, :missing, :missing]
}

test "a code isn't found inside a choice that's written with underscores" {
  rules = "in crops: 1 means rice\nask kg if crops has 1"
  version = make_form(1, "id,crops,kg\nA,1|3,\nB,option_1,\nC,rice_bean,", rules: rules)
  expect version.interviews.map(it => it.cells[2]) == [:missing, :skipped, :skipped]
}

const choice_words = ["rice", "bean", "धान", "1", "2", "option"]
const list_gaps = [" ", ", ", ";", "|", "/", "_ "]
const joints = ["_", "__", "_-_", "_\u{200d}"]

type Word = Size where it < choice_words.size
type Named = List<Word> where 1 <= it.size <= 3
type Ticked = List<Named> where it.size <= 3
type ListGap = Size where it < list_gaps.size
type Joint = Size where it < joints.size

fn spell(choice: [Word], joint: Str) -> Text {
  choice.map(at => Text(choice_words[at])).join(joint)
}

test "among choices that are written with underscores, just the ticked ones are found" (
  ticked: Ticked,
  gap: ListGap,
  joint: Joint,
  is_coded: Bool,
) {
  // The last is there so that every answer has a choice with parts. No run of words spans a "then".
  all = ticked + [[0, 1, 3]]
  answer = all.map(it => spell(it, joints[joint])).join("{list_gaps[gap]}then{list_gaps[gap]}")
  rules = if is_coded { "in crops: 7 means bean_rice_7" } else { "" }
  combined = Dataset([make_form(1, "id\tcrops\nA\t{answer}", rules: rules)], [])
  for choice in all {
    for from in 0..choice.size {
      for to in from + 1..=choice.size {
        part = choice[from..to]
        for sought in [spell(part, "_"), spell(part, " ")] {
          expect marks(combined, "crops", sought)
            == if all.any(it => it == part) { "1" } else { "0" }
        }
      }
    }
  }
}

test "giving a choice a meaning with spaces doesn't let its parts be found" (choice: Named) {
  whole = [Word(5)] + choice
  written = spell(whole, "_")
  rules = "in crops: {written} means {spell(whole, " ")}, 7 means maize"
  combined = Dataset([make_form(1, "id,crops\nA,{written}\nB,7 {written}", rules: rules)], [])
  expect marks(combined, "crops", written) == "11" and marks(combined, "crops", "maize") == "01"
  for at in whole { expect marks(combined, "crops", choice_words[at]) == "00" }
}
