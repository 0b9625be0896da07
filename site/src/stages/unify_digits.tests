import test_tabs { css, wait }
import ../workspace { typing_pause }
import ./helpers { go_to, open_with, record_answer, rows_of, tasks }

with test_tabs

const address = "/?stage=unify_digits"

test "each change is listed once, with how often it was made" {
  export_text = "id,size,farms,water\nA,१२,हो,1\nB,१२,no,NA\nC,0,छैन,१\nD,४.५,yes,tap"
  tab = open_with([(export_text, "in water: 1 means well")], address: address)
  expect tab.texts(css(".stats dd")) == ["3", "2", "2", "1"]
  expect tab.texts(css("tbody td")).chunks(5).list().map(row => row.join("|")) == [
    "size|१२|12|Devanagari digits|2",
    "size|४.५|4.5|Devanagari digits|1",
    "farms|हो|yes|Words for yes and no|1",
    "farms|छैन|no|Words for yes and no|1",
    "water|1|well|Codes|1",
    "water|१|well|Codes|1",
    "water|NA|a blank|Marks for a blank|1",
  ]
}

test "the supervisor decides which marks are blanks" {
  tab = open_with([("id,size\nA,-99\nB,4", "")], address: address)
  expect tab.is_visible("Every entry was read just as it was written.")
  tab.type(css(".marks input"), "-99")
  go_to(tab, "Overview")
  expect tab.is_visible("A, size: Missing") and tab.is_visible("B, size: Answered")
}

test "marks that were typed are kept, though she goes Back without leaving the field" {
  tab = open_with([("id,size\nA,-99\nB,4", "")])
  go_to(tab, "Unify digits")
  tab.type(css(".marks input"), "-99")
  tab.back()
  wait(typing_pause)
  expect tab.is_visible("A, size: Missing")
}

test "marks that are being typed stay in their field through the pause" {
  tab = open_with([("id,size\nA,-99\nB,4", "")], address: address)
  for typed in ["-9", "-99, "] {
    tab.type(css(".marks input"), typed)
    expect tab.value(css(".marks input")) == typed
    wait(typing_pause)
    expect tab.value(css(".marks input")) == typed
  }

  expect tab.texts(css(".stats dd")) == ["0", "0", "0", "1"]
}

test "an entry that can't be seen is listed in words" {
  tab = open_with([("id,size\nA,\u{200d}\nB,4", "")], address: address)
  expect tab.texts(css("tbody td")).join("|")
    == "size|invisible characters|a blank|Marks for a blank|1"
  go_to(tab, "Retrace paths")
  expect tab.texts(css(".answer small")) == ["written in invisible characters"]
}

test "household 99 keeps its id and its findings when 99 is a blank mark" {
  set_time_limit(120s)
  tab = open_with(
    [("id,age,goats\n98,99,1\n९९,30,\nNA,40,2", "")],
    address: "/?stage=return_visits",
  )
  is_recorded_first = each(false, true)
  if is_recorded_first { record_answer(tab, "goats for 99", "3") }
  go_to(tab, "Unify digits")
  tab.type(css(".marks input"), "NA, 99")
  go_to(tab, "Return visits")
  if not is_recorded_first {
    expect tasks(tab) == "98 Ask age. 99 Ask goats."
    record_answer(tab, "goats for 99", "3")
  }

  expect rows_of(tab, :findings)[1..] == ["99|V1|goats||3||used"]
  expect rows_of(tab, :dataset)[1..]
    == ["98|V1||missing|1|answered", "99|V1|30|answered|3|answered", "|V1|40|answered|2|answered"]
}
