fn cupping(text: Str) -> Sheet { Sheet.parse("cupping.sheet", text) }

test "a sheet's kind is the first word of its name" {
  name = each("cupping.sheet", "Cupping-ann.SHEET", "cupping2.sheet", "cupping (copy).sheet")
  expect is_sheet_name(name) and kind_of(name) == "cupping"
}

test "notes and editors' files aren't sheets" {
  expect not is_sheet_name(each("notes.txt", "cupping.sheet~", ".#cupping.sheet", "sheet"))
}

test "fields are read as people type them" {
  sheet =
    cupping("\u{feff}Grader:  Ann \r\nLovely and floral.\nWater Activity : 0.55\nscore: 11.5 %")
  expect sheet.value("grader") == "Ann"
  expect sheet.number("water_activity") == 0.55
  expect sheet.number("score") == 11.5
}

test "a doubtful number is no number" {
  text = each(
    "",
    "score:",
    "score: 84,5",
    "score: 84\nscore: 70",
    "score: 84.0001",
    "score: 1000000001",
    "score: NaN",
    "score: 84 or so",
  )
  expect cupping(text).number("score") is none
}

test "a sheet is of round 1 unless it names another" {
  expect cupping(each("", "score: 84", "round:", "Round :  ", "round: 1")).round() == 1
  expect cupping(each("round: 12", " ROUND:012 \r\n")).round() == 12
}

test "a doubtful round is no round" {
  value = each("two", "0", "-1", "+2", "1.5", "2.0", "2%", "2 3", "2\nround: 2", "\nround: 2")
  expect cupping("round: {value}").round() is none
  expect cupping("round: {"9".repeat(20)}").round() is none
}

expect Sheet.parse("cupping.sheet", [0xff]).flaw == :not_text

test "spacing doesn't change the digest, and words do" {
  expect cupping("score: 84\n").digest == cupping("score:  84\r\n\r\n").digest
  expect cupping("score: 84").digest != cupping("score: 84\nbright").digest
}

test "any bytes can be read" (contents: List<u8>, name: Text) {
  expect (Sheet.parse(name, contents).flaw is none) == (contents.utf8() is not none)
}
