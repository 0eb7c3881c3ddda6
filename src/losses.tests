import ./sketch { sketch }

// Draws a # for each lost sample, by default with gaps of up to 30 ms bridged.
fn lost(line: Str, max_gap: Int = 30_000, min_fixation: Int = 60_000) -> Text {
  find_lost(sketch(line).recording(), max_gap, min_fixation)
    .map(is_lost => if is_lost { "#" } else { "-" })
    .join("")
}

test "a loss is bridged up to the limit, and no further" {
  expect lost("11...11") == "-------"
  expect lost("11....11") == "--####--"
}

test "two losses are linked across less time than each of them, and than a fixation" {
  expect lost("1...1...1") == "-#######-"
  expect lost("1...11..1") == "---------"
  expect lost("1..11...1") == "---------"
  expect lost("1...11...1", min_fixation: 20_001) == "-########-"
  expect lost("1...11...1", min_fixation: 20_000) == "----------"
}

test "a chain is bridged up to the limit, and no further" {
  expect lost("1..1..1..1", max_gap: 80_000) == "----------"
  expect lost("1..1..1..1", max_gap: 79_999) == "-########-"
}

test "a loss is linked by its own length, and not by its chain's" {
  expect lost("1..1..11...1") == "-#####------"
  expect lost("1...11..1..1") == "------#####-"
}

test "a long loss takes in the short ones that are linked to it" {
  expect lost("1..1....1..1") == "-##########-"
}

test "dropped samples are linked as empty ones are" {
  expect lost("11__1__11") == "-##--"
  expect lost("11..1__11") == "--###--"
  expect lost("11__1..11") == "-####--"
  expect lost("11__11__11") == "------"
}

test "a loss at either end is part of a long chain, but doesn't make a blink of a short one" {
  expect lost("..1..111..1..") == "#####---#####"
  expect lost("..1..111..1..", max_gap: 50_000) == "##---------##"
}

test "the sample before a long run of dropped ones stands for them" {
  expect lost("11___11") == "----"
  expect lost("11____11") == "-#--"
}

test "dropped and empty samples add up to one loss" {
  expect lost("11__.11") == "-----"
  expect lost("11__..11") == "-###--"
  expect lost("11..__11") == "--##--"
}

test "a loss at either end is never bridged" {
  expect lost(".11.") == "#--#"
  expect lost("111_") == "--#"
  expect lost("..") == "##"
  expect lost("1") == "-"
}
