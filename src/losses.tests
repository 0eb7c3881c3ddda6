import ./sketch { sketch }

// Draws a # for each lost sample, with gaps of up to 30 ms bridged.
fn lost(line: Str) -> Text {
  find_lost(sketch(line).recording(), 30_000)
    .map(is_lost => if is_lost { "#" } else { "-" })
    .join("")
}

test "a loss is bridged up to the limit, and no further" {
  expect lost("11...11") == "-------"
  expect lost("11....11") == "--####--"
}

test "one position between two short losses keeps them apart" {
  expect lost("1...1...1") == "---------"
}

test "the sample before a long run of dropped ones stands for them" {
  expect lost("11___11") == "----"
  expect lost("11____11") == "-#--"
}

test "dropped and empty samples add up to one loss" {
  expect lost("11__.11") == "-----"
  expect lost("11__..11") == "-###--"
  expect lost("11..__11") == "--##--"
}

test "a loss at either end is never bridged" {
  expect lost(".11.") == "#--#"
  expect lost("111_") == "--#"
  expect lost("..") == "##"
  expect lost("1") == "-"
}
