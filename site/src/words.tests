expect is_listed("HEM") and is_listed("WEFT") and is_listed("KENTE") and is_listed("ROBES")
expect not is_listed("WEF") and not is_listed("W_FT") and not is_listed("")

// ACE and ACT are stored side by side.
expect not is_listed("CEA")

// These are CHAT and COAT, and then QUIZ alone.
expect count_fits("C_AT") == 2
expect count_fits("_UIZ") == 1
expect count_fits("X_QT") == 0

expect ["ADDER", "BESTS", "EVENS", "LOCHS", "MORN", "ORC", "RIVEN", "TUBED", "VISE"].all(
  word => is_listed(word)
)

expect not ["DATAS", "LATES", "NTHS", "OVUMS", "SUEDS"].any(word => is_listed(word))

expect fillings("CZAT", 1).sorted() == "HO"

expect reach("COAT") == 4 and reach("C_AT") == 4
expect reach("COAZ") == 3 and reach("CXAT") == 1

// SQUID begins this way, but no word of three letters does.
expect reach("SQUZZ") == 3 and reach("SQU") == 1

test "every word is three to five capitals, and is listed or withdrawn once" {
  all = (common_text + other_text + withdrawn_text).words().map(word => Text(word))
  expect all.all(word => 3 <= word.size <= 5 and word.bytes.all(letter => letter is 'A'..='Z'))
  expect Set.of(all).size == all.size
  expect [3, 4, 5].sum(size => listed(size).size + withdrawn(size).size) == all.size
}

// The claims start from `dictionary`, and this is what ties that to the files.
test "each list has just the words in its file" {
  size = each(0..=6)
  expect listed(size) == in_file(common_text, size) + in_file(other_text, size)
  expect common(size) == in_file(common_text, size) and mottoes(size) == in_file(motto_text, size)
  expect withdrawn(size) == in_file(withdrawn_text, size)
}

fn in_file(text: Str, size: Int) -> List<Letters> {
  var found = List<Letters>()
  for word in text.words() {
    if word.size == size { found.push(word.bytes) }
  }

  found
}

test "every motto is a common word" {
  size = each(3..=5)
  everyday = Set.of(common(size))
  expect mottoes(size).size >= 10 and mottoes(size).all(motto => everyday.has(motto))
}
