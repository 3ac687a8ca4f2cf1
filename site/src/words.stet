// The built-in word list, and the questions that the game asks of it.

// Capital letters. A row of the cloth may also have a blank, where it's yet to be lettered.
pub type Letters = List<u8>

pub const blank: u8 = '_'

const common_text: Str = embed "words/common.txt"
const other_text: Str = embed "words/other.txt"
const motto_text: Str = embed "words/mottoes.txt"

// Puzzles are made only of common words, but a player may use any listed one.
const listed_by_size = by_size(common_text + other_text)
const common_by_size = by_size(common_text)
const mottoes_by_size = by_size(motto_text)

// Runs the words of each size together, which makes a much smaller page than a list of words would.
fn by_size(text: Str) -> Map<Int, Text> {
  var runs = Map<Int, Text>()
  for word in text.words() { runs.get_or_insert(word.size, "").add(word) }
  runs
}

fn each_word(runs: Map<Int, Text>, size: Int, visit: fn([u8])) {
  run = runs.get(size) else return
  if size < 1 { return }
  for start in 0..=run.size - size by size { visit(run.bytes[start..start + size]) }
}

fn of_size(runs: Map<Int, Text>, size: Int) -> List<Letters> {
  var found = List<Letters>()
  each_word(runs, size, word => found.push(word))
  found
}

pub fn listed(size: Int) -> List<Letters> { of_size(listed_by_size, size) }

// The words that a puzzle's rows are chosen from.
pub fn common(size: Int) -> List<Letters> { of_size(common_by_size, size) }

// The words that a missing strip is chosen from, which are all fit to be worn on a robe.
pub fn mottoes(size: Int) -> List<Letters> { of_size(mottoes_by_size, size) }

pub fn is_listed(letters: [u8]) -> Bool {
  var is_found = false
  each_word(listed_by_size, letters.size, word => {
    if word == letters { is_found = true }
  })

  is_found
}

// How many of the row's first letters are the word's too. A blank agrees with any letter.
fn agreement(row: [u8], word: [u8]) -> Int {
  for at, letter in row {
    if letter != blank and letter != word[at] { return at }
  }

  row.size
}

// How many listed words the row could become, once its blanks are filled.
pub fn count_fits(row: [u8]) -> Int {
  var fits = 0
  each_word(listed_by_size, row.size, word => {
    if agreement(row, word) == row.size { fits += 1 }
  })

  fits
}

// How many of the row's first letters could be the start of a listed word that's as long as the
// row.
pub fn reach(row: [u8]) -> Int {
  var farthest = 0
  each_word(listed_by_size, row.size, word => { farthest = max(farthest, agreement(row, word)) })
  farthest
}

// The letters that would make the row a listed word, in place of the one at `gap`.
pub fn fillings(row: [u8], gap: Size) -> Letters {
  var found = Letters()
  each_word(listed_by_size, row.size, word => {
    if word[..gap] == row[..gap] and word[gap + 1..] == row[gap + 1..] { found.push(word[gap]) }
  })

  found
}

// Whether each of the word's letters is among the choices for its position.
pub fn is_spelled_from(word: [u8], choices: [Letters]) -> Bool {
  for at, letters in choices {
    if not letters.has(word[at]) { return false }
  }

  true
}
