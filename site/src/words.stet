// The built-in word list, and the questions that the game asks of it.

// Capital letters. A row of the cloth may also have a blank, where it's yet to be lettered.
pub type Letters = List<u8>

pub const blank: u8 = '_'

const common_text: Str = embed "words/common.txt"
const other_text: Str = embed "words/other.txt"
const motto_text: Str = embed "words/mottoes.txt"
const withdrawn_text: Str = embed "words/withdrawn.txt"

// Puzzles are made only of common words, but a player may use any listed one.
const listed_by_size = by_size(common_text + other_text)
const common_by_size = by_size(common_text)
const mottoes_by_size = by_size(motto_text)
const withdrawn_by_size = by_size(withdrawn_text)

// Runs the words of each size together, which makes a much smaller page than a list of words would.
fn by_size(text: Str) -> Map<Int, Text> {
  var runs = Map<Int, Text>()
  for word in text.words() { runs.get_or_insert(word.size, "").add(word) }
  runs
}

// Goes through a run, a word at a time.
type Words { run: [u8], size: Int }

Words is Iterator {
  fn next(edit self) -> [u8]? {
    claim @size == old @size
    claim match result {
      some(word) => (old self).remaining() == [word] + @remaining()
      none => (old self).remaining().is_empty()
    }

    if @size < 1 or @run.size < @size { return none }
    word = @run[..@size]
    @run = @run[@size..]
    word
  }
}

spec fn Words.remaining(self) -> List<Letters> { cut_up(@run, @size) }

spec fn cut_up(run: [u8], size: Int) -> List<Letters> {
  claim result.size <= run.size and every word in result { word.size == size }

  if size < 1 or run.size < size { return [] }
  [run[..size]] + cut_up(run[size..], size)
}

fn words_in(runs: Map<Int, Text>, size: Int) -> Words {
  run = runs.get(size) else return Words { run: [], size }
  Words { run: run.bytes, size }
}

fn of_size(runs: Map<Int, Text>, size: Int) -> List<Letters> {
  claim result == words_in(runs, size).remaining()

  var found = List<Letters>()
  for word in words_in(runs, size) { found.push(word) }
  found
}

// The listed words of one size. The claims below say what each question means in terms of these.
// That they're the words in the files is a fact about fixed data, which a test checks in full.
pub spec fn dictionary(size: Int) -> List<Letters> {
  claim every word in result { word.size == size }

  words_in(listed_by_size, size).remaining()
}

pub spec fn is_word(letters: [u8]) -> Bool { dictionary(letters.size).has(letters) }

// The row's first `count` letters are the word's too, apart from any blanks.
pub spec fn agrees(row: [u8], word: [u8], count: Int) -> Bool {
  word.size == row.size
    and 0 <= count <= row.size
    and every at in 0..count { row[at] == blank or row[at] == word[at] }
}

// Filling the row's blanks could make it this word.
pub spec fn could_become(row: [u8], word: [u8]) -> Bool { agrees(row, word, row.size) }

pub fn listed(size: Int) -> List<Letters> {
  claim result == dictionary(size)

  of_size(listed_by_size, size)
}

// The words that a puzzle's rows are chosen from.
pub fn common(size: Int) -> List<Letters> {
  claim every word in result { word.size == size }

  of_size(common_by_size, size)
}

// The words that a missing strip is chosen from, which are all fit to be worn on a robe.
pub fn mottoes(size: Int) -> List<Letters> { of_size(mottoes_by_size, size) }

pub fn is_listed(letters: [u8]) -> Bool {
  claim result == is_word(letters)

  for word in words_in(listed_by_size, letters.size) {
    if word == letters { return true }
  }

  false
}

// The words that an earlier release listed and this one doesn't. They're only for reading saves.
pub fn withdrawn(size: Int) -> List<Letters> {
  claim every word in result { word.size == size }

  of_size(withdrawn_by_size, size)
}

pub fn was_ever_listed(letters: [u8]) -> Bool {
  is_listed(letters) or withdrawn(letters.size).has(letters)
}

// How many of the row's first letters are the word's too. A blank agrees with any letter.
fn agreement(row: [u8], word: [u8]) -> Int {
  require word.size == row.size
  claim agrees(row, word, result) and not agrees(row, word, result + 1)

  for at, letter in row {
    if letter != blank and letter != word[at] { return at }
  }

  row.size
}

// How many listed words the row could become, once its blanks are filled.
pub fn count_fits(row: [u8]) -> Int {
  claim result == dictionary(row.size).count(word => could_become(row, word))
  claim never panics

  var fits = 0
  for word in words_in(listed_by_size, row.size) {
    invariant fits + _rest.remaining().count(other => could_become(row, other))
      == dictionary(row.size).count(other => could_become(row, other))

    if agreement(row, word) == row.size { fits += 1 }
  }

  fits
}

// How many listed words of this size have the letter at `at`.
pub fn count_with(letter: u8, at: Size, size: Size) -> Int {
  require at < size
  claim result == dictionary(size).count(word => word.get(at) == letter)
  claim never panics

  var found = 0
  for word in words_in(listed_by_size, size) {
    invariant found + _rest.remaining().count(other => other.get(at) == letter)
      == dictionary(size).count(other => other.get(at) == letter)

    if word[at] == letter { found += 1 }
  }

  found
}

// How many of the row's first letters could be the start of a listed word that's as long as the
// row.
pub fn reach(row: [u8]) -> Int {
  claim is_reach(row, result)

  var farthest = 0
  for word in words_in(listed_by_size, row.size) {
    invariant farthest == 0 or any other in dictionary(row.size) { agrees(row, other, farthest) }

    farthest = max(farthest, agreement(row, word))
  }

  farthest
}

// Some word starts as the row does for this many letters, and none does for more.
pub spec fn is_reach(row: [u8], count: Int) -> Bool {
  listed = dictionary(row.size)
  (count == 0 or any word in listed { agrees(row, word, count) })
    and every word in listed { not agrees(row, word, count + 1) }
}

// The letters that would make the row a listed word, in place of the one at `gap`.
pub fn fillings(row: [u8], gap: Size) -> Letters {
  require gap < row.size
  claim every letter: u8 { result.has(letter) == is_word(row.with_item_at(gap, letter)) }

  var found = Letters()
  for word in words_in(listed_by_size, row.size) {
    if word[..gap] == row[..gap] and word[gap + 1..] == row[gap + 1..] { found.push(word[gap]) }
  }

  found
}

// Whether each of the word's letters is among the choices for its position.
pub fn is_spelled_from(word: [u8], choices: [Letters]) -> Bool {
  require word.size == choices.size
  claim result == every at, letters in choices { letters.has(word[at]) }

  for at, letters in choices {
    if not letters.has(word[at]) { return false }
  }

  true
}
