// A supplied strip's letters fall together by chance, so they could spell a slur or an obscenity.
import ./puzzle { Puzzle }
import ./words { Letters }

const screened_text: Str = embed "words/screened.txt"
const screened: List<Letters> = screened_text.words().map(word => Text(word).into_bytes())

// No screened word runs down any part of a supplied strip, counting its spare letters.
pub spec fn is_clean(made: Puzzle) -> Bool {
  every across, strip in made.strips {
    across == made.gap or every word in screened {
      every top in 0..=strip.letters.size - word.size {
        strip.letters[top..top + word.size] != word
      }
    }
  }
}

pub fn passes(made: Puzzle) -> Bool {
  claim result == is_clean(made)

  for across, strip in made.strips {
    if across != made.gap and screened.any(word => strip.letters.contains(word)) { return false }
  }

  true
}
