// Compares a partly read name with a name on the roster. Case, accents and the order of given and
// family names don't count, and neither do the spaces that the scanner drops or adds.
import text_search

const same_letter_points = 5
const wrong_letter_penalty = 12  // It's misread, added or left out.
const unread_extra_penalty = 3   // The scanner saw an unreadable letter where the name has none.
const cut_short_penalty = 3      // A word on the roster is left out, or only its start was read.
const unknown_word_penalty = 30  // The sheet has a word that the roster lacks, such as a nickname.

// A student may begin at any word this near to either end of their name. Trying every word would
// take minutes if a cell held a whole paragraph.
const end_words = 4

const unread = Char('?')

// `word_end` is the position just after the word that the letter is in.
type Letter { char: Char, starts_word: Bool, word_end: Size }

// A name as the scanner read it.
pub type Reading { letters: List<Letter> }

// A name on the roster, once for each word that a student might begin with.
pub type Name { orders: List<List<Letter>> }

// Returns none if not one letter was read.
pub fn read(text: Str) -> Reading? {
  letters = spell_out(words_of(text))
  if letters.all(letter => letter.char == unread) { none } else { Reading { letters } }
}

pub fn Name.new(text: Str) -> Name {
  words = words_of(text)
  var orders = List<List<Letter>>()
  for first in 0..words.size {
    if first < end_words or first >= words.size - end_words {
      orders.push(spell_out(words[first..] + words[..first]))
    }
  }

  Name { orders }
}

// Digits and symbols in a name can only be letters that weren't read.
fn words_of(text: Str) -> List<List<Char>> {
  var words: List<List<Char>> = [[]]
  for char in text_search.fold(text).chars {
    if char.is_space() or char is '-' | ',' | '.' | '\'' | '’' {
      words.push([])
    } else {
      words[words.size - 1].push(if char is 'a'..='z' or Int(char) > 127 { char } else { unread })
    }
  }

  words.filter(word => not word.is_empty())
}

fn spell_out(words: [List<Char>]) -> List<Letter> {
  var letters = List<Letter>()
  for word in words {
    word_end = letters.size + word.size
    for at, char in word {
      letters.push(Letter { char, starts_word: at == 0, word_end })
    }
  }

  letters
}

// The points by which this name explains the reading better than a stranger's would.
pub fn Name.fit(self, reading: Reading) -> Int {
  // A name with no letters can't be compared.
  points = @orders.map(order => best_alignment(reading.letters, order)).max() else 0

  // Even unrelated names have a few letters that can be lined up, so a loss counts double.
  if points < 0 { 2 * points } else { points }
}

// An edit distance that also skips words. It goes backward through the reading, and `row[j]` is
// the most that the rest of the reading can earn against `name[j..]`.
fn best_alignment(read: [Letter], name: [Letter]) -> Int {
  var row = List.filled(name.size + 1, 0)
  for j, letter in reverse name { row[j] = row[letter.word_end] - cut_short_penalty }

  var after_letter = copy row, after_word = copy row
  for seen in reverse read {
    swap(edit row, edit after_letter)
    extra_penalty = if seen.char == unread { unread_extra_penalty } else { wrong_letter_penalty }
    for j in reverse 0..row.size {
      var best = after_letter[j] - extra_penalty
      if seen.starts_word { best = max(best, after_word[j] - unknown_word_penalty) }
      if name.get(j) is some(letter) {
        best = max(best, after_letter[j + 1] + letter_points(seen.char, letter.char))
        best = max(best, row[letter.word_end] - cut_short_penalty)
        best = max(best, row[j + 1] - wrong_letter_penalty)
      }

      row[j] = best
      if seen.starts_word { after_word[j] = best }
    }
  }

  row[0]
}

fn letter_points(seen: Char, expected: Char) -> Int {
  if seen == unread {
    0
  } else if seen == expected {
    same_letter_points
  } else {
    -wrong_letter_penalty
  }
}
