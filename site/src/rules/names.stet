// Splits names in three, so that any head's syllable can go before any middle's and any legs'.
import json { Json }
import unicode
import ./layout { Band }

pub const max_letters = 15
const max_bytes = 4 * max_letters

// Each may have any accent.
const vowels = "aeiouyæøœıəɛɔ"

// Saved books have pieces that start with other vowels than these, such as ă. Adding a letter here
// would make those books unreadable.
const never_start_a_link = "aeiouyàáâãäåæèéêëìíîïòóôõöøùúûüāēīōūąęěůőűœı"

// Pairs of consonants that sound best if they stay together.
const blends = "bl br ch cl cr dr fl fr gl gr ph pl pr sh th tr wh"

// A strip's share of a name can be said by itself. After the head it starts with a consonant, so
// two vowels never run together across a cut.
pub type Opening = Text where it.size <= max_bytes and has_vowel(it.char_list())

pub type Link = Text
  where it.size <= max_bytes and has_vowel(it.char_list()) and may_start_a_link(it.char_list())

fn may_start_a_link(letters: [Char]) -> Bool {
  not (is_vowel_at(letters, 0) and never_start_a_link.contains("{unicode.lower_char(letters[0])}"))
}

pub data Name is Json { head: Opening, middle: Link, legs: Link }

pub fn Name.spelled(self) -> Text { @head + @middle + @legs }
pub fn Name.hyphenated(self) -> Text { @head + "-" + @middle + "-" + @legs }

pub fn Name.syllable(self, band: Band) -> Text {
  match band {
    :head => @head
    :middle => @middle
    :legs => @legs
  }
}

// Whether they have the same piece on some strip, or are one word that's cut in different places.
pub fn Name.overlaps(self, other: Name) -> Bool {
  @spelled() == other.spelled() or Band.all.any(band => @syllable(band) == other.syllable(band))
}

// Whether today's rules allow it.
pub fn Name.can_be_typed(self) -> Bool {
  (from_typed(@hyphenated(), self) catch _ { return false }) == self
}

// Every release has made names of letters alone, with a capital only at the start, and with no
// piece that's longer than a typed name.
pub fn Name.is_a_word(self) -> Bool {
  letters = @spelled().char_list()
  letters.all(unicode.is_letter)
    and capitalized(letters) == @spelled()
    and Band.all.all(band => @syllable(band).char_count() <= max_letters)
}

pub table NameProblem     | advice: Str {
  blank                   | "Every character needs a name."
  not_one_word            | "Use one word, with only letters in it."
  too_long                | "Use 15 letters or fewer."
  no_room                 | "That leaves no room for an ending. Use fewer letters."
  no_vowel                | "A name needs an a, e, i, o, u or y."
  third_hyphen            | "Use two hyphens at most."
  empty_piece             | "That leaves an empty piece. A hyphen goes between two letters."
  piece_has_no_vowel      | "Each piece needs an a, e, i, o, u or y."
  piece_starts_with_vowel | "A piece after a hyphen needs to start with a consonant."
  taken                   | "Another character already has that name."
}

// Makes a name of what someone typed, which is cut at its hyphens if it has any. If that gives
// fewer than three pieces, it borrows the rest from `spare`, so Tom may become Tombadoo. If that
// would be too long, it gets a short ending.
pub fn from_typed(typed: Str, spare: Name) -> Name {
  // No name comes of this that would be too long to type.
  claim if succeeds { result.spelled().char_count() <= max_letters }

  // With hyphens, the pieces are just what was typed between them, but for its capitals.
  spec tidied = capitalized(unicode.nfc(unicode.trim(typed)).char_list())
  claim if succeeds and tidied.has('-') {
    result.hyphenated() == tidied
      or (result.head + "-" + result.middle == tidied
        and (result.legs == spare.legs or result.legs == "do"))
  }

  written = unicode.nfc(unicode.trim(typed)).char_list()
  letters = written.filter(it => it != '-')
  if written.is_empty() { fail NameProblem.blank }
  if not letters.all(unicode.is_letter) { fail NameProblem.not_one_word }
  if letters.size > max_letters { fail NameProblem.too_long }

  word = capitalized(written)
  for lender in [spare, Name { ..spare, middle: "ba", legs: "do" }] {
    name = if word.has('-') { at_hyphens(word, lender.legs) } else { by_spelling(word, lender) }
    if name.spelled().char_count() <= max_letters { return name }
  }

  fail NameProblem.no_room
}

fn at_hyphens(word: Str, spare_legs: Link) -> Name {
  claim if succeeds { not (result.head.has('-') or result.middle.has('-')) }

  (head, some(rest)) = word.cut('-') else panic("the word has a hyphen")
  (middle, legs) = rest.cut('-')
  if legs is some(it) and it.has('-') { fail NameProblem.third_hyphen }
  if head == "" or middle == "" or legs == "" { fail NameProblem.empty_piece }
  Name {
    head: Opening.of(head) else fail NameProblem.piece_has_no_vowel,
    middle: typed_link(middle),
    legs: if legs is some(it) { typed_link(it) } else { spare_legs },
  }
}

// A Link may start with one of the rarer vowels, but a new piece may not.
fn typed_link(piece: Str) -> Link {
  claim if succeeds { result == piece and not is_vowel_at(result.char_list(), 0) }

  if is_vowel_at(piece.char_list(), 0) { fail NameProblem.piece_starts_with_vowel }
  Link.of(piece) else fail NameProblem.piece_has_no_vowel
}

fn by_spelling(word: Str, lender: Name) -> Name {
  head = Opening.of(word) else fail NameProblem.no_vowel
  split(word) else in_two(word, lender.legs) else Name { ..lender, head }
}

// Returns none if the word has fewer than three syllables.
pub fn split(word: Str) -> Name? {
  claim if result is some(name) { name.spelled() == word }

  starts = syllable_starts(word)
  if starts.size < 2 { return none }
  count = starts.size + 1
  (first, second) = (starts[count / 3 - 1], starts[2 * count / 3 - 1])
  Name {
    head: try Opening.of(word[..first]),
    middle: try Link.of(word[first..second]),
    legs: try Link.of(word[second..]),
  }
}

fn in_two(word: Str, legs: Link) -> Name? {
  claim if result is some(name) { name.head + name.middle == word and name.legs == legs }

  start = try syllable_starts(word).first()
  Name { head: try Opening.of(word[..start]), middle: try Link.of(word[start..]), legs }
}

// Where each syllable after the first starts, in bytes.
fn syllable_starts(word: Str) -> List<Int> {
  letters = word.char_list()
  var starts = List<Int>()
  for i in 2..letters.size {
    if is_vowel_at(letters, i)
        and not is_vowel_at(letters, i - 1)
        and has_vowel_before(letters, i) {
      is_blend = blends.contains("{letters[i - 2]}{letters[i - 1]}")
      starts.push(word.first_chars(if is_blend { i - 2 } else { i - 1 }).size)
    }
  }

  starts
}

fn has_vowel(letters: [Char]) -> Bool { has_vowel_before(letters, letters.size) }

fn has_vowel_before(letters: [Char], end: Int) -> Bool {
  for i in 0..end {
    if is_vowel_at(letters, i) { return true }
  }

  false
}

// A y is a consonant before a vowel, as in Maya, and otherwise it's a vowel, as in Lucy.
fn is_vowel_at(letters: [Char], i: Int) -> Bool {
  letter = letters.get(i) else return false
  if letter is 'y' | 'Y' { return not is_plain_vowel(letters.get(i + 1) else ' ') }
  is_plain_vowel(letter)
}

fn is_plain_vowel(letter: Char) -> Bool {
  var letter_and_accents = List<Int>()
  unicode.push_nfd_codes(edit letter_and_accents, unicode.lower_char(letter))
  letter is not 'y' | 'Y' and vowels.char_list().any(it => Int(it) == letter_and_accents[0])
}

// As a name is written: a capital at the start, and small letters after it.
fn capitalized(letters: [Char]) -> Text {
  var word = ""
  for i, letter in letters {
    word.push_char(if i == 0 { unicode.upper_char(letter) } else { unicode.lower_char(letter) })
  }

  word
}

const openings = "Bam Wob Fiz Gru Zig Mop Hul Snor Plim Jum Quig Tod Twid Nim Yab Kip Flum Pog"
const middles = "ba di zo ma tu ga ni po ta vi ko fa mi ju no bi da zi"
const endings = "doo bop sig nut wump bert zel mop jig dum puff wick nog fuzz zoo bix tack pop"

// Makes up a name that shares no syllable with `others`, so that each mixture is called something
// different. The lists are longer than a book can be, so they never run out.
pub fn invent(seed: u32, others: [Name]) -> Name {
  claim every other in others {
    result.head != other.head and result.middle != other.middle and result.legs != other.legs
  }

  Name {
    head: unused(openings, :head, seed, others),
    middle: unused(middles, :middle, seed / 100, others),
    legs: unused(endings, :legs, seed / 10_000, others),
  }
}

fn unused(choices: Str, band: Band, seed: Int, others: [Name]) -> Text {
  free = choices.words().list().filter(it => not others.any(name => name.syllable(band) == it))
  free[seed % free.size]
}
