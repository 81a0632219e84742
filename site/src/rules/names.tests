import unicode

const spare = Name { head: "Wob", middle: "ba", legs: "doo" }

fn in_three(typed: Str) -> Text {
  name = from_typed(typed, spare) catch problem { return problem.name }
  "{name.head}-{name.middle}-{name.legs}"
}

test in_three {
  "Skeleton"         => "Ske-le-ton"
  " barnaby "        => "Bar-na-by"
  "CHRISTOPHER"      => "Chris-to-pher"
  "Josephine"        => "Jo-se-phine"
  "Hippopotamus"     => "Hip-popo-tamus"
  "Abracadabra"      => "A-braca-dabra"
  "éléonore"         => "É-léo-nore"
  "Maya"             => "Ma-ya-doo"
  "Lucy"             => "Lu-cy-doo"
  "Tom"              => "Tom-ba-doo"
  "Zoë"              => "Zoë-ba-doo"
  ""                 => "blank"
  "Mary Jane"        => "not_one_word"
  "R2D2"             => "not_one_word"
  "Grrr"             => "no_vowel"
  "Rumpelstiltskin"  => "Rum-pels-tiltskin"
  "Rumpelstiltskins" => "too_long"
  "Schmaltzzz"       => "Schmaltzzz-ba-doo"
  "Schmaltzzzz"      => "Schmaltzzzz-ba-do"
  "Schmaltzzzzz"     => "no_room"
  "Christchurch"     => "Christ-church-doo"
  "Schwarzschild"    => "Schwarzs-child-do"
  "Schwartzschild"   => "no_room"
}

test "hyphens say where a name is cut, and it's cut nowhere else" {
  for (typed, expected) in [
    ("Jane-li-bop", "Jane-li-bop"),
    ("Jane", "Ja-ne-doo"),
    (" char-lotte ", "Char-lotte-doo"),
    ("Mary-Jane", "Mary-jane-doo"),
    ("ALEXANDRA-JO", "Alexandra-jo-doo"),
    ("Zoe\u{308}-ma-ya", "Zoë-ma-ya"),
    ("Hip-popo-tamusses", "Hip-popo-tamusses"),
    ("Hipp-popo-tamusses", "too_long"),
    ("Hippopo-tamus", "Hippopo-tamus-doo"),
    ("Hippopo-tamuss", "Hippopo-tamuss-do"),
    ("Hippopo-tamusse", "no_room"),
    ("Chlo-e", "piece_starts_with_vowel"),
    ("Ma-ri-a", "piece_starts_with_vowel"),
    ("Ka-yla", "piece_starts_with_vowel"),
    ("Ja-n-bop", "piece_has_no_vowel"),
    ("J-na", "piece_has_no_vowel"),
    ("Ja-ne-t", "piece_has_no_vowel"),
    ("Ja--ne", "empty_piece"),
    ("Jane-", "empty_piece"),
    ("-Jane", "empty_piece"),
    ("Ja-ne-", "empty_piece"),
    ("-", "empty_piece"),
    ("Ba-na-na-rama", "third_hyphen"),
    ("Mary - Jane", "not_one_word"),
  ] {
    expect in_three(typed) == expected
  }
}

test "a vowel with an accent is still a vowel" {
  expect in_three("Ngọc") == "Ngọc-ba-doo"
  expect in_three("Phương") == "Phương-ba-doo"
  expect in_three("Llŷr") == "Llŷr-ba-doo"
  expect in_three("Mădălina") == "Mă-dă-lina"
  expect in_three("Mihăiță") == "Mi-hăi-ță"

  // Some keyboards send an accent after its letter.
  expect in_three("Zoe\u{308}") == "Zoë-ba-doo"
}

// These come from the alphabets of Europe, Turkey, Azerbaijan, West Africa and Vietnam, and from
// Pinyin. They owe nothing to how the code tells a vowel.
const latin_vowels = "aàáâãäåāăąǎạảấầẩẫậắằẳẵặæǣeèéêëēĕėęěẹẻẽếềểễệəɛiìíîïĩīĭįıǐỉị"
  + "oòóôõöøǿōŏőơǒǫọỏốồổỗộớờởỡợœɔuùúûüũūŭůűųưǔǖǘǚǜụủứừửữựýÿŷỳỵỷỹ"

const latin_consonants = "bɓcçćčdďđðɗfgğģhħjkķƙlļľłmnñńņňŋpqrřsśşšșṣßtţťțþvwŵxzźżž"

test "every Latin letter is split as a vowel or a consonant, however its accent is sent" {
  for vowel in latin_vowels.chars {
    word = "B{vowel}d{vowel}m{vowel}"
    for typed in [word, unicode.nfd(word)] {
      expect in_three(typed) == "B{vowel}-d{vowel}-m{vowel}"
    }
  }

  for consonant in latin_consonants.chars {
    word = "Ba{consonant}o{consonant}u"
    for typed in [word, unicode.nfd(word)] {
      expect in_three(typed) == "Ba-{consonant}o-{consonant}u"
    }
  }
}

test "any Latin consonant may follow a hyphen, and no vowel may" {
  for vowel in latin_vowels.chars {
    for typed in ["Ba-{vowel}da-ma", "Ba-da-{vowel}ma"] {
      expect in_three(typed) == "piece_starts_with_vowel"
    }
  }

  for consonant in latin_consonants.chars {
    typed = "Ba-{consonant}o-{consonant}u"
    expect in_three(typed) == typed
  }
}

test "any letter, in any alphabet, leaves a name that counts as a word" {
  set_time_limit(120s)
  for code in 0..0x20000 {
    letter = Char.of(code) else continue

    // The others are never changed.
    if unicode.upper_char(letter) == unicode.lower_char(letter) { continue }
    name = from_typed("{letter}a-ba{letter}", spare) catch :not_one_word { continue }
    expect name.is_a_word()
  }
}

type Letter = a | e | y | b | r | h

test "a name keeps every letter that was typed, in order" (letters: List<Letter>) {
  typed = letters.map(letter => letter.name).join("").first_chars(max_letters)
  name = from_typed(typed, spare) catch problem {
    // The shortest ending is two letters for each syllable that's missing.
    if problem == :no_room {
      expect typed.size + 2 * (2 - syllable_starts(typed).size) > 15
      return
    }

    expect problem == if typed.is_empty() { NameProblem.blank } else { :no_vowel }
    expect not typed.has('a') and not typed.has('e') and not typed.has('y')
    return
  }

  expect name.spelled().lower_ascii().starts_with(typed)
}

// With only these letters, a piece has a vowel just if it has an a, an e or a y.
fn can_be_said(piece: Str) -> Bool { piece.has('a') or piece.has('e') or piece.has('y') }

fn can_follow(piece: Str) -> Bool {
  can_be_said(piece) and ["b", "r", "h", "ya", "ye"].any(start => piece.starts_with(start))
}

test "wherever hyphens are put in a word, it's cut just there or refused" (letters: [Letter; 7]) {
  word = letters.map(letter => letter.name).join("")
  for first in 0..=7 {
    (head, rest) = (word[..first], word[first..])
    in_two = in_three("{head}-{rest}").lower_ascii()
    expect if can_be_said(head) and can_follow(rest) {
      in_two == "{head}-{rest}-doo"
    } else {
      in_two.contains("piece")
    }

    for second in first..=7 {
      (middle, legs) = (word[first..second], word[second..])
      typed = "{head}-{middle}-{legs}"
      expect if can_be_said(head) and can_follow(middle) and can_follow(legs) {
        in_three(typed).lower_ascii() == typed
      } else {
        in_three(typed).contains("piece")
      }
    }
  }
}

test "whatever a character was called before, its new name can be typed again" (
  attempts: List<List<Letter>>,
) {
  var name = spare
  for letters in attempts {
    name = from_typed(letters.map(letter => letter.name).join(""), name) catch _ { continue }
    expect from_typed(name.spelled(), spare).spelled() == name.spelled()
    expect from_typed(name.hyphenated(), spare) == name
  }
}

test "invented names share no syllables, and split as they were made" (seed: u32) {
  var names = List<Name>()
  for _ in 0..18 { names.push(invent(seed, names)) }
  for band in Band.all {
    expect Set.of(names.map(name => name.syllable(band))).size == 18
  }

  for name in names { expect split(name.spelled()) == name }
}
