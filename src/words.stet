// Splits text into words, and reduces a word to the forms by which it's compared. Those forms are
// only for comparing, and are never shown.
//
// A school's text is usually in Uthmani spelling with every mark, while a teacher types in modern
// spelling with few marks or none. Stored concordances hold these forms, so a change to them needs
// a new version of IndexedText, whose upgrade rebuilds each concordance.
import unicode

const alef = '\u{627}'
const beh = '\u{628}'
const feh = '\u{641}'
const hamza = '\u{621}'
const heh = '\u{647}'
const kaf = '\u{643}'
const lam = '\u{644}'
const waw = '\u{648}'
const yeh = '\u{64a}'
const dotless_yeh = '\u{649}'

// Pause signs, verse numbers and ornaments that stand alone aren't words.
pub fn split(text: Str) -> List<Str> {
  unicode.words(text).filter(word => word.chars.any(c => is_full_letter(c)))
}

// The tatweel, and the small waw and yeh, are modifier letters.
fn is_full_letter(c: Char) -> Bool {
  unicode.is_letter(c) and unicode.category(c) is not :modifier_letter
}

fn base_letter(c: Char) -> Char {
  match c {
    '\u{622}' | '\u{623}' | '\u{625}' | '\u{671}' => alef  // with a madda, a hamza or a wasla
    '\u{624}' => waw                                       // with a hamza
    '\u{626}' => hamza                                     // on a yeh, which Uthmani often omits
    '\u{649}' | '\u{6cc}' | '\u{6d2}' => yeh               // dotless, Persian and Urdu
    '\u{629}' | '\u{6be}' | '\u{6c1}' | '\u{6c3}' => heh   // teh marbuta, and Urdu's forms
    '\u{6a9}' => kaf                                       // Persian
    else => unicode.fold_char(c)
  }
}

// The long vowels that Uthmani spelling may write small.
table in_full(small: Char) -> Char? {
  '\u{670}'              => alef
  '\u{6e5}' or '\u{8f3}' => waw
  '\u{6e6}' or '\u{6e7}' => yeh
  else                   => none
}

// A word's letters, without its marks. A small letter inside it is written out as a full one.
pub fn spelling(word: Str) -> Text {
  chars = unicode.nfkc(word).char_list()
  last_letter = chars.find_last_where(c => is_full_letter(c)) else return ""
  var letters = "", previous = ' '
  for at, c in chars {
    if is_full_letter(c) {
      letters.push_char(base_letter(c))
    } else if at < last_letter and in_full(c) is some(letter) {
      // A dagger alef that sits directly on a waw or a yeh is read in place of that letter.
      if letter == alef and (previous == waw or previous == dotless_yeh) { _ = letters.pop() }
      letters.push_char(letter)
    }

    previous = c
  }

  // This listed word is typed without its dagger alef, and that's still the text's own spelling.
  respelled(letters, "جزاوا", "جزوا") else letters
}

// A word's spelling once all of its marks and small letters are taken off.
pub fn bare(word: Str) -> Text {
  var letters = ""
  for c in word.chars {
    if is_full_letter(c) { letters.push_char(c) }
  }

  spelling(letters)
}

// Uthmani spelling joins the vocative "ya" to the next word, and modern spelling doesn't.
pub fn is_vocative(word: Str) -> Bool { bare(word) is "يا" | "ويا" }

// The words that are the same in two spellings, as `spelling` gives them. The modern one is second.
const listed: List<(Text, Text)> = [
  ("رحمت", "رحمه"),
  ("نعمت", "نعمه"),
  ("لعنت", "لعنه"),
  ("سنت", "سنه"),
  ("امرات", "امراه"),
  ("جزوا", "جزاء"),
  ("يبدوا", "يبدا"),
  ("رءا", "راي"),
  ("الرءيا", "الرويا"),
  ("للرءيا", "للرويا"),
]

// The modern spelling of a listed word that's spelled either way, or none for any other word.
pub fn modern(spelled: Str) -> Text? {
  for (older, newer) in listed {
    if respelled(spelled, older, newer) is some(found) { return found }
    if respelled(spelled, newer, newer) is some(found) { return found }
  }

  none
}

// If a spelling is `word`, alone or after attached letters, this puts `replacement` in its place.
fn respelled(spelled: Str, word: Str, replacement: Str) -> Text? {
  attached = try spelled.strip_suffix(word)
  if attached.chars.all(c => [waw, feh, beh, lam].has(c)) {
    "{attached}{replacement}"
  } else {
    none
  }
}

// A spelling without the letters that Uthmani and modern spelling disagree about: an alef or a
// hamza after the first letter, and the second of two lams, waws or yehs.
pub fn skeleton(spelled: Str) -> Text {
  var kept = "", last = ' '
  for c in spelled.chars {
    letter = if c == hamza { alef } else { c }
    if letter == alef and not kept.is_empty() { continue }
    if letter == last and [lam, waw, yeh].has(letter) { continue }
    kept.push_char(letter)
    last = letter
  }

  kept
}

// All the forms by which a word is compared, whether it's the text's or a teacher typed it.
pub data Forms {
  spelling: Text,
  as_listed: Text?,  // the modern spelling, if it's a listed word
  skeleton: Text,

  // The last two again, for its full letters alone.
  bare_modern: Text?,
  bare_skeleton: Text,
}

// The forms of the one word that these pieces make when they're written together.
pub fn Forms.new(pieces: [Str]) -> Forms {
  var spelled = "", letters = ""
  for piece in pieces {
    spelled.add(spelling(piece))
    letters.add(bare(piece))
  }

  Forms.of_spellings(spelled, letters)
}

pub fn Forms.of_spellings(take spelled: Text, letters: Str) -> Forms {
  Forms {
    as_listed: modern(spelled),
    skeleton: skeleton(spelled),
    bare_modern: modern(letters),
    bare_skeleton: skeleton(letters),
    spelling: spelled,
  }
}

// Only a listed word has a second spelling, so any other is its own modern one.
pub fn Forms.modern(self) -> Str {
  if @as_listed is some(form) { form } else { @spelling }
}
