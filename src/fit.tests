// When a closer spelling makes a competitor, and at which word the student strayed.
import random
import ./samples {
  is_found, listed_words, suspects, text_of, text_with_two_spellings, with_attached_letters,
}

test "words that differ only by an alef are told apart" {
  text = text_of([["فَكَذَّبُوهُ فَأَنجَيْنَٰهُ"], ["فَكَذَّبُوهُ فَنَجَّيْنَٰهُ"]])
  expect suspects(text, (2, 1, 2), "فأنجيناه") == ["1:1"]
  expect suspects(text, (1, 1, 2), "فنجيناه") == ["2:1"]
}

test "a word's letters may be another verse's, though the right word is read the same" {
  text = text_of([["a ٱلصَّلَاةَ"], ["a ٱلصَّلَوٰةَ"]])
  expect suspects(text, (1, 1, 2), "الصلوة") == ["2:1"]
  expect suspects(text, (2, 1, 2), "الصلوة").is_empty()
}

test "a listed word is the same in each of its forms, and the closer one fits better" (seed: u32) {
  var rng = random.new(seed)
  for word in listed_words {
    forms = with_attached_letters(edit rng, word)
    (one, other) = (forms[rng.below(4)], forms[rng.below(4)])
    expect is_found(one, other)
    expect suspects(text_of([["{one} b"], ["{other} c"]]), (1, 1, 2), "c") == ["2:1"]

    // The closer spelling is further away, and may have marks that weren't typed.
    (close, far) = [(0, 2), (2, 0)][rng.below(2)]
    typed = forms[close + rng.below(2)]
    text =
      text_of([["a b"], ["a {forms[far + rng.below(2)]}"], ["a {forms[close + rng.below(2)]}"]])
    expect suspects(text, (1, 1, 2), typed) == ["3:1", "2:1"]
    expect suspects(text, (2, 1, 2), typed).is_empty()
    expect suspects(text, (3, 1, 2), typed).is_empty()
  }
}

test "the student hasn't strayed yet at a listed word that's only spelled differently" {
  text = text_of([["a نعمت", "b"], ["a نعمة", "c"]])
  expect suspects(text, (1, 1, 2), "نعمة c") == ["2:2"]
}

test "the right words in modern spelling have no competitor, though one also lacks an alef" {
  expect suspects(text_with_two_spellings(), (3, 2, 1), "وذلك جزاء").is_empty()
}

test "words that differ by more than a listed word's spelling still have a competitor" {
  text = text_of([["نعمت فأنجيناه b"], ["نعمة فنجيناه c"]])
  expect suspects(text, (1, 1, 1), each("نعمة فنجيناه", "نعمة فأنجيناه c")) == ["2:1"]
  expect suspects(text_with_two_spellings(), (1, 1, 3), "لعنة الله كلام") == ["2:1"]
}

// Surah 2 reads the last vocative as one word, and so has one fewer that's spelled inexactly.
test "a verse is no competitor if it has no spoken word that the right one lacks" {
  text = text_of([["يا وإياي x d f g"], ["يا z d f g"], ["يوي", "ويقوم"]])
  expect suspects(text, (1, 1, 1), "يا ويا قوم d f g").is_empty()
}
