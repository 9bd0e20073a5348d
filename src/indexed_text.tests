import ./samples { sample_text, text_of }

test "a saved text is indexed again, whatever its old index has" {
  saved = IndexedTextV3 { mushaf: sample_text(), concordance: Concordance(text_of([["a"]])) }
  expect IndexedText.upgrade(saved) == IndexedText(sample_text())
}
