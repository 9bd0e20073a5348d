// A school's text as it's saved, with its index, and the upgrades of earlier versions.
import server/store
import ./concordance { Concordance }
import ./mushaf { Mushaf }

// They're stored as one row, so that they can't disagree.
pub type IndexedText { pub readonly mushaf: Mushaf, pub readonly concordance: Concordance }

pub fn IndexedText.new(mushaf: Mushaf) -> IndexedText {
  claim result.mushaf == mushaf
  claim never panics  // so that any saved text can be indexed again

  IndexedText { mushaf, concordance: Concordance(mushaf) }
}

pub IndexedText is store.Row {
  version = 4
  fn upgrade(take old: IndexedTextV3) -> IndexedText {
    _ = old.concordance
    IndexedText(take old.mushaf)
  }
}

// Its concordance has no bare forms.
data IndexedTextV3 { mushaf: Mushaf, concordance: Concordance }

pub IndexedTextV3 is store.Row {
  version = 3
  fn upgrade(take old: IndexedTextV2) -> IndexedTextV3 {
    IndexedTextV3 { mushaf: take old.mushaf, concordance: take old.concordance }
  }
}

// Its concordance has no listed words.
data IndexedTextV2 { mushaf: Mushaf, concordance: Concordance }

pub IndexedTextV2 is store.Row {
  version = 2
  fn upgrade(take old: IndexedTextV1) -> IndexedTextV2 {
    IndexedTextV2 { mushaf: take old.mushaf, concordance: take old.concordance }
  }
}

// Its concordance has no small waws or yehs.
data IndexedTextV1 { mushaf: Mushaf, concordance: Concordance }
pub IndexedTextV1 is store.Row
