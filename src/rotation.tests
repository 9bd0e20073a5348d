import random
import ./course
import ./portion { Approval, Stage }
import ./recitation { Marked, Recitation }
import ./samples { date, in_pieces, in_sample, sample_text, slipping, strict, text_of, verses }

// The whole sample, secured on day 0.
fn all_secure() -> List<Portion> {
  text = sample_text()
  approval = Approval { teacher: "teacher", on: date(0) }
  text.surahs
    .flat_map(surah => course.divide(text, surah.whole(), [], 8))
    .map(part => Portion { passage: part, assigned_on: none, stage: :secure(approval) })
}

// Recites what's due on a day, with a slip in `weak`, and returns it.
fn review(
  edit portions: List<Portion>,
  older_words: Int,
  day: Int,
  weak: Passage? = none,
) -> List<Passage> {
  (text, plan) = (sample_text(), Plan { surahs: [], standard: strict, older_words })
  chosen = due(text, plan, portions, date(day))
  for edit portion in portions {
    if not chosen.has(portion.passage) { continue }
    var recited = Recitation { passage: portion.passage }
    if weak == portion.passage { recited = slipping(recited, portion.passage.first, 1, "x") }
    portion.hear(in_sample(recited), strict, date(day))
  }

  expect due(text, plan, portions, date(day)) == chosen
  chosen
}

test "each day's review carries on from where the last one stopped" {
  var portions = all_secure()
  expect passage.run_together(review(edit portions, 20, 0)) == [verses(95, 1, 5)]
  expect passage.run_together(review(edit portions, 20, 1)) == [verses(95, 6, 8)]

  // Days off skip nothing.
  expect passage.run_together(review(edit portions, 20, 900)) == [verses(103, 1, 3)]
}

test "every portion keeps getting its turn, even beside one that fails every day" {
  (older_words, weak) = (each(1, 9, 20, 50, 999), verses(95, 1, 3))
  var portions = all_secure()
  for round in 0..3 {
    var heard = Set<Passage>()
    for day in 0..portions.size {
      chosen = review(edit portions, older_words, round * portions.size + day, weak)
      expect chosen.has(weak)
      heard.extend(chosen)
    }

    expect heard.size == portions.size
  }
}

test "the review moves on alike, however each day's is divided" (seed: u32) {
  var rng = random.new(seed), whole = all_secure(), divided = all_secure()
  (text, older_words) = (sample_text(), 1 + rng.below(50))
  plan = Plan { surahs: [], standard: strict, older_words }
  for day in 0..8 {
    chosen = review(edit whole, older_words, day)
    for piece in passage.run_together(chosen).flat_map(part => in_pieces(edit rng, part)) {
      expect due(text, plan, divided, date(day)) == chosen
      for edit portion in divided {
        if piece.passage.overlaps(portion.passage) {
          portion.hear(in_sample(piece), strict, date(day))
        }
      }
    }
  }
}

// A student is vouched for in one surah of 60 words a day, and recites each day's review, which has
// to be as full as it can be. This returns the most days that a surah waited.
fn longest_wait(surahs: [Int], per_day: Int) -> Int {
  text = text_of(surahs.map(_ => [" b".repeat(60)]))
  plan = Plan { surahs: [], standard: strict, older_words: 60 * per_day }
  var portions = List<Portion>(), waiting_since = Map<Int, Int>(), longest = 0
  for day in 0..3 * surahs.size {
    if surahs.get(day) is some(surah) {
      stage = Stage.secure(Approval { teacher: "teacher", on: date(day) })
      portions.push(Portion { passage: verses(surah, 1, 1), assigned_on: none, stage })
      portions.sort_by(portion => portion.passage.surah)
      waiting_since[surah] = day
    }

    for _, since in waiting_since { longest = max(longest, day - since) }
    chosen = due(text, plan, portions, date(day))
    expect chosen.size == min(per_day, portions.size)
    for edit portion in portions {
      if not chosen.has(portion.passage) { continue }
      portion.hear(
        Marked { passage: portion.passage, hesitations: [], slips: [] },
        strict,
        date(day),
      )
      waiting_since[portion.passage.surah] = day
    }
  }

  longest
}

test "no surah waits much longer than a round takes, whichever way the course runs" {
  (forward, per_day) = (List.filled_by(40, i => i + 1), each(1..=12))
  for surahs in [forward, forward.reversed()] {
    expect 2 * longest_wait(surahs, per_day) <= 3 * surahs.size.ceil_div(per_day)
  }
}

test "each day's review is full, whatever the order of the course" (seed: u32) {
  var rng = random.new(seed), surahs = List.filled_by(1 + rng.below(6), i => i + 1)
  rng.shuffle(edit surahs)
  expect longest_wait(surahs, 1 + rng.below(4)) <= surahs.size
}
