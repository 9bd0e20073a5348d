// A portion is a passage that a student was given to learn as one piece.
import time { Date }
import ./passage { Passage }
import ./plan { Standard }
import ./recitation { Recitation }

// A teacher's word that a portion is secure.
pub data Approval { teacher: Text, on: Date }

// A portion is new until a teacher has heard some of it, and then recent until one secures it.
pub type Stage = new | recent | secure(Approval)

// How a portion went in one recitation.
pub data Hearing { on: Date, is_whole: Bool, slips: Size, hesitations: Size }

pub data Portion {
  passage: Passage,
  assigned_on: Date?,  // none if the student knew it before they came
  stage: Stage = :new,
  latest: Hearing? = none,
  earlier: Hearing? = none,  // the last one on a day before that of `latest`
}

fn Hearing.is_within(self, standard: Standard) -> Bool {
  @slips <= standard.max_slips and @hesitations <= standard.max_hesitations
}

pub fn Hearing.passes(self, standard: Standard) -> Bool { @is_whole and @is_within(standard) }

// This goes by the standard as it is now, so a teacher who raises it also raises it for what
// they've already heard.
pub fn Portion.meets(self, standard: Standard) -> Bool {
  @latest is some(hearing) and hearing.passes(standard)
}

pub fn Portion.heard_before(self, today: Date) -> Hearing? {
  if @latest?.on == today { @earlier } else { @latest }
}

// Hearing part of a portion can bring it below the standard, but can't bring it up to it.
pub fn Portion.hear(edit self, recitation: Recitation, standard: Standard, today: Date) {
  require recitation.passage.overlaps(@passage)

  claim @passage == old @passage
  claim @stage == if old @stage == :new { Stage.recent } else { old @stage }
  claim @meets(standard)
    == (recitation.slips.count(slip => @passage.first <= slip.verse <= @passage.last)
        <= standard.max_slips
      and recitation.hesitations.count(mark => @passage.first <= mark.verse <= @passage.last)
        <= standard.max_hesitations
      and (recitation.passage.contains(@passage) or (old self).meets(standard)))

  Passage { first, last, .. } = @passage
  hearing = Hearing {
    on: today,
    is_whole: recitation.passage.contains(@passage),
    slips: recitation.slips.count(slip => first <= slip.verse <= last),
    hesitations: recitation.hesitations.count(mark => first <= mark.verse <= last),
  }

  if @stage == :new { @stage = :recent }
  if not hearing.is_whole and hearing.is_within(standard) { return }
  @earlier = @heard_before(today)
  @latest = hearing
}

// What the student may be asked to recite, even while new material waits.
pub fn learned(portions: [Portion]) -> List<Passage> {
  portions.filter(portion => portion.stage != :new).map(portion => portion.passage)
}
