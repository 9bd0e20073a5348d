// A portion is a passage that a student was given to learn as one piece.
import time { Date }
import ./passage { Passage }

pub data Portion { passage: Passage, assigned_on: Date }
