// The words that say what kind of claim it is. Each list is separated by spaces.
import ../rules/statement { Direction, Hedge, Multiple }

pub const rising = "rose rise rises risen rising up grew grow grows grown growing growth increase increased increases increasing climb climbs climbed jump jumps jumped soar soars soared surge surges surged higher"
pub const falling = "fell fall falls fallen falling down dropped drop drops dropping decline declined declining decrease decreased shrank shrinking plunge plunges plunged lower"
pub const changes = "rise increase growth jump fall drop decline decrease"

// Every noun for a rise or a fall, though many are verbs too.
pub const movement_nouns = "{changes} climb surge plunge rises increases growths jumps falls drops declines decreases climbs surges plunges"

pub const high = "highest high most top tops leads biggest largest peak"
pub const low = "lowest low least fewest bottom smallest"

// Those of them that rank, which "doubled from its low" doesn't.
pub const leading = "most top tops leads biggest largest least fewest bottom smallest"

pub const fastest = "fastest quickest"
pub const streak = "every each straight consecutive running row"
pub const record = "record records ever never-been time peak"

pub const reaching =
  "hit hits hitting reached reaches reaching set sets matched matches equaled equalled at to"

pub const having = "had has have saw sees see seen"

// These come before a figure, as in "had 861" and "stood at 861".
pub const being = "{having} was were is are at with hit hits hitting reached reaches reaching"

// These follow "a high" where it's a noun, as it isn't in "a high rate".
pub const after_a_noun =
  "in of on at by for since during this last and but as after with when from up down - – —"

pub const joint = "joint jointly tied ties equal equals equaled equalled matched matches"
pub const in_total = "total overall"

pub table movement(direction: Direction) -> Str {
  :up   => rising
  :down => falling
}

pub table extreme(direction: Direction) -> Str {
  :up   => high
  :down => low
}

pub table multiple(kind: Multiple) -> Str {
  :doubled    => "doubled double doubles doubling twofold"
  :tripled    => "tripled triple triples trebled threefold"
  :quadrupled => "quadrupled quadruple quadruples fourfold"
  :halved     => "halved halve halves"
}

pub table hedge(kind: Hedge) -> Str {
  :plain     => ""
  :about     => "about roughly around approximately"
  :nearly    => "nearly almost"
  :at_least  => "at-least"
  :more_than => "over"
}

pub fn is_one_of(word: Str, choices: Str) -> Bool { choices.words().any(choice => choice == word) }
