// The words that more than one part of the reader goes by. Each list is separated by spaces.
import ../rules/statement { Direction, Hedge, Multiple }

pub const rising = "rose rise rises risen rising up grew grow grows grown growing growth increase increased increases increasing climb climbs climbed jump jumps jumped soar soars soared surge surges surged higher"
pub const falling = "fell fall falls fallen falling down dropped drop drops dropping decline declined declining decrease decreased shrank shrinking plunge plunges plunged lower"
pub const movements = "{rising} {falling}"

// Read a claim by these. They're taken to be nouns, so a number that's said of one is a size, as in
// "a 9% rise" and "the rise was 71".
pub const change_nouns = "rise increase growth jump fall drop decline decrease"

// Only refuse a claim by these. The extra ones are often verbs, as in "climbs to 861", so to read
// by them could test the wrong claim.
pub const possible_change_nouns = "{change_nouns} climb surge plunge rises increases growths jumps falls drops declines decreases climbs surges plunges"

pub const high = "highest high most top tops leads biggest largest peak"
pub const low = "lowest low least fewest bottom smallest"
pub const extremes = "{high} {low}"

// Those of them that rank, which "doubled from its low" doesn't.
pub const leading = "most top tops leads biggest largest least fewest bottom smallest"

pub const fastest = "fastest quickest"
pub const streak = "every each straight consecutive running row"
pub const record = "record records ever never-been time peak"

pub const reaching =
  "hit hits hitting reached reaches reaching set sets matched matches equaled equalled at to"

pub const having = "had has have saw sees see seen"

// These come before a figure, as in "had 861" and "stood at 861".
pub const being = "{having} was were is are at with hit hits hitting reached reaches reaching"

pub const topping = "topped tops topping"
pub const passing = "passed passes passing surpassed surpasses surpassing"
pub const figure_verbs = "{being} {topping} {passing}"

// These follow "a high" where it's a noun, as it isn't in "a high rate".
pub const after_a_noun =
  "in of on at by for since during this last and but as after with when from up down - – —"

pub const joint = "joint jointly tied ties equal equals equaled equalled matched matches"
pub const in_total = "total overall"

// These say nothing that could be checked.
pub const filler = "the a an its their it they this that what has have had is are was were be been in on at of to by for with from since between during within than and as now there hit hits reached saw see sees seen ranked ranks level levels number numbers"

pub table movement(direction: Direction) -> Str {
  :up   => rising
  :down => falling
}

pub table extreme(direction: Direction) -> Str {
  :up   => high
  :down => low
}

pub table multiple(kind: Multiple) -> Str {
  :doubled    => "doubled double doubles doubling twofold"
  :tripled    => "tripled triple triples trebled threefold"
  :quadrupled => "quadrupled quadruple quadruples fourfold"
  :halved     => "halved halve halves"
}

pub const multiples: Text = Multiple.all.map(kind => Text(multiple(kind))).join(" ")

pub table hedge(kind: Hedge) -> Str {
  :plain     => ""
  :about     => "about roughly around approximately"
  :nearly    => "nearly almost"
  :at_least  => "at-least"
  :more_than => "over"
}

pub fn is_one_of(word: Str, choices: Str) -> Bool { choices.words().any(choice => choice == word) }

pub fn is_a_verb_of_change(word: Str) -> Bool {
  is_one_of(word, movements) and word is not "up" | "down" | "higher" | "lower"
}

// Like `possible_change_nouns`, this is only for refusing a claim.
pub fn may_be_a_change(word: Str) -> Bool {
  is_one_of(word, movements) or is_one_of(word, possible_change_nouns)
}
