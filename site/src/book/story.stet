// The sentence that goes with a character. It's cut in three too, so any mixture reads as one.
import json { Json }
import ../art/species { Species }
import ../rules/layout { Band }

pub const max_line_length = 48

pub type Line = Text where it.char_count() <= max_line_length
pub data Story is Json { head: Line, middle: Line, legs: Line }

pub fn Story.line(self, band: Band) -> edit Line {
  match band {
    :head => @head
    :middle => @middle
    :legs => @legs
  }
}

pub fn first_story(species: Species) -> Story {
  Story { head: who(species), middle: does_what(species), legs: and_then(species) }
}

table who(species: Species) -> Str {
  :skeleton  => "This rattly old skeleton"
  :diver     => "This daring deep-sea diver"
  :hen       => "This terribly fussy hen"
  :robot     => "This clanking tin robot"
  :frog      => "This handsome frog prince"
  :witch     => "This cackling green witch"
  :tiger     => "This very polite tiger"
  :octopus   => "This astonished octopus"
  :dragon    => "This hiccuping dragon"
  :ballerina => "This famous ballerina"
  :pirate    => "This seasick pirate"
  :bee       => "This dizzy, busy bee"
}

table does_what(species: Species) -> Str {
  :skeleton  => "sips tea that runs straight through"
  :diver     => "takes a fish out for a walk"
  :hen       => "never goes out without an egg"
  :robot     => "has one bright idea a year"
  :frog      => "plays the trumpet with a mouthful"
  :witch     => "turns homework into custard"
  :tiger     => "eats everybody else’s cake"
  :octopus   => "waves hello four times at once"
  :dragon    => "always burns the marshmallows"
  :ballerina => "grants wishes, but only silly ones"
  :pirate    => "butters toast with a sword"
  :bee       => "gets honey on absolutely everything"
}

table and_then(species: Species) -> Str {
  :skeleton  => "and tap-dances until dawn."
  :diver     => "and flip-flops down the stairs."
  :hen       => "and scratches up the carpet."
  :robot     => "and rolls away backwards."
  :frog      => "and hops right over the moon."
  :witch     => "and sneaks off in pointy boots."
  :tiger     => "and pounces on the sofa."
  :octopus   => "and slithers into the bath."
  :dragon    => "and stomps home to bed."
  :ballerina => "and twirls around the supermarket."
  :pirate    => "and goes step, clonk, step, clonk."
  :bee       => "and jumps in every puddle."
}
