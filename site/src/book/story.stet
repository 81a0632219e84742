// The sentence that goes with a character. It's cut in three too, so any mixture reads as one.
import json { Json }
import ../art/props { Prop }
import ../art/species { Species }
import ../rules/layout { Band }

pub const max_line_length = 48

pub type Line = Text where it.char_count() <= max_line_length
pub data Story is Json { head: Line, middle: Line, legs: Line }

pub fn Story.line(self, band: Band) -> edit Line {
  match band {
    :head => @head
    :middle => @middle
    :legs => @legs
  }
}

pub fn first_story(species: Species) -> Story {
  Story { head: who(species), middle: does_what(species), legs: and_then(species) }
}

table who(species: Species) -> Str {
  :skeleton  => "This rattly old skeleton"
  :diver     => "This daring deep-sea diver"
  :hen       => "This terribly fussy hen"
  :robot     => "This clanking tin robot"
  :frog      => "This handsome frog prince"
  :witch     => "This cackling green witch"
  :tiger     => "This very polite tiger"
  :octopus   => "This astonished octopus"
  :dragon    => "This hiccuping dragon"
  :ballerina => "This famous ballerina"
  :pirate    => "This seasick pirate"
  :bee       => "This dizzy, busy bee"
}

table does_what(species: Species) -> Str {
  :skeleton  => line_for(:teacup)
  :diver     => line_for(:fish)
  :hen       => line_for(:egg)
  :robot     => line_for(:light_bulb)
  :frog      => line_for(:trumpet)
  :witch     => line_for(:potion)
  :tiger     => line_for(:cake)
  :octopus   => "waves hello four times at once"
  :dragon    => line_for(:marshmallow)
  :ballerina => line_for(:wand)
  :pirate    => line_for(:sword)
  :bee       => line_for(:honey_pot)
}

pub table line_for(prop: Prop) -> Str {
  :nothing     => "has left everything on the bus"
  :anchor      => "drops anchor in the paddling pool"
  :balloon     => "floats away at every birthday party"
  :broom       => "sweeps the sprouts under the rug"
  :bucket      => "builds sandcastles in the kitchen"
  :cake        => "eats everybody else’s cake"
  :egg         => "never goes out without an egg"
  :fish        => "takes a fish out for a walk"
  :flower      => "sneezes the petals off daisies"
  :handbag     => "keeps spare sausages in a handbag"
  :honey_pot   => "gets honey on absolutely everything"
  :ice_cream   => "has ice cream with gravy on top"
  :jewel       => "cracks nuts with a diamond"
  :light_bulb  => "has one bright idea a year"
  :lollipop    => "has licked one lollipop since Tuesday"
  :marshmallow => "always burns the marshmallows"
  :potion      => "turns homework into custard"
  :spanner     => "mends things until they break"
  :starfish    => "tells bedtime stories to a starfish"
  :sword       => "butters toast with a sword"
  :teacup      => "sips tea that runs straight through"
  :trumpet     => "plays the trumpet with a mouthful"
  :umbrella    => "takes an umbrella into the shower"
  :wand        => "grants wishes, but only silly ones"
}

table and_then(species: Species) -> Str {
  :skeleton  => "and tap-dances until dawn."
  :diver     => "and flip-flops down the stairs."
  :hen       => "and scratches up the carpet."
  :robot     => "and rolls away backwards."
  :frog      => "and hops right over the moon."
  :witch     => "and sneaks off in pointy boots."
  :tiger     => "and pounces on the sofa."
  :octopus   => "and slithers into the bath."
  :dragon    => "and stomps home to bed."
  :ballerina => "and twirls around the supermarket."
  :pirate    => "and goes step, clonk, step, clonk."
  :bee       => "and jumps in every puddle."
}
