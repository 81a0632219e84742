// The dials that exaggerate a character, and what each setting means.
import json { Json }
import ../rules/layout { Band }

// At 0, the character is as it was drawn.
pub type Setting = Int where -10 <= it <= 10

pub table Dial | band: Band | label: Str | low: Str   | high: Str {
  head         | :head      | "Head"     | "pea"      | "pumpkin"
  eyes         | :head      | "Eyes"     | "beady"    | "goggling"
  hat          | :head      | "Headgear" | "modest"   | "grand"
  belly        | :middle    | "Belly"    | "beanpole" | "barrel"
  arms         | :middle    | "Arms"     | "down"     | "up"
  props        | :middle    | "Props"    | "dainty"   | "whopping"
  hips         | :legs      | "Hips"     | "narrow"   | "roomy"
  kick         | :legs      | "Kick"     | "left"     | "right"
  feet         | :legs      | "Feet"     | "tiny"     | "clown"
}

pub data Dials is Json {
  head: Setting = 0,
  eyes: Setting = 0,
  hat: Setting = 0,
  belly: Setting = 0,
  arms: Setting = 0,
  props: Setting = 0,
  hips: Setting = 0,
  kick: Setting = 0,
  feet: Setting = 0,
}

pub fn Dials.at(self, dial: Dial) -> edit Setting {
  match dial {
    :head => @head
    :eyes => @eyes
    :hat => @hat
    :belly => @belly
    :arms => @arms
    :props => @props
    :hips => @hips
    :kick => @kick
    :feet => @feet
  }
}

// How much a setting enlarges something, given what the two ends of its dial do.
pub fn factor(setting: Setting, low: F64, high: F64) -> F64 {
  1.0 + F64(setting) / 10.0 * if setting < 0 { 1.0 - low } else { high - 1.0 }
}
