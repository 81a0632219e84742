// The kinds of creature that a character can be.
import json { Json }
import ./colors { Coat, Tone }
import ./outfit { Outfit }
import ./sketch { Sketch }
import ./species/ballerina
import ./species/bee
import ./species/diver
import ./species/dragon
import ./species/frog
import ./species/hen
import ./species/octopus
import ./species/pirate
import ./species/robot
import ./species/skeleton
import ./species/tiger
import ./species/witch

pub table Species | label: Str  | coat: Coat | given_name: Str {
  skeleton        | "Skeleton"  | :midnight  | "Skelibop"
  diver           | "Diver"     | :lagoon    | "Bubbleglug"
  hen             | "Hen"       | :custard   | "Cluckledoo"
  robot           | "Robot"     | :puddle    | "Bleepotron"
  frog            | "Frog"      | :pea       | "Ribbiton"
  witch           | "Witch"     | :plum      | "Hexabel"
  tiger           | "Tiger"     | :marmalade | "Growlypaws"
  octopus         | "Octopus"   | :bubblegum | "Squishypod"
  dragon          | "Dragon"    | :tomato    | "Scorchimus"
  ballerina       | "Ballerina" | :bubblegum | "Twirlarina"
  pirate          | "Pirate"    | :tomato    | "Yohobeard"
  bee             | "Bee"       | :custard   | "Buzzywig"
}

pub Species is Json

pub fn Species.own_things(self) -> Outfit {
  match self {
    :skeleton => Outfit { hat: :top_hat, left: :lollipop, right: :teacup }
    :diver => Outfit { hat: :no_hat, left: :anchor, right: :fish }
    :hen => Outfit { hat: :no_hat, left: :handbag, right: :egg }
    :robot => Outfit { hat: :no_hat, left: :spanner, right: :light_bulb }
    :frog => Outfit { hat: :crown, left: :ice_cream, right: :trumpet }
    :witch => Outfit { hat: :witchs_hat, left: :broom, right: :potion }
    :tiger => Outfit { hat: :party_hat, left: :cake, right: :balloon }
    :octopus => Outfit { hat: :sailors_cap, left: :bucket, right: :starfish }
    :dragon => Outfit { hat: :no_hat, left: :jewel, right: :marshmallow }
    :ballerina => Outfit { hat: :tiara, left: :flower, right: :wand }
    :pirate => Outfit { hat: :pirates_hat, left: :nothing, right: :sword }
    :bee => Outfit { hat: :no_hat, left: :umbrella, right: :honey_pot }
  }
}

pub fn Species.has_skin(self) -> Bool { self is :diver | :ballerina | :pirate }

pub fn Species.own_tone(self) -> Tone {
  if self == :ballerina { :dark } else { :light }
}

pub fn Species.sketch(self) -> Sketch {
  match self {
    :skeleton => skeleton.sketch()
    :diver => diver.sketch()
    :hen => hen.sketch()
    :robot => robot.sketch()
    :frog => frog.sketch()
    :witch => witch.sketch()
    :tiger => tiger.sketch()
    :octopus => octopus.sketch()
    :dragon => dragon.sketch()
    :ballerina => ballerina.sketch()
    :pirate => pirate.sketch()
    :bee => bee.sketch()
  }
}
