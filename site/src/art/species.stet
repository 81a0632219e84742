// The kinds of creature that a character can be.
import json { Json }
import ./colors { Coat }
import ./hats { Hat }
import ./outfit { Outfit }
import ./sketch { Sketch }
import ./species/ballerina
import ./species/bee
import ./species/diver
import ./species/dragon
import ./species/frog
import ./species/hen
import ./species/octopus
import ./species/pirate
import ./species/robot
import ./species/skeleton
import ./species/tiger
import ./species/witch

pub table Species | label: Str  | coat: Coat | given_name: Str | hat: Hat {
  skeleton        | "Skeleton"  | :midnight  | "Skelibop"      | :top_hat
  diver           | "Diver"     | :lagoon    | "Bubbleglug"    | :no_hat
  hen             | "Hen"       | :custard   | "Cluckledoo"    | :no_hat
  robot           | "Robot"     | :puddle    | "Bleepotron"    | :no_hat
  frog            | "Frog"      | :pea       | "Ribbiton"      | :crown
  witch           | "Witch"     | :plum      | "Hexabel"       | :witchs_hat
  tiger           | "Tiger"     | :marmalade | "Growlypaws"    | :party_hat
  octopus         | "Octopus"   | :bubblegum | "Squishypod"    | :sailors_cap
  dragon          | "Dragon"    | :tomato    | "Scorchimus"    | :no_hat
  ballerina       | "Ballerina" | :bubblegum | "Twirlarina"    | :tiara
  pirate          | "Pirate"    | :tomato    | "Yohobeard"     | :pirates_hat
  bee             | "Bee"       | :custard   | "Buzzywig"      | :no_hat
}

pub Species is Json

pub fn Species.own_things(self) -> Outfit { Outfit { hat: @hat } }

pub fn Species.sketch(self) -> Sketch {
  match self {
    :skeleton => skeleton.sketch()
    :diver => diver.sketch()
    :hen => hen.sketch()
    :robot => robot.sketch()
    :frog => frog.sketch()
    :witch => witch.sketch()
    :tiger => tiger.sketch()
    :octopus => octopus.sketch()
    :dragon => dragon.sketch()
    :ballerina => ballerina.sketch()
    :pirate => pirate.sketch()
    :bee => bee.sketch()
  }
}
