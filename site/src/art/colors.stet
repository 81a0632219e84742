import json { Json }
import ../rules/shape { Paint }

// The colors that can be chosen for a character. Its pages are tinted to go with it.
pub table Coat | label: Str  | main: Literal | dark: Literal | light: Literal | tint: Literal {
  tomato       | "Tomato"    | "#e8604c"     | "#b23f33"     | "#ffc3ad"      | "#ffe6dc"
  marmalade    | "Marmalade" | "#f59b3a"     | "#c76a22"     | "#ffe0ae"      | "#fff0d6"
  custard      | "Custard"   | "#f9d04b"     | "#c48a12"     | "#fff1b8"      | "#fff8dc"
  pea          | "Pea"       | "#83bf54"     | "#4f8f43"     | "#dff0a8"      | "#ecf7dc"
  lagoon       | "Lagoon"    | "#35b0a4"     | "#1f7f7c"     | "#b5ebdc"      | "#dcf5f0"
  puddle       | "Puddle"    | "#6fabe3"     | "#4377b8"     | "#cfe7fb"      | "#e2f0fd"
  plum         | "Plum"      | "#9a6fcf"     | "#69469c"     | "#dfcbf5"      | "#f0e8fb"
  bubblegum    | "Bubblegum" | "#f288b3"     | "#c8558a"     | "#ffd6e6"      | "#ffe9f1"
  cocoa        | "Cocoa"     | "#b9794b"     | "#835030"     | "#f2d6b0"      | "#f8ecdb"
  midnight     | "Midnight"  | "#55578c"     | "#3e3f68"     | "#b9bbe6"      | "#e5e5f6"
}

pub Coat is Json

// Skin. Even the darkest is light enough for a line of ink to show on it.
pub table Tone | label: Str   | skin: Literal | nose: Literal {
  very_light   | "Very light" | "#fde0cd"     | "#fbb5bd"
  light        | "Light"      | "#eeb48c"     | "#f9a3b4"
  golden       | "Golden"     | "#d6a068"     | "#dd8670"
  brown        | "Brown"      | "#b37a4c"     | "#bd6651"
  dark         | "Dark"       | "#8d5a38"     | "#a3594a"
  very_dark    | "Very dark"  | "#67412d"     | "#86493d"
}

pub Tone is Json

pub fn color(paint: Paint, coat: Coat, tone: Tone) -> Literal {
  match paint {
    :coat => coat.main
    :dark_coat => coat.dark
    :light_coat => coat.light
    :skin => tone.skin
    :nose => tone.nose
    :ink => "#2b2233"
    :white => "#ffffff"
    :cream => "#fff2d2"
    :pink => "#f9a3b4"
    :red => "#e2453f"
    :orange => "#f68d2e"
    :gold => "#ffd23f"
    :brass => "#dfa648"
    :green => "#6db65a"
    :sky => "#a9dcf2"
    :navy => "#33538f"
    :purple => "#8558b8"
    :brown => "#8d5a38"
    :steel => "#c3ccd6"
    :slate => "#5f6878"
  }
}
