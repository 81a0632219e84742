// The kinds of creature that a character can be.
import json { Json }
import ./colors { Coat }
import ./sketch { Sketch }
import ./species/skeleton

pub table Species | label: Str | coat: Coat | given_name: Str {
  skeleton        | "Skeleton" | :midnight  | "Skelibop"
}

pub Species is Json

pub fn Species.sketch(self) -> Sketch {
  match self {
    :skeleton => skeleton.sketch()
  }
}
