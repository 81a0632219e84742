// The creature that she has chosen for the front cover.
import json { Json }
import ../rules/layout { Band }

// These are ids and not places, so the choice goes wherever its characters are moved.
pub data Cover is Json { head: Int, middle: Int, legs: Int }

pub fn Cover.owner(self, band: Band) -> Int {
  match band {
    :head => @head
    :middle => @middle
    :legs => @legs
  }
}

pub fn Cover.has(self, id: Int) -> Bool { @head == id or @middle == id or @legs == id }
pub fn Cover.is_whole(self) -> Bool { @head == @middle and @middle == @legs }

pub fn Cover.hand_over(edit self, from: Int, to: Int) {
  if @head == from { @head = to }
  if @middle == from { @middle = to }
  if @legs == from { @legs = to }
}
