// A partnership has two sides, each a member and the language that they teach. The first is that of
// whoever first invited the other.
import json { Json }

pub type Side = first | second

pub Side is Json

pub table Side.other(self) -> Side {
  :first  => :second
  :second => :first
}

// Something that each side has one of, such as a language or its minutes.
pub data Both<T> { first: T, second: T }

pub Both<T: Json> is Json

pub fn Both.on<T>(self, side: Side) -> read T {
  if side is :first { @first } else { @second }
}

// The same two values, with this side's first.
pub fn Both.starting_with<T: Copy>(self, side: Side) -> Both<T> {
  Both { first: @on(side), second: @on(side.other()) }
}
