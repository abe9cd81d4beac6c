// Follows a points field a value at a time, and says which axis each number is on.
//
// A point holds no list, so only the innermost open list has to be remembered.

import ./moves { Axis }

pub type NotAPoint {}

pub type Points {
  may_be_point: Bool = false,  // whether a list is open, and has had no list in it
  has_number: Bool = false,
  values: Size = 0,
}

// A whole field leaves it ready for the next.
pub fn Points.new() -> Points { Points {} }

pub fn Points.open_list(edit self) fails NotAPoint {
  if @has_number { fail NotAPoint {} }
  self = Points { may_be_point: true }
}

pub fn Points.close_list(edit self) fails NotAPoint {
  if @has_number and @values < 2 { fail NotAPoint {} }
  self = Points {}
}

pub fn Points.add_unset(edit self) fails NotAPoint {
  @values += 1
  if @has_number and @values > Axis.all.size { fail NotAPoint {} }
}

pub fn Points.add_number(edit self) -> Axis fails NotAPoint {
  if not @may_be_point or @values >= Axis.all.size { fail NotAPoint {} }
  @has_number = true
  @values += 1
  Axis.all[@values - 1]
}
