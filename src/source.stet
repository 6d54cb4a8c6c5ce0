// The ramp that a fit is made from, and where its readings are stored. Whatever an earlier build
// left out of one is allowed for here.
import ./analysis { Caveats }
import ./hold { Reach }
import ./ramp { RampName, Segment }
import ./sample { Milligrams }

// `stored_as` is the ramp's place among its run's, which is one of these:
// - Its code, such as "heat2". That's the usual place.
// - "", if it was saved when a run had only one ramp.
// - Either of those with one "+" or more, if an earlier build had stored other readings there.
// Fits of one ramp share a place if they have the same readings. After a change of mass, each of
// the run's ramps is in its usual place.
pub data RampId { run: Int, stored_as: Text }
pub RampId is Ordered

pub fn usual_place(name: RampName) -> Text { name.code() }

// A key is converted without its row, so it can't say which heat this was.
pub const only_ramps_place = ""

// Where to try first for a ramp that has just been read. If it's fit 1's ramp, that's wherever fit
// 1 has it, which may not be the usual place.
pub fn Source.first_place_to_try(self, of_fit_1: Source) -> Text {
  if of_fit_1.name() == @name() { of_fit_1.stored_as } else { @stored_as }
}

pub fn next_place_to_try(taken: Str) -> Text { "{taken}+" }

// None of a run's ramps sorts before this.
pub fn RampId.least_of(run: Int) -> RampId { RampId { run, stored_as: "" } }

pub data Source {
  stored_as: Text,  // as in its `RampId`
  points_in_export: Size,
  points_in_ramp: Size,

  // A ramp that an early build read has neither of these, and may include holds.
  segment: Segment?,
  caveats: Caveats,

  // The mass that it was read with. One that was saved without this has the upload's.
  mass: Milligrams? = none,

  // What's drawn of the holds inside it. `holds` says what it means for this to be empty.
  reaches: List<Reach> = [],
}

pub fn Source.id(self, run: Int) -> RampId { RampId { run, stored_as: @stored_as } }

pub fn Source.name(self) -> RampName? { @segment?.name() }

// What a fit's plots show of the holds inside its ramp.
pub type Holds =
  | absent
  | drawn
  | undrawn  // It has some, but was saved before holds were drawn.

pub fn Source.holds(self) -> Holds {
  if @caveats.holds.is_empty() { :absent } else if @reaches.is_empty() { :undrawn } else { :drawn }
}
