// Takes ramps from an export, whether it's being uploaded or was kept.
import error
import ./analysis { Caveats }
import ./curve { Point }
import ./export { Readings, Unreadable }
import ./ramp { Cut, RampName, NoRamp, Program }
import ./sample { Milligrams }
import ./source { Source, usual_place }
import ./thinning

pub type Refused { pub why: error.Sentence }

// An export that an upload would take, and the ramp that its first fit would have.
pub type Accepted { mass: Milligrams, readings: Readings, first: Cut }

pub fn accept(content: [u8], mass: Milligrams) -> Accepted {
  readings = export.parse(content, mass) catch why { fail Refused { why: explain(why) } }
  first = ramp.first_to_fit(readings.points) catch why {
    fail Refused { why: explain_no_ramp(why) }
  }

  Accepted { mass, readings, first }
}

pub fn Accepted.program(self) -> Program { ramp.program_of(@readings.points) }

pub fn Accepted.first_ramp(take self) -> Measured { Measured(take @first, @readings, @mass) }

pub fn Accepted.ramp(self, name: RampName) -> Measured {
  cut = ramp.named(@readings.points, name) catch why {
    fail error.new(422, match why {
      :missing => "The run has no {name.direction.title} {name.number}."
      :only_holds =>
        "Once its holds are left out, {name.direction.title} {name.number} spans less than 5 °C."
    })
  }

  Measured(cut, @readings, @mass)
}

// A kept export that has been read with a corrected mass, and the ramps that its run's fits had.
pub data Reread { program: Program, ramps: List<Measured> }

pub fn Accepted.reread(self, names: [RampName]) -> Reread {
  Reread { program: @program(), ramps: names.map(name => @ramp(name)) }
}

// A ramp that's ready to be stored.
pub type Measured {
  pub readonly source: Source,
  pub readonly points: List<Point>,
  pub readonly outline: List<Point>,
}
  claim @outline == thinning.thin(@points)

fn Measured.new(take cut: Cut, readings: Readings, mass: Milligrams) -> Measured {
  Measured {
    source: Source {
      stored_as: usual_place(cut.segment.name()),
      points_in_export: readings.points.size,
      points_in_ramp: cut.points.size,
      segment: cut.segment,
      caveats: Caveats { holds: cut.holds, last_digit: readings.last_digit },
      mass,
      reaches: cut.reaches,
    },
    outline: thinning.thin(cut.points),
    points: cut.points,
  }
}

fn explain_no_ramp(why: NoRamp) -> error.Sentence {
  match why {
    :flat =>
      "The export has no heating ramp and no cooling. Its temperature never rises or falls by 5 °C."
    :only_holds => "Once its holds are left out, the export's ramp spans less than 5 °C."
  }
}

fn explain(why: Unreadable) -> error.Sentence {
  match why {
    :no_headings => "The export needs a row of headings with a temperature and a heat flow, separated by commas, semicolons or tabs."
    :no_readings => "The export has no readings below its headings."
    :too_many_points => "The export has more than {export.max_points} readings."
    :unknown_temperature_unit => "The temperature must be in °C, K or °F."
    :unknown_flow_unit => "The heat flow must be in µW, mW, W, mW/g, W/g or mW/mg."
    :long_line(line) => "Line {line} of the export is longer than {export.max_line_bytes} bytes."
    :damaged_row(line) => "Line {line} of the export doesn't have one number under each heading."
    :misfit_rows(line) => "Line {line} of the export begins rows of numbers that don't fit their headings. Give them one cell for each heading, with quotes around any label that has a separator, or begin each with # if they're notes."
    :unclear_headings(line) => "Line {line} of the export looks like headings, but not those of the temperatures and heat flows below it. Remove it if it's a note, or else remove its table."
    :unclear_units(line) => "Line {line} of the export has headings that lack a unit, and the tables above gave different ones. Give these headings their units."
    :changed_separator(line) => "Line {line} of the export has numbers that aren't separated as their headings are. Use one separator, or give those readings headings of their own."
    :mixed_decimal_marks(line) => "By line {line}, the export's readings have both points and commas. Export them with one decimal mark, and no thousands separators."
    :out_of_range(line) => "Line {line} of the export has an impossible temperature or heat flow."
  }
}
