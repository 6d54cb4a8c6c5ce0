fn read_points(export: [u8], mass: Milligrams) -> List<Point> { parse(export, mass).points }

// Every sample here weighs 10 mg, so 5 mW is 0.5 W/g.
fn read_text(text: Str) -> List<Point> { read_points(text, 10) }

const one_point: List<Point> = [Point { temperature: 20.5, flow: -0.5 }]

test "the same reading in each layout" {
  export = each(
    "Temperature,Heat Flow\n20.5,-5",
    "\u{feff}time_s,heat_flow_mw,temperature_c\r\n0,-5e0,20.5\r\n\r\n",
    "Sample: \"PS\nSize\t10 mg\nTime (min)\tTemperature (°C)\tHeat Flow (mW)\n0\t20.5\t-5\nEnd\n",
    "#MASS /mg:;10\n##Temp./°C;Time/min;DSC/(mW/mg)\n20,5;0,0;-0,5\n#END;1;x\n",
    "Time,Temperature,Heat Flow (Normalized)\nmin,°C,W/g\n0,20,\n0,20.5,-0.5\n",
    "Program Temperature,Sample Temperature,Baseline Heat Flow,Heat Flow\n21,20.5,0,-5",
    "\"Time, s\",\"Temperature, K\",\"Heat flow, µW\"\n0,\"293,65\",-5000,\n",
    "DSC run, temperature sweep\nMass,10\nTemp,Heat Flow\n20.5,-5",
    "Temp,Heat Flow\n\nK,W/g\n293.65,-0.5",
    "#Temp,Heat Flow\n#K,W/g\n293.65,-0.5",
    "Temp,Heat Flow\n# segment 1\n20.5,-5",
    "Temp,Normalized Heat Flow\n20.5,-0.5",
    "Temp,Heat Flow (Normalized) (mW/g)\n20.5,-500",
    "Temp [°F];Heat Flow [W]\n68.9;-0.005",
    "Temp;Heat Flow\n[K];[mW/g]\n293.65;-500",
  )

  expect read_text(export) == one_point
}

test "Latin-1 and UTF-16 are read too" {
  expect read_points(concat(["Temp/", [0xb0], "C;DSC/", [0xb5], "W\n20.5;-5000"]), 10) == one_point

  var units = List<u16>(), little = List<u8>(), big = List<u8>()
  units.extend_utf16("\u{feff}Temperature (°C)\tHeat Flow (mW)\r\n20.5\t-5\r\n")
  for unit in units {
    little.put_le16(unit)
    big.put_be16(unit)
  }

  expect read_points(little, 10) == one_point and read_points(big, 10) == one_point
}

test "each segment is read by its own headings" {
  export = "Temp,Heat Flow\n20.5,-5\n[step]\nHeat Flow (W/g),Temp\n-0.5,20.5\n"
  expect read_text(export) == one_point + one_point
}

test "an export that could be misread is refused" {
  expect read_text("") fails :no_headings
  expect read_text("20,1\n21,2") fails :no_headings
  expect read_text("Temp,Heat Flow\n") fails :no_readings
  expect read_text("Temp,DSC/uV\n20,1") fails :unknown_flow_unit
  expect read_text("Temp (mV),Heat Flow\n20,1") fails :unknown_temperature_unit
  expect read_text("Temp,Heat Flow\n20,1\n21,NaN") fails :damaged_row(3)
  expect read_text("Temp,Heat Flow\n2o,1") fails :damaged_row(2)
  expect read_text("Temp,Heat Flow\n20,5,1,5") fails :damaged_row(2)
  expect read_text("Temp,Heat Flow\n-274,1") fails :out_of_range(2)
  expect read_text("Temp,Heat Flow\n20,1e300") fails :out_of_range(2)
  expect read_text("\n" + ",".repeat(max_line_bytes + 1)) fails :long_line(2)
}

test "written points read back" (first: Point, rest: List<Point>) {
  points = [first] + rest
  rows = points.map(point => "{point.temperature},{point.flow}")
  expect read_text("Temperature,Heat Flow (W/g)\n{rows.join("\n")}") == points
}

test "no bytes make the reader panic" (before: List<u8>, after: List<u8>, mass: Milligrams) {
  _ = read_points(concat([before, "\nTemp,Heat Flow\n", after]), mass) catch Unreadable(_) { [] }
}

test "a note or an empty row below the headings doesn't hide a unit, or replace one" {
  export = each(
    "Temp,Heat Flow\n# segment 1\nK,W/g\n293.65,-0.5",
    "Temp,Heat Flow\n,\nK,W/g\n293.65,-0.5",
    "Temp,Heat Flow\n-----,-----\nK,W/g\n293.65,-0.5",
    "Temp (K),Heat Flow (W/g)\n# exo up\n293.65,-0.5",
    "Heat Flow (W/g),Temp (K)\n# exo up\n-0.5,293.65",
    "Temp,Heat Flow\n# Sample F\n20.5,-5",
  )

  expect read_text(export) == one_point
}

test "an unknown unit is refused in a comment too" {
  expect read_text("#Temp,Heat Flow\n#°C,µV\n20,1") fails :unknown_flow_unit
}

test "headings that are repeated without their row of units keep those units" {
  export = "Temp,Heat Flow\nK,W/g\n293.65,-0.5\nTemp,Heat Flow\n293.65,-0.5"
  expect read_text(export) == one_point + one_point
}

test "headings that give the default units don't take an earlier table's" {
  export = "Temp,Heat Flow\nK,W/g\n293.65,-0.5\nTemp (°C),Heat Flow (mW)\n20.5,-5"
  expect read_text(export) == one_point + one_point
}

test "a note that passes for headings doesn't hide the second heat" {
  heat = "0\t20.5\t-5\n"
  export = "Time\tTemp\tHeat Flow\n{heat}# DSC run, temperature sweep 2\n{heat}"
  expect read_text(export) fails :unclear_headings(3)
}

test "another kind of table isn't read as heat flow" {
  headings = each("Time,Temp,Weight (%)", "Time,Temp,Deriv. Heat Flow", "Step,Temperature,Rate")
  expect read_text(
    "Time,Temp,Heat Flow\n0,20.5,-5\n\n{headings}\n1,30,10\n"
  ) fails :unclear_headings(4)
  expect read_text("##Time,Temp,DSC\n0,20.5,-5\n##{headings}\n1,30,10\n") fails :unclear_headings(3)
}

test "notes and gaps that can't hide or add a reading are passed over" {
  export = each(
    "Temp,Heat Flow\n20.5,-5\nSegment 2\n# heating, again\nNaN,NaN\n20.5,-5\nOperator,Ann",
    "DSC run, temperature sweep\nIndium\t156.6\t28.7\nTemp,Heat Flow\n20.5,-5\n20.5,-5",
    "Temp,DSC\n20.5,-5\nTime,Temp,DSC\n0,20,\nTime,Temp,DSC\n0,20.5,-5",
  )

  expect read_text(export) == one_point + one_point
}

test "a thousands separator isn't read as a decimal mark" {
  export = each(
    "Temp\tHeat Flow (µW)\n20.5\t-999\n20.6\t-1,005",
    "Temp;Heat Flow (µW)\n20,5;-999\n20,6;-1.005",
  )

  expect read_text(export) fails :mixed_decimal_marks(3)
}

test "an export's last digit is the finest of any heat flow's, in W/g" {
  (export, expected) = each(
    ("Temp,Heat Flow (W/g)\n20.12345,-0.2\n21,-0.200\n22,0", 0.001),
    ("Temp,Heat Flow (µW)\n20,-2000\n21,0e999", 0.0001),
    ("Temp,Heat Flow (mW)\n20,-2.00\nTemp,Heat Flow (W/g)\n21,-0.20", 0.001),
    ("Temp,Heat Flow (mW)\n20,-2.00\nTemp,Heat Flow (W/g)\n21,-0.2000", 0.0001),
  )

  expect (parse(export, 10).last_digit / expected - 1.0).abs() < 1e-12
}

test "a unit before a name is read, and other words there are passed over" {
  export = each(
    "# (K) Program Temperature,(W/g) Sample Heat Flow\n293.65,-0.5",
    "(K) Temperature (K),mW/mg DSC\n293.65,-0.5",
    "(°C) Furnace Temp,(mW) Normalized Heat Flow\n20.5,-5",
    "Temp,W/g Normalized Heat Flow\n20.5,-0.5",
    "(Sample) Temp,(Normalized) Heat Flow\n20.5,-0.5",
    "[1] Temperature,[2] Unsubtracted Heat Flow\n20.5,-5",
    "[Temperature],[Heat Flow]\n20.5,-5",
    "Type K Temperature (°C),(Corrected) Heat Flow (mW)\n20.5,-5",
    "% Temperature,Heat Flow\n%\n%-----\n20.5,-5",
    "%Temperature,Heat Flow\n%K,W/g\n293.65,-0.5",
  )

  expect read_text(export) == one_point
}

test "a unit that's unknown or unclear is refused, on either side of its name" {
  for heading in ["(K) Temp (°C)", "(°R) Temp", "Sample F Temp", "Sample (K) Temp", "Temp (%)"] {
    expect read_text("{heading},Heat Flow\n20,1") fails :unknown_temperature_unit
  }

  for heading in [
    "(W/g) DSC (mW)", "(BTU/h) DSC", "Raw W/g DSC", "DSC/%", "Normalized DSC (%)", "DSC (‰)",
  ] {
    expect read_text("Temp,{heading}\n20,1") fails :unknown_flow_unit
  }
}

test "readings in another separator are refused, even with other columns or under repeated headings" {
  expect read_text("Time,Temp,DSC\n0,20.5,-5\n20.5;-5") fails :changed_separator(3)
  expect read_text("Temp;DSC\n20;-5\n21,5") fails :changed_separator(3)
  expect read_text("Temp,DSC\n20.5,-5\nTemp,DSC\n20.5 -5") fails :changed_separator(4)
}

test "a short row, a comment or a note with numbers isn't taken for another separator" {
  export = each(
    "Time\tTemp\tDSC\n0\t20.5\t-5\n1\t21",
    "Time, Temp, DSC\n0, 20.5, -5\n1, 21",
    "Temp;DSC\n20,5;-5\n20,6",
    "Temp,DSC\n20.5,-5\n#20.5;-5\nSegment 2 of 3\nIndium\t156.6\t28.7\n2027-01-07 12:30",
  )

  expect read_text(export) == one_point
}

test "two rows of numbers that don't fit are refused, unless a reading comes between them" {
  misfit = each("21,-5", "a,,c,21,-5", ",,,21,-5", "a;b;c;21;-5")
  (first, reading) = ("Time,Temp,DSC\n", "0,20.5,-5\n")
  expect read_text("{first}{reading}{misfit}\n{reading}{misfit}") == one_point + one_point

  twice = "{misfit}\n{each("", "\n", "# again\n", "Segment 2\n")}{misfit}\n"
  expect read_text(first + reading + twice + each("", reading, first + reading)) fails :misfit_rows(
    3
  )
  expect read_text(first + twice + first + reading) fails :misfit_rows(2)
  expect read_text("Time,Temp,DSC,\n0,20.5,-5,\n21,-5,\n22,-5,") fails :misfit_rows(3)
}

test "gaps in the readings, comments, and notes above the table may have any numbers" {
  export = each(
    "Time,Step,Temp,DSC\n0,1,20.5,-5,\n1,1,21,\n2,1,22,,\n3,1,,\n4,1,,\n5,1,NaN,NaN\n6,1,NaN,NaN",
    "Time,Temp,DSC\n0,20.5,-5\n#Indium,156.6,28.7,1\n#Zinc,419.5,107.5,1",
    "DSC run, temperature sweep\nIndium,156.6,28.7\nZinc,419.5,107.5\n1,2,3\nTemp,DSC\n20.5,-5",
  )

  expect read_text(export) == one_point
}

test "headings may have numbers of their own" {
  expect read_text("1,2,Temp,DSC\n0,0,20.5,-5\n".repeat(2)) == one_point + one_point
}

test "even one labelled reading isn't lost below a note that passes for headings" {
  reading = "DSC,Reheat to max temp,20.5,-5\n"
  expect read_text("Name,Step,Temp,DSC\n{reading}DSC,temp\n{reading}") fails :unclear_headings(3)
  expect read_text("Temp,DSC\nSegment 1\n20.5,-5,a\nTemp,DSC\n20.5,-5") fails :misfit_rows(3)
}

test "only the line directly above a temperature can say that it's the sample's" {
  export = each(
    "Program,Sample,\r\nTemp (°C),Temp (K),DSC\r\n0,293.65,-5",
    "#Program;Sample\n#Temp;Temp;DSC\n#°C;K;mW\n0;293.65;-5",
    "Program,Sample,\n\nTemp,Temp,DSC\n20.5,0,-5",
    "Program,Sample,\nExo up\nTemp,Temp,DSC\n20.5,0,-5",
    "Sample,PS\nProgram Temp,Sample Temp,DSC\n0,20.5,-5",
    "Reference,Sample,\nDSC,DSC,Temp\n-5,0,20.5",
    "Nonrev Heat Flow,DSC Temperature\n-5,20.5",
  )

  expect read_text(export) == one_point
}

test "a unit is kept from wherever it was given, and an assumed one gives way to it" {
  export = each(
    "Temp,DSC\n20.5,-5\nTemp (K),DSC (W/g)\n293.65,-0.5\nTemp,DSC\n293.65,-0.5",
    "Temp (K),DSC (W/g)\nSegment 1\n" + "Temp,DSC\n293.65,-0.5\n".repeat(3),
    "Temp,DSC (mW)\n°C,W/g\n20.5,-0.5\n" + "Temp,DSC (mW),\n20.5,-0.5\n".repeat(2),
    "Temp,DSC (W/g)\n20.5,-0.5\nTemp,DSC\n°C,mW\n20.5,-5\n# DSC run, temp sweep\nTemp,DSC\n20.5,-5",
    "Temp,DSC (mW)\n20.5,-5\n" + "Temp,Normalized DSC\n20.5,-0.5\n".repeat(2),
    "Temp,Normalized DSC\n20.5,-0.5\n" + "Temp,DSC\n20.5,-0.5\n".repeat(2),
    "Temp,DSC (mW/g)\n20.5,-500\n" + "Temp,Normalized DSC\n20.5,-500\n".repeat(2),
    "Specific heat by DSC, temperature sweep\n" + "Temp,DSC\n20.5,-5\n".repeat(3),
    "Temp,DSC\n20.5,-5\n#°C,mW\n20.5,-5\n,mW\n20.5,-5\n°C,W/g",
  )

  expect read_text(export) == one_point + one_point + one_point
}

test "°C or mW isn't assumed after an unknown unit, or after another among the readings" {
  unknown = each("Temp,DSC (µV)", "Temp,DSC\n°C,BTU/h", "Temp,DSC\n,%")
  expect read_text("{unknown}\nTime,Temp,DSC\n0,20,1") fails :unknown_flow_unit

  units = each(",W/g", "K,", "#K,W/g")
  expect read_text("Temp,DSC\n20,1\n{units}\n21,1") fails :unclear_headings(3)
}

test "every reading is read, however each table ends its lines" {
  table = "Program,Sample,\nTemp,Temp,DSC\n0,20.5,-5\n"
  ends = ["\n", "\r\n", "\r", "\r\r\n"]
  export = table.replace("\n", each(ends)) + table.replace("\n", each(ends))
  expect read_text(export) == one_point + one_point
  expect read_text(export + "0,x,1") fails :damaged_row(7)
}
