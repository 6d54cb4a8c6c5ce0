// No step is marked that rounding to the export's last digit could make.
import server/scenarios
import /src/made_up { point, sweep }
import /src/main { with_server }
import ./helpers/requests { fit_with, upload, upload_points, usual_windows, wait_for_fits }
import ./helpers/shown { column, expect_only_mark, expect_refusal }

with scenarios

test "a change in an export's last digit isn't a step" {
  with_server(() => {
    straight =
      sweep(30, 180).map(it => point(F64(it.temperature), -0.2 - 0.00005 * F64(it.temperature)))
    upload_points(straight, decimals: 3)
    expect column("/fits.csv", "tg_c") == [""]
    for multiple in ["5", "1"] {
      fit_with([55, 65, 75, 85], multiple)
      expect_refusal("export more decimals")
    }
  })
}

test "a real step is marked in an export with three decimals" {
  with_server(() => {
    upload_points(sweep(30, 180), decimals: 3)
    fit_with(usual_windows)
    expect_only_mark()
  })
}

type Notation = point | comma | exponent | trimmed
type Decimals = Int where 0 <= it <= 3

// Writes a count of units of the last digit.
fn Notation.write(self, units: Int, decimals: Decimals) -> Text {
  fixed = (F64(units) / 10.0.powi(decimals)).to_fixed(decimals)
  match self {
    :point => fixed
    :comma => fixed.replace(".", ",")
    :exponent => "{(F64(units) / 100.0).to_fixed(2)}E{2 - decimals}"
    :trimmed => fixed.without_trailing_zeros()
  }
}

type Fifths = Int where 5 <= it <= 20

test "a step is marked just if it's two and a half units of the last digit, however that's written" (
  notation: Notation,
  decimals: Decimals,
  height: Fifths,
  falls: Bool,
  is_per_gram: Bool,
  is_light: Bool,
) {
  set_time_limit(120s)

  // From 100 °C, the last digit flickers so that its mean is `height` fifths of a unit further on.
  rows = List.filled_by(200, at => {
    change = if at < 100 { 0 } else { (height + at * 2 % 5) / 5 }
    "{at};{notation.write(if falls { 101 - change } else { 101 + change }, decimals)}\n"
  })

  export = "Temperature;Heat Flow ({if is_per_gram { "W/g" } else { "mW" }})\n{rows.join("")}"
  with_server(() => {
    _ = upload("PS", export, mass: if is_light { "0.3" } else { "25" })
    wait_for_fits()
    expect height > 12 or column("/fits.csv", "tg_c") == [""]

    fit_with([0, 90, 105, 199], multiple: "1")
    if height > 12 {
      expect column("/fits.csv", "status") == ["transition"]
    } else {
      expect_refusal("export more decimals")
    }
  })
}
