// The settings that have sliders.
import ../geometry/grid { to_pixels }
import ../ink/hairlines { letter_size_limits }
import ../ink/ink { tolerance_limits }
import ../limits { Limits }
import ../pen/stroke { angle_limits, pressure_limits, thickness_limits, width_limits }

pub table Setting | label: Str  | limits: Limits     | step: Int {
  tolerance       | "Tolerance" | tolerance_limits   | 5
  width           | "Width"     | width_limits       | 1
  thickness       | "Thickness" | thickness_limits   | 1
  angle           | "Angle"     | angle_limits       | 1
  pressure        | "Pressure"  | pressure_limits    | 1
  letter_size     | "x-height"  | letter_size_limits | 1
}

pub fn Setting.shown(self, value: Int) -> Text {
  match self {
    :tolerance => pixels_to_two_places(value)
    :width | :thickness | :letter_size => "{value} px"
    :angle => "{value}°"
    :pressure => "{value}%"
  }
}

pub fn pixels_to_two_places(steps: Int) -> Text { "{to_pixels(steps).to_fixed(2)} px" }
