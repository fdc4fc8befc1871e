// Red, green and blue, each from 0 to 255.
pub data Color { red: F64, green: F64, blue: F64 }
pub Color is vector

pub fn Color.new(red: F64, green: F64, blue: F64) -> Color { Color { red, green, blue } }
pub fn Color.toward(self, other: Color, part: F64) -> Color { self + (other - self) * part }
pub fn Color.css(self) -> Text { "rgb({@red.round()} {@green.round()} {@blue.round()})" }

expect Color(0.0, 100.0, 255.0).toward(Color(100.0, 0.0, 255.0), 0.25).css() == "rgb(25 75 255)"
