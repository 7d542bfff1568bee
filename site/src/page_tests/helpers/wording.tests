// How the page should write the figures of a small polder whose cells are 20 m wide. This shares no
// code with words/.
pub fn in_meters(centimeters: Int) -> Text {
  "{(F64(centimeters) / 100.0).to_fixed(2).replace("-", "−")} m"
}

pub fn in_square_meters(cells: Int) -> Text { "{(cells * 400).with_commas().replace("-", "−")} m²" }
pub fn in_cubic_meters(depths: Int) -> Text { "{(depths * 4).with_commas().replace("-", "−")} m³" }
