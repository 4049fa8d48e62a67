// How large the stitches are, in cells.
pub table Gauge | label: Str | stitch_width: F32 {
  fine          | "Fine"     | 3.7
  plump         | "Plump"    | 5
  chunky        | "Chunky"   | 6.8
}

// A knitted stitch is wider than it's tall.
pub fn Gauge.row_height(self) -> F32 { @stitch_width * 0.75 }
