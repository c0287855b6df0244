fn said(a: Size, b: Size) -> Text { Verdict.of(a, b).sentence() }

test said {
  1000, 981  => "A and B buried about the same amount of carbon."
  1000, 980  => "B buried 2% less carbon than A."
  1000, 975  => "B buried 3% less carbon than A."
  1000, 0    => "B buried 100% less carbon than A."
  1000, 1019 => "A and B buried about the same amount of carbon."
  1000, 1020 => "B buried 2% more carbon than A."
  1000, 1024 => "B buried 2% more carbon than A."
  1000, 1025 => "B buried 3% more carbon than A."
  1, 40      => "B buried 3,900% more carbon than A."
  0, 0       => "A and B buried about the same amount of carbon."
  0, 1       => "B buried 1 unit of carbon, and A none."
  0, 40      => "B buried 40 units of carbon, and A none."
}
