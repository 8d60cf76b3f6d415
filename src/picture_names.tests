test "a stage's number is padded to the length of the last one, and to three digits at least" {
  expect PictureNames.new(9).slices(2, 0.5) == "002-0.5K.png"
  expect PictureNames.new(999).side_view(2, 300) == "side-002-300K.png"
  expect PictureNames.new(1000).slices(2, 300) == "0002-300K.png"
}

test is_picture {
  "001-300K.png"                            => true
  "0000000000000000000000001-0.5K.png"      => true
  "01-300K.png"                             => false
  "+001-300K.png"                           => false
  "001-300.0K.png"                          => false
  "001-300"                                 => false
  "side-1-300K.png"                         => true
  "side-0000000000000000000000001-300K.png" => true
  "side-+1-300K.png"                        => false
  "side--300K.png"                          => false
  "side-side-001-300K.png"                  => false
}
