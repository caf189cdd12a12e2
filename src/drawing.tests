test "no two colors are printed in the same ink" {
  expect Set.of(List.filled_by(18_278, color => rgb_of(u16(color)))).size == 18_278
}

test "a letter stands out from its color" {
  expect ink_on(0xfdd835) == "#111" and ink_on(0x14235c) == "#fff"
}
