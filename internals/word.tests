test "each format has as many fields as fit, with a guard at the top of each" {
  format = each(Format.all)
  expect format.count == 64 / format.width
  expect format.guards.count_ones() == format.count
  for index in 0..format.count {
    expect format.field(format.guards, index) == format.capacity() + 1
  }
}

test "an overflow stops in its own guard" {
  format = Format.bits_8
  sum = format.product(0x01_7f_02, 0x03_7f_04)
  expect sum == 0x04_fe_06 and not format.has_clear_guards(sum)
}

test "one subtraction tests all the fields" {
  format = Format.bits_8
  expect format.divides(0x01_00_02, 0x01_05_02)
  expect format.quotient(0x01_05_02, 0x01_00_02) == 0x00_05_00
  expect not format.divides(0x00_00_01, 0x7f_7f_00)
}
