test "a printed mast reads back as exactly the height that was tried" (tenths: masts.Tenths) {
  expect mast_text(:height(tenths)).strip_suffix(" m")?.to_float() == masts.to_meters(tenths)
}
