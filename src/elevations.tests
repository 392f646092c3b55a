const header = "ncols 3\nnrows 2\nxllcorner 1000\nyllcorner 2000\ncellsize 30\n"
const valid = "{header}10 11 12\n13 14 15\n"

fn heights_of(text: Str) -> List<F64> {
  ground = parse(text).terrain
  List.filled_by(ground.grid.cell_count(), index => ground.height(ground.grid.cell_at(index)))
}

// Returns the line and the problem that a file is refused with.
fn refusal(bytes: [u8]) -> Text {
  _ = parse(bytes) catch e { return "{e.line}: {e.problem}" }
  "accepted"
}

test "the header sets the size, and the heights run west to east from the north row" {
  ground = parse(valid).terrain
  expect ground.grid == Grid { width: 3, height: 2 } and ground.cell_size == 30.0
  expect ground.height(grid.Cell { x: 2, y: 0 }) == 12.0
  expect ground.height(grid.Cell { x: 0, y: 1 }) == 13.0
}

test "a header may have any order, letter case and line ends, and a byte-order mark" {
  text = " CellSize\t3e1 \n\nYLLCENTER -2.5\nNRows 2.0\nxllcorner +1e3\nNCOLS 0.3E1\n1 2 3 4 5 6"
  file = each("", byte_order_mark) + text.replace("\n", each("\n", "\r\n", "\r"))
  expect heights_of(file) == [1.0, 2.0, 3.0, 4.0, 5.0, 6.0]
  ground = parse(file).terrain
  expect ground.grid == Grid { width: 3, height: 2 } and ground.cell_size == 30.0
}

test "heights may have signs and exponents, and any white space between them" {
  words = ["-1000", "1e4", "+.5", "2.", "-2.5E-1", "007"]
  space = each(" ", "\t", "\n", "\r\n", "\u{b}", "\u{c}", " \n\n ")
  expect heights_of(header + words.join(space) + space) == [-1000.0, 10_000.0, 0.5, 2.0, -0.25, 7.0]
}

test "each mistake is refused with its line" {
  (right, wrong, expected) = each(
    ("ncols 3\n", "", "4: the header ends without ncols"),
    ("nrows 2\n", "", "4: the header ends without nrows"),
    ("xllcorner 1000\n", "", "4: the header ends without xllcorner or xllcenter"),
    ("yllcorner 2000\n", "", "4: the header ends without yllcorner or yllcenter"),
    ("cellsize 30\n", "", "4: the header ends without cellsize"),
    ("cellsize", "dx", `5: "dx" isn't a header key or a number`),
    ("nrows", "NCOLS", "2: the header already has ncols"),
    ("yllcorner", "xllcenter", "4: the header already has xllcorner or xllcenter"),
    ("nrows 2", "nrows\n2", "2: expected one number after nrows"),
    ("30\n", "30 ", "5: expected one number after cellsize"),
    ("1000", "1,000", `3: xllcorner's "1,000" isn't a number`),
    ("2000", "2e999", "4: yllcorner is too large"),
    ("ncols 3", "ncols 0", "1: ncols has to be a whole number from 1 to 1,000,000"),
    ("ncols 3", "ncols 3.5", "1: ncols has to be a whole number from 1 to 1,000,000"),
    ("nrows 2", "nrows 1000001", "2: nrows has to be a whole number from 1 to 1,000,000"),
    ("nrows 2", "nrows 1e999999999999", "2: nrows has to be a whole number from 1 to 1,000,000"),
    ("30", "0.099", "5: cellsize is under 0.1 meters. Degrees must be converted to meters"),
    ("30", "1000001", "5: cellsize has to be from 0.1 to 1,000,000 meters"),
    ("30", "1e999999999999", "5: cellsize has to be from 0.1 to 1,000,000 meters"),
    ("13", "nan", `7: "nan" isn't a number`),
    ("11", "1,5", `6: "1,5" isn't a number`),
    ("14", "-1000.1", `7: "-1000.1" isn't a height from -1,000 to 10,000 meters`),
    ("14", "10000.1", `7: "10000.1" isn't a height from -1,000 to 10,000 meters`),
    ("14", "1e999", `7: "1e999" isn't a height from -1,000 to 10,000 meters`),
    ("30\n", "30\nNODATA_value nan\n", `6: nodata_value's "nan" isn't a number`),
    (" 15", "\n\n", "7: the file ends after 5 of its 3 x 2 heights"),
    ("15\n", "15\n\n16", `9: "16" comes after the last of the 3 x 2 heights`),
  )
  expect refusal(valid.replace(right, wrong).replace("\n", each("\n", "\r\n", "\r"))) == expected
}

test "an empty file is refused" { expect refusal("") == "1: the header ends without ncols" }

test "the smallest and the largest cells are accepted" {
  expect refusal(valid.replace("30", each("0.1", "1e6"))) == "accepted"
}

test "a header that promises a trillion heights takes no memory for them" {
  expect refusal(valid.replace("ncols 3\nnrows 2", "ncols 1000000\nnrows 1000000"))
    == "7: the file ends after 6 of its 1000000 x 1000000 heights"
}

test "only the start of a long word is shown" {
  expect refusal("x".repeat(5000)) == "1: \"{"x".repeat(40)}...\" isn't a header key or a number"
}

test "a damaged file is read, or refused at one of its lines" (at: u8, cut: u8, junk: List<u8>) {
  start = Int(at) % valid.size
  bytes = concat([valid[..start], junk, valid[min(start + Int(cut) % 4, valid.size)..]])
  _ = parse(bytes) catch e {
    expect 1 <= e.line <= 1 + bytes.count(byte => line_ends.has(byte))
  }
}

test "a height that equals NODATA_value as a number is a hole, however large it is" {
  (mark, height) = each(
    ("-9999", "-9999.0"),
    ("-9.999e3", "-09999"),
    ("0", "-0.0"),
    ("500", "5E2"),
    ("-3.4028234663852886e+38", "-340282346638528859811704183484516925440"),
    ("-1.79769313486232e+308", "-17.9769313486232000E307"),
    ("1e999999999999", "10e999999999998"),
  )
  ground = parse("NoData_Value {mark}\n{header}10 {height} 12 13 14 15").terrain
  expect List.filled_by(6, index => ground.is_hole(ground.grid.cell_at(index)))
    == [false, true, false, false, false, false]
}

test "a height that's only like NODATA_value is no hole" {
  (mark, height) =
    each(("-9999", "-9999.001"), ("-9999", "9e9"), ("1e999", "2e999"), ("1e999", "-1e999"))
  expect refusal("{header}NODATA_value {mark}\n10 {height} 12 13 14 15")
    == "7: \"{height}\" isn't a height from -1,000 to 10,000 meters"
}

test "a file that's all holes is refused, but one height is enough" {
  holes = "{header}NODATA_value 7\n7 7 7 7 7"
  expect refusal("{holes} 7") == "6: nodata_value equals every height, so the file is all holes"
  expect refusal("{holes} -1000") == "accepted"
}

type FewCells = Int where 1 <= it <= 5

// Returns a file with ncols on its third line, and with these numbers of heights on the lines after
// its header. The heights count up from 0.
fn wrapped(columns: Int, rows: Int, lines: [Int], line_end: Str = "\n", space: Str = " ") -> Text {
  var text = "nrows {rows}\n\nncols {columns}\nxllcorner 0\nyllcorner 0\ncellsize 30\n", next = 0
  for count in lines {
    text.add(List.filled_by(count, index => "{next + index}").join(space) + line_end)
    next += count
  }

  text
}

test "heights in ncols lines of nrows are refused, and any other wrapping is read in order" (
  columns: FewCells,
  rows: FewCells,
  moved_ends: List<u8>,
) {
  // The lines start out even, and then up to two of their ends are added or taken away.
  count = columns * rows
  length = each(columns, rows, count)
  var ends_line = List.filled_by(count, index => (index + 1) % length == 0)
  for at in moved_ends.first_items(each(0, 1, 2)) {
    ends_line[Int(at) % count] = not ends_line[Int(at) % count]
  }

  var lines = List<Int>(), start = 0
  for index in 0..count {
    if ends_line[index] or index + 1 == count {
      lines.push(index + 1 - start)
      start = index + 1
    }
  }

  (line_end, space) = each(("\n", " "), ("\r", "\u{b}"), (" \r\n", "\t\u{c}"), ("\n \n\n ", " "))
  text = wrapped(columns, rows, lines, line_end, space)
  file = each(text, Text(text.trim_end()))
  if lines == List.filled(columns, rows) and columns != rows and columns > 1 and rows > 1 {
    expect refusal(file)
      == "3: ncols and nrows look swapped: the heights are in {columns} lines of {rows}"
  } else {
    expect heights_of(file) == List.filled_by(count, index => F64(index))
  }
}

test "a swapped file with another mistake is refused for that one" {
  (right, wrong, expected) = each(
    ("5\n", "x\n", `9: "x" isn't a number`),
    ("5\n", "1e5\n", `9: "1e5" isn't a height from -1,000 to 10,000 meters`),
    ("5\n", "5\n6 7\n", `10: "6" comes after the last of the 3 x 2 heights`),
    ("30", "0", "6: cellsize is under 0.1 meters. Degrees must be converted to meters"),
    (
      "0 1\n2 3\n4 5",
      "NODATA_value 7\n7 7\n7 7\n7 7",
      "7: nodata_value equals every height, so the file is all holes",
    ),
  )
  expect refusal(wrapped(3, 2, [2, 2, 2]).replace(right, wrong)) == expected
}
