import ./header
import ./layouts { Hints }

const names = "time,rpm,load,coolant_f,fuel_status,stft1,ltft1,stft2,ltft2"

fn read_rows(written: [Text]) -> (Rows, Batch) {
  text = written.join("\r\n") + "\n"
  var buffer = copy text.bytes, next = Lines(text.size), batch = Batch {}
  var parser = Parser(layouts.wide(header.read(names), Hints {}))
  buffer.grow_to(grid.buffer_size(text.size), 0)
  count = next.look_ahead(buffer)
  rows = parser.read(buffer, next, count, edit batch)
  (rows, batch)
}

test "ordinary rows are answered without the plain reader" {
  (rows, batch) = read_rows([
    "0,812.75,21.96078431372549,158,2,3.906,7.031,-1.5,-0.005",
    "1,3000,90,157.9,Open loop,-12.50000,0.78125,-100,-100.0",
    "2, 800, 20, -39,, 1, 2, N/A, 99.2",
    `"3","800","-","190","CL, using O2","1,5","2","3","4"`,
    "4,800,20,190,2,NaN,2,3,",
  ])

  expect rows == Rows { readings: 0b111, incomplete: 0b11000, without_status: 0b100 }
  expect batch.rpm[..3] == [812, 3000, 800] and batch.load_percent[..3] == [21, 90, 20]
  expect batch.coolant_celsius[..3] == [70, 69, -39] and batch.open_loop & 0b111 == 0b010
  expect batch.trims[0][..3] == [1094, -1172, 300] and batch.trims[1][0] == -151
  expect batch.has_trim.map(lanes => lanes & 0b111) == [0b111, 0b001]
}

test "a row that may be damaged is left to the plain reader" {
  row: Text = each(
    "0,-1,20,90,2,1,2,3,4",
    "0,800,255.1,90,2,1,2,3,4",
    "0,800,20,419.1,2,1,2,3,4",
    "0,800,20,-40.1,2,1,2,3,4",
    "0,800,20,90,3,1,2,3,4",
    "0,800,20,90,2,101,2,3,4",
    "0,,20,90,2,1,2,,x",
    names,
  )

  expect read_rows([row]).0 == Rows {}
}

test rounded {
  0, 5         => 1
  0, -5        => -1
  1, -15       => -1
  -1, 6        => 0
  2, -15       => 1
  -19_998, -18 => -20_000
}
