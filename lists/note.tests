import codec

fn written(note: Note) -> List<u8> {
  var out = List.filled(note.size(), u8(0))
  write(note, edit out)
  out
}

const list = Stamp { start: 0x0102_0304, count: 5 }
const list_hex = "040302010500000000000000"

test "the format, worked by hand" {
  offer = Offer { list, size: 0x0f_4240, patience: 0x0100 }
  expect codec.hex(written(:offer(offer))) == "01{list_hex}40420f000000000000010000"
  piece = Piece { list, offset: 9, bytes: "hi" }
  expect codec.hex(written(:piece(piece))) == "02{list_hex}09000000000000006869"
  expect codec.hex(written(:answer(:progress(list, 11)))) == "03{list_hex}0b00000000000000"
  expect codec.hex(written(:answer(:arrived(list)))) == "04{list_hex}"
  expect codec.hex(written(:answer(:too_large(list)))) == "05{list_hex}"
}

test "each note reads back" (offer: Offer, answer: Answer, offset: Size, bytes: List<u8>) {
  for note in [Note.offer(offer), :answer(answer), :piece(Piece { list, offset, bytes })] {
    expect read(written(note)) == note
  }
}

test "only a note's own size is read" {
  code = u8(each(0..8))
  sizes = List
    .filled_by(28, size => size)
    .filter(size => { read(concat([[code], [0; 27]])[..size]) is not none })

  expect sizes == match code {
    1 => [25]
    2 => [21, 22, 23, 24, 25, 26, 27]
    3 => [21]
    4 | 5 => [13]
    else => List<Int>()
  }
}

test "a number that's out of range isn't read" {
  (code, size) = each((1, 25), (2, 25), (3, 21))
  expect read(concat([[u8(code)], List.filled(size - 1, u8(255))])) is none
}
