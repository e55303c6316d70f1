fn file_of(payloads: [List<u8>]) -> List<u8> {
  var file = List<u8>()
  for payload in payloads { file.append(Frame { at: file.size, payload }.bytes()) }
  file
}

fn payloads_in(file: [u8]) -> List<List<u8>>? { (try split(file)).map(frame => copy frame.payload) }

test "wherever a file is cut, it has just the frames that were whole" (payloads: List<List<u8>>) {
  few = payloads.first_items(4)
  file = file_of(few)
  var whole = 0
  for size in 0..=file.size {
    if whole < few.size and size == file_of(few[..whole + 1]).size { whole += 1 }
    expect payloads_in(file[..size]) == copy few[..whole]
  }
}

fn sample() -> List<List<u8>> { [1, 490, 700].map(size => List.filled(size, u8(7))) }

test "a change to any byte is damage" {
  whole = file_of(sample())
  for at in 0..whole.size {
    var file = copy whole
    file[at] ^= 0x10
    expect split(file) is none
  }
}

test "zeros in the middle are damage, and so is a frame that's missing" {
  var file = file_of(sample())
  expect split(file[13..]) is none
  for at in 500..600 { file[at] = 0 }
  expect split(file) is none
}

test "a last frame that a power cut left unwritten is left out" {
  var file = file_of(sample())
  for at in each(515, 1024)..file.size { file[at] = 0 }
  expect payloads_in(file) == copy sample()[..2]
}
