fn file_of(records: [List<u8>]) -> List<u8> {
  var file = List<u8>()
  for record in records { file.append(frame(file.size, record)) }
  file
}

fn records_in(file: [u8]) -> (List<List<u8>>, Int) {
  var records = List<List<u8>>()
  end = read_all(0, file, record => {
    records.push(record)
    true
  })

  (records, end)
}

test "records read back as they were written" (records: List<List<u8>>) {
  file = file_of(records)
  expect records_in(file) == (records, file.size)
}

test "a last frame that's cut short anywhere is left out, even if zeros follow" {
  first: List<List<u8>> = ["wasi".bytes]
  var file = file_of(first + ["yaku".bytes])
  file.truncate(each(20..40))
  file.grow_by(each(0, 64), 0)
  expect records_in(file) == (first, 20)
}

test "a changed bit anywhere before the last frame is damage" {
  var file = file_of(["wasi".bytes, "yaku".bytes, "inti".bytes])
  at = each(0..40)
  file[at] ^= each(u8(1), u8(0x80))
  expect records_in(file) fails Damaged { offset: at / 20 * 20 }
}

test "a frame is only valid at its own offset" {
  once = frame(0, "wasi")
  expect records_in(once + once).1 == once.size
}

test "a record that makes no sense is damage" {
  expect read_all(0, frame(0, "wasi"), _ => false) fails Damaged { offset: 0 }
}
