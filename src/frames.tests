import sim

fn file_of(records: [List<u8>]) -> List<u8> {
  var file = List<u8>()
  for record in records { file.append(frame(file.size, record)) }
  file
}

fn records_in(file: [u8]) -> (List<List<u8>>, Int) {
  var records = List<List<u8>>()
  end = read_all(0, file, record => {
    records.push(record)
    true
  })

  (records, end)
}

test "records read back as they were written" (records: List<List<u8>>) {
  file = file_of(records)
  expect records_in(file) == (records, file.size)
}

test "a last frame that's cut short anywhere is left out, unless the file goes on past its end" {
  first: List<List<u8>> = ["wasi".bytes]
  var file = file_of(first + ["yaku".bytes])
  cut = each(20..40)
  file.truncate(cut)
  file.grow_by(each(0, 40 - cut, 64), 0)
  if cut >= 20 + header_size and file.size > 40 {
    expect records_in(file) fails Damaged { offset: 20 }
  } else {
    expect records_in(file) == (first, 20)
  }
}

test "a changed bit anywhere before the last frame is damage" {
  var file = file_of(["wasi".bytes, "yaku".bytes, "inti".bytes])
  at = each(0..40)
  file[at] ^= each(u8(1), u8(0x80))
  expect records_in(file) fails Damaged { offset: at / 20 * 20 }
}

test "a frame is only valid at its own offset" {
  once = frame(0, "wasi")
  expect records_in(once + once).1 == once.size
}

test "a last frame with any one byte spoiled is left out" {
  var file = file_of(["wasi".bytes, "yaku".bytes])
  file[each(20..40)] ^= 1
  expect records_in(file).1 == 20
}

test "a record that makes no sense is damage" {
  expect read_all(0, frame(0, "wasi"), _ => false) fails Damaged { offset: 0 }
}

// A journal's records are never empty.
type Record = List<u8> where it.size > 0
type Earlier = List<Record> where it.size > 0

fn frames_of(records: [Record]) -> List<u8> { file_of(records.map(record => copy record)) }

// Zeroes the bytes from a drawn place to another.
fn zero_some(edit bytes: [u8]) {
  from = Sim.below(bytes.size + 1)
  bytes[from..from + Sim.below(bytes.size - from + 1)].fill(0)
}

test "whatever a crash leaves of the last frame, the others are read" (
  earlier: List<Record>,
  last: Record,
) {
  saved = frames_of(earlier)
  var left = frame(saved.size, last)
  left.truncate(Sim.below(left.size + 1))
  for _ in 0..Sim.below(3) { zero_some(edit left) }
  expect records_in(saved + left).1
    == if left == frame(saved.size, last) { saved.size + left.size } else { saved.size }
}

test "bytes that are changed, added or removed before a whole last frame are damage" (
  earlier: Earlier,
  last: Record,
  added: List<u8>,
) {
  saved = frames_of(earlier)
  from = Sim.below(saved.size + 1)
  changed = saved[..from] + added + saved[from + Sim.below(saved.size - from + 1)..]
  file = changed + frame(saved.size, last)

  // If only whole frames come before it, a last frame that has moved looks like a torn one.
  ends = List.filled_by(earlier.size + 1, count => frames_of(earlier[..count]).size)
  if ends.last_where(end => file.starts_with(saved[..end])) is some(end) and end >= changed.size {
    expect records_in(file).1 == if changed == saved { file.size } else { end }
  } else {
    expect records_in(file) fails Damaged { .. }
  }
}

test "a spoiled frame that wasn't the last is damage, if its header or the last one is left" (
  earlier: Earlier,
  last: Record,
  noise: u8,
) {
  saved = frames_of(earlier)
  spoiled = Sim.below(earlier.size)
  start = frames_of(earlier[..spoiled]).size
  whole = saved + frame(saved.size, last)
  var file = copy whole
  if each(false, true) {
    at = start + header_size + Sim.below(earlier[spoiled].size)
    file[at + 1..].fill(noise)
    file[at] ^= 1
    file.truncate(saved.size + 1 + Sim.below(header_size + last.size))
  } else {
    file[start + 1..saved.size].fill(noise)
    file[start] ^= 1
    file.truncate(saved.size + header_size + Sim.below(last.size))
  }

  expect records_in(file) fails Damaged { offset: start }
}
