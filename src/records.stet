// What one write to the disk holds, and how it's told from one that was cut short or damaged.
must only panic explicitly

import bytes { Bytes }
import crc
import ./postings { Change, Posting }
import ./timeline { Mark }

// The changes arrived at the mark's time. Records are numbered from 1, with no gaps.
pub data Record {
  number: Size,
  mark: Mark,
  postings: List<Posting>,  // The scores before any removal. They take less room than changes.
  rest: List<Change> = [],  // The first removal, and all that came after it.
  memory_limit: Int,        // The table fit in this, with these scores.
}

pub Record is Bytes

pub fn Record.new(number: Size, mark: Mark, changes: [Change], memory_limit: Int) -> Record {
  claim result.mark == mark and result.changes() == changes

  var postings = List<Posting>()
  for change in changes {
    :score(posting) = change else break
    postings.push(posting)
  }

  Record { number, mark, rest: copy changes[postings.size..], postings, memory_limit }
}

pub fn Record.changes(take self) -> List<Change> {
  var changes = List<Change>()
  for posting in take @postings { changes.push(:score(posting)) }
  changes.append(@rest)
  changes
}

pub fn Record.is_empty(self) -> Bool { @postings.is_empty() and @rest.is_empty() }

// On the disk, a record follows a header of this tag, its checksum and its size. The tag can't be
// part of any text.
const tag: [u8; 4] = [0xff, 'L', 'B', 0xfe]
const header_size = 16

pub fn encode(record: Record) -> List<u8> {
  body = bytes.encode(record)
  concat([tag, crc.crc32c(0, body).le_bytes(), u64(body.size).le_bytes(), body])
}

pub type Reading =
  | whole(record: Record, size: Size)
  | broken
  | unknown  // It's whole, but isn't a record that this build can read.

// Reads the record that `data` begins with.
pub fn decode(data: [u8]) -> Reading {
  body = checked_body(data) else return :broken
  :whole(bytes.try_decode<Record>(body) else return :unknown, header_size + body.size)
}

fn checked_body(data: [u8]) -> [u8]? {
  if not data.starts_with(tag) { return none }
  size = try Size.of(try data.le64(8))
  body = try data.slice(header_size, header_size + size)
  if size > 0 and data.le32(4) == crc.crc32c(0, body) { body } else { none }
}

// A record is only written once the one before it is saved. So a broken one wasn't the last write
// if a later one is anywhere after it.
pub fn has_later_record(data: [u8], number: Size) -> Bool {
  var rest = data
  while rest.find_bytes(tag) is some(at) {
    if decode(rest[at..]) is :whole(record, _) and record.number > number { return true }
    rest = rest[at + 1..]
  }

  false
}
