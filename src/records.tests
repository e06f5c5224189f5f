import codec
import ./postings { score_id }

fn sample(number: Size) -> Record {
  Record {
    number,
    mark: Mark { time: 5s, date: Moment.from_seconds(1_800_000_000), period: 1h, cutoff: -1h },
    postings: [
      Posting { name: "ann", points: 1_000_000_000, id: score_id("arena", "m1") },
      Posting { name: "bob", points: 0 },
    ],
    memory_limit: 100 << 20,
  }
}

test "a record reads back, whatever follows it" (record: Record, rest: List<u8>) {
  data = encode(record)
  expect decode(data + rest) == :whole(record, data.size)
}

test "a record that's cut short or has any byte changed is broken" {
  data = encode(sample(1))
  bits = each(u8(1), 0x80, 0xff)
  for at in 0..data.size {
    expect decode(data[..at]) is :broken
    var changed = copy data
    changed[at] ^= bits
    expect decode(changed) is :broken
    expect has_later_record(changed + encode(sample(2)), 1)
    expect not has_later_record(changed + encode(sample(1)), 1)
  }
}

test "a whole record of another kind isn't taken for a broken one" {
  expect decode(concat([tag, crc.crc32c(0, "x").le_bytes(), u64(1).le_bytes(), "x"])) is :unknown
}

test "a record has its scores and removals in the order that they came" (changes: List<Change>) {
  record = Record(1, sample(1).mark, changes, 0)
  expect record.is_empty() == changes.is_empty()
  expect decode(encode(record)) is :whole(found, _) and found.changes() == changes
}

test "a record from before there were removals still reads" {
  data = codec.from_hex(
    "ff4c42feb22f26034e0000000000000084da23766bc56b9d91842b08429ad8c6cdde1e008098281765063bffa393d61a404b4c1b00a493d601a203df30d85d53db43616e6e486d31206172656e611b00ca9a3b43626f62e0001b00004006"
  ) else panic("that isn't hex")
  expect decode(data) == :whole(sample(1), data.size)
}
