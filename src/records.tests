import ./postings { score_id }

fn sample(number: Size) -> Record {
  Record {
    number,
    mark: Mark { time: 5s, date: Moment.from_seconds(1_800_000_000), period: 1h, cutoff: -1h },
    postings: [
      Posting { name: "ann", points: 1_000_000_000, id: score_id("arena", "m1") },
      Posting { name: "bob", points: 0 },
    ],
    memory_limit: 100 << 20,
  }
}

test "a record reads back, whatever follows it" (record: Record, rest: List<u8>) {
  data = encode(record)
  expect decode(data + rest) == :whole(record, data.size)
}

test "a record that's cut short or has any byte changed is broken" {
  data = encode(sample(1))
  bits = each(u8(1), 0x80, 0xff)
  for at in 0..data.size {
    expect decode(data[..at]) is :broken
    var changed = copy data
    changed[at] ^= bits
    expect decode(changed) is :broken
    expect has_later_record(changed + encode(sample(2)), 1)
    expect not has_later_record(changed + encode(sample(1)), 1)
  }
}

test "a whole record of another kind isn't taken for a broken one" {
  expect decode(concat([tag, crc.crc32c(0, "x").le_bytes(), u64(1).le_bytes(), "x"])) is :unknown
}
