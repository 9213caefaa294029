test "pattern numbers, worked by hand" {
  expect encode(0) == Code { count: 0, number: 0 }
  expect encode(0xffff) == Code { count: 16, number: 0 }
  expect encode(0b1) == Code { count: 1, number: 0 }
  expect encode(0x8000) == Code { count: 1, number: 15 }
  expect [0b011, 0b101, 0b110, 0b1001].map(bits => encode(u16(bits)).number) == [0, 1, 2, 3]

  // 16 choose 8 is 12,870.
  expect encode(0x00ff) == Code { count: 8, number: 0 }
  expect encode(0xff00) == Code { count: 8, number: 12_869 }
}

test "a number takes as few bits as its count allows" {
  expect [0, 1, 2, 8, 15, 16].map(count => number_width(u8(count))) == [0, 4, 7, 14, 4, 0]
}

test "the short table of widths agrees with the full one" {
  for count in 0..=16 {
    expect number_widths([u8(count); 64]) == [number_width(u8(count)); 64]
  }
}

test "every block decodes to itself, from a number that fits its width" {
  for bits in 0..1 << 16 {
    code = encode(u16(bits))
    expect code.number < choose[code.count] <= 1 << Int(number_width(u8(code.count)))
    expect decode(code) == bits
  }
}

test "every number below the limit is some block's number" {
  for count in 0..=16 {
    for number in 0..choose[count] {
      code = Code { count, number: u16(number) }
      expect encode(decode(code)) == code
    }
  }
}

test "a number beyond the limit is no block's" {
  for count in 0..=16 {
    last = Code { count, number: u16(choose[count] - 1) }
    expect try_decode(last) == decode(last)
    expect try_decode(Code { count, number: last.number + 1 }) is none
  }
}
