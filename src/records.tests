test "a record, with or without spaces" {
  expect parse("2024-03-01T00:00:01Z,T 1,0x1f")
    == Record { time: 1_709_251_201, turbine: "T 1".bytes, word: 31 }
  expect parse(" 7 , T1 ,\t31 ") == Record { time: 7, turbine: "T1".bytes, word: 31 }
}

test "lines that hold no record" {
  expect parse(each("", "  ", "# 1,T1,0", "time,turbine,word", "Time, Turbine, Word")) is none
}

test "each field is checked" {
  expect parse(each("1,T1", "1,T1,0,", "1 T1 0")) fails :bad_fields
  expect parse(each(",T1,0", "noon,T1,0", "time,T1,0")) fails :bad_time
  expect parse(each("1,T1,", "1,T1,ff", "1,T1,-1")) fails :bad_word
}
