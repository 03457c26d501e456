expect read_length("-12.5") == -125_000
expect read_ms("0.4s") == 400 and read_ms("250ms") == 250
expect read_ms("1.5min") == 90_000 and read_ms("2h") == 7_200_000
expect read_rate("2.5/s") == Rate { drops: 2500, ms: 1_000_000 }
expect read_rate("3/7s") == Rate { drops: 3000, ms: 7_000_000 }
expect read_rate("1000/s") == Rate { drops: 1_000_000, ms: 1_000_000 }

test "what can't be kept exactly is refused, and never rounded" {
  expect read_length(each("1.25", "", "ten", "9e17")) is none
  expect read_ms(each("0.5ms", "0.0001s", "4", "s", "1m", "9e15h")) is none
  expect read_rate(each("3", "3/", "/s", "0/s", "-1/s", "1/0s", "1/-1s", "1001/s", "1/25h")) is none
  expect read_rate(each("1/0.5ms", "1/.0005s", "1/e3s")) is none
}

expect seconds(4200) == "4.200" and seconds(7) == "0.007"
expect time_span(0) == "0 s" and time_span(4200) == "4.2 s" and time_span(120_000) == "2 min"
expect time_span(4_004_000) == "1 h 6 min 44 s" and time_span(3_610_000) == "1 h 10 s"
