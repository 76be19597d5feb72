expect Rate.read("2%") == percent(2)
expect Rate.read("0.02") == percent(2)
expect Rate.read("0") == percent(0)
expect Rate.read("100%") == percent(100)
expect Rate.read("0.0000001%") == Rate { billionths: 1 }
expect "{percent(0)} {percent(10)} {Rate { billionths: 1_500_000 }}" == "0% 10% 0.15%"

test "what isn't clearly a rate is refused" {
  text = each("", "%", "1", "5", "101%", "-1%", "nan", "2%%", "0.0000000001", "99999999999999%")
  expect Rate.read(text) is none
}

test "a rate reads back as it's printed" (rate: Rate) { expect Rate.read("{rate}") == rate }
