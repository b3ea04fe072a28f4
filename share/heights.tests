expect metres(205) == "2.05" and metres(90) == "0.90"
expect parse(each("1.6", "1.60", "1,60", "160", " 1.60 ")) == 160
expect parse("2") == 200
expect parse(each("", "high", "1.655", "0.49", "3.01", "-1.60", "16")) is none

expect parse_plan("1.50, 1.55\n1,58  161") == some([150, 155, 158, 161])
expect parse_plan(each("", "1.50 1.50", "1.55 1.50", "1.50 high")) is none

test "every height reads back as it's written" {
  height: Height = each(50..=300)
  expect parse(metres(height)) == height
}
