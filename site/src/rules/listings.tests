import ./fixtures { june, new_windows }

const plain = Form { name: "Harbor View", price: "120" }

const renovated = Form {
  ..plain,
  is_renovated: true,
  finished: june(5),
  work: "New windows",
  topics: [:noise],
}

test "a name has 1 to 60 characters, apart from blank space at its ends" {
  expect Form { ..plain, name: " {"é".repeat(60)} " }.listing().name == "é".repeat(60)
  expect Form { ..plain, name: "A" }.listing().name == "A"
  expect Form { ..plain, name: "é".repeat(61) }.listing() fails Mistake.long_name
  expect Form { ..plain, name: each("", " \u{a0}\u{200b}") }.listing() fails Mistake.no_name
}

test "a price is in whole dollars, from 1 to 9,999" {
  typed = ["1", " 120 ", "$120", "9999", "9,999"]
  expect typed.map(price => Int(Form { ..plain, price }.listing().price))
    == [1, 120, 120, 9999, 9999]

  price = each("", "0", "-5", "10000", "12.50", "12,50", ",120", "1e3", "99999999999999999999")
  expect Form { ..plain, price }.listing() fails Mistake.bad_price
}

test "a renovation needs its date, its work and a topic" {
  expect renovated.listing().renovation == new_windows(5)
  expect Form { ..renovated, finished: none }.listing() fails Mistake.no_date
  expect Form { ..renovated, work: " " }.listing() fails Mistake.no_work
  expect Form { ..renovated, topics: [] }.listing() fails Mistake.no_topic
  expect Form { ..renovated, is_renovated: false, topics: [] }.listing() == plain.listing()
}

test "a hotel's form starts with what was saved" {
  form = each(plain, Form { ..renovated, area: "Old Town" })
  expect Form.of(form.listing()) == form
}
