import ./fixtures { june }
import ./pastes

const ann = Review { id: -1, guest: "Ann", date: june(1), text: "Quiet." }
const filled = Form.of(ann, 1)

fn changes(form: Form) -> ReviewEdit? { form.changes(ann, 1) }

test "a form names just what it changes, and a name's case is a change" {
  expect filled == Form { hotel: 1, date: "2026-06-01", guest: "Ann" }
  expect changes(filled) is none
  expect changes(Form { hotel: 1, date: " 2026-06-01 ", guest: "\u{a0}Ann\u{200b}" }) is none
  expect changes(Form { ..filled, guest: " ANN " }) == ReviewEdit { shown: ann, guest: "ANN" }
  expect changes(Form { ..filled, hotel: 2, date: "2026-06-09" })
    == ReviewEdit { shown: ann, hotel: 2, date: june(9) }
}

test "a missing or impossible date is refused, and so is a missing or long name" {
  expect changes(Form { ..filled, date: " " }) fails Mistake.no_date
  date = each("2026-02-30", "2026-13-01", "2026-6-1", "12026-06-01", "June")
  expect changes(Form { ..filled, date }) fails Mistake.bad_date
  expect changes(Form { ..filled, guest: " \u{200b}" }) fails Mistake.no_name
  expect changes(Form { ..filled, guest: "é".repeat(61) }) fails Mistake.long_name
}

test "a form takes just the dates and names that a paste does, and reads them the same" {
  date = each("0000-01-01", "0099-12-31", "2024-02-29", "2100-02-29", "9999-12-31")
  guest = each("", "7", " Mary \t Ann ", "🙂".repeat(60), " {"é".repeat(60)} ", "é".repeat(61))
  form = Form { hotel: 1, date, guest }
  if pastes.split("{date} {guest}\nQuiet.")[0].content is :review(pasted) {
    expect changes(form) == ReviewEdit { shown: ann, date: pasted.date, guest: pasted.guest }
    review = Review { ..ann, date: pasted.date, guest: pasted.guest }
    expect Form.of(review, 1).changes(review, 1) is none
  } else {
    expect changes(form) fails
  }
}
