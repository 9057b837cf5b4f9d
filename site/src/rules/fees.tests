import ./papers { Invoice, Receipt, Ruling }
import ./tolerances { Line, Tolerances }

const strict = Tolerances { price: 0, quantity: 0 }

// 99 units are ordered at $10 and received. They're billed twice on day 3 at $10.99, which is
// $1,088.01, so a fee is $5.44. It's $4.95 on the corrected sum.
fn overbilled() -> Order {
  var order = Order([Line { units: 99, price: 1000 }])
  order.put_on_file(strict, 0)
  order.receive(Receipt { delivered_on: 1, reported_on: 2, units: [99] }, strict)
  for number in [1, 2] {
    lines: List<Line> = [Line { units: 99, price: 1099 }]
    order.bill(Invoice { number, arrived_on: 3, delivered_on: 1, lines }, strict)
  }

  order
}

test "a fee is charged when the due day ends, and every fifth day from then" {
  (day, cents, next_on) =
    each((3, 0, 23), (23, 0, 23), (24, 544, 28), (28, 544, 28), (29, 1088, 33), (524, 54_944, 528))
  order = overbilled()
  expect due_on(order, 0) == 23 and is_overdue(order, 0, day) == (day > 23)
  expect charged_before(order, 0, day) == cents and schedule(order, 0, day)?.next_on == next_on
}

test "a settlement ends the fees, and each is worked out again on the settled sum" {
  (ruling, day, cents) = each(
    (Ruling.pay_what_matches, 23, 0),
    (Ruling.pay_what_matches, 28, 495),
    (Ruling.pay_what_matches, 29, 990),
    (Ruling.pay_as_billed, 29, 1088),
  )

  var order = overbilled()
  order.rule(0, ruling, day)
  expect charged_before(order, 0, 100) == cents and not is_overdue(order, 0, 100)
}

test "a copy is never due, even if it's paid anyway" {
  var order = overbilled()
  expect due_on(order, 1) is none and not is_overdue(order, 1, 50)
  expect charged_before(order, 1, 50) == 0
  order.rule(1, :pay_as_billed, 50)
  expect charged_before(order, 1, 60) == 0
}
