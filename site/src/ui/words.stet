// How figures and findings are written.
import ../office/office { Finding }
import ../rules/papers { Authority }

// To the nearest dollar.
pub fn dollars(cents: Size) -> Text { "${((cents + 50) / 100).with_commas()}" }

// For a change that can go either way. One that rounds to nothing has no sign.
pub fn signed_dollars(cents: Int) -> Text {
  "{if cents <= -50 { "−" } else { "" }}{dollars(cents.abs())}"
}

pub fn exact_dollars(cents: Size) -> Text {
  "${(cents / 100).with_commas()}.{(cents % 100).zero_pad(2)}"
}

pub fn percent(permille: Size) -> Text { "{permille / 10}.{permille % 10}%" }

pub fn days(count: Int) -> Text { count.with_noun("day", "days") }

pub fn invoice_number(number: Int) -> Text { "INV-{number}" }

pub fn order_number(id: Int) -> Text { "PO-{7000 + id}" }

pub fn outcome(authority: Authority) -> Str {
  match authority {
    :automatic(_) => "Matched"
    :price_accepted(_) => "Price accepted"
    :person(:pay_as_billed) => "Paid anyway"
    :person(:pay_what_matches) => "Corrected"
    :person(:cancel) => "Canceled"
  }
}

pub fn finding(found: Finding) -> Text {
  match found {
    :hurried => "paper was on its way"
    :found_lost => "lost paperwork found"
    :corrected(saved) => "corrected by {dollars(saved)}"
    :canceled => "duplicate canceled"
  }
}

expect dollars(123_449) == "$1,234" and dollars(123_450) == "$1,235"
expect [-50, -49, 50].map(cents => signed_dollars(cents)) == ["−$1", "$0", "$1"]
expect exact_dollars(123_405) == "$1,234.05"
expect percent(3) == "0.3%" and percent(120) == "12.0%"
