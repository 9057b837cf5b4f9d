# Reviews

## 2027-01-09, at cfe53ce

Two bugs, and both need a second tab. I found no wrong payment or sum, and nothing wrong in one tab.

**What I tried.** In Chromium: the ticket's questions and its closing figures; double presses, a held
Enter and Escape; accepting from a sorted table; starting over with each table open; dragging while
the clock runs; two tabs, a frozen tab and Back; full storage, damaged saves and a save of 5,000
decisions; and Settled at 1,000 px, sorted by six of its columns. In a test that isn't committed, I
played 150 whole quarters with random decisions. Each of their 4,238 accepted invoices was that
supplier's, within 2.0%, no copy, and counted in its question. No fully settled order was paid for
fewer units than came, and every save replayed to the same quarter.

### Bugs, worst first

All use seed 2, with no earlier changes.

**1. The clock doesn't wait for a question or a sheet if it was started in another tab.**

- *Input.* On Apr 9, press Run. Open the page in a second tab, which hides the first. There, on Apr 12,
  press Dunmore Chemical's "Accept prices", read for ten seconds, and press "Accept and pay".
- *Right answer.* It's still Apr 12, and the seven invoices are paid. The ticket says "It asks first,
  and the clock waits", and README.md says that too, and "The clock waits while you read".
- *What it did.* The quarter ran on to Apr 19 behind the question. Missed discounts rose from $2,056 to
  $3,202, and late fees from $1,535 to $2,149, and those days can't be taken back. The yes then paid
  nothing, and said that another tab had changed the quarter. All that time, this tab's button said
  "Run", so it offered no Pause. An invoice's sheet that I opened there closed by itself as the days
  went on.

**2. A yes to "Pay anyway" is dropped without a word if another tab has changed the quarter.**

- *Input.* On Apr 12, open INV-4579 and press "Pay anyway". In a second tab, move the patience to 55%,
  or press "Next day". Back in the first, press "Pay in full".
- *Right answer.* It's paid, or the page says that nothing was done, as it does for "Accept prices".
  README.md says that a tab which catches up in place of taking your step "says so".
- *What it did.* The question closed as it does after a payment, with no message. Nothing was paid or
  saved, and INV-4579 stayed on hold.

### Gaps that could hurt, for the owner to decide

README.md names the first five, so they may be as you want them.

- **A warehouse that loses paperwork can look perfect.** On May 10, Tacoma shows "Lost 0 of last 30",
  and four of its holds get 95% or more. It loses 24 of its 62 receipts from Apr 26 to May 21.
- **"Likely to clear alone" is about the paper, and not the invoice.** About a quarter of the holds so
  marked by Apr 30 never clear alone. INV-4352 has 93% on Mar 2, and ends the quarter on hold as
  "Short delivery", with $77.66 of discount missed and $174.69 of fees.
- **"Accept prices" can pay for a delivery that has no receipt,** since units are matched by order line.
  That was so for 104 of the 4,238 invoices above, and the question doesn't mention it.
- **A copy that's paid anyway is paid twice over.** On Apr 12, INV-4265 takes Overpayments from $183 to
  $4,141. Its sheet says that it's a copy, but the question says only "It doesn't match".
- **What's still open at the end costs nothing.** The unchanged quarter costs $21,690, and leaves
  another $12,544 of discounts at stake.
- **Two tabs that save within about 20 ms can lose a step, with no message.** I timed "Next day" in one
  against a change of patience in the other, and one of the two was lost in 13 of the 15 closest
  tries. A clock that's running in another tab could do that to any decision.
- **"Start over" doesn't catch up first.** In a tab that had missed a save, "With the same invoices"
  replaced the newer quarter with the older one's invoices. It did ask first. I had to fake the missed
  save, since a frozen tab and Back both caught up.

### What's called proved

In a scratch copy, `stet prove` passed with all seven of these mistakes planted at once. I didn't run
the tests on them. README.md now says where those proofs stop.

- A new receipt goes to the newest hold, ahead of an older one.
- Late fees count double in the costs, including those from before Mar 1.
- A forecast goes by the last 20 reports.
- Each call also deals with a second hold, at any site, and that isn't recorded.
- Every statement call goes to Alder Packaging.
- "Try it again" erases the quarter without asking.
- "Next day" sets both tolerances to 5.0%.
