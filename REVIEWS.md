# Reviews

## 2027-01-09, at cfe53ce

Two bugs, and both need a second tab. I found no wrong payment or sum, and nothing wrong in one tab.

**What I tried.** In Chromium: the ticket's questions and its closing figures; double presses, a held
Enter and Escape; accepting from a sorted table; starting over with each table open; dragging while
the clock runs; two tabs, a frozen tab and Back; full storage, damaged saves and a save of 5,000
decisions; and Settled at 1,000 px, sorted by six of its columns. In a test that isn't committed, I
played 150 whole quarters with random decisions. Each of their 4,238 accepted invoices was that
supplier's, within 2.0%, no copy, and counted in its question. No fully settled order was paid for
fewer units than came, and every save replayed to the same quarter.

### Bugs, worst first

All use seed 2, with no earlier changes.

**1. The clock doesn't wait for a question or a sheet if it was started in another tab.**

- *Input.* On Apr 9, press Run. Open the page in a second tab, which hides the first. There, on Apr 12,
  press Dunmore Chemical's "Accept prices", read for ten seconds, and press "Accept and pay".
- *Right answer.* It's still Apr 12, and the seven invoices are paid. The ticket says "It asks first,
  and the clock waits", and README.md says that too, and "The clock waits while you read".
- *What it did.* The quarter ran on to Apr 19 behind the question. Missed discounts rose from $2,056 to
  $3,202, and late fees from $1,535 to $2,149, and those days can't be taken back. The yes then paid
  nothing, and said that another tab had changed the quarter. All that time, this tab's button said
  "Run", so it offered no Pause. An invoice's sheet that I opened there closed by itself as the days
  went on.

**2. A yes to "Pay anyway" is dropped without a word if another tab has changed the quarter.**

- *Input.* On Apr 12, open INV-4579 and press "Pay anyway". In a second tab, move the patience to 55%,
  or press "Next day". Back in the first, press "Pay in full".
- *Right answer.* It's paid, or the page says that nothing was done, as it does for "Accept prices".
  README.md says that a tab which catches up in place of taking your step "says so".
- *What it did.* The question closed as it does after a payment, with no message. Nothing was paid or
  saved, and INV-4579 stayed on hold.

### Gaps that could hurt, for the owner to decide

README.md names the first five, so they may be as you want them.

- **A warehouse that loses paperwork can look perfect.** On May 10, Tacoma shows "Lost 0 of last 30",
  and four of its holds get 95% or more. It loses 24 of its 62 receipts from Apr 26 to May 21.
- **"Likely to clear alone" is about the paper, and not the invoice.** About a quarter of the holds so
  marked by Apr 30 never clear alone. INV-4352 has 93% on Mar 2, and ends the quarter on hold as
  "Short delivery", with $77.66 of discount missed and $174.69 of fees.
- **"Accept prices" can pay for a delivery that has no receipt,** since units are matched by order line.
  That was so for 104 of the 4,238 invoices above, and the question doesn't mention it.
- **A copy that's paid anyway is paid twice over.** On Apr 12, INV-4265 takes Overpayments from $183 to
  $4,141. Its sheet says that it's a copy, but the question says only "It doesn't match".
- **What's still open at the end costs nothing.** The unchanged quarter costs $21,690, and leaves
  another $12,544 of discounts at stake.
- **Two tabs that save within about 20 ms can lose a step, with no message.** I timed "Next day" in one
  against a change of patience in the other, and one of the two was lost in 13 of the 15 closest
  tries. A clock that's running in another tab could do that to any decision.
- **"Start over" doesn't catch up first.** In a tab that had missed a save, "With the same invoices"
  replaced the newer quarter with the older one's invoices. It did ask first. I had to fake the missed
  save, since a frozen tab and Back both caught up.

### What's called proved

In a scratch copy, `stet prove` passed with all seven of these mistakes planted at once. I didn't run
the tests on them. README.md now says where those proofs stop.

- A new receipt goes to the newest hold, ahead of an older one.
- Late fees count double in the costs, including those from before Mar 1.
- A forecast goes by the last 20 reports.
- Each call also deals with a second hold, at any site, and that isn't recorded.
- Every statement call goes to Alder Packaging.
- "Try it again" erases the quarter without asking.
- "Next day" sets both tolerances to 5.0%.

## 2027-01-09, second review, at 185bc15

Two small bugs, both in one tab. I found no wrong payment, lost save or crash. The program hasn't
changed since the review above, so its two bugs are still open.

**What I tried.** The released site in Chromium, where the first review didn't look: touch at phone
size; all five tables from 320 to 1,200 px; searching, filtering, sorting and paging, also as the rows
change; moving sites by keyboard and by touch; Escape, tooltips and the focus while the clock runs; and
storage that's blocked, or full and then freed. I played 27 whole quarters through the page with random
decisions and seeds, up to the largest. In each, the marks added up to the counts, the tolerance preview's
count was what Apply cleared, the weeks added up to the costs but for rounding, and a reload showed the
same. Over 30 unchanged quarters, holds that were "Likely to clear alone" were given 85% on average, and
85% of those papers were on their way. I didn't check again what README.md calls proved.

### Bugs, worst first

All use seed 2, with no earlier changes.

**1. On a touch screen, scrolling past the patience slider changes it, and saves the change.**

- *Input.* On Apr 12, in a 390 px window with Chromium's touch emulation, scroll the page by a swipe
  straight up that starts on the patience slider, near its right end. I had no real phone to try.
- *Right answer.* The page scrolls, and the patience stays at 50%. She made no decision, and README.md
  says that a control makes one "only when you use it".
- *What it did.* The page scrolled, and a patience of 95% was saved, with no message, as the slider left
  the screen. "Likely to clear alone" went from 31 to 0, and "Need a call" from 103 to 134. Left so, the
  quarter costs $21,956 in place of $21,690. Swipes that started elsewhere on it saved 10% and 70%.

**2. "What it has cost" says that nothing has changed, after a decision that has cost money.**

- *Input.* On Apr 12, open INV-4265, which is a copy, and pay it anyway.
- *Right answer.* "$3,957 more than if you'd changed nothing", or words which say that the comparison is
  last night's. README.md says that your costs are compared with those of the unchanged quarter.
- *What it did.* Overpayments went from $183 to $4,141, and the same page still said "The same as if
  you'd changed nothing." It does so after a reload too, as I saw with the ticket's case 1, where
  Overpayments is $436. It's put right once the day has ended.

### Gaps that could hurt, for the owner to decide

README.md names the first, so it may be as you want it.

- **A short invoice can be paid in full, and an honest one held in its place.** INV-4289 bills for two
  units more than came, and is "Matched" on Mar 5 with the next delivery's. INV-4290 bills for just what
  came, and ends the quarter on hold as "Short delivery", with $44 of discount missed and $197 of fees.
  Of the quarter's 89 "Short delivery" holds, 24 are honest like that. All 89 "Need a call", though 19
  clear with no call.
- **The clock runs on behind the tolerance preview, and behind "Go back to week 1?".** It waits for a
  sheet and for "Accept prices". With 5.0% on price drafted on Apr 12, the sum above order prices went
  from $1,321 to $1,700 in under five seconds, so Apply may pay more than she read. Ten seconds at the
  question, and then Cancel, took Apr 12 to Apr 21, and missed discounts from $2,056 to $4,267.
- **Two more tables don't fit a 1,000 px window.** The ticket asked only for Settled, which does. On
  Apr 12, "Likely to clear alone" is 120 px too wide, which hides "Last day", and "Week by week" is 17 px
  too wide. At 820 px, all five scroll sideways.
- **Paying an invoice that was opened by its mark loses the keyboard's place.** Click INV-4579's mark on
  Apr 12, pay it anyway and close the sheet, and the next Tab goes to "Run". From a table, it's kept.
