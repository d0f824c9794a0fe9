# Reviews

## January 9, 2027, at 951e9a0

I pasted about 100 pairs of made-up bills into the built page in Chromium, with varied headings, stray
numbers, sums, and a bill pasted twice. I also tried moving on, pressing a credit twice, editing a bill
after a promise, each Undo, a reload, two tabs, a phone's screen, the largest amount, a century's dates
and 100 phones. On 300 generated pairs in a plain layout, the bars by person, their order, the cards'
sum and the forecast all matched a separate calculation.

I saw no proved rule fail, no panic and no lost work. **I found four bugs, all in whose a charge is.**
In each, the page gives no warning unless one is mentioned, and Bills has no way to correct a line's phone.

Below, last month's bill begins `Billing period Nov 8 - Dec 7, 2026`, and this month's begins
`Billing period Dec 8, 2026 - Jan 7, 2027`. A line with a `+` is only on this month's, and a line with
a `-` is only on last month's. Leave those signs out when you paste.

### 1. The account's owner vanishes, others pay for her, and the carrier is asked for $90 that isn't owed

```
  Marcus 555-010-8230
  Unlimited Start $45.00
  Dana (Account owner) 555-010-4417
  Unlimited Start $45.00
+ TravelPass $12.00
  Zoe 555-010-6652
  Unlimited Start $45.00
- Total due $135.00
+ Total due $147.00
```

- **Right:** Dana +$12.00 (pays $57.00), Marcus and Zoe $45.00 each, and nothing to raise. A charge
  that's under a phone is that person's alone. That's what the page gives without "(Account owner)".
- **Seen:** Dana has no bar, and Marcus is +$12.00 (pays $102.00). To raise has "61 days billed under
  two plans on Marcus's phone", and asks the carrier for about $90.00.
- With Dana listed first, Marcus and Zoe are each +$6.00 and pay $73.50, and Dana again has no bar.
  "(Account holder)" does the same.

### 2. A call to another number becomes a person, who takes the caller's lines below it

```
  Dana 555-010-4417
  Unlimited Start $45.00
+ Toronto ON 416-555-0123 $12.00
  Mobile Protect $17.00
  Marcus 555-010-8230
  Unlimited Start $45.00
- Total due $107.00
+ Total due $119.00
```

- **Right:** Dana +$12.00 (pays $74.00), Marcus $0.00, and one card for $12.00. README.md says that a
  charge under a phone's heading with a callee's number is that person's, and that such a number "is
  for that line alone".
- **Seen:** "Toronto ON" is +$29.00 (pays $29.00), and Dana is −$17.00 (pays $45.00). Cards say that
  Mobile Protect "is no longer billed" for Dana, and is a new monthly charge for Toronto ON. Setting the
  call to One-time under Bills changes none of that.
- Without the totals, the call isn't counted at all: "Both bills come to the same amount."
- A free call, such as `Dec 12 416-555-0123 Toronto ON 14 min`, takes the lines below it too.
- A call that's above a plan change keeps its doubled days off the list, though that does bring a warning.

### 3. With a heading above the first phone, that person's own taxes and fees are shared with everyone

Both bills are:

```
Monthly charges
Dana 555-010-4417
Unlimited Start $45.00
Taxes and fees
State tax $6.00
Marcus 555-010-8230
Unlimited Start $45.00
Taxes and fees
State tax $6.00
Total due $102.00
```

- **Right:** each pays $51.00, since their lines are the same, and a person's part is "the charges under
  their phone, taxes included". That's what the page gives without the first line.
- **Seen:** Dana pays $48.00, and Marcus $54.00.
- Likewise, with `One-time charges` and `TravelPass $12.00` under Dana in place of the taxes, each is
  +$6.00. With `Unlimited Plus Nov 20 - Dec 7 $39.00` there, Marcus pays half of it, and Dana's 18
  doubled days ($27.00) aren't listed, though that does bring a warning.

### 4. On a bill that's typed with names alone, the first person is called "Billing period"

```
  Dana
  Unlimited Start $45.00
+ TravelPass $12.00
  Marcus
  Unlimited Start $45.00
```

- **Right:** the bar, the card and the question name Dana, as they name Marcus. The page itself asks for
  the "Billing period" line when a bill has no dates.
- **Seen:** the bar says "Billing period pays $57.00 this month", and the question for the carrier is
  about "a one-time charge of $12.00 on Billing period's phone".
- If Marcus's first line is `Mobile Protect $17.00`, he isn't found at all. There's no switch, and To
  raise asks for about $90.00 for "61 days billed under two plans on Billing period's phone".

### For the owner to decide

README.md names each of these limits. I tried them, and each can make someone pay the wrong amount with
no warning. Unless it says otherwise, Dana and Marcus each have a $45.00 plan, and Marcus is listed last.

- **Whatever follows the last phone is that person's.** With `Previous balance $90.00` and `Payment
  received -$30.00` at the foot, Marcus pays all $60.00, **though the card says "Account".** The same
  goes for `Taxes and fees $20.00`. He also pays all of `Account charges $10.00`, of a late fee below
  "Total for Marcus", and of `Family plan $120.00` under the heading `Shared plan`. A bill can easily end with
  such lines, so I'd decide this one first.
- **A ten-digit account number is a person.** With `Acct # 4829105573` above `Family plan $130.00`, and
  two phones at $20.00, "Acct" pays $130.00, and Dana and Marcus pay $20.00 each in place of $85.00. It
  takes the whole plan, and not just a share. `Account number`, with the digits on the next line, does
  the same, and so does Dana's own number in the bill's header, when she pays $150.00.
- **A call to another of the family's phones is charged to the one who was called.** `Long distance
  555-010-8230 $12.00` under Dana is Marcus's. The ticket says that it must be Dana's alone.
- **A phone whose only line is `Line access Included` pays nothing.** The other two pay $60.00 each of a
  $120.00 family plan, in place of $40.00.
- **A number that's blanked out on one bill** shows Dana twice, at +$45.00 and −$45.00.

These older limits are also as README.md says:

- `Premium + Netflix Dec 20 - Jan 7 $12.00` beside a plan gets no warning that it may be a second plan.
- A $21.00 credit for 18 days of a $45.00 plan with a $10.00 discount is called $6.00 too small.
- `Referral - $5` is a charge, so a bill with no total is $10.00 too high.

The owner has already accepted three more that I saw: a $229.00 claim is forecast, a refund for an
outage on Jan 5 - Jan 7 makes the forecast $0.00, and a bill with no total has its sums counted.

## January 9, 2027, at 166d2a3

The last review was mostly about whose a charge is, so I looked at dates, payments, the forecast and
what a follow-up claims. I pasted about 120 pairs of made-up bills into the built page in Chromium, and
took some on to later months. I also opened text files in several encodings, and pasted 5,000 call
records on each bill, where the slowest step took about 4 s. I took 170 sets of three garbled bills
through every screen, a move and a reload.

I saw no proved rule fail, no panic and no lost work. **I found eight more bugs.** In each, the page
gives no warning unless one is mentioned, and says that the charges match any total that's given.

Unless a case says otherwise, last month's bill begins `Billing period Nov 8 - Dec 7, 2026`, this
month's begins `Billing period Dec 8, 2026 - Jan 7, 2027`, and the next line of each is
`Dana 555-010-4417`. The signs `+` and `-` at the start of a line mean what they do above.

### 1. Last month's payment is forecast as a monthly discount, so a $49 bill is forecast at $4

These come straight after the billing period:

```
  Previous balance $45.00
  Payments and credits -$45.00
  Dana 555-010-4417
- Unlimited Start $45.00
+ Unlimited Start $49.00
- Total due $45.00
+ Total due $49.00
```

- **Right:** the next bill is $49.00, as it is with "Payment received". README.md says that an earlier
  balance's payment settles it, and SPEC.md that one-time charges never enter the forecast.
- **Seen:** "The next bill should be about $4.00", with the payment under What to expect. No card
  mentions it. "Paid by credit card", "Payment - credit card" and "AutoPay - Thank you" do the same.
- The two payments are equal here, as they will be for any family whose bill was steady until it jumped.
  Setting the line to Earlier balance on both bills mends it.

### 2. A line about the previous bill's dates hides doubled days

Put `Previous bill Oct 8 - Nov 7, 2026` above last month's billing period, and
`Previous bill Nov 8 - Dec 7, 2026` above this month's.

```
  Unlimited Start $45.00
+ Unlimited Plus Dec 20 - Jan 7 $39.84
- Total due $45.00
+ Total due $84.84
```

- **Right:** 19 doubled days for $27.58, and a forecast of $65.00, as without those two lines. SPEC.md
  says that such days are always pointed out, and each bill gives its own period plainly.
- **Seen:** nothing to raise, no plan change, and a forecast of $45.00 for "Dec 8 – Jan 7". Both bills
  are dated a month early. "Last billing period" does the same. Bills has no way to correct a period.
- With such a line on this month's bill alone, and just the $45.00 plan on both, the carrier is asked for
  $45.00 for 30 doubled days that never happened, though that does bring a warning.

### 3. A page number turns the line above it into a device payment

```
  Unlimited Start $45.00
+ Unlimited Plus Dec 20 - Jan 7 $39.84
+ 1 of 2
- Total due $45.00
+ Total due $84.84
```

- **Right:** as in bug 2. README.md says to copy a PDF's text, which brings its page numbers with it.
- **Seen:** nothing to raise, and a forecast of $110.00. Unlimited Plus is a "New monthly charge", "for
  2 months in all". Setting it to Plan mends it.
- With `Activation fee $35.00` above the page number in its place, and a total of $80.00, the fee is
  forecast: $80.00 in place of $45.00. "Page 1 of 2" is read rightly.
- With `2 of 2` just below the only plan, the forecast is $0.00.

### 4. A follow-up claims the wrong amount for a price rise that comes after a partial month

```
- Unlimited Start Nov 28 - Dec 7 $15.00
+ Unlimited Start $55.00
```

Mark the card as Questionable, press "Add the next bill", and paste January's with the same $55.00.

- **Right:** $10.00 is claimed. The card says that the plan went from $45.00 to $55.00, and README.md says
  that a rise in a monthly price is claimed for its first month.
- **Seen:** "$40.00 now, then $10.00 a month" is at stake. After the move, the carrier is told that it
  "went from $45.00 to $55.00 a month", and "Please credit the $40.00 that's still owed."
- It goes the other way after an upgrade. Give last month's bill `Unlimited Start Oct 20 - Nov 7 -$27.58`,
  `Unlimited Plus Oct 20 - Nov 7 $39.84` and `Unlimited Plus $65.00`, and this month's `Unlimited Plus
  $69.00`. Then $0.00 is at stake now in place of $4.00, and **the move drops the item with no follow-up.**
- Every line is read rightly in both, so there's nothing to correct. Only a made-up promise gets round it.

### 5. A plan that's "tax inclusive" is read as a tax, and its doubled days are missed

Use bug 2's four lines, with the new plan as `Unlimited Plus (tax inclusive) Dec 20 - Jan 7 $39.84`.

- **Right:** as in bug 2, which is what "(taxes included)" gives.
- **Seen:** "Taxes and surcharges rose" by $39.84, nothing to raise, and a forecast of $110.00.
  "Unlimited Plus, taxes incl." does the same. Setting it to Plan mends it. README.md lists the second
  plans that bring no warning, and a tax isn't among them.

### 6. A short billing period makes up doubled days

This month's bill begins `Billing period Dec 8 - Dec 21, 2026`, as when a family changes its bill's date.

```
- Unlimited Start $45.00
+ Unlimited Start $20.32
- Total due $45.00
+ Total due $20.32
```

- **Right:** nothing to raise, since the two periods share no day, and a forecast of about $45.00.
- **Seen:** the carrier is asked for $24.00, since the plan "was billed more than once for Nov 22 – Dec 7".
  The plan "costs less", and the forecast is $20.32. Dating the plan's line avoids it.
- A long period, Dec 8 - Jan 21 at $65.32, is called a new price, and forecast at $65.32.

### 7. A one-time fee with a surcharge's word is forecast

```
  Unlimited Start $45.00
+ Device recovery fee $650.00
```

- **Right:** a forecast of $45.00, and a card for the fee, as any other new and unfamiliar line gets.
- **Seen:** "Your monthly charges went up by $650.00", and a forecast of $695.00. The only card is "Taxes
  and surcharges rose", which doesn't name the fee. `Unreturned equipment admin fee $200.00` does the
  same. README.md says that taxes are read by their words, but neither of these is a tax.

### 8. A subscription that's priced "/mo" is called a one-time charge that was billed twice

Both bills have `Unlimited Start $45.00`, `Xbox Game Pass $14.99/mo` and `Total due $59.99`.

- **Right:** no card, and a forecast of $59.99, as with "$14.99 per month". README.md takes "$6/mo" to say
  that a line is monthly.
- **Seen:** a forecast of $45.00, even under "Monthly charges". A card calls it a one-time charge that's
  worth asking about, and marking that asks the carrier for a refund. `Data Boost $10.00/mo` does the same.
- Correct it on both bills and add the next one, and it's one-time again. A card then says that it "is no
  longer billed", and "That saves $14.99 a month", though the bill hasn't changed.

### For the owner to decide

README.md or a claim allows each of these, or says nothing of it, and each can mislead a family.

- **A fee is only at stake for what it adds to last month's.** After `Roaming $50.00`, a questioned
  `Roaming $30.00` asks to have $30.00 waived, but has $0.00 at stake, and isn't followed up. A $9.00 late
  fee after a $7.00 one has $2.00. A claim in `questions.stet` requires this, and README.md doesn't say so.
- **Any questioned rise becomes a debt.** For a promo that ended at "12 of 12", the follow-up reads "Is
  there an offer to replace it?", and then "Please credit the $15.00 that's still owed."
- **A price rise's refund isn't counted or offered** if it's dated, as `Unlimited Start Dec 8 - Jan 7
  -$4.00` is. The message goes on asking for the $4.00. Only README.md says to set it to One-time.
- **A plan change that's billed as its net amount is called doubled.** For an upgrade from $45.00 to
  $65.00, `Plan change proration Nov 20 - Dec 7 $12.00` is right, but the carrier is asked for $27.00.
  "Not a plan" mends it.
- **Device payments aren't checked against their count.** "14 of 36" on both bills gives "Nothing has
  changed", and so does an uncounted payment after "36 of 36". After `Device payoff $583.38`, the payments
  are still forecast, until October 2028.
- **An add-on with a new price, below "One-time charges",** "is no longer billed", and isn't forecast.
- **A one-off `Account credit -$20.00` that's on both bills** is forecast, with no card.
