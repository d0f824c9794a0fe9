# Reviews

## January 9, 2027, at 951e9a0

I pasted about 100 pairs of made-up bills into the built page in Chromium, with varied headings, stray
numbers, sums, and a bill pasted twice. I also tried moving on, pressing a credit twice, editing a bill
after a promise, each Undo, a reload, two tabs, a phone's screen, the largest amount, a century's dates
and 100 phones. On 300 generated pairs in a plain layout, the bars by person, their order, the cards'
sum and the forecast all matched a separate calculation.

I saw no proved rule fail, no panic and no lost work. **I found four bugs, all in whose a charge is.**
In each, the page gives no warning unless one is mentioned, and Bills has no way to correct a line's phone.

Below, last month's bill begins `Billing period Nov 8 - Dec 7, 2026`, and this month's begins
`Billing period Dec 8, 2026 - Jan 7, 2027`. A line with a `+` is only on this month's, and a line with
a `-` is only on last month's. Leave those signs out when you paste.

### 1. The account's owner vanishes, others pay for her, and the carrier is asked for $90 that isn't owed

```
  Marcus 555-010-8230
  Unlimited Start $45.00
  Dana (Account owner) 555-010-4417
  Unlimited Start $45.00
+ TravelPass $12.00
  Zoe 555-010-6652
  Unlimited Start $45.00
- Total due $135.00
+ Total due $147.00
```

- **Right:** Dana +$12.00 (pays $57.00), Marcus and Zoe $45.00 each, and nothing to raise. A charge
  that's under a phone is that person's alone. That's what the page gives without "(Account owner)".
- **Seen:** Dana has no bar, and Marcus is +$12.00 (pays $102.00). To raise has "61 days billed under
  two plans on Marcus's phone", and asks the carrier for about $90.00.
- With Dana listed first, Marcus and Zoe are each +$6.00 and pay $73.50, and Dana again has no bar.
  "(Account holder)" does the same.

### 2. A call to another number becomes a person, who takes the caller's lines below it

```
  Dana 555-010-4417
  Unlimited Start $45.00
+ Toronto ON 416-555-0123 $12.00
  Mobile Protect $17.00
  Marcus 555-010-8230
  Unlimited Start $45.00
- Total due $107.00
+ Total due $119.00
```

- **Right:** Dana +$12.00 (pays $74.00), Marcus $0.00, and one card for $12.00. README.md says that a
  charge under a phone's heading with a callee's number is that person's, and that such a number "is
  for that line alone".
- **Seen:** "Toronto ON" is +$29.00 (pays $29.00), and Dana is −$17.00 (pays $45.00). Cards say that
  Mobile Protect "is no longer billed" for Dana, and is a new monthly charge for Toronto ON. Setting the
  call to One-time under Bills changes none of that.
- Without the totals, the call isn't counted at all: "Both bills come to the same amount."
- A free call, such as `Dec 12 416-555-0123 Toronto ON 14 min`, takes the lines below it too.
- A call that's above a plan change keeps its doubled days off the list, though that does bring a warning.

### 3. With a heading above the first phone, that person's own taxes and fees are shared with everyone

Both bills are:

```
Monthly charges
Dana 555-010-4417
Unlimited Start $45.00
Taxes and fees
State tax $6.00
Marcus 555-010-8230
Unlimited Start $45.00
Taxes and fees
State tax $6.00
Total due $102.00
```

- **Right:** each pays $51.00, since their lines are the same, and a person's part is "the charges under
  their phone, taxes included". That's what the page gives without the first line.
- **Seen:** Dana pays $48.00, and Marcus $54.00.
- Likewise, with `One-time charges` and `TravelPass $12.00` under Dana in place of the taxes, each is
  +$6.00. With `Unlimited Plus Nov 20 - Dec 7 $39.00` there, Marcus pays half of it, and Dana's 18
  doubled days ($27.00) aren't listed, though that does bring a warning.

### 4. On a bill that's typed with names alone, the first person is called "Billing period"

```
  Dana
  Unlimited Start $45.00
+ TravelPass $12.00
  Marcus
  Unlimited Start $45.00
```

- **Right:** the bar, the card and the question name Dana, as they name Marcus. The page itself asks for
  the "Billing period" line when a bill has no dates.
- **Seen:** the bar says "Billing period pays $57.00 this month", and the question for the carrier is
  about "a one-time charge of $12.00 on Billing period's phone".
- If Marcus's first line is `Mobile Protect $17.00`, he isn't found at all. There's no switch, and To
  raise asks for about $90.00 for "61 days billed under two plans on Billing period's phone".

### For the owner to decide

README.md names each of these limits. I tried them, and each can make someone pay the wrong amount with
no warning. Unless it says otherwise, Dana and Marcus each have a $45.00 plan, and Marcus is listed last.

- **Whatever follows the last phone is that person's.** With `Previous balance $90.00` and `Payment
  received -$30.00` at the foot, Marcus pays all $60.00, **though the card says "Account".** The same
  goes for `Taxes and fees $20.00`. He also pays all of `Account charges $10.00`, of a late fee below
  "Total for Marcus", and of `Family plan $120.00` under the heading `Shared plan`. A bill can easily end with
  such lines, so I'd decide this one first.
- **A ten-digit account number is a person.** With `Acct # 4829105573` above `Family plan $130.00`, and
  two phones at $20.00, "Acct" pays $130.00, and Dana and Marcus pay $20.00 each in place of $85.00. It
  takes the whole plan, and not just a share. `Account number`, with the digits on the next line, does
  the same, and so does Dana's own number in the bill's header, when she pays $150.00.
- **A call to another of the family's phones is charged to the one who was called.** `Long distance
  555-010-8230 $12.00` under Dana is Marcus's. The ticket says that it must be Dana's alone.
- **A phone whose only line is `Line access Included` pays nothing.** The other two pay $60.00 each of a
  $120.00 family plan, in place of $40.00.
- **A number that's blanked out on one bill** shows Dana twice, at +$45.00 and −$45.00.

These older limits are also as README.md says:

- `Premium + Netflix Dec 20 - Jan 7 $12.00` beside a plan gets no warning that it may be a second plan.
- A $21.00 credit for 18 days of a $45.00 plan with a $10.00 discount is called $6.00 too small.
- `Referral - $5` is a charge, so a bill with no total is $10.00 too high.

The owner has already accepted three more that I saw: a $229.00 claim is forecast, a refund for an
outage on Jan 5 - Jan 7 makes the forecast $0.00, and a bill with no total has its sums counted.
