# Reviews

## 2027-01-06, of baeaa0e
One bug was found. Everything here was seen through the Go package, on a release build. Unless it says otherwise, days are counted from 0, are in stock and unmarked, and `Season` is 7 and `Withheld` 28.

### Bug: with a yearly season, a rising or falling item's forecast jumps the wrong way
**Input.** `Run` with `Days: 1092, Season: 364, Withheld: 28, Horizon: 21`. Day d sells 130 − ⌊d / 10⌋, and 100 more if d mod 7 is 5. That's three years of steady decline, with one busy day a week. The last day sold 21.

**The right answer** is near 21 on the quiet days, and doesn't rise, since they never have. The sales go on 21, 21, 21, 21, 21, 121, 21. The time of year at which the matrix begins shouldn't put a step in the forecast.

**What it did.** It wrote `season`, with a typical error of 17.10, and the forecast 38.9, 45.0, 48.8, 51.7, 53.6, 154.9, 55.3, and then about 56 on each quiet day. That's nearly three times what sells, with no flag. The real error is 34.02, twice what's reported, on sales that have no noise.

- The step falls on the anniversary of the matrix's first day. Leave out the oldest 7 or 14 days, and it comes 7 or 14 days later. Leave out the oldest 100, and it's past the horizon, though the quiet days still get 38. The typical error is 17.10 each time.
- A growing item gets too little. With 20 + ⌊d / 10⌋ in place of the decline, quiet days that sell 130 are forecast at 94.
- It shows through noise. 1,000 items that grow from 20 to 130 a day, with the made-up shop's week and noise, get 74% of what the next four weeks sell. Without their oldest 100 days they get 87%.
- Those items get 98% or more with a season of 7, 28 or 91 days. With a season of 7, the first input is forecast to within 0.32.

### For the owner to decide
These follow the rules as they're written, but could hurt. None is flagged.

1. **Keeping models leaves more rare sellers at zero.** Over 70 days, days 2, 12, … 62 sell 5 and the rest 0. The winner is `level`, at 0.52 a day. If last night's was `last_season`, an allowance of 10 keeps it, and the forecast is all zeros. Over 60 nights, items that sell on one day in 30 get all zeros 42% of the time with an allowance of 5, against 31% without keeping. Should a model that forecasts nothing be kept?
2. **There are more ways to a zero than README.md's two.** An item that did sell on a withheld day can get one. Over 730 days, sell 1 on days 0, 10, … 690 and 715: `last_season` wins, with all zeros. Of the made-up shop's 10,000 rare sellers, 579 get all zeros, and 356 of those sold on a withheld day. SPEC.md's rule forces this, but the warning could be wider.
3. **A promotion on a zero forecast stays at zero,** even with a lift of 11.2 that rests on 7 days. So a count above 0 doesn't always mean that it's allowed for.
4. **Selling out on a promotion's best day lowers its lift.** An item sells 10, and 20, 20 and 80 on its three promoted days, for a lift of 4. With the third marked out of stock, the lift is 2.
5. **Fractional sales and returns that cancel give a lift of 100.** Over 70 days an item sells 10, but 0 on days 6, 13, … 69. Of those, days 6, 13 and 27 sell 0.1, 0.2 and −0.3 instead, and day 20 is marked and sells 6. A planned day is forecast at 1,000. With 1, 2 and −3 it's 10.
6. **One odd day can decide the forecast.** On the ticket's usual row, a last day of −500 gives zeros. A last day of 500 gives `last_season`, which repeats that order.
7. **Old history counts as enough.** An item that was last in stock 688 days ago is forecast at what it sold then, with a typical error of 0.
8. **A stock-out among the withheld days counts against a trend.** Sales of 10, 11, … 109 give `trend`, with an error of 4.38. With 60 days out of stock before the last 20, they give `trend_season`, with 11.85.
9. **A closed day that's marked out of stock gets a full day's forecast.** A shop that's shut every Sunday, and sells 25 a day on average otherwise, gets 25 for Sunday.
10. **`NewOutput`'s models count as `last_season`.** Passing them on the first night, as README.md says not to, changes 5,832 of the made-up shop's 50,000 models at an allowance of 10.

The open question in NOTES.md stands. The row in point 2 loses last night's `level` and drops to zero, even with an allowance of 100.

### Tried, with no fault
- 100,000 small random rows with many ties, returns, stock-outs, NaNs, marks and unknown models. Statuses, lifts and `last_season`'s error matched a plain version in Go. No kept model broke the allowance or failed to beat last season. With one slice for both nights, flagged rows kept their models, and a second call changed nothing.
- README.md's three examples, settings of 2^56 and one more, no rows, no days, and slices that touch or overlap.
- Sales scaled up to 1e100 scale the answer. Near 1e-170 the typical error comes out as 0, but no shop has such figures.
- 3,000 calls from 100 goroutines, under Go's profiler, all gave one call's answer.
- 50,000 products over two years took 0.7 to 1.8 s, with seasons up to 300, up to 600 withheld days and horizons up to 730. Ten years of as many discontinued products took 12 s.
