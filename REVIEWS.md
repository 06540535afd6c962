# Reviews
These describe the commits that they name. Their three bugs and points 1 and 5 have since been fixed, the open question is settled as built, and README.md gives the other points.

## 2027-01-06, of baeaa0e
One bug was found. Everything here was seen through the Go package, on a release build. Unless it says otherwise, days are counted from 0, are in stock and unmarked, and `Season` is 7 and `Withheld` 28.

### Bug: with a yearly season, a rising or falling item's forecast jumps the wrong way
**Input.** `Run` with `Days: 1092, Season: 364, Withheld: 28, Horizon: 21`. Day d sells 130 − ⌊d / 10⌋, and 100 more if d mod 7 is 5. That's three years of steady decline, with one busy day a week. The last day sold 21.

**The right answer** is near 21 on the quiet days, and doesn't rise, since they never have. The sales go on 21, 21, 21, 21, 21, 121, 21. The time of year at which the matrix begins shouldn't put a step in the forecast.

**What it did.** It wrote `season`, with a typical error of 17.10, and the forecast 38.9, 45.0, 48.8, 51.7, 53.6, 154.9, 55.3, and then about 56 on each quiet day. That's nearly three times what sells, with no flag. The real error is 34.02, twice what's reported, on sales that have no noise.

- The step falls on the anniversary of the matrix's first day. Leave out the oldest 7 or 14 days, and it comes 7 or 14 days later. Leave out the oldest 100, and it's past the horizon, though the quiet days still get 38. The typical error is 17.10 each time.
- A growing item gets too little. With 20 + ⌊d / 10⌋ in place of the decline, quiet days that sell 130 are forecast at 94.
- It shows through noise. 1,000 items that grow from 20 to 130 a day, with the made-up shop's week and noise, get 74% of what the next four weeks sell. Without their oldest 100 days they get 87%.
- Those items get 98% or more with a season of 7, 28 or 91 days. With a season of 7, the first input is forecast to within 0.32.

### For the owner to decide
These follow the rules as they're written, but could hurt. None is flagged.

1. **Keeping models leaves more rare sellers at zero.** Over 70 days, days 2, 12, … 62 sell 5 and the rest 0. The winner is `level`, at 0.52 a day. If last night's was `last_season`, an allowance of 10 keeps it, and the forecast is all zeros. Over 60 nights, items that sell on one day in 30 get all zeros 42% of the time with an allowance of 5, against 31% without keeping. Should a model that forecasts nothing be kept?
2. **There are more ways to a zero than README.md's two.** An item that did sell on a withheld day can get one. Over 730 days, sell 1 on days 0, 10, … 690 and 715: `last_season` wins, with all zeros. Of the made-up shop's 10,000 rare sellers, 579 get all zeros, and 356 of those sold on a withheld day. SPEC.md's rule forces this, but the warning could be wider.
3. **A promotion on a zero forecast stays at zero,** even with a lift of 11.2 that rests on 7 days. So a count above 0 doesn't always mean that it's allowed for.
4. **Selling out on a promotion's best day lowers its lift.** An item sells 10, and 20, 20 and 80 on its three promoted days, for a lift of 4. With the third marked out of stock, the lift is 2.
5. **Fractional sales and returns that cancel give a lift of 100.** Over 70 days an item sells 10, but 0 on days 6, 13, … 69. Of those, days 6, 13 and 27 sell 0.1, 0.2 and −0.3 instead, and day 20 is marked and sells 6. A planned day is forecast at 1,000. With 1, 2 and −3 it's 10.
6. **One odd day can decide the forecast.** On the ticket's usual row, a last day of −500 gives zeros. A last day of 500 gives `last_season`, which repeats that order.
7. **Old history counts as enough.** An item that was last in stock 688 days ago is forecast at what it sold then, with a typical error of 0.
8. **A stock-out among the withheld days counts against a trend.** Sales of 10, 11, … 109 give `trend`, with an error of 4.38. With 60 days out of stock before the last 20, they give `trend_season`, with 11.85.
9. **A closed day that's marked out of stock gets a full day's forecast.** A shop that's shut every Sunday, and sells 25 a day on average otherwise, gets 25 for Sunday.
10. **`NewOutput`'s models count as `last_season`.** Passing them on the first night, as README.md says not to, changes 5,832 of the made-up shop's 50,000 models at an allowance of 10.

The open question in NOTES.md stands. The row in point 2 loses last night's `level` and drops to zero, even with an allowance of 100.

### Tried, with no fault
- 100,000 small random rows with many ties, returns, stock-outs, NaNs, marks and unknown models. Statuses, lifts and `last_season`'s error matched a plain version in Go. No kept model broke the allowance or failed to beat last season. With one slice for both nights, flagged rows kept their models, and a second call changed nothing.
- README.md's three examples, settings of 2^56 and one more, no rows, no days, and slices that touch or overlap.
- Sales scaled up to 1e100 scale the answer. Near 1e-170 the typical error comes out as 0, but no shop has such figures.
- 3,000 calls from 100 goroutines, under Go's profiler, all gave one call's answer.
- 50,000 products over two years took 0.7 to 1.8 s, with seasons up to 300, up to 600 withheld days and horizons up to 730. Ten years of as many discontinued products took 12 s.

## 2027-01-06, a second review, of 5fb62c7
Two more bugs were found, both with the settings that README.md recommends. Each follows the method that it describes, but gives an answer that no owner would want. The conventions are those of the review above, whose bug is still open.

### Bug: three or four weeks after its sales drop, an item that sells every day is forecast at zero
**Input.** `Run` with `Days: 122, Season: 7, Withheld: 28, Horizon: 28`. Day d sells 7, 7, 8, 9, 11, 17 or 11, for d mod 7 from 0 to 6, and ten times that before day 94. So its high season ended four weeks ago, and those four weeks were all alike.

**The right answer** is about 10 a day, or 280 in all. It has never sold under 7, and hasn't fallen for four weeks. As the ticket on stock-outs said, an item that's forecast at zero is never ordered.

**What it did.** It wrote `trend`, with the forecast 2.3, 1.4, 0.4 and then 25 zeros, or 4 in all. There's no flag, and the only sign is a typical error of 89.26.

- With 114 to 117 or 121 to 123 days of that row, the total is from 3 to 5. With 118 it's 459.
- It shows through noise. Take 1,000 items with the made-up shop's week and Poisson-like noise, which drop from 100 a day to 10 on day 700. Four weeks later, 422 get all zeros, and 842 do on at least one of the 50 nights after the drop.
- Smaller drops suffer too. Four weeks after a drop to 33 a day, 405 get under half of what they need. After a drop to 50, 125 do.

### Bug: a weekday that has only just been in stock is forecast at zero, and throws the other days off
**Input.** `Run` with `Days: 728, Season: 7, Withheld: 28, Horizon: 7`. Day d sells 100 before day 364 and 20 from then on, plus d mod 3, plus 20 if d mod 7 is 5. Days 6, 13, … 720 are out of stock, but day 727 isn't. That's a shop that has just opened on a Sunday for the first time. Its last week sold 21, 22, 20, 21, 22, 40, 21.

**The right answer** is about 21 a day, and 41 on Saturday, as for the past year. The only Sunday that's known sold 21. With that day out of stock too, the library gives 20.6, 20.7, 20.7, 20.8, 20.8, 40.9, 24.2, and one unremarkable day shouldn't move that far.

**What it did.** It wrote `season`, with the forecast 36.6, 36.7, 36.8, 36.8, 36.9, 56.9, 0, and no flag. The typical error is 1.16, but the real one over the next four weeks is 16.69.

- If the later Sundays are out of stock again, the other days recover within a week, but Sunday still gets 0 with 788 days.
- A steady decline does it too. With 100 − ⌊d / 10⌋, and 30 more on Saturdays, a Sunday that will sell 27 gets 4.4. It gets 8.4 if the last two Sundays were in stock, 14.8 with four, and 28 with five. With 20 + ⌊d / 10⌋ in place of the decline, one that will sell 93 gets 115.6.
- 1,000 noisy items that decline from 100 a day to 28 get 32% of what the second Sunday needs.

### For the owner to decide
11. **A yearly season usually misses Christmas if only 28 days are withheld.** Take 1,000 noisy items that sell 10 a day, and 100 on days 336 to 356 of each 364. With `Days: 1422, Season: 364, Horizon: 28`, the fourth such peak is six days off, and 643 of them get under a quarter of what they need. With `Withheld: 364`, none does. Should README.md say to withhold a whole season, or should less be refused?
12. **Planning a promotion can take a slow seller's forecast to zero.** Over 70 days, days 0, 4, … 68 sell 6 and the rest 0, and days 33 and 34 are marked. The lift is 0, on 2 days, so a planned day gets 0 in place of 1.52. Of 1,000 items that sell one in four days, and whose one two-day promotion doubled that rate, 365 get a lift of 0.
13. **An item that has stopped selling is still forecast for a day when the shop is shut.** Over 728 days, it sells 50 a day before day 364 and nothing after, and days 6, 13, … 727 are out of stock. It gets `last_season`, with a typical error of 0, and 25 for each Sunday.

### Tried, with no fault
- 30,000 random rows, with seasons from 1 to 52, stock-outs and last night's models, against a plain version of all six models in Go. The model, the typical error and the forecast all matched. That version has the code's weights and starting values, so it doesn't judge those.
- On those rows, a longer horizon and out-of-stock days before the launch changed neither the model nor the forecast. Nor did three seasons out of stock at the end, for the models without a trend.
- Twenty years of a drifting cycle, with seasons of 28 to 364, gave no forecast above the row's largest figure.
- 300 full nights in one process took its memory from 363 to 375 MB. Calls from 4,500 threads that then ended, and 100,000 calls refused for overlap, left next to nothing behind. Signals, child processes and garbage collection during a call changed no forecast.
- 800,000 products took 14 s, and 50,000 calls of one row took 3.6 s, with the same forecasts as one usual night. With 255 kinds, a night took 1.2 s.
- The Go tests pass with `-race` and with `cgocheck2`. Copied into another module, under a path with a space, the package gave the planner the same table in static, PIE and `-trimpath` builds, and on one core.
