# forecast

Forecasts every row of a sales matrix, for a stock planner written in Go. It fits several exponential smoothing models to each row, keeps the one that best predicts that row's withheld days, and writes its forecast, its typical error and its name. It can allow for promotions and holidays, past and planned, and stay with last night's model while that's nearly as good. Two years of 50,000 products take about a second on four cores, or a little less without events.

## Running it
You need Stet, Go 1.22 or later and a C compiler. This builds the library into the Go package, and runs a small planner on a made-up shop:

    stet release forecast.stet --lib c -o go/forecast/lib
    cd go && go run ./planner

To use it in your own program, copy go/forecast into your module, with its lib folder but without its _test.go files, which need go/sample.

```go
package main

import (
	"fmt"
	"log"

	"stock/forecast"
)

func main() {
	settings := forecast.Settings{Days: 8, Season: 2, Withheld: 2, Horizon: 3}
	sales := []float64{ // A row for each product, with the oldest day first.
		4, 9, 4, 9, 4, 9, 4, 0,
		0, 0, 0, 0, 0, 0, 3, 5,
	}
	outOfStock := []bool{
		false, false, false, false, false, false, false, true,
		true, true, true, true, true, true, false, false,
	}
	out := forecast.NewOutput(2, settings.Horizon)
	if err := forecast.Run(settings, sales, outOfStock, out); err != nil {
		log.Fatal(err)
	}
	for row, status := range out.Statuses {
		if status != forecast.Written {
			fmt.Println(status)
			continue
		}
		days := out.Forecasts[row*settings.Horizon:][:settings.Horizon]
		fmt.Println(out.Models[row], days, out.TypicalErrors[row])
	}
}
```
```text
last_season [4 9 4] 0
too_little_history
```

For daily sales, start with `Season: 7, Withheld: 28`. **If your season is a year long, withhold a whole season,** or the model is chosen on weeks that may have no peak, and usually misses one such as Christmas. Mark the days before a product was launched as out of stock, or they count as days when nobody wanted it.

## Limits
None of these is flagged. The first four can give you a forecast of zero for an item that people still want.
- **It rarely sells.** An item that sold nothing on the withheld days or in the season before them is forecast at zero, since nothing can beat last season there. It can also get zeros if it did sell on a withheld day. More withheld days help such items.
- **It had a large return.** A negative figure is a day of net returns, and is used as it stands. One large return can take a forecast to zero, so it's better to pass sales before returns.
- **A promotion is planned for a slow seller.** If its past promotions happened to sell nothing, the lift is 0. And no lift raises an ordinary forecast of zero.
- **Its sales fell sharply a year ago,** and the season is a year. For a few weeks around the anniversary, the seasonal models expect part of that fall again.
- **It really is sliding to nothing.** It gets too much, since sales can't always tell a slide from a drop, and a trend that gives too little is passed over.
- **It had one odd day.** `last_season` can repeat one huge order.
- **Its history is old.** An item that has been out of stock for years is forecast at what it sold then, with the typical error that it had then.
- **It ran out among the withheld days.** That counts against a trend, which is carried on across the stock-out.
- **Your shop is always shut on some day.** If you pass that day as out of stock, it gets a full day's forecast, even for an item that has stopped selling.

## Promotions and holidays
`RunWithEvents` also takes a number of kinds of event, from 0 to 255, and a matrix of marks. Each row has a mark for each past day and then each forecast day: 0 for no event, or else the event's kind, counted from 1. With 0 kinds there are no marks and no room for lifts, which is what `Run` passes.

```go
const promotion, holiday = 1, 2
settings := forecast.Settings{Days: 8, Season: 2, Withheld: 2, Horizon: 3}
sales := []float64{4, 9, 4, 9, 4, 9, 12, 27}
events := forecast.Events{Kinds: 2, Marks: []uint8{
	0, 0, 0, 0, 0, 0, promotion, promotion, // The past days.
	0, promotion, holiday, // The forecast days.
}}
out, lifts := forecast.NewOutput(1, settings.Horizon), forecast.NewLifts(1, events.Kinds)
if err := forecast.RunWithEvents(settings, sales, make([]bool, 8), events, out, lifts); err != nil {
	log.Fatal(err)
}
fmt.Println(out.Statuses[0], out.Forecasts, lifts.Factors, lifts.Days)
```
```text
written [4 27 4] [3 1] [2 0]
```

The promotion's lift is 3, and rests on 2 days. The holiday's rests on 0 days, which tells you that the planned holiday isn't allowed for.

An *ordinary day* is a past day that's in stock and marked 0. The *ordinary forecast* is what the row would get if its marked past days were out of stock. A forecast day marked 0 gets that. Any other gets that times its kind's lift, or the largest finite number if that overflows. Each product learns its own lifts:
- A marked in-stock day's *usual figure* is one mean, over the nearest four ordinary days before it and the nearest four after it that fall on the same day of the season, however far away. A side with fewer gives what it has. A day with none on either side is left out.
- A kind's *lift* is the total sold on its in-stock days that aren't left out, divided by the total of their usual figures, and held between 0 and 100.
- If there's no such day, or their usual figures total zero or less, the lift is 1, and rests on 0 days. So that sales and returns can cancel, a total counts as zero if it's no more than a trillionth of what it would be with every sale and return taken as positive.

**The typical error is for ordinary days.** It doesn't say how far off a marked day's forecast may be.

**Don't mark something that happens every season,** such as a market every Saturday. The models learn that by themselves. Marking it hides those days from them, and leaves no ordinary Saturday to learn a lift from.

## Keeping last night's model
When two models are nearly tied, the winner can change from night to night, and your orders move with it. `RunKeepingModels` also takes last night's model for each row, and one *allowance*, a whole number of percent from 0 to 100. You can pass the very slice that tonight's models are written to.

**On the first night, start from `forecast.NoModels(rows)`,** and give a new product `forecast.NoModel`. Don't start from the models that `NewOutput` makes: they're zeros, and 0 is `last_season`. Any number that names no model counts as none, and that row gets tonight's winner.

```go
settings := forecast.Settings{Days: 70, Season: 7, Withheld: 28, Horizon: 3}
sales := make([]float64, 73)
for day := range sales {
	sales[day] = float64(10 + day%13)
}
out := forecast.NewOutput(1, settings.Horizon)
out.Models = forecast.NoModels(1) // Only before the first night.
for night := range 4 {
	lastNight := forecast.LastNight{Models: out.Models, Allowance: 10}
	err := forecast.RunKeepingModels(settings, sales[night:][:70], make([]bool, 70),
		forecast.Events{}, lastNight, out, forecast.Lifts{})
	if err != nil {
		log.Fatal(err)
	}
	fmt.Printf("%v %.2f %.1f\n", out.Models[0], out.TypicalErrors[0], out.Forecasts)
}
```
```text
season 4.52 [13.9 14.8 14.6]
season 4.52 [15.3 15.0 14.6]
season 4.56 [15.1 14.8 14.4]
level 3.79 [16.9 16.9 16.9]
```

On the third night `level` wins with an error of 4.16, but `season` is within 10% of that, and is kept. On the fourth, `level` is clearly better.

Tonight's winner is found as it's described below. Last night's model is kept in its place if all of these hold:
- Its typical error tonight is no more than the winner's times (1 + allowance / 100), plus the trillionth that's allowed for rounding.
- It's tried for this row tonight, and isn't passed over.
- It's `last_season`, or it beats `last_season` by more than that trillionth. **No allowance keeps a model that's no better than repeating last season.**
- Its forecast isn't zero on all of the next `Withheld` days, unless the winner's is too.

A kept model is fitted afresh to the whole row, and the forecast, the typical error and the name are its own. Lifts and flags don't depend on it. A flagged row's model isn't written, so with one slice it's still there for the next night.

## How a row is forecast
This is the ordinary forecast, so a marked day counts as out of stock here.

The row's last `Withheld` in-stock days are set aside. Each model is fitted to the days before them, and predicts them all from there. Its *typical error* is the root mean square of its misses, in units a day. The model with the least error is fitted again to the whole row, and gives the forecast, unless last night's is kept. A tie goes to the model that's higher in this table. So that rounding can't break one, errors are tied if they differ by no more than a trillionth of the row's largest in-stock figure.

| Model | What it forecasts |
|-|-|
| `last_season` | What each day of the season sold when it was last in stock |
| `level` | A smoothed level |
| `trend` | A level, and a trend that fades by 2% a day |
| `season` | A level, plus an amount for each day of the season |
| `trend_season` | All three |
| `intermittent` | The chance of a sale times its size (Teunter, Syntetos and Babai). It's tried if at least a quarter of all the row's in-stock days had no sale |

A model is *passed over* if its predictions overflow, and the next best is used. So is `trend` or `trend_season`, if its forecast for the *coming days* totals under half of what the withheld days sold, and also under half of what `last_season` forecasts for them. The coming days are the next `Withheld` calendar days, whatever your horizon. That keeps a drop in sales from being carried on to zero.

The two seasonal models start each day of the season from how far its in-stock days were above the level *of their own time*, so that a rise or fall isn't taken for part of the pattern:
- Seasons are counted back from the last in-stock day, leaving out the whole seasons of any stock-out.
- A season's level comes from comparing each of its in-stock days with the same day of the nearest newer season that has it. With no such day, it's the next newer season's.
- The level runs straight from the middle of one season to the next, and carries on at both ends.
- Days count for less and less over the last season at each end of the history. So the time of year at which it begins puts no step in the forecast.

In the fit, a day's seasonal amount learns from its miss less the mean miss of about the last season. So a change of level stays out of the amounts, and also reaches a day of the season that was out of stock meanwhile.

When a smoothing model is fitted, an out-of-stock day leaves its level and seasonal amounts where they are. It still fades the trend by 2%, and takes its place in the season. The withheld days are predicted as one forecast, by the calendar, so there the trend is added on every day, whatever stock-outs lie between them.

## Flags and refusals
A row's status is the first of these that applies.

| Status | When |
|-|-|
| `BadEvents` | Any of its marks, in stock or not, is above the number of kinds |
| `TooLittleHistory` | It has fewer than `Withheld + 2*Season` ordinary days, however old they are |
| `BadSales` | An in-stock day's figure, marked or not, is NaN, infinite or beyond ±1e100 |
| `Written` | Otherwise. No other row's forecast, error, model, lifts or counts are touched |

A call returns an error if a setting, the number of kinds or the allowance is out of range, a slice has the wrong length, or the forecasts, errors, lifts or counts overlap an input or each other. It doesn't matter what the outputs held before, unless you also pass their models as last night's.

## What's proved
These hold for every call, as long as memory doesn't run out. They stop at `run` in forecast.stet, which the Go wrapper calls. The first three lists are about the ordinary forecast, in which a marked day counts as out of stock. The *coming days* are the next `Withheld` calendar days. The *margin* for rounding is a trillionth of the row's largest in-stock figure.

The proofs say how a forecast is worked out. They don't say that it's close to what will sell, or that it will miss by only the typical error.

**The choice of a model**
- A model is chosen or kept over repeating last season only if its error on the withheld days is less, by more than the margin.
- No other model that's tried beats the winner by more than the margin, unless it's passed over. Of two with exactly equal errors, the winner is never the lower one in the table of models.
- When you get `trend` or `trend_season`, won or kept, its forecast for the coming days is at least half of what the withheld days sold, or half of what `last_season` would give.
- The seasonal models are tried whenever the season is over a day, `intermittent` when that table says, and the rest always.
- A model's error is the root mean square miss on just the last `Withheld` in-stock days, each against its own day's prediction. The predictions are made from the earlier days, and don't depend on the withheld figures.

**Last night's model**
- It's kept exactly when the four conditions under "Keeping last night's model" hold, in floating point. Otherwise the answer is the winner's.
- A row with no model from last night gets exactly the winner's answer, whatever the allowance.
- The typical error is never above the winner's by more than the allowance plus the margin.
- Keeping a model never gives you nothing for the coming days when the winner would give you something.

**Out-of-stock days**
- `last_season` repeats the latest in-stock figure for each day of the season, or the mean of the in-stock days if there's none. A negative figure is repeated as zero.
- `intermittent` is fitted to the in-stock days' figures alone, as if the other days weren't there.
- The four smoothing models take their starting level and seasonal amounts from in-stock days alone. In a fit, a stock-out of any length leaves the level and the seasonal amounts exactly as they were. Each of its days only fades the trend, and takes its place in the season.

**Promotions and holidays**
- The ordinary forecast is exactly what the row would get with its marked past days out of stock. The model and the typical error are its own, and each marked forecast day is multiplied by its own kind's lift.
- What a marked day sold never changes the model, the typical error or an unmarked day's forecast, unless it gets the row flagged as `BadSales`.
- Planning an event of one of your kinds changes nothing but that day's forecast.
- An out-of-stock day never counts against a lift as a day of poor sales: the lifts and counts are the same as if it weren't marked. The lift then rests on the other days, so selling out on a promotion's best day can still leave it lower.
- Each lift and its count are worked out as "Promotions and holidays" describes near the top, in floating point. A lift is between 0 and 100, and it's 1 if it rests on 0 days.

**What's written**
- The figures of out-of-stock days change nothing, and neither do other rows' figures, marks or models.
- Every forecast and typical error that's written is finite, and not negative.
- A row is flagged exactly when the table of statuses says, and then keeps its forecast, error, model, lifts and counts. Every other row's ordinary forecast and error are those of the model that it names, from its own sales and marks and the caller's settings.
- A call is refused for its settings or lengths exactly when they're wrong, and then writes nothing. Which of the two errors you get is only tested.
- Every call ends, and none panics, so no row's figures or marks can fail the night.

## What's checked on every call
`last_season` is proved never to overflow, but the other models aren't. Their predictions are checked, and one that isn't finite takes that model out of the running for that row.

## What's only tested
- That each model's daily update is the published one, but for the mean miss that's kept out of the seasonal amounts. The code is proved to follow the formulas in its claims, with whichever of its listed weights best predict each next in-stock day. But the claims share the code's constants: the lists of weights, the 2% fade, the 28 days that set the starting level, and the order of the models. Tests compare each update with the textbook's on generated histories, and check how the weights are combined. They use the code's way of choosing starting values, so they don't show that it's a good one.
- That a rise or fall in sales puts no step in a seasonal forecast, and doesn't throw off a day of the season that was seldom in stock. The seasonal models are proved to start from the formula in their claims, and tests compare their forecasts with made-up sales.
- That your horizon changes neither the model nor any day of its forecast. The proofs about the coming days are of the forecast for a horizon of `Withheld` days.
- The first two ways to a forecast of zero under "Limits". The other limits were seen in trials, and most have no test.
- That rounding stays below the margin, and that two smoothing models whose errors differ by less than that go by their order in the table.
- On the made-up shop of 50,000 products, the error on days that the library never saw is about a quarter less than that of repeating last week. That's with a season of 7 days. It hasn't been tried on real sales.
- That rounding doesn't spoil a lift. Tests compare the lifts of whole sales with exact fractions, and those of fractional sales with whole ones.
- With the made-up shop's sales tripled one week in eight, the planned promotions get within 2% of what they need in all.
- On the made-up shop's second night, an allowance of 5 leaves under a fifth as many changes of model.
- The Go wrapper, including its copying of the statuses and the written rows' models to your output, one slice for both nights' models, that `Run` and `RunWithEvents` pass no model from last night, its refusal of overlapping slices, and calls from several goroutines at once.
