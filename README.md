# forecast

This library tells a stock planner, written in Go, how much of each product people will want on each of the next few days. Every night, the planner passes it the past daily sales of all its products, and the days when they were out of stock. For each product, the library tries several ways of forecasting, called *models*, and uses the one that best predicts that product's recent sales. It can also allow for promotions and holidays, and stay with last night's model while that's nearly as good.

Two years of 50,000 products take about a second on four cores.

## Running a night's forecast
You need Stet, Go 1.22 or later and a C compiler. These commands build the library into the Go package, and run a small planner on a made-up shop:

    stet release forecast.stet --lib c -o go/forecast/lib
    cd go && go run ./planner

Your own program calls `forecast.Run`. It passes the sales as a matrix with one *row* for each product, oldest day first, and a second matrix that says which of those days were out of stock. It also passes four settings, each of which is a number of days:
- `Days` is the length of a row.
- `Season` is how often the pattern of sales repeats. With 7, the *season* is a week.
- `Withheld` is how many of a row's latest in-stock days are set aside to judge the models on. Those are its *withheld days*.
- `Horizon` is how many *forecast days* you want. They begin on the day after the matrix's last.

The library writes each row's forecast, the name of its model and its *typical error*. That's the root mean square of the model's misses on the withheld days, in units a day. A row that can't be forecast is *flagged* instead, with a status that says why.

To run this example, save it as go/example/main.go, and run `go run ./example` in the go folder.

```go
package main

import (
	"fmt"
	"log"

	"stock/forecast"
)

func main() {
	settings := forecast.Settings{Days: 8, Season: 2, Withheld: 2, Horizon: 3}
	sales := []float64{ // A row for each product, with the oldest day first.
		4, 9, 4, 9, 4, 9, 4, 0,
		0, 0, 0, 0, 0, 0, 3, 5,
	}
	outOfStock := []bool{
		false, false, false, false, false, false, false, true,
		true, true, true, true, true, true, false, false,
	}
	out := forecast.NewOutput(2, settings.Horizon)
	if err := forecast.Run(settings, sales, outOfStock, out); err != nil {
		log.Fatal(err)
	}
	for row, status := range out.Statuses {
		if status != forecast.Written {
			fmt.Println(status)
			continue
		}
		days := out.Forecasts[row*settings.Horizon:][:settings.Horizon]
		fmt.Println(out.Models[row], days, out.TypicalErrors[row])
	}
}
```
```text
last_season [4 9 4] 0
too_little_history
```

The first product is forecast by repeating its last season. Its last day was out of stock, so that 0 isn't taken as a day when nobody wanted it. The second product has only two days in stock, so it's flagged.

To use the library in another module, copy go/forecast into it, with its lib folder but without its _test.go files, which need go/sample.

For daily sales, start with `Season: 7, Withheld: 28`. **If your season is a year long, withhold a whole season,** or the model is chosen on weeks that may have no peak, and usually misses one such as Christmas. Pass the days before a product was launched as out of stock, or they count as days when nobody wanted it.

## How a row is forecast
There are six models. The four in the middle of the table are the *smoothing models*, which weight recent days most. They build a forecast from a *level*, which is what the item sells on an average day, a *trend*, which is how much the level changes each day, and a *seasonal amount* for each day of the season, which is how far that day is above the level.

| Model | What it forecasts | When it's tried |
|-|-|-|
| `last_season` | What each day of the season sold when it was last in stock | Always |
| `level` | A level | Always |
| `trend` | A level, and a trend that fades by 2% a day | Always |
| `season` | A level and seasonal amounts | If the season is over a day |
| `trend_season` | A level, a trend and seasonal amounts | If the season is over a day |
| `intermittent` | The chance of a sale times its size, by the method of Teunter, Syntetos and Babai | If at least a quarter of all the row's in-stock days had no sale |

Each model is fitted to the days before the withheld days, and predicts them all from there. The model with the least typical error is the *winner*. It's fitted again to the whole row, and gives the forecast. A day that comes out below zero is taken as zero, both when a model is judged and in its forecast.

A tie goes to the model that's higher in the table. So that rounding can't break a tie, one model only *beats* another if its error is less by more than the *margin*, which is a trillionth of the row's largest in-stock figure.

A trend can take a drop in sales for a slide, and carry it on to zero. To catch that, the library looks at the *coming days*, which are the next `Withheld` calendar days, whatever your horizon is. A model is *passed over*, and the next best is used, in two cases:
- Its predictions overflow.
- It's `trend` or `trend_season`, and its forecast for the coming days totals under half of what the withheld days sold, and also under half of what `last_season` forecasts for the coming days.

### Stock-outs
When a smoothing model is fitted, an out-of-stock day leaves its level and seasonal amounts where they are. It still fades the trend by 2%, and counts as a day of the season. The withheld days are predicted as one forecast, by the calendar, so there the trend is added on every day, whatever stock-outs lie between them.

### Seasonal amounts
`season` and `trend_season` are the *seasonal models*. They start each seasonal amount from how far its in-stock days were above the level of their own time, so that a rise or fall isn't taken for part of the pattern:
- Seasons are counted back from the last in-stock day, leaving out the whole seasons of any stock-out.
- A season's level comes from comparing each of its in-stock days with the same day of the nearest newer season that has it. With no such day, it's the next newer season's.
- The level runs straight from the middle of one season to the next, and carries on at both ends.
- Days count for less and less over the last season at each end of the history. So the time of year at which it begins puts no step in the forecast.

In the fit, a day's seasonal amount learns from its miss less the mean miss of about the last season. So a change of level stays out of the amounts, and also reaches a day of the season that was out of stock meanwhile.

## Promotions and holidays
`RunWithEvents` also takes a number of *kinds* of event, from 0 to 255, and a matrix of *marks*. Each row has a mark for each past day and then each forecast day. The mark is the kind of that day's event, counted from 1, or 0 if the day has none and so is *unmarked*. For each kind, a product learns a *lift*, which is how many times its usual sales it sells on such a day. The library writes each lift, with a *count* of the days that it rests on. With 0 kinds there are no marks and no room for lifts, which is what `Run` passes.

To run this example, put it in place of the body of `main` above.

```go
const promotion, holiday = 1, 2
settings := forecast.Settings{Days: 8, Season: 2, Withheld: 2, Horizon: 3}
sales := []float64{4, 9, 4, 9, 4, 9, 12, 27}
events := forecast.Events{Kinds: 2, Marks: []uint8{
	0, 0, 0, 0, 0, 0, promotion, promotion, // The past days.
	0, promotion, holiday, // The forecast days.
}}
out, lifts := forecast.NewOutput(1, settings.Horizon), forecast.NewLifts(1, events.Kinds)
if err := forecast.RunWithEvents(settings, sales, make([]bool, 8), events, out, lifts); err != nil {
	log.Fatal(err)
}
fmt.Println(out.Statuses[0], out.Forecasts, lifts.Factors, lifts.Days)
```
```text
written [4 27 4] [3 1] [2 0]
```

The promotion's lift is 3, and rests on 2 days. The holiday's rests on 0 days, which tells you that the planned holiday isn't allowed for.

An *ordinary day* is a past day that's in stock and unmarked. The *ordinary forecast* is what the row would get if its marked past days were out of stock. An unmarked forecast day gets that. A marked one gets that times its kind's lift, or the largest finite number if that overflows. A lift is worked out like this:
- A marked in-stock day's *usual figure* is one mean, over the nearest four ordinary days before it and the nearest four after it that fall on the same day of the season, however far away. A side with fewer gives what it has. A day with none on either side is left out.
- A kind's lift is the total sold on its in-stock days that aren't left out, divided by the total of their usual figures, and held between 0 and 100.
- If there's no such day, or their usual figures total zero or less, the lift is 1, and rests on 0 days. So that sales and returns can cancel, a total counts as zero if it's no more than a trillionth of what it would be with every sale and return taken as positive.

**The typical error is for ordinary days.** It doesn't say how far off a marked day's forecast may be.

**Don't mark something that happens every season,** such as a market every Saturday. The models learn that by themselves. Marking it hides those days from them, and leaves no ordinary Saturday to learn a lift from.

## Keeping last night's model
When two models are nearly tied, the winner can change from night to night, and your orders move with it. `RunKeepingModels` also takes last night's model for each row, and one *allowance*, which is a whole number of percent from 0 to 100. Last night's model is *kept* in place of tonight's winner if all of these hold:
- It's tried for this row tonight, and isn't passed over.
- It's `last_season`, or it beats `last_season`. **No allowance keeps a model that's no better than repeating last season.**
- Its typical error tonight is no more than the winner's times (1 + allowance / 100), plus the margin.
- Its ordinary forecast isn't exactly zero on all of the coming days, unless the winner's is too.

A kept model is fitted afresh to the whole row, and the forecast, the typical error and the name are its own. Lifts and flags don't depend on it.

You can pass last night's models in the very slice that tonight's are written to. A flagged row's model isn't written, so it's then still there for the next night.

**On the first night, start from `forecast.NoModels(rows)`,** and give a new product `forecast.NoModel`. Don't start from the models that `NewOutput` makes: they're zeros, and 0 is `last_season`. Any number that names no model counts as none, and that row gets tonight's winner.

This example also goes in place of the body of `main`.

```go
settings := forecast.Settings{Days: 70, Season: 7, Withheld: 28, Horizon: 3}
sales := make([]float64, 73)
for day := range sales {
	sales[day] = float64(10 + day%13)
}
out := forecast.NewOutput(1, settings.Horizon)
out.Models = forecast.NoModels(1) // Only before the first night.
for night := range 4 {
	lastNight := forecast.LastNight{Models: out.Models, Allowance: 10}
	err := forecast.RunKeepingModels(settings, sales[night:][:70], make([]bool, 70),
		forecast.Events{}, lastNight, out, forecast.Lifts{})
	if err != nil {
		log.Fatal(err)
	}
	fmt.Printf("%v %.2f %.1f\n", out.Models[0], out.TypicalErrors[0], out.Forecasts)
}
```
```text
season 4.52 [13.9 14.8 14.6]
season 4.52 [15.3 15.0 14.6]
season 4.56 [15.1 14.8 14.4]
level 3.79 [16.9 16.9 16.9]
```

On the third night `level` wins with an error of 4.16, but `season` is within 10% of that, and is kept. On the fourth, `level` is clearly better.

## Flags and refusals
A row's status is the first of these that applies. A flagged row's forecast, error, model, lifts and counts stay as you passed them.

| Status | When |
|-|-|
| `BadEvents` | One of its marks, in stock or not, is above the number of kinds |
| `TooLittleHistory` | It has fewer than `Withheld + 2*Season` ordinary days, however old they are |
| `BadSales` | An in-stock day's figure, marked or not, is NaN, infinite or beyond ±1e100 |
| `Written` | None of those applies, so the row isn't flagged |

A whole call is *refused*, and returns an error, if a setting, the number of kinds or the allowance is out of range, a slice has the wrong length, or the forecasts, errors, lifts or counts overlap an input or each other. It doesn't matter what the outputs held before, unless you also pass their models as last night's.

## Limits
The library flags none of these cases. The first six can give you a forecast of zero, or next to it, for an item that people still want.
- **The item rarely sells.** If it sold nothing on the withheld days or in the season before them, it's forecast at zero, since nothing can beat last season there. Only a day of that season that wasn't ordinary can get more, from an earlier season. It can also get zeros if it did sell on a withheld day. More withheld days help such items.
- **The item had a large return.** A negative figure is a day of net returns, and is used as it stands. One large return can take a forecast to zero, so it's better to pass sales before returns.
- **A promotion is planned for a slow seller.** If its past promotions happened to sell nothing, the lift is 0. And no lift raises an ordinary forecast of zero.
- **Sales fell sharply a few weeks ago.** The old weekly pattern can be too large for the new level, so that most days get zero and the busiest gets too much.
- **Sales fell sharply a year ago, and the season is a year.** For a few weeks around the anniversary, the seasonal models expect part of that fall again.
- **Last night's model forecasts a tiny amount.** It can be kept in place of a winner that forecasts much more, since only exactly zero counts as nothing.
- **The item really is sliding to nothing.** It gets too much, since sales can't always tell a slide from a drop, and a trend that gives too little is passed over.
- **The item sold out on a promotion's best day.** The lift then rests on the other days, so it can be lower.
- **The item had one odd day.** `last_season` can repeat one huge order.
- **The item's history is old.** One that has been out of stock for years is forecast at what it sold then, with the typical error that it had then.
- **The item ran out among the withheld days.** That counts against a trend, which is carried on across the stock-out.
- **Your shop is always shut on some day.** If you pass that day as out of stock, it gets a full day's forecast, even for an item that has stopped selling.

## What's proved
Stet proves the rules below from the *claims* that are written beside the code. They hold for every call, as long as memory doesn't run out. They stop at `run` in forecast.stet, which the Go package calls. The first three lists are about the ordinary forecast.

The proofs say how a forecast is worked out. They don't say that it's close to what will sell, or that it will miss by only the typical error.

**The choice of a model**
- A model is chosen or kept over repeating last season only if its error on the withheld days is less, by more than the margin.
- No other model that's tried beats the winner by more than the margin, unless it's passed over. Of two with exactly equal errors, the winner is never the lower one in the table of models.
- When you get `trend` or `trend_season`, won or kept, its forecast for the coming days is at least half of what the withheld days sold, or half of what `last_season` would give.
- Each model is tried just when the table of models says.
- A model's error is the root mean square miss on just the last `Withheld` in-stock days, each against its own day's prediction. The predictions are made from the earlier days, and don't depend on the withheld figures.

**Last night's model**
- It's kept exactly when the four conditions under "Keeping last night's model" hold, in floating point. Otherwise the answer is the winner's.
- A row with no model from last night gets exactly the winner's answer, whatever the allowance.
- The typical error is never above the winner's by more than the allowance plus the margin.
- Keeping a model never gives you nothing for the coming days when the winner would give you something.

**Out-of-stock days**
- `last_season` repeats the latest in-stock figure for each day of the season, or the mean of the in-stock days if there's none. A negative figure is repeated as zero.
- `intermittent` is fitted to the in-stock days' figures alone, as if the other days weren't there.
- The four smoothing models take their starting level and seasonal amounts from in-stock days alone. In a fit, a stock-out of any length leaves the level and the seasonal amounts exactly as they were. Each of its days only fades the trend, and counts as a day of the season.

**Promotions and holidays**
- The ordinary forecast is exactly what the row would get with its marked past days out of stock. The model and the typical error are its own, and each marked forecast day is multiplied by its own kind's lift.
- What a marked day sold never changes the model, the typical error or an unmarked day's forecast, unless it gets the row flagged as `BadSales`.
- Planning an event of one of your kinds changes nothing but that day's forecast.
- An out-of-stock day never counts against a lift as a day of poor sales: the lifts and counts are the same as if it weren't marked.
- Each lift and its count are worked out as "Promotions and holidays" describes, in floating point. A lift is between 0 and 100, and it's 1 if it rests on 0 days.

**What's written**
- The figures of out-of-stock days change nothing, and neither do other rows' figures, marks or models.
- Every forecast and typical error that's written is finite, and not negative.
- A row is flagged exactly when the table of statuses says, and then keeps its forecast, error, model, lifts and counts. Every other row's ordinary forecast and error are those of the model that it names, from its own sales and marks and the caller's settings.
- A call is refused for its settings or lengths exactly when they're wrong, and then writes nothing. Which of the two errors you get is only tested.
- Every call ends, and none panics, so no row's figures or marks can fail the night.

## What's checked on every call
`last_season` is proved never to overflow, but the other models aren't. Their predictions are checked, and if one isn't finite, that model is passed over for that row.

## What's only tested
- Each model's daily update is the published one, but for the mean miss that's kept out of the seasonal amounts. Tests compare each update with the textbook's on generated histories. They use the code's way of choosing starting values, so they don't show that it's a good one.
- A trend fades by 2% a day, the first 28 in-stock days set the starting level, and the models are in the table's order. The code is proved to follow the formulas in its claims, with whichever of its listed weights best predict each next in-stock day. But the claims share those constants with the code, and the lists of weights too. Tests check how the weights are combined.
- A rise or fall in sales puts no step in a seasonal forecast, and doesn't throw off a day of the season that was seldom in stock. The seasonal models are proved to start from the formula in their claims, and tests compare their forecasts with made-up sales.
- Your horizon changes neither the model nor any day of its forecast. The proofs about the coming days are of the forecast for a horizon of `Withheld` days.
- Rounding stays below the margin, and two smoothing models whose errors differ by less than that go by their order in the table.
- Rounding doesn't spoil a lift. Tests compare the lifts of whole sales with exact fractions, and those of fractional sales with whole ones.
- Most of the limits have a test of one example. The fall a year ago and the stock-out among the withheld days were only seen in trials.
- On the made-up shop of 50,000 products, the error on days that the library never saw is about a quarter less than that of repeating last week. That's with a season of 7 days. The library hasn't been tried on real sales.
- With the made-up shop's sales tripled one week in eight, the planned promotions get within 2% of what they need in all.
- On the made-up shop's second night, an allowance of 5 leaves under a fifth as many changes of model.
- The Go package does its part. It copies the statuses and the written rows' models to your output, lets one slice serve for both nights' models, and passes no model from last night for `Run` and `RunWithEvents`. Overlapping slices are refused, and several goroutines can call it at once.

To check all of this, run `stet prove --thorough` and `stet test --thorough --scripts`. The second also runs the Go tests and the examples above.
