# forecast

Forecasts every row of a sales matrix, for a stock planner written in Go. It fits several exponential smoothing models to each row, keeps the one that best predicts that row's withheld days, and writes its forecast, its typical error and its name. Two years of 50,000 products take about half a second on four cores.

## Running it
You need Stet, Go 1.22 or later and a C compiler. This builds the library into the Go package, and runs a small planner on a made-up shop:

    stet release forecast.stet --lib c -o go/forecast/lib
    cd go && go run ./planner

To use it in your own program, copy go/forecast into your module, with its lib folder but without its _test.go files, which need go/sample.

```go
package main

import (
	"fmt"
	"log"

	"stock/forecast"
)

func main() {
	settings := forecast.Settings{Days: 8, Season: 2, Withheld: 2, Horizon: 3}
	sales := []float64{ // A row for each product, with the oldest day first.
		4, 9, 4, 9, 4, 9, 4, 0,
		0, 0, 0, 0, 0, 0, 3, 5,
	}
	outOfStock := []bool{
		false, false, false, false, false, false, false, true,
		true, true, true, true, true, true, false, false,
	}
	out := forecast.NewOutput(2, settings.Horizon)
	if err := forecast.Run(settings, sales, outOfStock, out); err != nil {
		log.Fatal(err)
	}
	for row, status := range out.Statuses {
		if status != forecast.Written {
			fmt.Println(status)
			continue
		}
		days := out.Forecasts[row*settings.Horizon:][:settings.Horizon]
		fmt.Println(out.Models[row], days, out.TypicalErrors[row])
	}
}
```
```text
last_season [4 9 4] 0
too_little_history
```

For daily sales, start with `Season: 7, Withheld: 28`. Mark the days before a product was launched as out of stock, or they count as days when nobody wanted it.

Two things can give you a forecast of zero, with no flag, for an item that people still want:
- **It rarely sells.** An item that sold nothing on the withheld days or in the season before them is forecast at zero, since nothing can beat last season there. More withheld days help such items.
- **It had a large return.** A negative figure is a day of net returns, and is used as it stands. One large return can take a forecast to zero, so it's better to pass sales before returns.

## How a row is forecast
The row's last `Withheld` in-stock days are set aside. Each model is fitted to the days before them, and predicts them all from there. Its *typical error* is the root mean square of its misses, in units a day. The model with the least error is fitted again to the whole row, and gives the forecast. A tie goes to the model that's higher in this table. So that rounding can't break one, errors are tied if they differ by no more than a trillionth of the row's largest in-stock figure.

| Model | What it forecasts |
|-|-|
| `last_season` | What each day of the season sold when it was last in stock |
| `level` | A smoothed level |
| `trend` | A level, and a trend that fades by 2% a day |
| `season` | A level, plus an amount for each day of the season |
| `trend_season` | All three |
| `intermittent` | The chance of a sale times its size (Teunter, Syntetos and Babai). It's tried if at least a quarter of all the row's in-stock days had no sale |

When a smoothing model is fitted, an out-of-stock day leaves its level and seasonal amounts where they are. It still fades the trend by 2%, and takes its place in the season. The withheld days are predicted as one forecast, by the calendar, so there the trend is added on every day, whatever stock-outs lie between them.

| Status | When |
|-|-|
| `TooLittleHistory` | The row has fewer than `Withheld + 2*Season` in-stock days, however old they are |
| `BadSales` | It has enough, but one of them is NaN, infinite or beyond ±1e100 |
| `Written` | Otherwise. No other row's forecast, error or model is touched |

`Run` returns an error if a setting is out of range, a slice has the wrong length, or the forecasts or errors overlap another slice. It doesn't matter what the outputs held before.

## What's proved
These hold for every call, as long as memory doesn't run out. They stop at `run` in forecast.stet, which the Go wrapper calls.

**The choice of a model**
- A model is chosen over repeating last season only if its error on the withheld days is less, by more than that trillionth.
- No other model that's tried beats the winner by more than that, unless its forecast overflows. The seasonal models are tried whenever the season is over a day, `intermittent` when the table says, and the rest always. Equal errors go by the table.
- That error is the root mean square miss on just the last `Withheld` in-stock days, each against its own day's prediction. The predictions are made from the earlier days, and don't depend on the withheld figures.

**Out-of-stock days**
- Their figures change nothing, and neither do other rows' figures.
- `last_season` repeats the latest in-stock figure for each day of the season, or the mean of the in-stock days if there's none.
- `intermittent` is fitted to the in-stock days' figures alone, as if the other days weren't there.
- The four smoothing models take their opening level and seasonal amounts from in-stock days alone. In a fit, a stock-out of any length leaves the level and the seasonal amounts exactly as they were. Each of its days only fades the trend, and takes its place in the season.

**What's written**
- Every forecast and typical error that's written is finite, and not negative.
- A row is flagged exactly when the table of statuses says, and then keeps its forecast, error and model. Every other row gets the forecast and the error of the model that it names, from its own sales and the caller's settings.
- A call is refused for its settings or lengths exactly when they're wrong, and then writes nothing.
- Every call ends, and none panics, so no row's figures can fail the night.

## What's checked on every call
`last_season` is proved never to overflow, but the other models aren't. Their predictions are checked, and one that isn't finite takes that model out of the running for that row.

## What's only tested
- That the recurrences are the published ones. The code is proved to follow recurrences that are written out in its claims, with the weights that best predict each next in-stock day. But the claims share the code's constants: the lists of weights, the 2% fade, the 28 opening days and the order of the models. Tests compare each model with the textbook's form on generated histories, and check how the weights are combined.
- The two ways to a forecast of zero that are described under "Running it".
- That rounding stays below the trillionth, and that two smoothing models whose errors differ by less than that go by the table.
- On the made-up shop of 50,000 products, the error on days that the library never saw is about a quarter less than that of repeating last week. It hasn't been tried on real sales.
- The Go wrapper, including its copying of the statuses and the written rows' models to your output, its refusal of overlapping slices, and calls from several goroutines at once.
