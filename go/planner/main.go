// Planner is a small caller. It forecasts a made-up shop, and prints what a nightly run would save.
package main

import (
	"fmt"
	"log"
	"time"

	"stock/forecast"
	"stock/sample"
)

const products = 50_000

func main() {
	settings := forecast.Settings{Days: 730, Season: 7, Withheld: 28, Horizon: 28}
	shop := sample.New(products, settings.Days, settings.Horizon)
	events := forecast.Events{Kinds: 1, Marks: shop.Promote(settings.Days, settings.Horizon)}
	out, lifts := forecast.NewOutput(products, settings.Horizon), forecast.NewLifts(products, events.Kinds)

	start := time.Now()
	if err := forecast.RunWithEvents(settings, shop.Sales, shop.OutOfStock, events, out, lifts); err != nil {
		log.Fatal(err)
	}
	fmt.Printf("%d products in %v\n\n", products, time.Since(start).Round(time.Millisecond))

	fmt.Println("product  model         error  lift  days  next week (* is a promotion)")
	for product := 90; product < 100; product++ {
		if status := out.Statuses[product]; status != forecast.Written {
			fmt.Printf("%7d  flagged: %v\n", product, status)
			continue
		}
		fmt.Printf("%7d  %-12v %6.1f", product, out.Models[product], out.TypicalErrors[product])
		fmt.Printf(" %5.2f %5d ", lifts.Factors[product*events.Kinds], lifts.Days[product*events.Kinds])
		planned := events.Marks[product*(settings.Days+settings.Horizon)+settings.Days:]
		for ahead, units := range out.Forecasts[product*settings.Horizon:][:7] {
			sign := " "
			if planned[ahead] != 0 {
				sign = "*"
			}
			fmt.Printf(" %5.1f%s", units, sign)
		}
		fmt.Println()
	}
}
