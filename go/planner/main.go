// Planner is a small caller. It forecasts a made-up shop, and prints what a nightly run would save.
package main

import (
	"fmt"
	"log"
	"time"

	"stock/forecast"
	"stock/sample"
)

const products = 50_000

func main() {
	settings := forecast.Settings{Days: 730, Season: 7, Withheld: 28, Horizon: 28}
	shop := sample.New(products, settings.Days, settings.Horizon)
	out := forecast.NewOutput(products, settings.Horizon)

	start := time.Now()
	if err := forecast.Run(settings, shop.Sales, shop.OutOfStock, out); err != nil {
		log.Fatal(err)
	}
	fmt.Printf("%d products in %v\n\n", products, time.Since(start).Round(time.Millisecond))

	fmt.Println("product  model         error  next week")
	for product := 90; product < 100; product++ {
		if status := out.Statuses[product]; status != forecast.Written {
			fmt.Printf("%7d  flagged: %v\n", product, status)
			continue
		}
		week := out.Forecasts[product*settings.Horizon:][:7]
		fmt.Printf("%7d  %-12v %6.1f  %5.1f\n", product, out.Models[product], out.TypicalErrors[product], week)
	}
}
