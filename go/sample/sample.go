// Package sample makes up a shop's sales, to stand in for the planner's database.
package sample

import (
	"math"
	"math/rand"
)

// Shop has a row for each product in each matrix.
type Shop struct {
	Sales      []float64
	OutOfStock []bool
	Future     []float64 // What people go on to want, which a forecast can be scored against.
}

var week = [7]float64{0.7, 0.7, 0.8, 0.9, 1.1, 1.7, 1.1}

// New returns the same shop each time. Its products take turns at being steady, growing, weekly,
// rare and discontinued. They all run out now and then, and one in a hundred is ten days old.
func New(products, days, horizon int) Shop {
	rng := rand.New(rand.NewSource(1))
	shop := Shop{
		Sales:      make([]float64, products*days),
		OutOfStock: make([]bool, products*days),
		Future:     make([]float64, products*horizon),
	}
	for product := range products {
		size, backInStock := 5+50*rng.Float64(), 0
		if product%100 == 99 {
			backInStock = days - 10
		}
		for day := range days {
			if day >= backInStock && rng.Intn(100) == 0 {
				backInStock = day + 1 + rng.Intn(10)
			}
			if day < backInStock {
				shop.OutOfStock[product*days+day] = true
			} else {
				shop.Sales[product*days+day] = demand(rng, product, size, day)
			}
		}
		for ahead := range horizon {
			shop.Future[product*horizon+ahead] = demand(rng, product, size, days+ahead)
		}
	}
	return shop
}

// Promote triples each product's sales one week in eight, in the past and the future. It returns
// each row's marks for both, which are 1 in those weeks.
func (shop Shop) Promote(days, horizon int) []uint8 {
	products := len(shop.Sales) / days
	marks := make([]uint8, products*(days+horizon))
	for product := range products {
		for day := range days + horizon {
			if (day/7+product)%8 != 0 {
				continue
			}
			marks[product*(days+horizon)+day] = 1
			if day < days {
				shop.Sales[product*days+day] *= 3
			} else {
				shop.Future[product*horizon+day-days] *= 3
			}
		}
	}
	return marks
}

func demand(rng *rand.Rand, product int, mean float64, day int) float64 {
	switch product % 5 {
	case 1: // Growing.
		mean *= 1 + float64(day)/100
	case 2: // Weekly.
		mean *= week[day%7]
	case 3: // Rare.
		if rng.Intn(8) != 0 {
			return 0
		}
		mean /= 10
	case 4: // Discontinued.
		if day > 100 {
			return 0
		}
	}
	return max(0, math.Round(mean+math.Sqrt(mean)*rng.NormFloat64()))
}
