// The settings and helpers that more than one test file uses.

package forecast

import (
	"math"
	"slices"
	"testing"
)

var (
	tenWeeks = Settings{Days: 70, Season: 7, Withheld: 28, Horizon: 3}
	nightly  = Settings{Days: 730, Season: 7, Withheld: 28, Horizon: 28}
)

// blankOutput is full of -1, which the library never writes. Its models are Intermittent, since
// a zero couldn't be told from a LastSeason that was written.
func blankOutput(rows, horizon int) Output {
	out := NewOutput(rows, horizon)
	for i := range out.Forecasts {
		out.Forecasts[i] = -1
	}
	for i := range out.TypicalErrors {
		out.TypicalErrors[i] = -1
		out.Models[i] = Intermittent
	}
	return out
}

// blankLifts is full of -1, which the library never writes.
func blankLifts(rows, kinds int) Lifts {
	lifts := NewLifts(rows, kinds)
	for i := range lifts.Factors {
		lifts.Factors[i], lifts.Days[i] = -1, -1
	}
	return lifts
}

func areIdentical(a, b Output) bool {
	sameBits := func(x, y float64) bool { return math.Float64bits(x) == math.Float64bits(y) }
	return slices.EqualFunc(a.Forecasts, b.Forecasts, sameBits) &&
		slices.EqualFunc(a.TypicalErrors, b.TypicalErrors, sameBits) &&
		slices.Equal(a.Models, b.Models) &&
		slices.Equal(a.Statuses, b.Statuses)
}

func run(t *testing.T, settings Settings, sales []float64, outOfStock []bool) Output {
	out := blankOutput(len(sales)/settings.Days, settings.Horizon)
	if err := Run(settings, sales, outOfStock, out); err != nil {
		t.Error(err)
	}
	return out
}

func rowOf[T any](matrix []T, row, width int) []T { return matrix[row*width:][:width] }

// repeated returns what sold on the same weekday, when it was last in stock before the day `end`.
func repeated(sales []float64, outOfStock []bool, end, day int) float64 {
	for day >= end || outOfStock[day] {
		day -= 7
	}
	return sales[day]
}

// baselineError works out from the README's words how repeating last week does on the withheld days.
func baselineError(sales []float64, outOfStock []bool) float64 {
	var inStock []int
	for day, isOut := range outOfStock {
		if !isOut {
			inStock = append(inStock, day)
		}
	}
	withheld, squares := inStock[len(inStock)-nightly.Withheld:], 0.0
	for _, day := range withheld {
		miss := sales[day] - repeated(sales, outOfStock, withheld[0], day)
		squares += miss * miss
	}
	return math.Sqrt(squares / float64(len(withheld)))
}

// checkAgainstLastSeason fails unless one product's typical error is that of repeating last week,
// if its model is LastSeason, and less than that otherwise. It's for the nightly settings.
func checkAgainstLastSeason(t *testing.T, out Output, row int, sales []float64, outOfStock []bool) {
	t.Helper()
	model, typical, baseline := out.Models[row], out.TypicalErrors[row], baselineError(sales, outOfStock)
	if model == LastSeason && typical != baseline || model != LastSeason && !(typical < baseline) {
		t.Fatalf("product %d: %v has an error of %v, and last season %v", row, model, typical, baseline)
	}
}
