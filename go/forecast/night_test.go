package forecast

import (
	"math"
	"math/rand"
	"reflect"
	"slices"
	"sync"
	"testing"

	"stock/sample"
)

func TestAFullNight(t *testing.T) {
	const products = 50_000
	shop := sample.New(products, nightly.Days, nightly.Horizon)
	out := run(t, nightly, shop.Sales, shop.OutOfStock)

	wins := map[Model]int{}
	var squares, baselineSquares float64
	for row := range products {
		sales, outOfStock := rowOf(shop.Sales, row, nightly.Days), rowOf(shop.OutOfStock, row, nightly.Days)
		forecast, typical := rowOf(out.Forecasts, row, nightly.Horizon), out.TypicalErrors[row]
		if row%100 == 99 {
			if out.Statuses[row] != TooLittleHistory || slices.Max(forecast) != -1 || typical != -1 {
				t.Fatalf("new product %d: %v, %v, %v", row, out.Statuses[row], forecast, typical)
			}
			continue
		}
		if out.Statuses[row] != Written || !(slices.Min(forecast) >= 0) {
			t.Fatalf("product %d: %v, %v", row, out.Statuses[row], forecast)
		}

		checkAgainstLastSeason(t, out, row, sales, outOfStock)
		wins[out.Models[row]]++

		for ahead, wanted := range rowOf(shop.Future, row, nightly.Horizon) {
			squares += math.Pow(wanted-forecast[ahead], 2)
			baselineSquares += math.Pow(wanted-repeated(sales, outOfStock, nightly.Days, nightly.Days+ahead), 2)
		}
	}

	// Repeating a noisy week doubles the noise's variance, so the best possible ratio is about 0.71.
	// The library's ratio on this shop is 0.745, and the owner allows a change to make it 1% worse.
	ratio := math.Sqrt(squares / baselineSquares)
	t.Logf("wins: %v, future error against repeating last week: %.3f", wins, ratio)
	if ratio > 0.752 {
		t.Errorf("the error on the future is %.3f of repeating last week's", ratio)
	}
	if len(wins) != 6 {
		t.Errorf("some model never won: %v", wins)
	}
}

func TestAFullNightWithPromotions(t *testing.T) {
	const products = 50_000
	shop := sample.New(products, nightly.Days, nightly.Horizon)
	events := Events{Kinds: 1, Marks: shop.Promote(nightly.Days, nightly.Horizon)}
	out, lifts := blankOutput(products, nightly.Horizon), NewLifts(products, events.Kinds)
	if err := RunWithEvents(nightly, shop.Sales, shop.OutOfStock, events, out, lifts); err != nil {
		t.Fatal(err)
	}

	// Apart from the planned days, it's the night that takes the marked days as out of stock.
	width := nightly.Days + nightly.Horizon
	for at := range shop.OutOfStock {
		if events.Marks[at/nightly.Days*width+at%nightly.Days] != 0 {
			shop.OutOfStock[at] = true
		}
	}
	want := run(t, nightly, shop.Sales, shop.OutOfStock)
	var bought, wanted float64
	for at := range want.Forecasts {
		row, ahead := at/nightly.Horizon, at%nightly.Horizon
		if want.Statuses[row] == Written && events.Marks[row*width+nightly.Days+ahead] != 0 {
			want.Forecasts[at] *= lifts.Factors[row]
			bought, wanted = bought+out.Forecasts[at], wanted+shop.Future[at]
		}
	}
	if !areIdentical(out, want) {
		t.Error("the output isn't the ordinary forecast times the lifts")
	}
	if ratio := bought / wanted; !(0.98 < ratio && ratio < 1.02) {
		t.Errorf("the planned promotions get %.3f of what they need", ratio)
	}
}

func TestOutOfStockFiguresChangeNothing(t *testing.T) {
	shop := sample.New(300, nightly.Days, 0)
	want := run(t, nightly, shop.Sales, shop.OutOfStock)
	for _, figure := range []float64{1e6, math.NaN()} {
		for at, isOut := range shop.OutOfStock {
			if isOut {
				shop.Sales[at] = figure
			}
		}
		if !reflect.DeepEqual(run(t, nightly, shop.Sales, shop.OutOfStock), want) {
			t.Errorf("%v on out-of-stock days changed the output", figure)
		}
	}
}

// junkOutput holds drawn bits, which are the same for the same seed.
func junkOutput(seed int64, rows, horizon int) Output {
	rng, out := rand.New(rand.NewSource(seed)), NewOutput(rows, horizon)
	for i := range out.Forecasts {
		out.Forecasts[i] = math.Float64frombits(rng.Uint64())
	}
	for row := range rows {
		out.TypicalErrors[row] = math.Float64frombits(rng.Uint64())
		out.Models[row], out.Statuses[row] = Model(rng.Intn(256)), Status(rng.Intn(256))
	}
	return out
}

func TestWhatTheOutputHeldChangesNothing(t *testing.T) {
	const rows = 300
	shop := sample.New(rows, nightly.Days, 0)
	shop.Sales[slices.Index(shop.OutOfStock, false)] = math.NaN() // So that both flags occur.
	clean := run(t, nightly, shop.Sales, shop.OutOfStock)
	for seed := range int64(20) {
		out, want := junkOutput(seed, rows, nightly.Horizon), junkOutput(seed, rows, nightly.Horizon)
		if err := Run(nightly, shop.Sales[1:], shop.OutOfStock, out); err != ErrWrongSize || !areIdentical(out, want) {
			t.Fatalf("seed %d: a refused call wrote something, or gave %v", seed, err)
		}

		copy(want.Statuses, clean.Statuses)
		for row, status := range clean.Statuses {
			if status == Written {
				copy(rowOf(want.Forecasts, row, nightly.Horizon), rowOf(clean.Forecasts, row, nightly.Horizon))
				want.TypicalErrors[row], want.Models[row] = clean.TypicalErrors[row], clean.Models[row]
			}
		}
		if err := Run(nightly, shop.Sales, shop.OutOfStock, out); err != nil || !areIdentical(out, want) {
			t.Fatalf("seed %d: the output differs from a clean one's, with the error %v", seed, err)
		}
	}
}

func TestCallsAtTheSameTimeAgreeWithOneCall(t *testing.T) {
	const callers, rows = 8, 200
	shop := sample.New(callers*rows, nightly.Days, 0)
	out := blankOutput(callers*rows, nightly.Horizon)
	var group sync.WaitGroup
	for part := range callers {
		group.Add(1)
		go func() {
			defer group.Done()
			err := Run(nightly, rowOf(shop.Sales, part, rows*nightly.Days), rowOf(shop.OutOfStock, part, rows*nightly.Days), Output{
				Forecasts:     rowOf(out.Forecasts, part, rows*nightly.Horizon),
				TypicalErrors: rowOf(out.TypicalErrors, part, rows),
				Models:        rowOf(out.Models, part, rows),
				Statuses:      rowOf(out.Statuses, part, rows),
			})
			if err != nil {
				t.Error(err)
			}
		}()
	}
	group.Wait()
	if !reflect.DeepEqual(out, run(t, nightly, shop.Sales, shop.OutOfStock)) {
		t.Error("the parts differ from the whole")
	}
}

// The larger weights can be unstable with a long season, so this gives them time to blow up.
func TestUnstableWeightsAreNeverUsed(t *testing.T) {
	const days = 2_000_000
	rng, sales := rand.New(rand.NewSource(1)), make([]float64, days)
	for day := range sales {
		sales[day] = 1e100 * rng.Float64()
	}
	for _, season := range []int{7, 24, 30, 52, 91, 364} {
		out := run(t, Settings{Days: days, Season: season, Withheld: 28, Horizon: 28}, sales, make([]bool, days))
		if out.Statuses[0] != Written || !(slices.Max(out.Forecasts) <= 1e100) {
			t.Errorf("season %d: %v", season, out)
		}
	}
}
