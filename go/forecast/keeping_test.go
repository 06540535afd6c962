package forecast

import (
	"fmt"
	"reflect"
	"slices"
	"sync"
	"testing"

	"stock/sample"
)

const (
	usualAnswer  = "written trend 3.3510 [14.7911 14.7920 14.7930]"
	seasonAnswer = "written season 4.0975 [15.1819 14.8692 14.5469]"
)

// elevens returns rows whose day d sells 10 + (d mod 11), and a mask with every day in stock.
func elevens(rows int) ([]float64, []bool) {
	sales := make([]float64, rows*tenWeeks.Days)
	for at := range sales {
		sales[at] = float64(10 + at%tenWeeks.Days%11)
	}
	return sales, make([]bool, len(sales))
}

func answers(out Output) (rows []string) {
	for row, status := range out.Statuses {
		forecast := rowOf(out.Forecasts, row, tenWeeks.Horizon)
		rows = append(rows, fmt.Sprintf("%v %v %.4f %.4f", status, out.Models[row], out.TypicalErrors[row], forecast))
	}
	return rows
}

func TestAModelIsKeptWithinTheAllowance(t *testing.T) {
	for _, call := range []struct {
		lastNight LastNight
		want      []string
	}{
		{LastNight{NoModels(1), 10}, []string{usualAnswer}},
		{LastNight{[]Model{Season}, 23}, []string{seasonAnswer}},
		{LastNight{[]Model{Season}, 22}, []string{usualAnswer}},
		{LastNight{[]Model{LastSeason}, 28}, []string{"written last_season 4.2720 [18.0000 19.0000 20.0000]"}},
		{LastNight{[]Model{LastSeason}, 27}, []string{usualAnswer}},
		{LastNight{[]Model{Intermittent, 200}, 100}, []string{usualAnswer, usualAnswer}},
	} {
		sales, outOfStock := elevens(len(call.want))
		out, given := blankOutput(len(call.want), 3), slices.Clone(call.lastNight.Models)
		err := RunKeepingModels(tenWeeks, sales, outOfStock, Events{}, call.lastNight, out, Lifts{})
		if err != nil || !slices.Equal(answers(out), call.want) {
			t.Errorf("%v: got %q, with the error %v", call.lastNight, answers(out), err)
		}
		if !slices.Equal(call.lastNight.Models, given) {
			t.Errorf("last night's %v became %v", given, call.lastNight.Models)
		}
	}
}

func TestAKeptModelIsLifted(t *testing.T) {
	sales, outOfStock := elevens(1)
	events := Events{Kinds: 1, Marks: make([]uint8, 73)}
	sales[35], events.Marks[35], events.Marks[71] = 32.25, 1, 1
	out, lifts := blankOutput(1, 3), blankLifts(1, 1)
	if err := RunKeepingModels(tenWeeks, sales, outOfStock, events, LastNight{[]Model{LastSeason}, 50}, out, lifts); err != nil {
		t.Fatal(err)
	}
	if got := fmt.Sprint(answers(out)[0], lifts); got != "written last_season 4.0311 [18.0000 38.0000 20.0000]{[2] [1]}" {
		t.Errorf("got %s", got)
	}
}

func TestOneListServesBothNights(t *testing.T) {
	sales, outOfStock := elevens(3)
	for day := range 29 {
		outOfStock[2*70+day] = true
	}
	out := blankOutput(3, 3)
	out.Models = []Model{Season, 200, Level}
	if err := RunKeepingModels(tenWeeks, sales, outOfStock, Events{}, LastNight{out.Models, 23}, out, Lifts{}); err != nil {
		t.Fatal(err)
	}
	want := []string{seasonAnswer, usualAnswer, "too_little_history level -1.0000 [-1.0000 -1.0000 -1.0000]"}
	if !slices.Equal(answers(out), want) {
		t.Errorf("got %q", answers(out))
	}
}

func TestARefusedLastNightWritesNothing(t *testing.T) {
	sales, outOfStock := elevens(1)
	for _, call := range []struct {
		lastNight LastNight
		want      error
	}{
		{LastNight{[]Model{Season}, 101}, ErrBadSettings},
		{LastNight{[]Model{Season}, -1}, ErrBadSettings},
		{LastNight{[]Model{Season, Season}, 8}, ErrWrongSize},
		{LastNight{nil, 8}, ErrWrongSize},
	} {
		out := blankOutput(1, 3)
		err := RunKeepingModels(tenWeeks, sales, outOfStock, Events{}, call.lastNight, out, Lifts{})
		if err != call.want || !reflect.DeepEqual(out, blankOutput(1, 3)) {
			t.Errorf("%v: got %v, with the error %v", call.lastNight, out, err)
		}
	}
}

// twoNights returns the made-up shop's models from last night, and its matrices a day later.
func twoNights(t *testing.T, products int) (lastModels []Model, sales []float64, outOfStock []bool) {
	shop := sample.New(products, nightly.Days+1, 0)
	from := func(firstDay int) (sales []float64, outOfStock []bool) {
		for row := range products {
			sales = append(sales, rowOf(shop.Sales, row, nightly.Days+1)[firstDay:][:nightly.Days]...)
			outOfStock = append(outOfStock, rowOf(shop.OutOfStock, row, nightly.Days+1)[firstDay:][:nightly.Days]...)
		}
		return sales, outOfStock
	}
	sales, outOfStock = from(0)
	lastModels = runKeeping(t, sales, outOfStock, NoModels(products), 0).Models
	sales, outOfStock = from(1)
	return lastModels, sales, outOfStock
}

// runKeeping uses one list, which starts as a copy of lastModels, for both nights' models.
func runKeeping(t *testing.T, sales []float64, outOfStock []bool, lastModels []Model, allowance int) Output {
	out := blankOutput(len(lastModels), nightly.Horizon)
	copy(out.Models, lastModels)
	if err := RunKeepingModels(nightly, sales, outOfStock, Events{}, LastNight{out.Models, allowance}, out, Lifts{}); err != nil {
		t.Error(err)
	}
	return out
}

func TestAFullSecondNight(t *testing.T) {
	const products, allowance = 50_000, 5
	lastModels, sales, outOfStock := twoNights(t, products)
	winners, out := run(t, nightly, sales, outOfStock), runKeeping(t, sales, outOfStock, lastModels, allowance)
	if !slices.Equal(out.Statuses, winners.Statuses) {
		t.Fatal("the flags differ")
	}

	var changes, winnerChanges int
	kept := map[Model]int{}
	for row, model := range out.Models {
		if out.Statuses[row] != Written {
			if model != NoModel {
				t.Fatalf("flagged product %d got %v", row, model)
			}
			continue
		}
		if winners.Models[row] != lastModels[row] {
			winnerChanges++
		}
		if model != lastModels[row] {
			changes++
		}

		typical, least := out.TypicalErrors[row], winners.TypicalErrors[row]
		if model == winners.Models[row] {
			if typical != least || !slices.Equal(rowOf(out.Forecasts, row, nightly.Horizon), rowOf(winners.Forecasts, row, nightly.Horizon)) {
				t.Fatalf("product %d names the winner, but has another answer", row)
			}
			continue
		}
		kept[model]++
		ownSales := rowOf(sales, row, nightly.Days)
		margin := 1e-12 * slices.Max(ownSales)
		if model != lastModels[row] || typical > least*(100+allowance)/100+margin {
			t.Fatalf("product %d: %v has an error of %v, and the winner %v", row, model, typical, least)
		}
		checkAgainstLastSeason(t, out, row, ownSales, rowOf(outOfStock, row, nightly.Days))
	}

	t.Logf("kept: %v, changes: %d, without keeping: %d", kept, changes, winnerChanges)
	if changes > winnerChanges/5 {
		t.Errorf("%d products changed their models, against %d without keeping", changes, winnerChanges)
	}
	if len(kept) != 6 {
		t.Errorf("some model was never kept: %v", kept)
	}
}

func TestEveryNumberThatNamesNoModelGetsTheWinner(t *testing.T) {
	const rows = 250
	shop, numbers := sample.New(rows, nightly.Days, 0), make([]Model, rows)
	for row := range numbers {
		numbers[row] = Intermittent + 1 + Model(row)
	}
	want := blankOutput(rows, nightly.Horizon)
	copy(want.Models, numbers)
	if err := Run(nightly, shop.Sales, shop.OutOfStock, want); err != nil {
		t.Fatal(err)
	}
	for _, allowance := range []int{0, 10, 100} {
		if !areIdentical(runKeeping(t, shop.Sales, shop.OutOfStock, numbers, allowance), want) {
			t.Errorf("an allowance of %d changed the output", allowance)
		}
	}
}

func TestCallsAtTheSameTimeCanShareLastNightsModels(t *testing.T) {
	const callers, rows = 8, 500
	lastModels, sales, outOfStock := twoNights(t, rows)
	outs := make([]Output, callers)
	var group sync.WaitGroup
	for caller := range outs {
		outs[caller] = blankOutput(rows, nightly.Horizon)
		copy(outs[caller].Models, lastModels)
		group.Add(1)
		go func() {
			defer group.Done()
			if err := RunKeepingModels(nightly, sales, outOfStock, Events{}, LastNight{lastModels, caller}, outs[caller], Lifts{}); err != nil {
				t.Error(err)
			}
		}()
	}
	group.Wait()
	for caller, out := range outs {
		if !areIdentical(out, runKeeping(t, sales, outOfStock, lastModels, caller)) {
			t.Errorf("caller %d differs from a call by itself", caller)
		}
	}
}
