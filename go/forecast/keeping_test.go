package forecast

import (
	"fmt"
	"reflect"
	"slices"
	"testing"
)

const (
	usualAnswer  = "written trend 3.3510 [14.7911 14.7920 14.7930]"
	seasonAnswer = "written season 3.5939 [14.9567 14.8570 14.7564]"
)

// elevens returns rows whose day d sells 10 + (d mod 11), and a mask with every day in stock.
func elevens(rows int) ([]float64, []bool) {
	sales := make([]float64, rows*tenWeeks.Days)
	for at := range sales {
		sales[at] = float64(10 + at%tenWeeks.Days%11)
	}
	return sales, make([]bool, len(sales))
}

func answers(out Output) (rows []string) {
	for row, status := range out.Statuses {
		forecast := rowOf(out.Forecasts, row, tenWeeks.Horizon)
		rows = append(rows, fmt.Sprintf("%v %v %.4f %.4f", status, out.Models[row], out.TypicalErrors[row], forecast))
	}
	return rows
}

func TestAModelIsKeptWithinTheAllowance(t *testing.T) {
	for _, call := range []struct {
		lastNight LastNight
		want      []string
	}{
		{LastNight{NoModels(1), 10}, []string{usualAnswer}},
		{LastNight{[]Model{Season}, 8}, []string{seasonAnswer}},
		{LastNight{[]Model{Season}, 7}, []string{usualAnswer}},
		{LastNight{[]Model{LastSeason}, 28}, []string{"written last_season 4.2720 [18.0000 19.0000 20.0000]"}},
		{LastNight{[]Model{LastSeason}, 27}, []string{usualAnswer}},
		{LastNight{[]Model{Intermittent, 200}, 100}, []string{usualAnswer, usualAnswer}},
	} {
		sales, outOfStock := elevens(len(call.want))
		out, given := markedOutput(len(call.want), 3), slices.Clone(call.lastNight.Models)
		err := RunKeepingModels(tenWeeks, sales, outOfStock, Events{}, call.lastNight, out, Lifts{})
		if err != nil || !slices.Equal(answers(out), call.want) {
			t.Errorf("%v: got %q, with the error %v", call.lastNight, answers(out), err)
		}
		if !slices.Equal(call.lastNight.Models, given) {
			t.Errorf("last night's %v became %v", given, call.lastNight.Models)
		}
	}
}

func TestAKeptModelIsLifted(t *testing.T) {
	sales, outOfStock := elevens(1)
	events := Events{Kinds: 1, Marks: make([]uint8, 73)}
	sales[35], events.Marks[35], events.Marks[71] = 32.25, 1, 1
	out, lifts := markedOutput(1, 3), blankLifts(1, 1)
	if err := RunKeepingModels(tenWeeks, sales, outOfStock, events, LastNight{[]Model{Season}, 20}, out, lifts); err != nil {
		t.Fatal(err)
	}
	if got := fmt.Sprint(answers(out)[0], lifts); got != "written season 3.5747 [15.2752 29.6647 14.7318]{[2] [1]}" {
		t.Errorf("got %s", got)
	}
}

func TestOneListServesBothNights(t *testing.T) {
	sales, outOfStock := elevens(3)
	for day := range 29 {
		outOfStock[2*70+day] = true
	}
	out := markedOutput(3, 3)
	out.Models = []Model{Season, 200, Level}
	if err := RunKeepingModels(tenWeeks, sales, outOfStock, Events{}, LastNight{out.Models, 8}, out, Lifts{}); err != nil {
		t.Fatal(err)
	}
	want := []string{seasonAnswer, usualAnswer, "too_little_history level -1.0000 [-1.0000 -1.0000 -1.0000]"}
	if !slices.Equal(answers(out), want) {
		t.Errorf("got %q", answers(out))
	}
}

func TestARefusedLastNightWritesNothing(t *testing.T) {
	sales, outOfStock := elevens(1)
	for _, call := range []struct {
		lastNight LastNight
		want      error
	}{
		{LastNight{[]Model{Season}, 101}, ErrBadSettings},
		{LastNight{[]Model{Season}, -1}, ErrBadSettings},
		{LastNight{[]Model{Season, Season}, 8}, ErrWrongSize},
		{LastNight{nil, 8}, ErrWrongSize},
	} {
		out := markedOutput(1, 3)
		err := RunKeepingModels(tenWeeks, sales, outOfStock, Events{}, call.lastNight, out, Lifts{})
		if err != call.want || !reflect.DeepEqual(out, markedOutput(1, 3)) {
			t.Errorf("%v: got %v, with the error %v", call.lastNight, out, err)
		}
	}
}
