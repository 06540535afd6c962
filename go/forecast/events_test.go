package forecast

import (
	"math"
	"reflect"
	"slices"
	"strings"
	"testing"
	"unsafe"
)

// promotedFrom returns rows that sell 10 a day, and 30 in a promotion from the given day on. Their
// forecast days are marked 0, 1 and 2.
func promotedFrom(firstDays ...int) ([]float64, Events) {
	sales, marks := []float64{}, []uint8{}
	for _, firstDay := range firstDays {
		for day := range tenWeeks.Days {
			if day < firstDay {
				sales, marks = append(sales, 10), append(marks, 0)
			} else {
				sales, marks = append(sales, 30), append(marks, 1)
			}
		}
		marks = append(marks, 0, 1, 2)
	}
	return sales, Events{Kinds: 2, Marks: marks}
}

func TestFlaggedRowsKeepTheirLifts(t *testing.T) {
	sales, events := promotedFrom(42, 41, 42, 41)
	sales[2*70+69] = math.NaN()
	events.Marks[3*73+72] = 3
	out, lifts := blankOutput(4, 3), blankLifts(4, 2)
	if err := RunWithEvents(tenWeeks, sales, make([]bool, len(sales)), events, out, lifts); err != nil {
		t.Fatal(err)
	}
	want := Output{
		Forecasts:     []float64{10, 30, 10, -1, -1, -1, -1, -1, -1, -1, -1, -1},
		TypicalErrors: []float64{0, -1, -1, -1},
		Models:        []Model{LastSeason, Intermittent, Intermittent, Intermittent},
		Statuses:      []Status{Written, TooLittleHistory, BadSales, BadEvents},
	}
	wantLifts := Lifts{
		Factors: []float64{3, 1, -1, -1, -1, -1, -1, -1},
		Days:    []int64{28, 0, -1, -1, -1, -1, -1, -1},
	}
	if !reflect.DeepEqual(out, want) || !reflect.DeepEqual(lifts, wantLifts) {
		t.Errorf("got %v and %v, want %v and %v", out, lifts, want, wantLifts)
	}
}

func TestRefusedEventsWriteNothing(t *testing.T) {
	sales, events := promotedFrom(63)
	for _, call := range []struct {
		kinds, marks, room int
		want               error
	}{
		{256, 73, 2, ErrBadSettings},
		{-1, 73, 2, ErrBadSettings},
		{2, 70, 2, ErrWrongSize},
		{2, 73, 1, ErrWrongSize},
		{0, 73, 0, ErrWrongSize},
	} {
		out, lifts := blankOutput(1, 3), blankLifts(1, call.room)
		given := Events{Kinds: call.kinds, Marks: events.Marks[:call.marks]}
		if err := RunWithEvents(tenWeeks, sales, make([]bool, 70), given, out, lifts); err != call.want {
			t.Errorf("%+v: got %v", call, err)
		}
		if !reflect.DeepEqual(out, blankOutput(1, 3)) || !reflect.DeepEqual(lifts, blankLifts(1, call.room)) {
			t.Errorf("%+v: wrote %v and %v", call, out, lifts)
		}
	}
}

func TestLiftsCannotOverlapAnotherSlice(t *testing.T) {
	sales, events := promotedFrom(63, 63)
	out, lifts := blankOutput(2, 3), blankLifts(2, 2)
	shared := []float64{-1, -1, -1, -1, -1}
	out.TypicalErrors = shared[:2]
	asDays := func(items []float64) []int64 { return unsafe.Slice(first[int64](items), 4) }
	for name, overlapping := range map[string]Lifts{
		"factors and sales":     {sales[66:70], lifts.Days},
		"factors and forecasts": {out.Forecasts[2:], lifts.Days},
		"factors and errors":    {shared[1:], lifts.Days},
		"days and sales":        {lifts.Factors, asDays(sales)},
		"days and factors":      {lifts.Factors, asDays(lifts.Factors)},
		"days and marks":        {lifts.Factors, unsafe.Slice(first[int64](events.Marks), 4)},
	} {
		err := RunWithEvents(tenWeeks, sales, make([]bool, 140), events, out, overlapping)
		if err == nil || !strings.Contains(err.Error(), "overlaps") {
			t.Errorf("%s: got %v", name, err)
		}
	}
	wantSales, wantEvents := promotedFrom(63, 63)
	if !slices.Equal(sales, wantSales) || !reflect.DeepEqual(events, wantEvents) ||
		!reflect.DeepEqual(out, blankOutput(2, 3)) || !reflect.DeepEqual(lifts, blankLifts(2, 2)) {
		t.Error("a refused call wrote something")
	}
}

// Searching outward for each marked day's neighbors would take hours here.
func TestAVeryLongEvent(t *testing.T) {
	const days, ordinary = 2_000_000, 42
	sales, events := make([]float64, days), Events{Kinds: 255, Marks: make([]uint8, days+3)}
	for day := range sales {
		sales[day] = 10
		if day >= ordinary {
			sales[day], events.Marks[day] = 30, 255
		}
	}
	events.Marks[days+1] = 255
	settings := Settings{Days: days, Season: 7, Withheld: 28, Horizon: 3}
	out, lifts := NewOutput(1, 3), NewLifts(1, 255)
	if err := RunWithEvents(settings, sales, make([]bool, days), events, out, lifts); err != nil {
		t.Fatal(err)
	}
	if !slices.Equal(out.Forecasts, []float64{10, 30, 10}) || lifts.Days[254] != days-ordinary {
		t.Errorf("got %v, on %d days", out, lifts.Days[254])
	}
}
