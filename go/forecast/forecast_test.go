package forecast

import (
	"errors"
	"math"
	"reflect"
	"slices"
	"testing"
)

var small = Settings{Days: 6, Season: 2, Withheld: 2, Horizon: 3}

func TestFlaggedRowsAreLeftUnwritten(t *testing.T) {
	sales := []float64{
		3, 3, 3, 3, 3, 3,
		1, 2, 1, 2, 1, 2,
		3, 3, math.NaN(), 3, 3, 3,
	}
	outOfStock := make([]bool, len(sales))
	outOfStock[0] = true
	out := blankOutput(3, 3)
	if err := Run(small, sales, outOfStock, out); err != nil {
		t.Fatal(err)
	}
	want := Output{
		Forecasts:     []float64{-1, -1, -1, 1, 2, 1, -1, -1, -1},
		TypicalErrors: []float64{-1, 0, -1},
		Models:        []Model{Intermittent, LastSeason, Intermittent},
		Statuses:      []Status{TooLittleHistory, Written, BadSales},
	}
	if !reflect.DeepEqual(out, want) {
		t.Errorf("got %v, want %v", out, want)
	}
}

func TestNoRows(t *testing.T) {
	if err := Run(small, nil, nil, Output{}); err != nil {
		t.Error(err)
	}
}

func TestRefusalsWriteNothing(t *testing.T) {
	sales, outOfStock, out := make([]float64, 6), make([]bool, 6), blankOutput(1, 3)
	if err := Run(Settings{Days: 6}, sales, outOfStock, out); !errors.Is(err, ErrBadSettings) {
		t.Errorf("without a season: got %v", err)
	}
	if err := Run(small, sales, outOfStock[:5], out); !errors.Is(err, ErrWrongSize) {
		t.Errorf("with a short mask: got %v", err)
	}
	if !reflect.DeepEqual(out, blankOutput(1, 3)) {
		t.Errorf("wrote %v", out)
	}
}

func TestForecastsCannotOverwriteTheSales(t *testing.T) {
	sales, out := []float64{1, 2, 3, 4, 5, 6}, NewOutput(1, 3)
	out.Forecasts = sales[3:]
	if err := Run(small, sales, make([]bool, 6), out); err == nil {
		t.Error("overlapping slices were accepted")
	}
	if !slices.Equal(sales, []float64{1, 2, 3, 4, 5, 6}) {
		t.Errorf("the sales became %v", sales)
	}
}

func TestNoModelInTheOutputCostsNoForecast(t *testing.T) {
	sales := []float64{
		1, 2, 1, 2, 1, 2,
		0, 0, 0, 0, 0, 3,
	}
	outOfStock := make([]bool, len(sales))
	outOfStock[6] = true
	out := NewOutput(2, 3)
	out.Models[1] = NoModel
	if err := Run(small, sales, outOfStock, out); err != nil {
		t.Fatal(err)
	}
	want := Output{
		Forecasts:     []float64{1, 2, 1, 0, 0, 0},
		TypicalErrors: []float64{0, 0},
		Models:        []Model{LastSeason, NoModel},
		Statuses:      []Status{Written, TooLittleHistory},
	}
	if !reflect.DeepEqual(out, want) {
		t.Errorf("got %v, want %v", out, want)
	}
}

func TestModelNames(t *testing.T) {
	for model, want := range map[Model]string{
		LastSeason:   "last_season",
		Level:        "level",
		Trend:        "trend",
		Season:       "season",
		TrendSeason:  "trend_season",
		Intermittent: "intermittent",
		Model(99):    "Model(99)",
	} {
		if got := model.String(); got != want {
			t.Errorf("got %q, want %q", got, want)
		}
	}
}

func TestStatusNames(t *testing.T) {
	for status, want := range map[Status]string{
		TooLittleHistory: "too_little_history",
		BadSales:         "bad_sales",
		Written:          "written",
		BadEvents:        "bad_events",
		Status(99):       "Status(99)",
	} {
		if got := status.String(); got != want {
			t.Errorf("got %q, want %q", got, want)
		}
	}
}
