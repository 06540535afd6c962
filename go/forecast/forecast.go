// Package forecast forecasts every row of a sales matrix, by the smoothing model that best predicts
// that row's withheld days. The models see only ordinary days, which are the past days that were in
// stock and had no event.
package forecast

// #cgo LDFLAGS: ${SRCDIR}/lib/libforecast.a
// #include <stdlib.h>
// #include "lib/forecast.h"
import "C"

import (
	_ "embed"
	"errors"
	"fmt"
	"runtime"
	"unsafe"
)

// Go's build cache doesn't look at an archive in LDFLAGS. Embedding it makes a new build count.
//
//go:embed lib/libforecast.a
var _ string

// Settings are all numbers of days.
type Settings struct {
	Days     int // The width of the sales matrix and the mask.
	Season   int // How often the pattern of sales repeats, such as 7.
	Withheld int // How many of a row's latest ordinary days the models are judged on, such as 28.
	Horizon  int // The width of the forecast matrix.
}

// Model says how a row was forecast.
type Model uint8

const (
	LastSeason   Model = C.forecast_Model_last_season
	Level        Model = C.forecast_Model_level
	Trend        Model = C.forecast_Model_trend
	Season       Model = C.forecast_Model_season
	TrendSeason  Model = C.forecast_Model_trend_season
	Intermittent Model = C.forecast_Model_intermittent

	// NoModel says that a row has no model from last night, as does any other number that names
	// no model. The library never writes it.
	NoModel Model = 255
)

// String returns the model's name, such as "last_season".
func (m Model) String() string {
	var name C.forecast_Str
	if C.forecast_try_model_name(nil, C.forecast_Model(m), &name) != C.forecast_RETURNED {
		return fmt.Sprintf("Model(%d)", uint8(m))
	}
	return C.GoStringN(name.data, C.int(name.size))
}

// Status says whether a row was written, and if not, why.
type Status uint8

const (
	// TooLittleHistory means that the row has fewer than Withheld + 2*Season ordinary days.
	TooLittleHistory Status = C.forecast_Status_too_little_history
	// BadSales means that an in-stock day's figure is NaN, infinite or beyond ±1e100.
	BadSales Status = C.forecast_Status_bad_sales
	Written  Status = C.forecast_Status_written
	// BadEvents means that one of the row's marks is above the number of kinds.
	BadEvents Status = C.forecast_Status_bad_events
)

func (s Status) String() string {
	switch s {
	case TooLittleHistory:
		return "too_little_history"
	case BadSales:
		return "bad_sales"
	case Written:
		return "written"
	case BadEvents:
		return "bad_events"
	}
	return fmt.Sprintf("Status(%d)", uint8(s))
}

// Output is the caller's memory for the results. Read a row only if its status is Written, since
// any other row keeps the forecast, error and model that it had.
type Output struct {
	Forecasts     []float64 // Horizon days for each row.
	TypicalErrors []float64 // The root mean square error on the withheld days, in units a day.
	Models        []Model
	Statuses      []Status // Its length is the number of rows.
}

// NewOutput makes room for the results of that many rows.
func NewOutput(rows, horizon int) Output {
	return Output{
		Forecasts:     make([]float64, rows*horizon),
		TypicalErrors: make([]float64, rows),
		Models:        make([]Model, rows),
		Statuses:      make([]Status, rows),
	}
}

// Events marks the days of promotions and holidays, past and planned.
type Events struct {
	Kinds int // How many kinds of event there are, from 0 to 255.
	// Marks has Days + Horizon items for each row, or none if Kinds is 0. A day's mark is 0 for no
	// event, or else the event's kind, counted from 1.
	Marks []uint8
}

// Lifts is the caller's memory for what each row learns about each kind of event. A kind's item is
// at row*Kinds + kind - 1. A row whose status isn't Written keeps the items that it had.
type Lifts struct {
	Factors []float64 // What a marked day's ordinary forecast is multiplied by, from 0 to 100.
	Days    []int64   // How many days the factor rests on. If it's 0, the factor is 1.
}

// NewLifts makes room for the lifts of that many rows.
func NewLifts(rows, kinds int) Lifts {
	return Lifts{Factors: make([]float64, rows*kinds), Days: make([]int64, rows*kinds)}
}

// LastNight lets each row stay with the model that it has until another is clearly better.
type LastNight struct {
	// Models has one item for each row, and may be the very slice that tonight's models are written
	// to. A new slice is full of LastSeason, so start with NoModels.
	Models []Model
	// Allowance is how many percent, from 0 to 100, a kept model's error may be above the winner's.
	Allowance int
}

// NoModels returns last night's models for rows that have never been forecast.
func NoModels(rows int) []Model {
	models := make([]Model, rows)
	for row := range models {
		models[row] = NoModel
	}
	return models
}

var (
	ErrBadSettings = errors.New("forecast: a setting is out of range")
	ErrWrongSize   = errors.New("forecast: a slice's length doesn't match the rows and the settings")
)

// Run forecasts each row of sales into out. Sales and outOfStock hold one row after another, each
// with its oldest day first. If Run returns an error, it has written nothing.
//
// Run shares the rows among the cores. Several goroutines may call it at once, if they write to
// different outputs.
func Run(settings Settings, sales []float64, outOfStock []bool, out Output) error {
	return RunWithEvents(settings, sales, outOfStock, Events{}, out, Lifts{})
}

// RunWithEvents is Run for a shop that has promotions or holidays. It forecasts each row without
// its marked past days, learns the row's lifts from those, and applies them to its planned days.
func RunWithEvents(settings Settings, sales []float64, outOfStock []bool, events Events, out Output, lifts Lifts) error {
	return RunKeepingModels(settings, sales, outOfStock, events, LastNight{Models: NoModels(len(out.Statuses))}, out, lifts)
}

// RunKeepingModels is RunWithEvents, except that a row keeps last night's model if that's nearly as
// good as tonight's winner. Any model but LastSeason still has to beat LastSeason. Without events,
// pass Events{} and Lifts{}.
func RunKeepingModels(settings Settings, sales []float64, outOfStock []bool, events Events, lastNight LastNight, out Output, lifts Lifts) error {
	// The library stops at any number that is no Model or Status, and out may hold one. It also
	// refuses an output that overlaps an input, and out.Models may be lastNight.Models.
	fresh := out
	fresh.Models, fresh.Statuses = make([]Model, len(out.Models)), make([]Status, len(out.Statuses))
	if err := callLibrary(settings, sales, outOfStock, events, lastNight, fresh, lifts); err != nil {
		return err
	}
	for row, status := range fresh.Statuses {
		out.Statuses[row] = status
		if status == Written {
			out.Models[row] = fresh.Models[row]
		}
	}
	return nil
}

func callLibrary(settings Settings, sales []float64, outOfStock []bool, events Events, lastNight LastNight, out Output, lifts Lifts) error {
	// The reason that a call stopped is kept by its thread.
	runtime.LockOSThread()
	defer runtime.UnlockOSThread()

	// The library keeps pointers to its heap, so that can't be in Go's memory.
	heap := (*C.forecast_Heap)(C.calloc(1, C.sizeof_forecast_Heap))
	if heap == nil {
		return errors.New("forecast: out of memory")
	}
	defer C.free(unsafe.Pointer(heap))
	defer C.forecast_free_heap(heap)

	var result C.forecast_NothingOrRefusal
	ending := C.forecast_try_run(
		heap,
		&C.forecast_Settings{
			days:     C.int64_t(settings.Days),
			season:   C.int64_t(settings.Season),
			withheld: C.int64_t(settings.Withheld),
			horizon:  C.int64_t(settings.Horizon),
		},
		C.forecast_F64Slice{data: first[C.double](sales), size: size(sales)},
		C.forecast_BoolSlice{data: first[C.bool](outOfStock), size: size(outOfStock)},
		C.int64_t(events.Kinds),
		C.forecast_Bytes{data: first[C.uint8_t](events.Marks), size: size(events.Marks)},
		C.forecast_Bytes{data: first[C.uint8_t](lastNight.Models), size: size(lastNight.Models)},
		C.int64_t(lastNight.Allowance),
		C.forecast_MutableF64Slice{data: first[C.double](out.Forecasts), size: size(out.Forecasts)},
		C.forecast_MutableF64Slice{data: first[C.double](out.TypicalErrors), size: size(out.TypicalErrors)},
		C.forecast_MutableModelSlice{data: first[C.forecast_Model](out.Models), size: size(out.Models)},
		C.forecast_MutableStatusSlice{data: first[C.forecast_Status](out.Statuses), size: size(out.Statuses)},
		C.forecast_MutableF64Slice{data: first[C.double](lifts.Factors), size: size(lifts.Factors)},
		C.forecast_MutableIntSlice{data: first[C.int64_t](lifts.Days), size: size(lifts.Days)},
		&result,
	)
	if ending != C.forecast_RETURNED {
		return fmt.Errorf("forecast: stopped: %s", C.GoString(C.forecast_stopped()))
	}
	if result.kind == C.forecast_NothingOrRefusal_ok {
		return nil
	}
	switch refusal := *(*C.forecast_Refusal)(unsafe.Pointer(&result.anon0)); refusal {
	case C.forecast_Refusal_bad_settings:
		return ErrBadSettings
	case C.forecast_Refusal_wrong_size:
		return ErrWrongSize
	default:
		return fmt.Errorf("forecast: unknown refusal %d", refusal)
	}
}

// first returns the address of a slice's items, as the C type that has the same layout.
func first[CType, T any](items []T) *CType {
	return (*CType)(unsafe.Pointer(unsafe.SliceData(items)))
}

func size[T any](items []T) C.size_t { return C.size_t(len(items)) }
