package roofs

// All use of C is in this file, since cgo can't match the header's unnamed structs across files.
// The library's path is relative, since Go refuses a ${SRCDIR} that has parentheses or the like.

// #cgo LDFLAGS: -Llib -lroofs
// #include <stdlib.h>
// #include "lib/roofs.h"
import "C"

import (
	"embed"
	"errors"
	"fmt"
	"math"
	"runtime"
	"sync"
	"unicode/utf8"
	"unsafe"
)

// Go doesn't see the files that cgo reads from lib. Embedding them makes its build cache notice a new
// build of the library, and go mod vendor copy it. The linker leaves the unused copy out.
//
//go:embed lib
var _ embed.FS

// ErrClosed is returned after Close, or after the library has stopped, as it does without memory.
var ErrClosed = errors.New("roofs: the recovery is closed")

// The library hasn't been called when this is returned, so a recovery is still open and unchanged.
var errNoMemory = errors.New("there is no memory to copy the arguments")

// Recovery is one scenario in progress. Goroutines may share it. Close frees its memory.
type Recovery struct {
	mutex sync.Mutex
	heap  *C.roofs_Heap // In C's memory, since the library keeps pointers to it. Nil once closed.
	state *C.roofs_Recovery
}

// New starts a recovery with an empty store.
func New(houses []House, tarpaulin Tarpaulin) (*Recovery, error) {
	var in encoder
	defer in.free()
	list, kind := in.houses(houses), in.tarpaulin(tarpaulin)
	if in.err != nil {
		return nil, fmt.Errorf("roofs: %w", in.err)
	}

	r := &Recovery{
		heap:  (*C.roofs_Heap)(C.calloc(1, C.sizeof_roofs_Heap)),
		state: new(C.roofs_Recovery),
	}
	if r.heap == nil {
		return nil, fmt.Errorf("roofs: %w", errNoMemory)
	}
	err := r.call(func() C.roofs_TryStatus {
		return C.roofs_try_Recovery_new(r.heap, list, &kind, r.state)
	})
	if err != nil {
		return nil, err
	}
	return r, nil
}

// Advance runs one week. A week that is refused changes nothing.
func (r *Recovery) Advance(week Week) (Report, error) {
	var in encoder
	input := in.week(week)
	return ask(r, &in, r.takeReport, func(result *C.roofs_ReportOrWrongScoreCount) C.roofs_TryStatus {
		return C.roofs_try_Recovery_advance(r.heap, r.state, &input, result)
	})
}

// Statuses returns where each house stands, for a map or for next week's scores.
func (r *Recovery) Statuses() ([]Status, error) {
	r.mutex.Lock()
	defer r.mutex.Unlock()
	var list C.roofs_StatusList
	err := r.call(func() C.roofs_TryStatus {
		return C.roofs_try_Recovery_statuses(r.heap, r.state, &list)
	})
	if err != nil {
		return nil, err
	}

	statuses := decodeList(list.data, list.size, decodeStatus)
	return statuses, r.call(func() C.roofs_TryStatus {
		return C.roofs_try_drop_StatusList(r.heap, &list)
	})
}

// Order says what to order and how much, with a line for each item that has a number above 0. The
// line with the most Homes comes first, and a tie goes to the first name in byte order. Asking
// changes nothing.
func (r *Recovery) Order(outlook Outlook) ([]Line, error) {
	var in encoder
	input := in.outlook(outlook)
	return ask(r, &in, r.takeLines, func(result *C.roofs_LineListOrTooLargeOrWrongScoreCount) C.roofs_TryStatus {
		return C.roofs_try_Recovery_order(r.heap, r.state, &input, result)
	})
}

// GiveAway takes goods out of the store at once. No quantity may be more than an order's Spare for
// that item. Otherwise nothing changes, and the error names the first such item in byte order.
func (r *Recovery) GiveAway(goods Goods) error {
	var in encoder
	lots := in.lots("a gift", goods)
	_, err := ask(r, &in, r.takeNothing, func(result *C.roofs_NothingOrNotSpare) C.roofs_TryStatus {
		return C.roofs_try_Recovery_give_away(r.heap, r.state, C.roofs_LotSlice{data: lots.data, size: lots.size}, result)
	})
	return err
}

// Close frees the recovery. It may be called more than once, and earlier reports stay valid.
func (r *Recovery) Close() {
	r.mutex.Lock()
	defer r.mutex.Unlock()
	r.free()
}

func (r *Recovery) free() {
	if r.heap != nil {
		C.roofs_free_heap(r.heap)
		C.free(unsafe.Pointer(r.heap))
		r.heap = nil
	}
}

// ask calls an export with the arguments that were copied into in, unless those were refused, and
// then frees them. It holds the lock until take has dealt with the export's result.
func ask[Result, Answer any](r *Recovery, in *encoder, take func(*Result) (Answer, error),
	export func(*Result) C.roofs_TryStatus) (Answer, error) {
	defer in.free()
	var none Answer
	if in.err != nil {
		return none, fmt.Errorf("roofs: %w", in.err)
	}

	r.mutex.Lock()
	defer r.mutex.Unlock()
	var result Result
	if err := r.call(func() C.roofs_TryStatus { return export(&result) }); err != nil {
		return none, err
	}
	return take(&result)
}

// call makes one call of the library. One that stops loses the heap, so it closes the recovery.
func (r *Recovery) call(export func() C.roofs_TryStatus) error {
	if r.heap == nil {
		return ErrClosed
	}

	// The reason for a stop belongs to the thread.
	runtime.LockOSThread()
	defer runtime.UnlockOSThread()
	if export() == C.roofs_RETURNED {
		return nil
	}
	defer r.free()
	return fmt.Errorf("%w: %s", ErrClosed, C.GoString(C.roofs_stopped()))
}

// Each take method turns one export's result into Go's answer or error, and frees the library's copy.

func (r *Recovery) takeReport(result *C.roofs_ReportOrWrongScoreCount) (Report, error) {
	held := unsafe.Pointer(&result.anon0)
	if result.kind != C.roofs_ReportOrWrongScoreCount_ok {
		return Report{}, decodeWrongScoreCount((*C.roofs_WrongScoreCount)(held))
	}
	output := (*C.roofs_Report)(held)
	report := decodeReport(output)
	return report, r.call(func() C.roofs_TryStatus { return C.roofs_try_drop_Report(r.heap, output) })
}

func (r *Recovery) takeLines(result *C.roofs_LineListOrTooLargeOrWrongScoreCount) ([]Line, error) {
	held := unsafe.Pointer(&result.anon0)
	if result.kind == C.roofs_LineListOrTooLargeOrWrongScoreCount_ok {
		list := (*C.roofs_LineList)(held)
		lines := decodeList(list.data, list.size, decodeLine)
		return lines, r.call(func() C.roofs_TryStatus { return C.roofs_try_drop_LineList(r.heap, list) })
	}

	why := (*C.roofs_TooLargeOrWrongScoreCount)(held)
	if why.kind == C.roofs_TooLargeOrWrongScoreCount_WrongScoreCount {
		return nil, decodeWrongScoreCount((*C.roofs_WrongScoreCount)(unsafe.Pointer(&why.anon0)))
	}
	large := (*C.roofs_TooLarge)(unsafe.Pointer(&why.anon0))
	err := fmt.Errorf("roofs: the need for %s is too large to count", decodeText(large.item))
	return nil, errors.Join(err, r.call(func() C.roofs_TryStatus { return C.roofs_try_drop_TooLarge(r.heap, large) }))
}

func (r *Recovery) takeNothing(result *C.roofs_NothingOrNotSpare) (none struct{}, err error) {
	if result.kind == C.roofs_NothingOrNotSpare_ok {
		return none, nil
	}
	first := (*C.roofs_NotSpare)(unsafe.Pointer(&result.anon0))
	err = fmt.Errorf("roofs: can't give away that much of %s, with %d spare", decodeText(first.item), first.spare)
	return none, errors.Join(err, r.call(func() C.roofs_TryStatus { return C.roofs_try_drop_NotSpare(r.heap, first) }))
}

// encoder copies a call's arguments into C's memory. The library would stop on a value outside its
// types, and lose the recovery, so each is checked here. The first problem is kept in err.
type encoder struct {
	blocks []unsafe.Pointer
	err    error
}

func (e *encoder) free() {
	for _, block := range e.blocks {
		C.free(block)
	}
}

func (e *encoder) refuse(format string, args ...any) {
	if e.err == nil {
		e.err = fmt.Errorf(format, args...)
	}
}

// allocate returns zeroed memory, so each list in it has the capacity of 0 that marks it as ours.
// It returns nil if there is no memory, or after any other problem, and then nothing more is copied.
func allocate[T any](e *encoder, count int) []T {
	if e.err != nil {
		return nil
	}
	var item T
	block := C.calloc(C.size_t(max(count, 1)), C.size_t(unsafe.Sizeof(item)))
	if block == nil {
		e.err = errNoMemory
		return nil
	}
	e.blocks = append(e.blocks, block)
	return unsafe.Slice((*T)(block), count)
}

func (e *encoder) number(what string, n, low int, high int64) int {
	if n < low || int64(n) > high {
		e.refuse("%s is %d, and has to be from %d to %d", what, n, low, high)
	}
	return n
}

func (e *encoder) short(what string, n, low int) C.uint16_t {
	return C.uint16_t(e.number(what, n, low, math.MaxUint16))
}

func (e *encoder) name(what, name string) C.roofs_Text {
	if name == "" || !utf8.ValidString(name) {
		e.refuse("%s has the name %q, which is empty or isn't UTF-8", what, name)
	}
	bytes := allocate[byte](e, len(name))
	copy(bytes, name)
	return C.roofs_Text{data: (*C.char)(unsafe.Pointer(unsafe.SliceData(bytes))), size: C.size_t(len(name))}
}

func (e *encoder) lots(what string, goods Goods) C.roofs_LotList {
	lots := allocate[C.roofs_Lot](e, len(goods))[:0]
	for item, quantity := range goods {
		name := e.name(what, item)
		if e.err != nil {
			break
		}
		lots = append(lots, C.roofs_Lot{
			item:     name,
			quantity: C.uint32_t(e.number(what+" of "+item, quantity, 0, math.MaxUint32)),
		})
	}
	return C.roofs_LotList{data: unsafe.SliceData(lots), size: C.size_t(len(lots))}
}

func (e *encoder) stage(stage Stage) C.roofs_Stage {
	return C.roofs_Stage{
		materials:       e.lots("a bill", stage.Materials),
		trade:           e.name("Trade", stage.Trade),
		weeks:           e.short("Weeks", stage.Weeks, 1),
		is_livable:      C.bool(stage.Livable),
		is_roof:         C.bool(stage.Roof),
		extra_materials: e.lots("an extra", stage.ExtraMaterials),
		extra_weeks:     e.short("ExtraWeeks", stage.ExtraWeeks, 0),
	}
}

func (e *encoder) house(house House) C.roofs_House {
	stages := allocate[C.roofs_Stage](e, len(house.Stages))
	for i := range stages {
		if stages[i] = e.stage(house.Stages[i]); e.err != nil {
			e.err = fmt.Errorf("stage %d: %w", i, e.err)
			break
		}
	}
	if !house.Tarped && house.TarpaulinAge != 0 {
		e.refuse("it has a TarpaulinAge, but isn't Tarped")
	}
	return C.roofs_House{
		stages:     C.roofs_StageList{data: unsafe.SliceData(stages), size: C.size_t(len(stages))},
		ruin_mm:    e.short("RuinMM", house.RuinMM, 1),
		tarpaulins: C.uint32_t(e.number("Tarpaulins", house.Tarpaulins, 0, math.MaxUint32)),
		tarpaulin_age: C.roofs_U16OrNone{
			is_some: C.bool(house.Tarped),
			value:   e.short("TarpaulinAge", house.TarpaulinAge, 0),
		},
	}
}

func (e *encoder) houses(houses []House) C.roofs_HouseSlice {
	list := allocate[C.roofs_House](e, len(houses))
	for i := range list {
		if list[i] = e.house(houses[i]); e.err != nil {
			e.err = fmt.Errorf("house %d: %w", i, e.err)
			break
		}
	}
	return C.roofs_HouseSlice{data: unsafe.SliceData(list), size: C.size_t(len(list))}
}

func (e *encoder) tarpaulin(kind Tarpaulin) C.roofs_Tarpaulin {
	return C.roofs_Tarpaulin{
		item:          e.name("the tarpaulin", kind.Item),
		sound_weeks:   e.short("SoundWeeks", kind.SoundWeeks, 1),
		failing_weeks: e.short("FailingWeeks", kind.FailingWeeks, 0),
	}
}

func (e *encoder) scores(scores []int) C.roofs_IntList {
	list := allocate[C.int64_t](e, len(scores))
	for i := range list {
		list[i] = C.int64_t(scores[i])
	}
	return C.roofs_IntList{data: unsafe.SliceData(list), size: C.size_t(len(list))}
}

func (e *encoder) week(week Week) C.roofs_Week {
	return C.roofs_Week{
		shipments: e.lots("a shipment", week.Shipments),
		builders:  e.lots("a crew", week.Builders),
		rain_mm:   e.short("RainMM", week.RainMM, 0),
		policy: C.roofs_Policy{
			scores:         e.scores(week.Policy.Scores),
			sets_aside:     C.bool(week.Policy.SetAside),
			keeps_builders: C.bool(week.Policy.KeepBuilders),
		},
	}
}

func (e *encoder) outlook(outlook Outlook) C.roofs_Outlook {
	e.number("the forecast's length", len(outlook.RainMM), 0, MaxForecastWeeks)
	rain := allocate[C.uint16_t](e, len(outlook.RainMM))
	for i := range rain {
		rain[i] = e.short("RainMM", outlook.RainMM[i], 0)
	}
	return C.roofs_Outlook{
		rain_mm:    C.roofs_U16List{data: unsafe.SliceData(rain), size: C.size_t(len(rain))},
		coming:     e.lots("a shipment", outlook.Coming),
		scores:     e.scores(outlook.Scores),
		is_covered: C.bool(outlook.Covered),
	}
}

// The functions below copy the library's results into Go's memory.

func decodeList[In, Out any](data *In, size C.size_t, decode func(*In) Out) []Out {
	items := unsafe.Slice(data, size)
	list := make([]Out, len(items))
	for i := range items {
		list[i] = decode(&items[i])
	}
	return list
}

func decodeText(text C.roofs_Text) string {
	return string(unsafe.Slice((*byte)(unsafe.Pointer(text.data)), text.size))
}

func decodeGoods(goods *C.roofs_MapTextSize) Goods {
	if goods.size == 0 {
		return nil
	}
	decoded := make(Goods, goods.size)
	for _, entry := range unsafe.Slice(goods.data, goods.size) {
		decoded[decodeText(entry.key)] = int(entry.value)
	}
	return decoded
}

func decodeStatus(status *C.roofs_Status) Status {
	decoded := Status{
		StagesFinished: int(status.stages_finished),
		WeeksLeft:      int(status.weeks_left),
		Displaced:      bool(status.is_displaced),
		Open:           bool(status.is_open),
		WaterMM:        int(status.water_mm),
	}
	if status.tarpaulin_age.is_some {
		decoded.Tarped, decoded.TarpaulinAge = true, int(status.tarpaulin_age.value)
	}
	return decoded
}

func decodeLack(lack *C.roofs_Lack) *Lack {
	decoded := &Lack{Materials: decodeGoods(&lack.materials), SetAside: decodeGoods(&lack.set_aside)}
	if lack.builder.is_some {
		decoded.Builder = decodeText(lack.builder.value)
	}
	return decoded
}

func decodeTurn(turn *C.roofs_Turn) Turn {
	decoded := Turn{
		House:              int(turn.house),
		Stage:              int(turn.stage),
		FinishesStage:      bool(turn.finishes_stage),
		TarpaulinsTaken:    int(turn.tarpaulins.taken),
		TarpaulinsLacked:   int(turn.tarpaulins.lacked),
		TarpaulinsSetAside: int(turn.tarpaulins.set_aside),
	}
	switch held := unsafe.Pointer(&turn.work.anon0); turn.work.kind {
	case C.roofs_Work_started:
		decoded.Work, decoded.Taken = Started, decodeGoods((*C.roofs_MapTextSize)(held))
	case C.roofs_Work_continued:
		decoded.Work = Continued
	case C.roofs_Work_waited:
		decoded.Work, decoded.Lack = Waited, decodeLack((*C.roofs_Lack)(held))
	}
	return decoded
}

func decodeBottleneck(worst *C.roofs_BottleneckOrNone) *Bottleneck {
	if !worst.is_some {
		return nil
	}
	return &Bottleneck{Item: decodeText(worst.value.item), Homes: int(worst.value.homes)}
}

func decodeReport(report *C.roofs_Report) Report {
	turns := decodeList(report.turns.data, report.turns.size, decodeTurn)
	turnAt := func(at *C.int64_t) Turn { return turns[*at] }
	return Report{
		Turns:      turns,
		PassedOver: decodeList(report.passed_over.data, report.passed_over.size, turnAt),
		PassedOverForCover: decodeList(report.passed_over_for_cover.data,
			report.passed_over_for_cover.size, turnAt),
		Displaced: decodeList(report.displaced.data, report.displaced.size,
			func(house *C.int64_t) int { return int(*house) }),
		Stranded:   decodeGoods(&report.stranded),
		Bottleneck: decodeBottleneck(&report.bottleneck),
	}
}

func decodeLine(line *C.roofs_Line) Line {
	return Line{
		Item:      decodeText(line.item),
		ForReturn: int(line.for_return),
		ForLater:  int(line.for_later),
		ForCover:  int(line.for_cover),
		InStore:   int(line.in_store),
		Coming:    int(line.coming),
		Buy:       int(line.buy),
		Urgent:    int(line.urgent),
		Homes:     int(line.homes),
		Spare:     int(line.spare),
	}
}

func decodeWrongScoreCount(wrong *C.roofs_WrongScoreCount) error {
	return fmt.Errorf("roofs: %d scores for %d houses", wrong.scores, wrong.houses)
}
