// Package roofs follows an island's damaged houses, week by week, as they are repaired.
//
// Houses and stages are known by their positions in the lists given to New, counting from 0.
// A quantity may be up to 4,294,967,295, and a number of weeks or millimetres up to 65,535.
package roofs

// Goods counts materials by item, or builders by trade. Names have to match exactly.
type Goods map[string]int

// House is a damaged house.
type House struct {
	Name   string  // For the planner's own use.
	Stages []Stage // The stages still to do, in the order that they have to be done.
	RuinMM int     // When this much rain has got in, all that can spoil has. At least 1.

	Tarpaulins   int  // How many it takes to cover the house. With 0, it is never given any.
	Tarped       bool // It has tarpaulins up at the start...
	TarpaulinAge int  // ...and they have been up for this many weeks.
}

// Tarpaulin is the kind of tarpaulin that the island uses.
type Tarpaulin struct {
	Item         string // Its name in shipments.
	SoundWeeks   int    // It keeps out all rain for this long. At least 1.
	FailingWeeks int    // Then it lets in more each week for this long, and then is worn out.
}

// Stage is one step of a repair.
type Stage struct {
	Name      string // For the planner's own use.
	Materials Goods  // All handed over on the day that the stage starts.
	Trade     string // The stage takes one builder of this trade...
	Weeks     int    // ...for this many weeks, at least 1.
	Livable   bool   // The household can live at home while this stage is unfinished.
	Roof      bool   // The house is open to the rain until this stage is finished.

	// What the stage needs on top, if rain has ruined the house before it starts. Half as much
	// rain adds half as much, rounded down.
	ExtraMaterials Goods
	ExtraWeeks     int
}

// Week is what the planner supplies each week.
type Week struct {
	Shipments Goods // These arrive before any work starts.
	Builders  Goods // By trade, in this week only.
	Policy    Policy
	RainMM    int // This falls after the week's work.
}

// Policy says who is served first.
type Policy struct {
	Scores []int // One for each house. The highest goes first, and a tie to the earlier house.

	// SetAside makes a house that waits keep what there is of its next stage's materials from
	// those behind it, so that a large repair can save up. A house that lacks cover keeps the free
	// tarpaulins in the same way. Otherwise those behind may use them. A house's cover comes before
	// what its own waiting stage keeps.
	SetAside bool

	// KeepBuilders gives a trade's builders first to the stages that are under way as the week begins,
	// whatever their houses' scores, and only the rest can start a stage. If there are too few for
	// those stages, the ones that were worked on last week come first, and then the others, each by
	// score. Without it, builders go by score alone.
	KeepBuilders bool
}

// Status is where a house stands between two weeks.
type Status struct {
	StagesFinished int
	WeeksLeft      int // Of the stage under way, or 0 if none is.
	Displaced      bool
	Open           bool // A roof stage is unfinished.
	WaterMM        int  // All the rain that has got in.
	Tarped         bool // It is open, and has tarpaulins up, however worn...
	TarpaulinAge   int  // ...and they have been up for this many weeks.
}

// Work is what a house got in one week.
type Work string

const (
	Started   Work = "started"
	Continued Work = "continued"
	Waited    Work = "waited"
)

// Turn is what happened when a house's turn came.
type Turn struct {
	House, Stage  int
	Work          Work
	Taken         Goods // If it started, the materials that it took.
	Lack          *Lack // If it waited, why.
	FinishesStage bool

	TarpaulinsTaken    int
	TarpaulinsLacked   int // How many more it needed, if there were too few to cover it.
	TarpaulinsSetAside int // How many were kept for its cover. They still count as stranded.
}

// Lack is why a repair couldn't go ahead.
type Lack struct {
	Materials Goods  // How many more of each item the stage needed.
	Builder   string // The stage's trade, if none of its builders was free.
	SetAside  Goods  // What was kept for the stage this week, after cover. It still counts as stranded.
}

// Report describes one week.
type Report struct {
	Turns      []Turn      // One for each house that was unfinished, highest priority first.
	PassedOver []Turn      // The turns that waited while one behind them was worked on.
	Displaced  []int       // The houses that are still unfit to live in.
	Stranded   Goods       // What is still in the store after the week's turns, even if set aside.
	Bottleneck *Bottleneck // Nil if no item holds up any home.

	// The turns that lacked tarpaulins while a house behind them took some for cover, whether or not
	// they got work, highest priority first.
	PassedOverForCover []Turn
}

// Bottleneck is the item that holds up the most homes. A tie goes to the first name in byte order.
//
// With SetAside, an item holds up the homes whose turns lacked it. Otherwise, what is stranded of it
// is counted out to the houses that waited, in order of priority, and it holds up each one whose
// need is more than is left. So it may be an item that no turn lacked.
type Bottleneck struct {
	Item  string
	Homes int
}

// MaxForecastWeeks is the length of the longest forecast.
const MaxForecastWeeks = 520

// Outlook is what an order assumes about the coming weeks.
type Outlook struct {
	RainMM []int // A forecast for each of the next 0 to MaxForecastWeeks weeks.
	Coming Goods // Already ordered, but not yet arrived.
	Scores []int // One for each house, as in a Policy.

	// Covered counts on new tarpaulins going up whenever they are due, which keeps rain out and jobs
	// small. The order is then enough only if it and Coming arrive in the very next week.
	Covered bool
}

// Line is what an order says about one item. Its needs suppose that no work is done during the
// forecast, so each stage that hasn't started is at its size after that rain.
type Line struct {
	Item string

	ForReturn int // For each house's stages up to and including its last unfinished one that isn't Livable.
	ForLater  int // For the other stages.
	ForCover  int // The tarpaulins that would be due in the forecast's weeks and the week after.

	InStore int // Including anything set aside.
	Coming  int // With InStore, this is the supply.

	Buy    int // How far the supply falls short of all three needs.
	Urgent int // How far it falls short of ForReturn and ForCover together.

	// The supply is counted out in order of priority, for each house's share of ForReturn and
	// ForCover together. This is how many have a share that is more than is left.
	Homes int

	Spare int // How much of InStore no house could ever need, whatever the outlook. GiveAway takes it.
}
