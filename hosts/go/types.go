package canalboats

// Seconds is a length of time, or a time counted from the caller's own zero, such as midnight.
type Seconds int

const (
	Minute Seconds = 60
	Hour   Seconds = 60 * Minute
)

type Milliseconds int

// Meters is a length, or a place measured along the canal.
type Meters int

type Centimeters int

type CentimetersPerSecond int

type Heading bool

const (
	Outbound Heading = false // From the first pier toward the last.
	Inbound  Heading = true
)

func (h Heading) String() string {
	if h == Inbound {
		return "inbound"
	}
	return "outbound"
}

// Scenario is one canal, with its boats and riders, for as long as a run lasts. That may be an hour
// or many days.
type Scenario struct {
	Piers         []Pier // In order along the canal. The first and the last are its ends.
	PassingPlaces []PassingPlace
	Moorings      []Mooring
	Bridges       []Bridge
	WaterLevels   []WaterLevel // In order of time. Before the first, the level is 0.
	Boats         []Boat
	Handling      Handling
	Canopy        Canopy
	Demand        []Flow  // With at most 10,000,000 riders in all.
	End           Seconds // The run covers the times from 0 up to this one.
	Seed          int64   // Decides when each rider turns up.
}

type Pier struct {
	At      Meters
	CanTurn bool // Whether a boat may be turned back here, early or for water, which needs a passing place.
}

// PassingPlace is a stretch where boats can meet, overtake and lie side by side. Everywhere else,
// apart from its two ends, the canal is one boat wide.
type PassingPlace struct{ From, To Meters }

// Mooring is craft that lie between two places from Start until End.
type Mooring struct {
	From, To   Meters
	Start, End Seconds
	Speed      CentimetersPerSecond // For going by them.
}

type Bridge struct {
	At        Meters      // It can't be a pier's place. Put it to one side.
	Clearance Centimeters // The height of its underside above a water level of 0.
}

// WaterLevel is the whole canal's level, from Start until the next reading. It may be negative.
type WaterLevel struct {
	Start Seconds
	Level Centimeters
}

// Canopy is a boat's height above the water, and how long it has to stop at a tight bridge.
type Canopy struct {
	Raised, Lowered Centimeters
	LoweringTime    Seconds
}

// Boat comes alongside an end pier at Start, the first pier if it's Outbound, and then shuttles
// until it finishes or the run ends.
type Boat struct {
	Start          Seconds
	Heading        Heading
	PassengerLimit int

	// From Finish it takes no more riders, and ties up once it's empty. It's later than Start, or 0
	// for never.
	Finish Seconds
}

// Handling is what all the boats have in common.
type Handling struct {
	Speed      CentimetersPerSecond
	Spacing    Meters       // The least distance from one boat to the next in a narrow.
	DockTime   Seconds      // What each call costs, even if nobody gets on or off.
	BoardTime  Milliseconds // For each rider.
	AlightTime Milliseconds // For each rider.
	TurnTime   Seconds
}

// Flow is a number of riders who turn up at random times from Start to End, both included.
type Flow struct {
	Origin, Destination int // Indexes in Scenario.Piers.
	Start, End          Seconds
	Riders              int
}

// Rule says how the dispatcher spreads the boats out. The zero Rule leaves them alone.
type Rule struct {
	Holding    Holding
	MinHeadway Seconds    // The boat ahead is too close if it left this pier less than this long ago.
	MaxHold    Seconds    // The longest that a boat is held at one call. With 0, none is held.
	EarlyTurn  *EarlyTurn // With nil, no boat is turned early.

	Shuttle   bool                 // Whether boats turn back short of a section that high water has closed.
	WalkSpeed CentimetersPerSecond // With Shuttle, for riders along a closed section. With 0, nobody walks.
}

// EarlyTurn says when to take a boat out of a bunch, and send it back to fill a gap the other way.
type EarlyTurn struct {
	// Another boat, the relief, has to be due within this time. It needs room for this one's riders
	// and the queue ahead of them, and time to take them before its Finish.
	ReliefWithin Seconds

	// The other way, no boat may have left in the last MinGap, or be due in the next.
	MinGap Seconds

	// A boat with more riders aboard than this isn't turned.
	MaxPutAshore int
}

type Holding int

const (
	NoHolding   Holding = iota
	KeepHeadway         // Hold until the boat ahead has been gone for MinHeadway.
	SplitGap            // The same, but leave sooner once the boat behind is as close as the one ahead.
)

type Comparison struct {
	Reports []Report // One for each rule, in order.
	Best    int      // The index of the rule with the shortest mean journey, or of the first that ties.
}

// Report is the outcome of one run. Its means are in seconds, and a mean of nothing is 0.
type Report struct {
	Overall Summary
	Piers   []Summary // In the same order as Scenario.Piers.
	Calls   []Call    // In order of arrival, for timetables and charts.
}

type Summary struct {
	Waits    Waits
	Crowding Crowding
	Service  Service
}

// Waits is about the riders who started at a pier. A wait is all the time since a rider's original
// start that they weren't on a boat. One who hasn't arrived is counted up to the end of the run.
type Waits struct {
	Riders, Delivered, StillAboard, StillWaiting, StillWalking int

	Walked int // Those who ever set off on foot.

	Mean                  float64
	Percentile95, Longest Seconds
	MeanJourney           float64 // Waiting and riding together.
}

// Crowding is about the boats that left a pier, either way.
type Crowding struct {
	Departures, FullDepartures int

	MeanFullness float64 // Riders aboard as a share of the boat's limit, from 0 to 1.
	PeakLoad     int
	LeftBehind   int // A rider counts once for each full boat that left without them.
}

// Service is about how evenly the boats left a pier, and what was done about it.
type Service struct {
	MeanHeadway    float64
	Bunching       float64 // The headways' standard deviation over their mean: 0 is even, 1 is pairs.
	Holds          int     // The calls at which a boat was held.
	TimeHeld       Seconds
	EarlyTurns     int
	WaterTurns     int     // The calls at which a boat was turned for water.
	WaitedForWater Seconds // At piers. A wait at a bridge isn't counted.
	PutAshore      int
}

// Call is one boat's stop at one pier.
type Call struct {
	Boat, Pier int     // Indexes in the Scenario.
	Heading    Heading // The way that it leaves, or was to leave.
	ArrivedAt  Seconds
	LeftAt     *Seconds // Nil if it was still there when the run ended, as it is once it has tied up.
	TiedUpAt   *Seconds // Nil unless the boat tied up here for the rest of the run.

	// The time since the departure before it, from this pier and this way. It's nil if there's none,
	// or there has been a break in service since.
	Headway *Seconds

	Alighted       int
	Boarded        int
	Load           int     // The riders aboard as it left.
	LeftBehind     int     // Those for whom it had no room. It's 0 from the boat's Finish on.
	Held           Seconds // How long it was kept back when it was ready to leave.
	TurnedEarly    bool
	TurnedForWater bool
	WaitedForWater Seconds // How long it lay empty, with no open section to go into.
	PutAshore      int     // For an early turn, or at a closed section.
}
