package streetmatch

import (
	"math"
	"math/rand/v2"
	"slices"
	"time"
)

// A simulated city, and trucks whose true routes are known.

type point struct{ east, north float64 }

func (p point) distance(q point) float64 { return math.Hypot(q.east-p.east, q.north-p.north) }

func (p point) toward(q point, fraction float64) point {
	return point{p.east + fraction*(q.east-p.east), p.north + fraction*(q.north-p.north)}
}

// A way is a block in a permitted direction.
type way struct{ block, from, to int64 }

type city struct {
	layout
	network *Network
	corners []point   // By ID.
	blocks  []Block   // By ID.
	shapes  [][]point // Each block's corners and bends, in order.
	exits   map[int64][]way
}

// A layout says how a city differs from a grid of straight streets.
type layout struct {
	curves       bool    // Each block of a row bows by up to 25 m.
	parallel     float64 // If this isn't 0, every third row runs this far from the one before it.
	binsToCorner float64 // No bin is closer than this to a corner.
}

var plainGrid = layout{binsToCorner: 15}

// newCity makes an uneven grid whose blocks are 60 to 140 m long. Every third row is one-way, and
// one cross street in ten is missing.
func newCity(side int64, l layout, rng *rand.Rand) *city {
	c := &city{layout: l, exits: map[int64][]way{}}
	var intersections []Intersection
	join := func(from, to int64, oneWay bool, bow float64) {
		id := int64(len(c.blocks))
		block := Block{ID: id, From: from, To: to, OneWay: oneWay}
		shape := []point{c.corners[from]}
		for f := 0.25; f < 1 && bow != 0; f += 0.25 {
			bend := c.corners[from].toward(c.corners[to], f)
			bend.north += bow * math.Sin(math.Pi*f)
			shape = append(shape, bend)
			block.Bends = append(block.Bends, place(bend.east, bend.north))
		}
		c.blocks = append(c.blocks, block)
		c.shapes = append(c.shapes, append(shape, c.corners[to]))
		c.exits[from] = append(c.exits[from], way{id, from, to})
		if !oneWay {
			c.exits[to] = append(c.exits[to], way{id, to, from})
		}
	}

	bows := make([]float64, side) // By column, for the latest row.
	for id := range side * side {
		row, column := id/side, id%side
		corner := point{100*float64(column) + 40*rng.Float64(), 100*float64(row) + 40*rng.Float64()}
		if l.parallel != 0 && row%3 == 2 {
			corner = point{c.corners[id-side].east, c.corners[id-side].north + l.parallel}
		} else if l.curves {
			bows[column] = 50*rng.Float64() - 25
		}
		c.corners = append(c.corners, corner)
		intersections = append(intersections, Intersection{id, place(corner.east, corner.north)})
		if column > 0 {
			join(id-1, id, row%3 == 1, bows[column])
		}
		if row > 0 && (column == side-1 || rng.IntN(10) > 0) {
			join(id-side, id, false, 0)
		}
	}

	c.network = must(NewNetwork(intersections, c.blocks))
	return c
}

// course returns a way's shape, in the order of travel.
func (c *city) course(w way) course {
	shape := slices.Clone(c.shapes[w.block])
	if w.from != c.blocks[w.block].From {
		slices.Reverse(shape)
	}
	return shape
}

type course []point

func (c course) length() (total float64) {
	for i := range len(c) - 1 {
		total += c[i].distance(c[i+1])
	}
	return total
}

func (c course) at(offset float64) point {
	for len(c) > 2 && offset > c[0].distance(c[1]) {
		offset -= c[0].distance(c[1])
		c = c[1:]
	}
	return c[0].toward(c[1], offset/c[0].distance(c[1]))
}

// A trip is what a truck really did. Times are in seconds, which index `places`.
type trip struct {
	places []point
	drives []drive
	lifts  []int
}

type drive struct {
	way
	entered, left, lifts int
}

// wander drives at random, and serves half of the blocks, with a bin every 15 to 30 m.
func (c *city) wander(seconds int, rng *rand.Rand) trip {
	var t trip
	current := c.exits[int64(rng.IntN(len(c.corners)))][0]
	for len(t.places) < seconds {
		course := c.course(current)
		length := course.length()
		stand := func(offset float64, seconds int) {
			for range seconds {
				t.places = append(t.places, course.at(offset))
			}
		}

		d := drive{way: current, entered: len(t.places)}
		speed, nextBin := 6+6*rng.Float64(), math.Inf(1)
		if rng.IntN(2) == 0 {
			speed, nextBin = 3, c.binsToCorner+15*rng.Float64()
		}
		for offset := 0.0; offset < length; offset += speed {
			stand(offset, 1)
			if offset >= nextBin && offset < length-c.binsToCorner {
				t.lifts = append(t.lifts, len(t.places)+6)
				d.lifts++
				stand(offset, 12+rng.IntN(10))
				nextBin = offset + 15 + 15*rng.Float64()
			}
		}
		if rng.IntN(5) == 0 {
			stand(length-8, 30) // A red light.
		}
		d.left = len(t.places)
		t.drives = append(t.drives, d)

		exits := c.exits[current.to]
		next := exits[rng.IntN(len(exits))]
		for len(exits) > 1 && next.block == current.block {
			next = exits[rng.IntN(len(exits))]
		}
		current = next
	}
	return t
}

// A radio reports with an error of 8 m along each axis, half of whose variance drifts slowly. One
// report in 50 is wild, and one lift in 10 is sent twice.
type radio struct {
	interval int
	isSilent func(second int) bool
}

func neverSilent(int) bool { return false }

// play sends a trip to a new tracker. It also returns how long after its end each pass was settled.
func (r radio) play(c *city, t trip, rng *rand.Rand) (all Settled, delays []time.Duration) {
	tracker := must(c.network.NewTracker(StandardSettings()))
	const spread, memory = 8 / math.Sqrt2, 0.95
	var drift point
	sent := 0
	for now, truth := range t.places {
		step := spread * math.Sqrt(1-memory*memory)
		drift = point{memory*drift.east + step*rng.NormFloat64(), memory*drift.north + step*rng.NormFloat64()}
		for ; sent < len(t.lifts) && t.lifts[sent] <= now; sent++ {
			must(tracker.Lift(Lift{int64(sent), second(t.lifts[sent])}))
			if earlier := rng.IntN(sent + 1); rng.IntN(10) == 0 {
				must(tracker.Lift(Lift{int64(earlier), second(t.lifts[earlier])}))
			}
		}
		if now%r.interval != 0 || r.isSilent(now) {
			continue
		}

		jitter := spread
		if rng.IntN(50) == 0 {
			jitter = 100
		}
		position := place(truth.east+drift.east+jitter*rng.NormFloat64(), truth.north+drift.north+jitter*rng.NormFloat64())
		settled, err := tracker.Report(second(now), position)
		if err != nil && err != ErrOffNetwork {
			panic(err)
		}
		all.add(settled)
		for _, pass := range passes(settled) {
			delays = append(delays, second(now).Sub(pass.Left))
		}
	}

	all.add(must(tracker.Finish(second(len(t.places)))))
	return all, delays
}
