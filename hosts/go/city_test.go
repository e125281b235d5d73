package streetmatch

import (
	"math"
	"math/rand/v2"
	"time"
)

// A simulated city, and trucks whose true routes are known.

type point struct{ east, north float64 }

// A way is a block in a permitted direction.
type way struct{ block, from, to int64 }

type city struct {
	network *Network
	corners []point // By ID.
	exits   map[int64][]way
}

// newCity makes an uneven grid whose blocks are 60 to 140 m long. Every third row is one-way, and
// one cross street in ten is missing.
func newCity(side int64, rng *rand.Rand) *city {
	c := &city{exits: map[int64][]way{}}
	var intersections []Intersection
	var blocks []Block
	join := func(from, to int64, oneWay bool) {
		id := int64(len(blocks))
		blocks = append(blocks, Block{ID: id, From: from, To: to, OneWay: oneWay})
		c.exits[from] = append(c.exits[from], way{id, from, to})
		if !oneWay {
			c.exits[to] = append(c.exits[to], way{id, to, from})
		}
	}

	for id := range side * side {
		row, column := id/side, id%side
		corner := point{100*float64(column) + 40*rng.Float64(), 100*float64(row) + 40*rng.Float64()}
		c.corners = append(c.corners, corner)
		intersections = append(intersections, Intersection{id, place(corner.east, corner.north)})
		if column > 0 {
			join(id-1, id, row%3 == 1)
		}
		if row > 0 && (column == side-1 || rng.IntN(10) > 0) {
			join(id-side, id, false)
		}
	}

	c.network = must(NewNetwork(intersections, blocks))
	return c
}

// A trip is what a truck really did. Times are in seconds, which index `places`.
type trip struct {
	places []point
	drives []drive
	lifts  []int
}

type drive struct {
	way
	entered, left, lifts int
}

// wander drives at random, and serves half of the blocks, with a bin every 15 to 30 m.
func (c *city) wander(seconds int, rng *rand.Rand) trip {
	var t trip
	current := c.exits[int64(rng.IntN(len(c.corners)))][0]
	for len(t.places) < seconds {
		from, to := c.corners[current.from], c.corners[current.to]
		length := math.Hypot(to.east-from.east, to.north-from.north)
		stand := func(offset float64, seconds int) {
			for range seconds {
				f := offset / length
				t.places = append(t.places, point{from.east + f*(to.east-from.east), from.north + f*(to.north-from.north)})
			}
		}

		d := drive{way: current, entered: len(t.places)}
		speed, nextBin := 6+6*rng.Float64(), math.Inf(1)
		if rng.IntN(2) == 0 {
			speed, nextBin = 3, 15+15*rng.Float64()
		}
		for offset := 0.0; offset < length; offset += speed {
			stand(offset, 1)
			if offset >= nextBin && offset < length-15 {
				t.lifts = append(t.lifts, len(t.places)+6)
				d.lifts++
				stand(offset, 12+rng.IntN(10))
				nextBin = offset + 15 + 15*rng.Float64()
			}
		}
		if rng.IntN(5) == 0 {
			stand(length-8, 30) // A red light.
		}
		d.left = len(t.places)
		t.drives = append(t.drives, d)

		exits := c.exits[current.to]
		next := exits[rng.IntN(len(exits))]
		for len(exits) > 1 && next.block == current.block {
			next = exits[rng.IntN(len(exits))]
		}
		current = next
	}
	return t
}

// A radio reports with an error of 8 m along each axis, half of whose variance drifts slowly. One
// report in 50 is wild, and one lift in 10 is sent twice.
type radio struct {
	interval int
	isSilent func(second int) bool
}

func neverSilent(int) bool { return false }

// play sends a trip to a new tracker. It also returns how long after its end each pass was settled.
func (r radio) play(c *city, t trip, rng *rand.Rand) (all Settled, delays []time.Duration) {
	tracker := must(c.network.NewTracker(StandardSettings()))
	const spread, memory = 8 / math.Sqrt2, 0.95
	var drift point
	sent := 0
	for now, truth := range t.places {
		step := spread * math.Sqrt(1-memory*memory)
		drift = point{memory*drift.east + step*rng.NormFloat64(), memory*drift.north + step*rng.NormFloat64()}
		for ; sent < len(t.lifts) && t.lifts[sent] <= now; sent++ {
			must(tracker.Lift(Lift{int64(sent), second(t.lifts[sent])}))
			if earlier := rng.IntN(sent + 1); rng.IntN(10) == 0 {
				must(tracker.Lift(Lift{int64(earlier), second(t.lifts[earlier])}))
			}
		}
		if now%r.interval != 0 || r.isSilent(now) {
			continue
		}

		jitter := spread
		if rng.IntN(50) == 0 {
			jitter = 100
		}
		position := place(truth.east+drift.east+jitter*rng.NormFloat64(), truth.north+drift.north+jitter*rng.NormFloat64())
		settled, err := tracker.Report(second(now), position)
		if err != nil && err != ErrOffNetwork {
			panic(err)
		}
		all.add(settled)
		for _, pass := range passes(settled) {
			delays = append(delays, second(now).Sub(pass.Left))
		}
	}

	all.add(must(tracker.Finish(second(len(t.places)))))
	return all, delays
}

func passes(settled Settled) (found []Pass) {
	for _, step := range settled.Steps {
		if pass, ok := step.(Pass); ok {
			found = append(found, pass)
		}
	}
	return found
}
