// Package streetmatch matches a garbage truck's noisy positions to connected streets as they
// arrive. Make one Network for the city, and a Tracker for each truck's shift. A Board holds the
// whole fleet's passes against the day's plan.
//
// The matching is done by the Stet library in lib/. This package only carries values to and from it.
package streetmatch
