# streetmatch

Matches a garbage truck's noisy positions to connected streets as they arrive. It's a library,
written in Stet, that a Go program calls.
