module streetmatch

go 1.24
