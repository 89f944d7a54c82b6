module recovery

go 1.24
