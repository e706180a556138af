module example.com/peaks

go 1.23
