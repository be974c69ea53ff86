module ctxplan

go 1.24
