package survey

// reach returns some nodes of any graph and all that they lead to, where onward says what may follow each.
func reach[T comparable](from []T, onward func(T) []T) []T {
	var found []T
	isFound := map[T]bool{}
	add := func(nodes []T) {
		for _, node := range nodes {
			if !isFound[node] {
				isFound[node], found = true, append(found, node)
			}
		}
	}
	add(from)
	for i := 0; i < len(found); i++ {
		add(onward(found[i]))
	}
	return found
}
