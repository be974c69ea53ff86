// Shop prints a summary at startup, and then serves one request that has already been abandoned.
package main

import (
	"context"
	"fmt"
	"net/http"
	"net/http/httptest"

	"example.com/shop/catalog"
	"example.com/shop/store"
)

func summary() string {
	size, err := catalog.Size(store.Database{}, "all")
	if err != nil {
		return err.Error()
	}
	return fmt.Sprint(size, " category")
}

func serve(w http.ResponseWriter, r *http.Request) {
	fmt.Fprint(w, summary())
}

func main() {
	fmt.Println("at startup:", summary())

	abandoned, cancel := context.WithCancel(context.Background())
	cancel()
	response := httptest.NewRecorder()
	request := httptest.NewRequest("GET", "/", nil).WithContext(abandoned)
	http.HandlerFunc(serve).ServeHTTP(response, request)
	fmt.Println("abandoned request:", response.Body)
}
