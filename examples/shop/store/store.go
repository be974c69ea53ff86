// Package store keeps the shop's categories.
package store

import (
	"context"
	"time"
)

type Store interface {
	Children(category string) ([]string, error)
}

// Database is slow.
type Database struct{}

func (Database) Children(category string) ([]string, error) {
	return nil, query(context.TODO(), category)
}

func query(ctx context.Context, _ string) error {
	select {
	case <-time.After(200 * time.Millisecond):
		return nil
	case <-ctx.Done():
		return ctx.Err()
	}
}

type Memory map[string][]string

func (m Memory) Children(category string) ([]string, error) {
	return m[category], nil
}
