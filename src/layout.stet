// Where a file can be edited, and with what. Positions count bytes in the file as it was read.

// It's an alias if `name` isn't the package's own name.
pub data Import { name: Text, path: Text, is_alias: Bool = false }
