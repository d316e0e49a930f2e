// Checks that a request handler tolerates duplicates.

pub module
