// A store for large files that are mostly alike, which keeps each distinct chunk of them once.

pub module
