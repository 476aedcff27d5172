# marshal
Copies a call's pointer arguments into one message and copies the results back, following declared directions, lengths and aliasing.
