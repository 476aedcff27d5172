// Copies a call's pointer arguments into one message, and copies the results back.

pub module

import ./space

pub type Space = space.Space
pub type Address = space.Address
pub type Fault = space.Fault
pub type OutOfMemory = space.OutOfMemory
