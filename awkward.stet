// A test allocator that uses every freedom its contract allows.

pub module

import ./allocator
import ./plan
import ./space

pub type Allocator = allocator.Allocator
pub type Call = allocator.Call
pub type Capacity = allocator.Capacity
pub type OutOfMemory = allocator.OutOfMemory
pub type Address = space.Address
pub type Misuse = space.Misuse
pub type Ending = space.Ending
pub type Choice = plan.Choice
pub type Quirk = plan.Quirk
