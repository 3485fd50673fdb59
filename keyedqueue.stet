// A priority queue whose entries can be reprioritised or cancelled by key. The lowest priority
// leaves first, and ties leave in the order that they arrived.

pub module
