# keyedqueue

A priority queue whose entries can be reprioritised or cancelled by key, with ties leaving in
arrival order.
