// Lets the proofs about a room carry on after a refusal, and compare two.
part of room

inline fn refusal(action: fn() fails Refusal) -> Refusal? {
  action() catch reason { return reason }
  none
}
