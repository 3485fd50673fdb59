// A payload that has a cleanup, and a record of when it runs.

pub port Beds {
  release(name: Str)
}

pub unique type Bed { pub readonly name: Text } cleanup Beds.release(name)

pub fn Bed.new(name: Str) -> Bed { Bed { name } }

// The names of the beds that have been cleaned up so far, in order.
pub fn released() -> Text { Beds.release.calls.map(call => call.args.name).join(" ") }
