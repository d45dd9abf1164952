// What a customer's server allows, and how patient to be with it.

pub data Policy {
  max_batch: Int = 1,     // Messages in one request.
  max_requests: Int = 4,  // Requests in flight at once.
  folds_updates: Bool = false,
}

pub type ValidPolicy = Policy where it.is_valid()

pub fn Policy.is_valid(self) -> Bool { @max_batch >= 1 and @max_requests >= 1 }
