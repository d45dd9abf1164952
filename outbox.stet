// Decides which webhooks to deliver next.

import ./core/customer
import ./core/lane
import ./core/ledger

pub type Kind = lane.Kind
pub type Counts = ledger.Counts
pub type Message = customer.Message
