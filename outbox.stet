// Decides which webhooks to deliver next.

import ./core/lane

pub type Kind = lane.Kind
