// Senders that announce when they join a stage and when they leave it, in place of being listed.

pub data Member { joined_at: Moment, left_at: Moment? = none }
