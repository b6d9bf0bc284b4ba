// When someone began to live in their household.
import time { Date }

pub type FirstNight = from_the_start | dated(Date)
